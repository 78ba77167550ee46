// Looks ahead to where the lovers will walk. A walker can only go where the birds have landed, so a
// collision has to be seen coming while the bridges are still being laid.
import ./flock { Flock }
import ./geometry { Point, distance }
import ./roster { Lover }
import ./tip { Aim, Headway, Swerve, Tip }
import ./walker { Walker, haste, stance, stride_seconds }
import ./wishes { End, Wishes }

// Lovers who have just parted, or come too close, need time to get clear before they can meet.
pub const clearing_seconds = 3.0

// To pass each other they need 0.8 paces on the level, or 4 in height.
const berth = 0.8
const headroom = 4.0

// A forecast can be out by this many paces or seconds, so it leaves that much to spare.
const roughness = 0.15
const rough_seconds = 0.1

// With less crowding than this, the lovers use up only some of what was left to spare.
const slight_crowding = 0.002

// A forecast goes this many paces past the ends of the bridges, in this many looks for each.
const foresight = 3
const looks_a_pace = 10

// Tips that are this many paces apart needn't think of swerving yet.
const safe_range = 10.0

// The turns that a tip can make by starting again from its last plank, in radians.
const fresh_turns = [0.0, 0.6, -0.6, 1.2, -1.2, 1.8, -1.8]

pub fn are_clear(hers: Point, his: Point) -> Bool {
  gap = hers - his
  gap.y.abs() >= headroom or gap.xz().length() >= berth
}

// A sketch of a walker. The `footholds` are where the feet last stood, and then the planks ahead.
data Course { footholds: List<Point>, stride: F64, tip: Tip, laying: F64, crew_size: Int }

fn Course.new(walker: Walker, flock: Flock) -> Course {
  crew = flock.roster.crew(walker.lover)
  feet = flock.feet[Int(walker.lover)]
  ahead = crew.birds[(if feet.has_left_bank { 1 } else { 0 })..crew.landed]
  Course {
    footholds: [feet.behind, feet.planted] + ahead.map(bird => flock.places[bird]),
    stride: walker.stride,
    tip: walker.tip,
    laying: walker.laying,
    crew_size: crew.birds.size,
  }
}

fn Course.place(self) -> Point { stance(@footholds[0], @footholds[1], @footholds[2], @stride) }
fn Course.paces_left(self) -> Int { @footholds.size - 2 }

fn Course.end(self) -> End {
  plank = @footholds[@footholds.size - 1]
  End { plank, stance: @footholds[@footholds.size - 2].mix(plank, 0.5) }
}

fn Course.extend(edit self, aim: Aim, swerve: Swerve, other: Point, strides: F64) -> Headway {
  flying = @crew_size - (@footholds.size - 1)
  paces = haste(F64(flying) - @laying + @stride, @crew_size) * strides
  @tip.steer(aim, swerve, other, paces)
  @laying += paces
  if @laying >= 1.0 {
    @laying -= 1.0
    @footholds.push(@tip.at - @tip.forward() * @laying)
  }

  // In the long run a tip goes one pace for each stride, and a sketch reports just that.
  Headway { at: @tip.at, paces: strides, laying: @laying, swerve }
}

fn Course.walk(edit self, strides: F64) {
  if @stride < 1.0 { @stride += strides }
  if @stride < 1.0 or @paces_left() == 1 { return }
  @stride -= 1.0
  @footholds.remove_range(0, 1)
}

// How the two tips are to keep the lovers clear. If it's too late for a swerve alone, they first
// go back to their last planks, and make these `turns` there.
pub data Dodge { swerves: [Swerve; 2] = [:as_aimed, :as_aimed], turns: [F64; 2]? = none }

pub type Forecast { courses: [Course; 2], wishes: Wishes, are_joined: Bool = false }

pub fn Forecast.new(walkers: [Walker; 2], flock: Flock, wishes: Wishes) -> Forecast {
  Forecast { courses: [Course(walkers[0], flock), Course(walkers[1], flock)], wishes }
}

// Whether the lovers could walk to the ends of the bridges as they are, without bumping.
pub fn Forecast.is_safe_to_join(self) -> Bool {
  Forecast { ..self, are_joined: true }.crowding(Dodge {}) < slight_crowding
}

// This is no dodge at all, unless the lovers might collide without one.
pub fn Forecast.dodge(self) -> Dodge {
  if distance(@courses[0].tip.at, @courses[1].tip.at) > safe_range { return Dodge {} }
  (swerve, crowding) = @best_swerves(none)
  if crowding < slight_crowding { return swerve }
  for hers in fresh_turns {
    for his in fresh_turns {
      (fresh_start, remaining) = @best_swerves([hers, his])
      if remaining < slight_crowding / 2.0 { return fresh_start }
    }
  }

  swerve
}

fn Forecast.best_swerves(self, turns: [F64; 2]?) -> (Dodge, F64) {
  var best = (Dodge {}, F64.infinity())
  first_to_swerve = @wishes.first_to_swerve()
  for last_resort in Swerve.all {
    for first_resort in Swerve.all {
      swerves = if first_to_swerve == :weaver {
        [first_resort, last_resort]
      } else {
        [last_resort, first_resort]
      }

      dodge = Dodge { swerves, turns }
      crowding =
        @crowding(dodge) + (if @is_winding(swerves) { slight_crowding / 10.0 } else { 0.0 })
      if crowding < best.1 { best = (dodge, crowding) }
      if crowding == 0.0 { return best }
    }
  }

  best
}

// Tips that swerve the same way, one above the other, could keep that up for ever. So any other
// dodge that's as clear comes first.
fn Forecast.is_winding(self, swerves: [Swerve; 2]) -> Bool {
  swerves[0] != :as_aimed
    and swerves[0] == swerves[1]
    and (@courses[0].tip.at - @courses[1].tip.at).y.abs() >= headroom
}

// This is 0 if the lovers keep well clear, and grows with how close they come and for how long.
fn Forecast.crowding(self, dodge: Dodge) -> F64 {
  var future = copy self, crowding = 0.0
  if dodge.turns is some(turns) {
    for lover in Lover.all {
      edit course = future.courses[Int(lover)]
      course.tip = Tip { at: course.end().plank, bearing: course.tip.bearing + turns[Int(lover)] }
      course.laying = 0.0
    }
  }

  paces = max(@courses[0].paces_left(), @courses[1].paces_left()) + foresight
  for look in 0..paces * looks_a_pace {
    future.look_further(dodge.swerves, paces - look / looks_a_pace)
    gap = future.courses[0].place() - future.courses[1].place()
    spare = max(gap.xz().length() - berth, gap.y.abs() - headroom)
    if spare < roughness { crowding += (roughness - spare).powi(3) }
  }

  crowding
}

// No planks are laid beyond the `paces` that are still to be walked.
fn Forecast.look_further(edit self, swerves: [Swerve; 2], paces: Int) {
  strides = 1.0 / F64(looks_a_pace)
  needs_planks = @courses.any(course => course.paces_left() <= paces)
  @wishes.clear_in -= strides * stride_seconds
  for lover in Lover.all {
    if needs_planks and not @are_joined {
      @extend(lover, swerves[Int(lover)], strides)
      @try_to_join()
    }

    @courses[Int(lover)].walk(strides)
  }
}

fn Forecast.extend(edit self, lover: Lover, swerve: Swerve, strides: F64) {
  other = @courses[Int(lover.partner())].tip.at
  edit course = @courses[Int(lover)]
  headway = course.extend(@wishes.aim(lover, course.tip.at), swerve, other, strides)
  @wishes.keep_up(lover, headway)
}

fn Forecast.try_to_join(edit self) {
  if @wishes.clear_in > rough_seconds { return }
  touch = @wishes.contact(@courses[0].end(), @courses[1].end(), doubt: roughness)
  @are_joined = touch == :joined and @wishes.clear_in <= -rough_seconds
  if touch == :overlapping { @wishes.clear_in = clearing_seconds }
}

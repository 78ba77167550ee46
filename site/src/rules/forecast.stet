// Looks ahead to where the lovers will walk. A walker can only go where the birds have landed, so a
// collision has to be seen coming while the bridges are still being laid.
import ./flock { Flock }
import ./geometry { Point, distance }
import ./retracing { Retracing }
import ./sky { Lure }
import ./tip { Aim, Swerve, Tip }
import ./walker { Walker, haste, stance, stride_seconds }

// Lovers who have just parted, or come too close, need time to get clear before they can meet.
pub const clearing_seconds = 3.0

// To take each other's hands, they have to stand at least this many paces apart.
const elbow_room = 1.0

// To pass each other they need 0.8 paces on the level, or 4 in height.
const berth = 0.8
const headroom = 4.0

// A forecast can be out by this many paces or seconds, so it leaves that much to spare.
const roughness = 0.15
const rough_seconds = 0.1

// With less crowding than this, the lovers use up only some of what was left to spare.
const slight_crowding = 0.002

// A forecast goes this many paces past the ends of the bridges, in this many looks for each.
const foresight = 3
const looks_a_pace = 10

// Tips that are this many paces apart needn't think of swerving yet.
const safe_range = 10.0

// The turns that a tip can make by starting again from its last plank, in radians.
const fresh_turns = [0.0, 0.6, -0.6, 1.2, -1.2, 1.8, -1.8]

pub fn are_clear(hers: Point, his: Point) -> Bool {
  gap = hers - his
  gap.y.abs() >= headroom or gap.xz().length() >= berth
}

pub type Contact = apart | joined | overlapping

// A bridge's last plank, and where a walker would stand who had got to it.
pub data End { plank: Point, stance: Point }

// If one bridge has come down on top of the other, stopping would leave the lovers standing in the
// same place. A join counts only if it has `doubt` paces to spare.
fn contact(hers: End, his: End, doubt: F64) -> Contact {
  gap = hers.plank - his.plank
  slack = min(1.7 - gap.length(), 0.7 - gap.y.abs())
  if slack < -doubt { return :apart }
  room = (hers.stance - his.stance).xz().length()
  if room < elbow_room + 2.0 * doubt { return :overlapping }
  if slack >= doubt { :joined } else { :apart }
}

// A sketch of a walker. The `footholds` are where the feet last stood, and then the planks ahead.
data Course { footholds: List<Point>, stride: F64, tip: Tip, laying: F64, crew_size: Int }

fn Course.new(walker: Walker, flock: Flock) -> Course {
  crew = flock.roster.crew(walker.lover)
  feet = flock.feet[Int(walker.lover)]
  ahead = crew.birds[(if feet.has_left_bank { 1 } else { 0 })..crew.landed]
  Course {
    footholds: [feet.behind, feet.planted] + ahead.map(bird => flock.places[bird]),
    stride: walker.stride,
    tip: walker.tip,
    laying: walker.laying,
    crew_size: crew.birds.size,
  }
}

fn Course.place(self) -> Point { stance(@footholds[0], @footholds[1], @footholds[2], @stride) }
fn Course.paces_left(self) -> Int { @footholds.size - 2 }

fn Course.end(self) -> End {
  plank = @footholds[@footholds.size - 1]
  End { plank, stance: @footholds[@footholds.size - 2].mix(plank, 0.5) }
}

fn Course.extend(edit self, aim: Aim, swerve: Swerve, other: Point, strides: F64) {
  flying = @crew_size - (@footholds.size - 1)
  paces = haste(F64(flying) - @laying + @stride, @crew_size) * strides
  @tip.steer(aim, swerve, other, paces)
  @laying += paces
  if @laying < 1.0 { return }
  @laying -= 1.0
  @footholds.push(@tip.at - @tip.forward() * @laying)
}

fn Course.walk(edit self, strides: F64) {
  if @stride < 1.0 { @stride += strides }
  if @stride < 1.0 or @paces_left() == 1 { return }
  @stride -= 1.0
  @footholds.remove_range(0, 1)
}

// The bridges can't join for another `clear_in` seconds, and follow their `lures` until then even
// if the lovers are seeking each other. A `retracing` takes the place of both lures and seeking.
pub data Wishes { lures: [Lure; 2], are_seeking: Bool, clear_in: F64, retracing: Retracing? }

// Lovers who are retracing pass each other by until both have finished, and then go round again if
// they've strayed from where they met before.
pub fn Wishes.contact(self, hers: End, his: End, doubt: F64 = 0.0) -> Contact {
  touch = contact(hers, his, doubt)
  retracing = @retracing else return touch
  if touch == :apart or not retracing.is_finished() { return :apart }
  if retracing.is_near_old_meeting(hers.plank.mix(his.plank, 0.5)) { touch } else { :overlapping }
}

pub fn Wishes.aim(self, side: Int, tip: Point) -> Aim {
  if @retracing is some(retracing) {
    can_meet = retracing.is_finished() and @clear_in <= 0.0
    return if can_meet { :meet } else { retracing.aim(side, tip) }
  }

  if @are_seeking and @clear_in <= 0.0 { :meet } else { :follow(@lures[side]) }
}

// How the two tips are to keep the lovers clear. If it's too late for a swerve alone, they first
// go back to their last planks, and make these `turns` there.
pub data Dodge { swerves: [Swerve; 2] = [:as_aimed, :as_aimed], turns: [F64; 2]? = none }

pub type Forecast { courses: [Course; 2], wishes: Wishes, are_joined: Bool = false }

pub fn Forecast.new(walkers: [Walker; 2], flock: Flock, wishes: Wishes) -> Forecast {
  Forecast { courses: [Course(walkers[0], flock), Course(walkers[1], flock)], wishes }
}

// Whether the lovers could walk to the ends of the bridges as they are, without bumping.
pub fn Forecast.is_safe_to_join(self) -> Bool {
  Forecast { ..self, are_joined: true }.crowding(Dodge {}) < slight_crowding
}

// This is no dodge at all, unless the lovers might collide without one.
pub fn Forecast.dodge(self) -> Dodge {
  if distance(@courses[0].tip.at, @courses[1].tip.at) > safe_range { return Dodge {} }
  (swerve, crowding) = @best_swerves(none)
  if crowding < slight_crowding { return swerve }
  for hers in fresh_turns {
    for his in fresh_turns {
      (fresh_start, remaining) = @best_swerves([hers, his])
      if remaining < slight_crowding / 2.0 { return fresh_start }
    }
  }

  swerve
}

fn Forecast.best_swerves(self, turns: [F64; 2]?) -> (Dodge, F64) {
  var best = (Dodge {}, F64.infinity())
  does_she_give_way = @wishes.retracing is some(retracing) and retracing.does_she_give_way()
  for last_resort in Swerve.all {
    for first_resort in Swerve.all {
      swerves = if does_she_give_way {
        [first_resort, last_resort]
      } else {
        [last_resort, first_resort]
      }

      dodge = Dodge { swerves, turns }
      crowding =
        @crowding(dodge) + (if @is_winding(swerves) { slight_crowding / 10.0 } else { 0.0 })
      if crowding < best.1 { best = (dodge, crowding) }
      if crowding == 0.0 { return best }
    }
  }

  best
}

// Tips that swerve the same way, one above the other, could keep that up for ever. So any other
// dodge that's as clear comes first.
fn Forecast.is_winding(self, swerves: [Swerve; 2]) -> Bool {
  swerves[0] != :as_aimed
    and swerves[0] == swerves[1]
    and (@courses[0].tip.at - @courses[1].tip.at).y.abs() >= headroom
}

// This is 0 if the lovers keep well clear, and grows with how close they come and for how long.
fn Forecast.crowding(self, dodge: Dodge) -> F64 {
  var future = copy self, crowding = 0.0
  if dodge.turns is some(turns) {
    for side in 0..2 {
      edit course = future.courses[side]
      course.tip = Tip { at: course.end().plank, bearing: course.tip.bearing + turns[side] }
      course.laying = 0.0
    }
  }

  paces = max(@courses[0].paces_left(), @courses[1].paces_left()) + foresight
  for look in 0..paces * looks_a_pace {
    future.look_further(dodge.swerves, paces - look / looks_a_pace)
    gap = future.courses[0].place() - future.courses[1].place()
    spare = max(gap.xz().length() - berth, gap.y.abs() - headroom)
    if spare < roughness { crowding += (roughness - spare).powi(3) }
  }

  crowding
}

// No planks are laid beyond the `paces` that are still to be walked.
fn Forecast.look_further(edit self, swerves: [Swerve; 2], paces: Int) {
  strides = 1.0 / F64(looks_a_pace)
  needs_planks = @courses.any(course => course.paces_left() <= paces)
  @wishes.clear_in -= strides * stride_seconds
  for side in 0..2 {
    if needs_planks and not @are_joined {
      aim = @wishes.aim(side, @courses[side].tip.at)
      @courses[side].extend(aim, swerves[side], @courses[1 - side].tip.at, strides)
      if edit @wishes.retracing is some(retracing) {
        retracing.keep_up(
          side,
          @courses[side].tip.at,
          strides,
          @courses[side].laying,
          swerves[side],
        )
      }

      if @wishes.clear_in <= rough_seconds {
        touch = @wishes.contact(@courses[0].end(), @courses[1].end(), doubt: roughness)
        @are_joined = touch == :joined and @wishes.clear_in <= -rough_seconds
        if touch == :overlapping { @wishes.clear_in = clearing_seconds }
      }
    }

    @courses[side].walk(strides)
  }
}

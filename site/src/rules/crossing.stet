// The whole story, a tick at a time.
import ./flock { Flock, Tick, is_within, longest_tick, top_speed }
import ./geometry { Point, bearing_of, distance }
import ./magpie { Magpie }
import ./roster { Bird, Lover, flock_size, most_resting }
import ./sky
import ./walker { Walker, stride_seconds }

const printed_seconds = 2.5

// Birds leave work or come back to it one at a time, at least this many seconds apart.
const shift_gap = 0.15

pub type Act =
  | printed  // The figure is still only a figure.
  | walking

pub type Crossing {
  pub readonly flock: Flock,
  pub readonly magpies: List<Magpie>,
  pub readonly walkers: [Walker; 2],
  pub readonly act: Act = :printed,
  pub readonly seconds: F64 = 0.0,
  pub readonly act_seconds: F64 = 0.0,
  pub readonly wanted_resting: Int = 0,
  next_shift_at: F64 = 0.0,
}

// The figure starts with the birds laid end to end from both banks, and a gap in the middle.
pub fn Crossing.new() -> Crossing {
  var places = List<Point>(), magpies = List<Magpie>()
  for lover in Lover.all {
    outward = sky.bank(lover.partner()).normalize_or_zero()
    for pace in 1..=flock_size / 2 {
      places.push(sky.bank(lover) + outward * F64(pace))
      magpies.push(Magpie(magpies.size, bearing_of(outward)))
    }
  }

  flock = Flock(places, sky.bank(:weaver), sky.bank(:cowherd))
  Crossing { flock, magpies, walkers: [Walker(:weaver, flock), Walker(:cowherd, flock)] }
}

pub fn Crossing.walker(self, lover: Lover) -> read Walker { @walkers[Int(lover)] }
pub fn Crossing.place_of(self, lover: Lover) -> Point { @walker(lover).place(@flock) }
pub fn Crossing.steps(self) -> Int { @walkers[0].steps + @walkers[1].steps }

// The average time between one treading of a working bird and the next.
pub fn Crossing.lap_seconds(self) -> F64 { F64(@flock.roster.at_work()) / 2.0 * stride_seconds }

pub fn Crossing.send_to_rest(edit self, count: Int) {
  @wanted_resting = count.clamp(0, most_resting)
}

pub fn Crossing.run(edit self, seconds: F64) {
  ticks = (seconds / longest_tick).ceil()
  for _ in 0..ticks.to_int_clamped() { @advance(min(seconds / ticks, longest_tick)) }
}

pub fn Crossing.advance(edit self, tick: Tick) {
  // No magpie ever skips a part of its journey.
  claim every bird in 0..flock_size {
    is_within(top_speed * tick, old @flock.places[bird], @flock.places[bird])
  }

  @seconds += tick
  @act_seconds += tick
  if @act != :printed and tick > 0.0 {
    @change_shifts()
    for lover in Lover.all { @steer(lover, tick) }
    @fly(tick)
    for lover in Lover.all { @walk(lover, tick) }
  }

  @move_story_on()
}

fn Crossing.move_story_on(edit self) {
  if @act == :printed and @act_seconds >= printed_seconds { @begin(:walking) }
}

fn Crossing.begin(edit self, act: Act) {
  @act = act
  @act_seconds = 0.0
}

fn Crossing.change_shifts(edit self) {
  resting = @flock.roster.resting.size
  if resting == @wanted_resting or @seconds < @next_shift_at { return }
  has_changed = if resting < @wanted_resting { @flock.rest_one() } else { @flock.recall_one() }
  if has_changed { @next_shift_at = @seconds + shift_gap }
}

fn Crossing.steer(edit self, lover: Lover, tick: Tick) {
  @walkers[Int(lover)].extend_toward(
    sky.stroll(lover, @act_seconds),
    @flock.roster.crew(lover),
    tick,
  )
}

fn Crossing.walk(edit self, lover: Lover, tick: Tick) {
  edit walker = @walkers[Int(lover)]
  walker.turn_toward(@flock.along_bridge(lover, 0), tick)
  walker.lay_plank(edit @flock)
  hindmost = @flock.roster.crew(lover).birds[0]
  trodden = walker.walk(edit @flock, tick) else return
  @magpies[trodden].bear_foot()
  if hindmost != trodden { @magpies[hindmost].drop_away(@flock.places[hindmost]) }
}

fn Crossing.fly(edit self, tick: Tick) {
  before = copy @flock.places
  var marks = List<Point>()
  for bird in 0..flock_size { marks.push(@choose_mark(bird, tick)) }
  @flock.fly(marks, tick)
  for bird in 0..flock_size {
    @pose(bird, (@flock.places[bird] - before[bird]) / tick, tick)
  }
}

fn Crossing.choose_mark(edit self, bird: Bird, tick: Tick) -> Point {
  at = @flock.places[bird]
  match @flock.roster.duty(bird) {
    :plank(_, _) => at
    :resting(perch) => @magpies[bird].seek(at, sky.perch(perch), 1.6, tick)
    :flying(lover, queued) => {
      heel = @place_of(lover)
      @magpies[bird].race(at, @walkers[Int(lover)], heel, queued)
    }
  }
}

fn Crossing.pose(edit self, bird: Bird, velocity: Point, tick: Tick) {
  edit magpie = @magpies[bird]
  match @flock.roster.duty(bird) {
    :plank(lover, place) => magpie.hold_still(@flock.along_bridge(lover, place), tick)
    :resting(perch) if distance(@flock.places[bird], sky.perch(perch)) < 0.4 =>
      magpie.perch(velocity, tick)
    else => magpie.fly(velocity, tick)
  }
}

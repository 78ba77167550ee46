// How one magpie chooses its way through the air, and how it holds itself.
import ./flock { Tick }
import ./geometry { Point, bearing_of, bezier, catch_up, level, origin, point, turn_between, up }
import ./walker { Walker }

// They're named for the twenty-eight lunar mansions.
pub const names: [Str] = [
  "Horn", "Neck", "Root", "Room", "Heart", "Tail", "Basket",
  "Ladle", "Ox", "Girl", "Emptiness", "Rooftop", "Encampment", "Wall",
  "Legs", "Bond", "Stomach", "Hairy Head", "Net", "Turtle Beak", "Three Stars",
  "Well", "Ghost", "Willow", "Star", "Bow", "Wings", "Chariot",
]

pub const cruising_speed = 16.0

// Laps swing out to the two sides by turns, so that the birds don't collide, and can be told from
// the bridge even when that's seen end on.
const lanes = [-2.8, 2.8, -3.8, 3.8]

// Perched birds all face within 0.12 radians of one bearing, so that neighbors don't run together.
const perch_bearings = [-0.7, 0.7, -0.95, 0.95].map(skew => 0.5 + 0.12 * skew)

const wake_length = 14
const wake_gap_seconds = 0.06

// A flight to the tip of a bridge. A lap starts from under the walker's heel, and any other flight
// starts from wherever the bird was when it was called.
data Flight { from: Point, is_lap: Bool, progress: F64 = 0.0 }

pub type Magpie {
  flight: Flight? = none,
  pub readonly velocity: Point = origin,
  pub readonly bearing: F64,
  pub readonly pitch: F64 = 0.0,
  pub readonly roll: F64 = 0.0,
  // This is an angle, which goes once round for each beat of the wings.
  pub readonly wingbeat: F64,
  // These go from 0 to 1, as the bird starts to flap, or folds its wings to perch.
  pub readonly effort: F64 = 0.0,
  pub readonly folded: F64 = 0.0,
  // So does this, as it spreads itself out to be walked on.
  pub readonly flatness: F64 = 0.0,
  pub readonly times_trodden: Int = 0,
  // Where it has just been, with the latest place first.
  pub readonly wake: List<Point> = [],
  wake_seconds: F64 = 0.0,
  // How far to one side of the bridge it flies its laps.
  lane: F64,
  perch_bearing: F64,
}

pub fn Magpie.new(number: Int, bearing: F64) -> Magpie {
  Magpie {
    bearing,
    wingbeat: F64(number) * 2.4,
    lane: lanes[number % lanes.size],
    perch_bearing: perch_bearings[number % perch_bearings.size],
  }
}

pub fn Magpie.is_flat(self) -> Bool { @flatness > 0.5 }
pub fn Magpie.bear_foot(edit self) { @times_trodden += 1 }
pub fn Magpie.drop_away(edit self, from: Point) { @flight = Flight { from, is_lap: true } }
pub fn Magpie.break_off_flight(edit self) { @flight = none }

// Where to be next, so as to land on the tip just as the `queued` birds ahead have had their turns.
// `heel` is where the walker is.
pub fn Magpie.race(edit self, at: Point, walker: Walker, heel: Point, queued: Int) -> Point {
  var flight = @flight else Flight { from: at, is_lap: false }
  paces_left = F64(queued + 1) - walker.laying
  share = if paces_left <= 0.0 { 1.0 } else { walker.advance / (paces_left + walker.advance) }
  flight.progress += (1.0 - flight.progress) * share
  @flight = flight

  tip = walker.tip
  if not flight.is_lap {
    return bezier(flight.from, flight.from - up * 3.0, tip.at - up * 4.0, tip.at, flight.progress)
  }

  aside = level(tip.bearing).cross(up) * @lane
  on_lap([flight.from, heel, tip.at + tip.forward() * 1.2, tip.at], aside, flight.progress)
}

// A lap goes from the first place on its `course` to the last, swooping under the other two.
fn on_lap(course: [Point; 4], aside: Point, progress: F64) -> Point {
  // In any lane it stays below the highest of them, and at halfway it's over three paces below.
  spec top = max(max(course[0].y, course[1].y), max(course[2].y, course[3].y))
  claim if 0.0 <= progress <= 1.0 and course.all(place => -100.0 <= place.y <= 100.0) {
    result.y <= top - 14.0 * progress * (1.0 - progress) + 1e-9
  }

  below = point(aside.x, -5.0, aside.z)
  (a, b, c, d) = (course[0], course[1] + below, course[2] + below, course[3])
  proof bezier_sags(a.y, b.y, c.y, d.y, top, progress)
  bezier(a, b, c, d, progress)
}

// Where to be next, to get to `goal` in its own time. A keener bird follows a moving goal closer.
pub fn Magpie.seek(edit self, at: Point, goal: Point, keenness: F64, tick: Tick) -> Point {
  @flight = none
  offset = goal - at
  wanted = offset.normalize_or_zero() * min(offset.length() * keenness, cruising_speed)
  at + @velocity.mix(wanted, catch_up(keenness * 3.0, tick)) * tick
}

pub fn Magpie.leave_wake(edit self, at: Point, tick: Tick) {
  @wake_seconds += tick
  if @wake_seconds < wake_gap_seconds { return }
  @wake_seconds -= wake_gap_seconds
  @wake.insert(0, at)
  @wake.truncate(wake_length)
}

// Faces the way that it has just moved, and banks into the turn.
pub fn Magpie.fly(edit self, velocity: Point, tick: Tick) {
  ground_speed = velocity.x.hypot(velocity.z)
  turn = turn_between(@bearing, bearing_of(velocity)) * min(ground_speed / 2.0, 1.0)
  @lean(turn, velocity.y.atan2(ground_speed + 1.5), tick)
  @work_wings(velocity, 1.0, 0.0, tick)
}

// Lies along the bridge with its wings spread.
pub fn Magpie.hold_still(edit self, along: Point, tick: Tick) {
  @lean(turn_between(@bearing, bearing_of(along)), along.y * 0.5, tick)
  @work_wings(origin, 0.0, 0.0, tick)
}

pub fn Magpie.perch(edit self, velocity: Point, tick: Tick) {
  @lean(turn_between(@bearing, @perch_bearing), 0.65, tick)
  @work_wings(velocity, 0.0, 1.0, tick)
}

fn Magpie.lean(edit self, turn: F64, pitch: F64, tick: Tick) {
  share = catch_up(12.0, tick)
  @bearing += turn * share
  @pitch += (pitch - @pitch) * share
  @roll += ((turn * 1.5).clamp(-0.9, 0.9) - @roll) * share
}

fn Magpie.work_wings(edit self, velocity: Point, effort: F64, folded: F64, tick: Tick) {
  @velocity = velocity
  @effort += (effort - @effort) * catch_up(9.0, tick)
  @folded += (folded - @folded) * catch_up(7.0, tick)
  @flatness += (1.0 - max(effort, folded) - @flatness) * catch_up(9.0, tick)
  @wingbeat += (5.0 + 8.0 * @effort + min(velocity.length(), 12.0) * 1.4) * tick
}

// A curve's height is a weighted average of four, so it's pulled down by the two in the middle.
proof fn bezier_sags(a: F64, b: F64, c: F64, d: F64, top: F64, t: F64) {
  spec s = 1.0 - t
  spec low = top - 4.9
  spec are_ends_under = -200.0 <= a <= top and -200.0 <= d <= top
  spec is_middle_low = -200.0 <= b <= low and -200.0 <= c <= low
  spec applies = 0.0 <= t <= 1.0 and -100.0 <= top <= 100.0 and are_ends_under and is_middle_low
  claim if applies {
    a * (s * s * s) + b * (3.0 * s * s * t) + c * (3.0 * s * t * t) + d * (t * t * t)
      <= top - 14.0 * t * s + 1e-9
  }

  if not applies { return }

  // Each height is replaced by its limit.
  prove a * (s * s * s) <= top * (s * s * s) + 1e-11
  prove b * (3.0 * s * s * t) <= low * (3.0 * s * s * t) + 1e-11
  prove c * (3.0 * s * t * t) <= low * (3.0 * s * t * t) + 1e-11
  prove d * (t * t * t) <= top * (t * t * t) + 1e-11

  // The weights add up to 1, and the middle two to 3 * t * s.
  prove top * (s * s * s) + low * (3.0 * s * s * t) + low * (3.0 * s * t * t) + top * (t * t * t)
    <= top - 14.7 * t * s + 1e-10
}

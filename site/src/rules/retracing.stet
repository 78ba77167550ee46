// How far the two bridges have got along the routes of an earlier year.
import ./geometry { Point, distance }
import ./sky { Lure }
import ./tip { Aim }

// A tip that comes this close to a footfall has been there. Its planks are a pace apart, so one of
// them lands within a pace.
const near_enough = 0.8

// Swerves add up on a long route. A tip that has lost this many paces wins them back by looking
// further ahead, which takes it round the inside of each gentle bend.
const most_lost = 20.0
const hurried_sight = 1.5

// `next` is the first footfall that the tip hasn't been to, and `paces` is how far it has come from
// the start. The footfalls are shared, since each forecast takes a copy of the trail.
data Trail { footfalls: Frozen<List<Point>>, next: Int = 0, paces: F64 = 0.0 }

fn Trail.is_finished(self) -> Bool { @next >= @footfalls.size }

fn Trail.paces_lost(self) -> F64 { @paces - F64(@next) }

fn Trail.is_done_with_next(self, tip: Point) -> Bool {
  footfall = @footfalls[@next]
  range = distance(tip, footfall)
  if range < near_enough { return true }
  before = @footfalls.get(@next - 1) else return false
  after = @footfalls.get(@next + 1) else return false
  is_late = @paces_lost() > most_lost
  if is_late and range < hurried_sight and distance(before, after) > 1.8 { return true }

  // A tip that has swerved wide of a footfall doesn't go back for it.
  (tip - footfall).dot(footfall - before) > 0.0 and distance(tip, after) < range
}

pub type Retracing { pub readonly year: Int, trails: [Trail; 2], met_at: Point }

pub fn Retracing.new(
  year: Int,
  take hers: List<Point>,
  take his: List<Point>,
  met_at: Point,
) -> Retracing {
  require not hers.is_empty() and not his.is_empty()

  trails = [Trail { footfalls: Frozen.of(hers) }, Trail { footfalls: Frozen.of(his) }]
  Retracing { year, trails, met_at }
}

pub fn Retracing.is_finished(self) -> Bool { @trails[0].is_finished() and @trails[1].is_finished() }

pub fn Retracing.is_near_old_meeting(self, place: Point) -> Bool {
  claim if result { distance(place, @met_at) <= 5.0 }

  // The old place was rounded when it was entered.
  distance(place, @met_at) < 4.9
}

// Where one swerve is enough, it's made by whoever has finished. Otherwise it's his to make, until
// he has lost more time by it than she has.
pub fn Retracing.does_she_give_way(self) -> Bool {
  (hers, his) = (@trails[0], @trails[1])
  not his.is_finished() and (hers.is_finished() or his.paces_lost() > hers.paces_lost() + 5.0)
}

// Whoever has finished circles the end of their route.
pub fn Retracing.aim(self, side: Int) -> Aim {
  trail = @trails[side]
  if trail.is_finished() {
    return :follow(Lure { at: trail.footfalls[trail.footfalls.size - 1] })
  }

  :reach(trail.footfalls[trail.next])
}

// A tip has just moved on by this many `paces`.
pub fn Retracing.keep_up(edit self, side: Int, tip: Point, paces: F64) {
  edit trail = @trails[side]
  if trail.next > 0 { trail.paces += paces }
  while not trail.is_finished() and trail.is_done_with_next(tip) { trail.next += 1 }
}

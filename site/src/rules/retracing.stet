// How far the two bridges have got along the routes of an earlier year.
import ./geometry { Point, distance }
import ./roster { Lover }
import ./sky { Lure }
import ./tip { Aim, Headway }

// A bridge has been to a footfall once its next plank is sure to land within this many paces of it.
// The rest of a pace is to spare, since a tip overshoots a little before its bird lands.
const widest_miss = 0.92

// The tip has to come this close too, or it could pass a whole tight loop from the middle of it.
const near_enough = 0.6

// Swerves and loops add up on a long route. A tip that has lost this many paces wins them back by
// coming no closer than it must, and by looking further ahead, which takes it round the inside of
// each gentle bend.
const most_lost = 20.0
const hurried_sight = 1.5

// `next` is the first footfall that the bridge hasn't been to, and `paces` is how far its tip has
// come from the start. The footfalls are shared, since each forecast takes a copy of the trail.
data Trail {
  footfalls: Frozen<List<Point>>,
  next: Int = 0,
  paces: F64 = 0.0,
  // This lasts until the bridge is back on the route.
  has_swerved: Bool = false,
}

fn Trail.is_finished(self) -> Bool { @next >= @footfalls.size }

fn Trail.paces_lost(self) -> F64 { @paces - F64(@next) }
fn Trail.is_late(self) -> Bool { @paces_lost() > most_lost }

fn Trail.goal(self, tip: Point) -> Point {
  footfall = @footfalls[@next]
  before = @footfalls.get(@next - 1) else return footfall
  after = @footfalls.get(@next + 1) else return footfall
  is_gentle = distance(before, after) > 1.8
  if @is_late() and is_gentle and distance(tip, footfall) < hurried_sight {
    after
  } else {
    footfall
  }
}

// The next plank is `to_go` paces on from the tip, whichever way that turns meanwhile.
fn Trail.has_reached_next(self, tip: Point, to_go: F64) -> Bool {
  range = distance(tip, @footfalls[@next])
  range + to_go < widest_miss and (range < near_enough or @is_late())
}

// A tip that has swerved wide of a footfall doesn't go back for it.
fn Trail.has_swerved_past_next(self, tip: Point) -> Bool {
  footfall = @footfalls[@next]
  before = @footfalls.get(@next - 1) else return false
  after = @footfalls.get(@next + 1) else return false
  @has_swerved
    and (tip - footfall).dot(footfall - before) > 0.0
    and distance(tip, after) < distance(tip, footfall)
}

pub type Retracing { pub readonly year: Int, trails: [Trail; 2], met_at: Point }

pub fn Retracing.new(
  year: Int,
  take hers: List<Point>,
  take his: List<Point>,
  met_at: Point,
) -> Retracing {
  require not hers.is_empty() and not his.is_empty()

  trails = [Trail { footfalls: Frozen.of(hers) }, Trail { footfalls: Frozen.of(his) }]
  Retracing { year, trails, met_at }
}

pub fn Retracing.is_finished(self) -> Bool { @trails[0].is_finished() and @trails[1].is_finished() }

pub fn Retracing.is_near_old_meeting(self, place: Point) -> Bool {
  claim if result { distance(place, @met_at) <= 5.0 }

  // The old place was rounded when it was entered.
  distance(place, @met_at) < 4.9
}

// Where one swerve is enough, it's made by whoever has finished. Otherwise it's his to make, until
// he has lost more time by it than she has.
pub fn Retracing.first_to_swerve(self) -> Lover {
  (hers, his) = (@trails[0], @trails[1])
  if his.is_finished() { return :cowherd }
  if hers.is_finished() or his.paces_lost() > hers.paces_lost() + 5.0 { :weaver } else { :cowherd }
}

// Whoever has finished circles the end of their route.
pub fn Retracing.aim(self, lover: Lover, tip: Point) -> Aim {
  trail = @trails[Int(lover)]
  if trail.is_finished() {
    return :follow(Lure { at: trail.footfalls[trail.footfalls.size - 1] })
  }

  :reach(trail.goal(tip))
}

pub fn Retracing.keep_up(edit self, lover: Lover, headway: Headway) {
  // Only a swerve lets a footfall be left behind while the next plank could land a pace from it.
  spec before = old @trails[Int(lover)]
  spec has_kept_course = headway.swerve == :as_aimed and not before.has_swerved
  claim if has_kept_course { not @trails[Int(lover)].has_swerved }
  claim if has_kept_course {
    every n in before.next..@trails[Int(lover)].next {
      is_within_a_pace(before.footfalls[n], headway.at, headway.laying)
    }
  }

  edit trail = @trails[Int(lover)]
  if trail.next > 0 { trail.paces += headway.paces }
  if headway.swerve != :as_aimed { trail.has_swerved = true }
  while not trail.is_finished() {
    invariant if has_kept_course {
      not trail.has_swerved
        and (every n in before.next..trail.next {
          is_within_a_pace(before.footfalls[n], headway.at, headway.laying)
        })
    }

    if trail.has_reached_next(headway.at, max(1.0 - headway.laying, 0.0)) {
      trail.has_swerved = false
    } else if not trail.has_swerved_past_next(headway.at) {
      return
    }

    trail.next += 1
  }
}

spec fn is_within_a_pace(footfall: Point, tip: Point, laying: F64) -> Bool {
  distance(tip, footfall) + max(1.0 - laying, 0.0) < 1.0
}

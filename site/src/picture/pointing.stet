// Works out what a spot on the canvas means in the sky.
import math { pi }
import ../rules/crossing { Crossing }
import ../rules/geometry { Point, point, up }
import ../rules/roster { Bird, Lover, flock_size }
import ../rules/sky { Cluster, Lure }
import ./camera { Lens, Spot }

// However small a thing is drawn, a finger can hit it from this many pixels away.
const least_reach = 22.0

// Overhead is within this many paces of the line straight up from a walker's feet, and between
// these heights on it. From too steep a view, that can't be told from what's behind the walker.
const column_radius = 2.0
const column_bottom = 4.0
const column_top = 12.0
const steepest_look = 55.0 * pi / 180.0

// The end of the bridge may be as high as the pointer already, and it still has to climb.
const least_climb = 3.0

// Something to point at, which is `radius` paces in size.
data Target<T> { id: T, at: Point, radius: F64 }

fn nearest<T: Copy>(targets: [Target<T>], lens: Lens, pointer: Spot) -> T? {
  var best: T? = none, best_gap = F64.infinity()
  for target in targets {
    seen = lens.see(target.at) else continue
    gap = (seen.at - pointer).length()
    if gap < min(max(target.radius * seen.scale, least_reach), best_gap) {
      best = target.id
      best_gap = gap
    }
  }

  best
}

// The ring that a walker is led by floats just ahead of their bridge.
pub fn ring(crossing: Crossing, lover: Lover) -> Point {
  tip = crossing.walker(lover).tip
  tip.at + tip.forward() * 1.6
}

// A walker can be taken by their ring, or by the waist.
pub fn lover_at(pointer: Spot, lens: Lens, crossing: Crossing) -> Lover? {
  var targets = List<Target<Lover>>()
  for id in Lover.all {
    targets.push(Target { id, at: ring(crossing, id), radius: 1.5 })
    targets.push(Target { id, at: crossing.place_of(id) + up * 2.2, radius: 1.6 })
  }

  nearest(targets, lens, pointer)
}

pub fn bird_at(pointer: Spot, lens: Lens, crossing: Crossing) -> Bird? {
  var targets = List<Target<Bird>>()
  for id in 0..flock_size {
    targets.push(Target { id, at: crossing.flock.places[id], radius: 0.9 })
  }

  nearest(targets, lens, pointer)
}

// The air above a walker, as the picture showed it at one moment. It stays there while they climb.
pub type Column { lens: Lens, feet: Point, bridge_height: F64 }

pub fn Column.new(lens: Lens, crossing: Crossing, lover: Lover) -> Column {
  Column { lens, feet: crossing.place_of(lover), bridge_height: crossing.walker(lover).tip.at.y }
}

// This is none unless the pointer is overhead.
pub fn Column.place_at(self, pointer: Spot) -> Point? {
  if @lens.forward.y.abs() > steepest_look.sin() { return none }

  // The pointer is put on an upright wall through the feet, which faces the eye.
  ray = @lens.place_under(pointer, 1.0) - @lens.eye
  depth = (@feet - @lens.eye).xz().dot(@lens.forward.xz()) / ray.xz().dot(@lens.forward.xz())
  place = @lens.eye + ray * depth
  offset = place - @feet
  is_overhead = offset.xz().length() <= column_radius and column_bottom <= offset.y <= column_top
  if depth <= 0.0 or not is_overhead { return none }
  point(place.x, max(place.y, @bridge_height + least_climb), place.z)
}

// A pointer has no depth, so it's taken to be as far off as `anchor`, unless it's on a cluster of
// stars, on the end of the other bridge, or in the walker's `column`.
pub fn lure_at(
  pointer: Spot,
  lens: Lens,
  anchor: Point,
  other_end: Point,
  column: Column? = none,
) -> Lure {
  var targets = List<Target<Lure>>()
  for cluster in Cluster.all {
    targets.push(Target { id: cluster.lure(), at: cluster.center, radius: 2.0 })
  }

  targets.push(Target { id: Lure { at: other_end }, at: other_end, radius: 1.5 })
  if nearest(targets, lens, pointer) is some(lure) { return lure }
  if column?.place_at(pointer) is some(place) { return Lure { at: sky.within_bounds(place) } }
  ray = lens.place_under(pointer, 1.0) - lens.eye
  Lure { at: sky.within_bounds(at_walking_height(on_wall(ray, lens, anchor), ray)) }
}

// The pointer slides on a wall through `anchor`. The wall is upright, so that what's above a walker
// on the page is overhead in the sky. It tips over to face an eye that's looking steeply.
fn on_wall(ray: Point, lens: Lens, anchor: Point) -> Point {
  normal = point(lens.forward.x, lens.forward.y.powi(5), lens.forward.z)
  lens.eye + ray * (max((anchor - lens.eye).dot(normal), 1.0) / max(ray.dot(normal), 0.1))
}

// A place that's too high or low slides along the ray, so that it stays under the pointer. A ray
// that's nearly level would take it too far.
fn at_walking_height(place: Point, ray: Point) -> Point {
  if ray.y.abs() < 0.15 { return place }
  place + ray * ((place.y.clamp(0.0, sky.ceiling) - place.y) / ray.y)
}

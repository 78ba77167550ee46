// Works out what a spot on the canvas means in the sky.
import math { pi }
import ../rules/crossing { Crossing }
import ../rules/geometry { Point, point, up }
import ../rules/roster { Bird, Lover, flock_size }
import ../rules/sky { Cluster, Lure }
import ./camera { Lens, Spot }

// However small a thing is drawn, a finger can hit it from this many pixels away.
const least_reach = 22.0

// Overhead is within this many paces of the line straight up from a walker's feet, and between
// these heights on it. From too steep a view, that can't be told from what's behind the walker.
const column_radius = 2.0
const column_bottom = 4.0
const column_top = 12.0
const steepest_look = 55.0 * pi / 180.0

// The end of the bridge may be as high as the pointer already, and it still has to climb.
const least_climb = 3.0

// Something to point at, which is `radius` paces in size.
data Target<T> { id: T, at: Point, radius: F64 }

fn nearest<T: Copy>(targets: [Target<T>], lens: Lens, pointer: Spot) -> T? {
  var best: T? = none, best_gap = F64.infinity()
  for target in targets {
    seen = lens.see(target.at) else continue
    gap = (seen.at - pointer).length()
    if gap < min(max(target.radius * seen.scale, least_reach), best_gap) {
      best = target.id
      best_gap = gap
    }
  }

  best
}

// The ring that a walker is led by floats just ahead of their bridge.
pub fn ring(crossing: Crossing, lover: Lover) -> Point {
  tip = crossing.walker(lover).tip
  tip.at + tip.forward() * 1.6
}

// A walker can be taken by their ring, or by the waist.
pub fn lover_at(pointer: Spot, lens: Lens, crossing: Crossing) -> Lover? {
  var targets = List<Target<Lover>>()
  for id in Lover.all {
    targets.push(Target { id, at: ring(crossing, id), radius: 1.5 })
    targets.push(Target { id, at: crossing.place_of(id) + up * 2.2, radius: 1.6 })
  }

  nearest(targets, lens, pointer)
}

pub fn bird_at(pointer: Spot, lens: Lens, crossing: Crossing) -> Bird? {
  var targets = List<Target<Bird>>()
  for id in 0..flock_size {
    targets.push(Target { id, at: crossing.flock.places[id], radius: 0.9 })
  }

  nearest(targets, lens, pointer)
}

// The air above a walker, as the picture showed it at one moment. It stays there while they climb.
type Column { lens: Lens, feet: Point, bridge_height: F64 }

fn Column.new(lens: Lens, crossing: Crossing, lover: Lover) -> Column {
  Column { lens, feet: crossing.place_of(lover), bridge_height: crossing.walker(lover).tip.at.y }
}

// This is none unless the pointer is overhead.
fn Column.place_at(self, pointer: Spot) -> Point? {
  if @lens.forward.y.abs() > steepest_look.sin() { return none }

  // The pointer is put on an upright wall through the feet, which faces the eye.
  ray = @lens.place_under(pointer, 1.0) - @lens.eye
  depth = (@feet - @lens.eye).xz().dot(@lens.forward.xz()) / ray.xz().dot(@lens.forward.xz())
  place = @lens.eye + ray * depth
  offset = place - @feet
  is_overhead = offset.xz().length() <= column_radius and column_bottom <= offset.y <= column_top
  if depth <= 0.0 or not is_overhead { return none }
  point(place.x, max(place.y, @bridge_height + least_climb), place.z)
}

// A hold on one end of a bridge, which has been taken to the spot `at`. The `anchor` is where that
// end was at first, so that a pointer that stays still means a place that stays still. It has a
// `column` while it's overhead.
pub type Grip {
  pub readonly lover: Lover,
  pub readonly at: Spot,
  anchor: Point,
  column: Column? = none,
}

// A grip starts on the lover's ring.
pub fn Grip.new(lover: Lover, lens: Lens, crossing: Crossing) -> Grip {
  anchor = ring(crossing, lover)
  Grip { lover, at: lens.see(anchor)?.at else (lens.size / 2.0), anchor }
}

// The walker soon leaves the spot that a column stands on, and an unsteady hand mustn't lose it.
pub fn Grip.moved_to(self, at: Spot, lens: Lens, crossing: Crossing) -> Grip {
  if @column?.place_at(at) is not none { return Grip { ..self, at } }
  column = Column(lens, crossing, @lover)
  Grip { ..self, at, column: if column.place_at(at) is none { none } else { column } }
}

// A spot has no depth, so it means the first of these that it's on: a cluster or the other ring, a
// place overhead, or a place about as far off as the anchor.
pub fn Grip.lure(self, lens: Lens, crossing: Crossing) -> Lure {
  if landmark_at(@at, lens, ring(crossing, @lover.partner())) is some(lure) { return lure }
  place = @column?.place_at(@at) else place_beside(@anchor, @at, lens)
  Lure { at: sky.within_bounds(place) }
}

fn landmark_at(pointer: Spot, lens: Lens, other_ring: Point) -> Lure? {
  var targets = List<Target<Lure>>()
  for cluster in Cluster.all {
    targets.push(Target { id: cluster.lure(), at: cluster.center, radius: 2.0 })
  }

  targets.push(Target { id: Lure { at: other_ring }, at: other_ring, radius: 1.5 })
  nearest(targets, lens, pointer)
}

// The pointer slides on a wall through `anchor`. In a level view the wall is upright, so that
// pointing higher leads higher. It tips over to face an eye that's looking steeply, which would
// otherwise see it edge on. A column can't tip, so it has a wall of its own.
fn place_beside(anchor: Point, pointer: Spot, lens: Lens) -> Point {
  ray = lens.place_under(pointer, 1.0) - lens.eye
  normal = point(lens.forward.x, lens.forward.y.powi(5), lens.forward.z)
  depth = max((anchor - lens.eye).dot(normal), 1.0) / max(ray.dot(normal), 0.1)
  at_walking_height(lens.eye + ray * depth, ray)
}

// A place that's too high or low slides along the ray, so that it stays under the pointer. A ray
// that's nearly level would take it too far.
fn at_walking_height(place: Point, ray: Point) -> Point {
  if ray.y.abs() < 0.15 { return place }
  place + ray * ((place.y.clamp(0.0, sky.ceiling) - place.y) / ray.y)
}

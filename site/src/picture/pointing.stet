// Works out what a spot on the canvas means in the sky.
import ../rules/crossing { Crossing }
import ../rules/geometry { Point, point, up }
import ../rules/roster { Bird, Lover, flock_size }
import ../rules/sky { Cluster, Lure }
import ./camera { Lens, Spot }

// However small a thing is drawn, a finger can hit it from this many pixels away.
const least_reach = 22.0

// Something to point at, which is `radius` paces in size.
data Target<T> { id: T, at: Point, radius: F64 }

fn nearest<T: Copy>(targets: [Target<T>], lens: Lens, pointer: Spot) -> T? {
  var best: T? = none, best_gap = F64.infinity()
  for target in targets {
    seen = lens.see(target.at) else continue
    gap = (seen.at - pointer).length()
    if gap < min(max(target.radius * seen.scale, least_reach), best_gap) {
      best = target.id
      best_gap = gap
    }
  }

  best
}

// The ring that a walker is led by floats just ahead of their bridge.
pub fn ring(crossing: Crossing, lover: Lover) -> Point {
  tip = crossing.walker(lover).tip
  tip.at + tip.forward() * 1.6
}

// A walker can be taken by their ring, or by the waist.
pub fn lover_at(pointer: Spot, lens: Lens, crossing: Crossing) -> Lover? {
  var targets = List<Target<Lover>>()
  for id in Lover.all {
    targets.push(Target { id, at: ring(crossing, id), radius: 1.5 })
    targets.push(Target { id, at: crossing.place_of(id) + up * 2.2, radius: 1.6 })
  }

  nearest(targets, lens, pointer)
}

pub fn bird_at(pointer: Spot, lens: Lens, crossing: Crossing) -> Bird? {
  var targets = List<Target<Bird>>()
  for id in 0..flock_size {
    targets.push(Target { id, at: crossing.flock.places[id], radius: 0.9 })
  }

  nearest(targets, lens, pointer)
}

// A pointer has no depth, so it's taken to be as far off as `anchor`, unless it's on a cluster of
// stars or on the end of the other bridge.
pub fn lure_at(pointer: Spot, lens: Lens, anchor: Point, other_end: Point) -> Lure {
  var targets = List<Target<Lure>>()
  for cluster in Cluster.all {
    targets.push(Target { id: cluster.lure(), at: cluster.center, radius: 2.0 })
  }

  targets.push(Target { id: Lure { at: other_end }, at: other_end, radius: 1.5 })
  if nearest(targets, lens, pointer) is some(lure) { return lure }
  ray = lens.place_under(pointer, 1.0) - lens.eye
  Lure { at: sky.within_bounds(at_walking_height(on_wall(ray, lens, anchor), ray)) }
}

// The pointer slides on a wall through `anchor`. The wall is upright, so that what's above a walker
// on the page is overhead in the sky. It tips over to face an eye that's looking steeply.
fn on_wall(ray: Point, lens: Lens, anchor: Point) -> Point {
  normal = point(lens.forward.x, lens.forward.y.powi(5), lens.forward.z)
  lens.eye + ray * (max((anchor - lens.eye).dot(normal), 1.0) / max(ray.dot(normal), 0.1))
}

// A place that's too high or low slides along the ray, so that it stays under the pointer. A ray
// that's nearly level would take it too far.
fn at_walking_height(place: Point, ray: Point) -> Point {
  if ray.y.abs() < 0.15 { return place }
  place + ray * ((place.y.clamp(0.0, sky.ceiling) - place.y) / ray.y)
}

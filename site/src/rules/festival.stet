// What the birds do when there's no more bridge to lay.
import math { pi, tau }
import ./geometry { Point, distance, eased, level, up }
import ./roster { Bird, Lover, flock_size }

pub const burst_seconds = 1.4

// These are in paces a second, and in paces.
const parade_speed = 8.0
const spacing = 2.2

// While the lovers take their last few steps, the birds wheel beneath them.
pub fn wheel(center: Point, bird: Bird, seconds: F64) -> Point {
  center
    + level(F64(bird) * tau / F64(flock_size) + seconds * 1.7) * 5.0
    - up * (1.8 + F64(bird % 2))
}

// Each bird has its own direction, and together they make a dome.
pub fn burst(center: Point, bird: Bird) -> Point {
  height = 0.95 - 1.3 * F64(bird) / F64(flock_size)
  center + (level(F64(bird) * 2.4) * (1.0 - height * height).sqrt() + up * height) * 10.0
}

// How far the first birds have flown along the routes, this long after the lovers met.
pub fn paces_flown(seconds: F64) -> F64 { max(seconds - burst_seconds, 0.0) * parade_speed }

// Both routes as one line, from where she set out to where he did. They meet at the `join`th point.
pub data Parade { points: List<Point>, join: Int }

pub fn Parade.new(hers: [Point], his: [Point]) -> Parade {
  Parade { points: hers + his.reversed(), join: hers.size }
}

// Each crew flies in single file back along its own lover's route, then turns and flies the whole
// line, to and fro. The file twists as it goes, and leaps over the lovers.
pub fn Parade.goal(self, lover: Lover, place_in_file: Int, seconds: F64) -> Point {
  paces = paces_flown(seconds) - F64(place_in_file) * spacing
  on_route = @at(F64(@join) + (if lover == :weaver { -paces } else { paces }))
  twist = paces * 0.6 + F64(place_in_file) * pi
  leap = 5.5 * eased(1.2 - distance(on_route, @points[@join]) / 5.0)
  on_route + up * (0.7 + leap + 1.1 * twist.sin()) + level(1.0) * (1.1 * twist.cos())
}

// A distance past either end is measured back from it.
fn Parade.at(self, paces: F64) -> Point {
  length = F64(@points.size - 1)
  along = length - (paces.floor_mod(2.0 * length) - length).abs()
  index = along.floor().to_int_clamped(0, @points.size - 2)
  @points[index].mix(@points[index + 1], along - F64(index))
}

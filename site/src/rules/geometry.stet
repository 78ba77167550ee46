// Space is measured in paces. The river runs along z, the banks lie along x, and y is up.
import math { pi, tau }
import vectors { Vec3 }

pub type Point = Vec3<F64>

pub const origin = point(0.0, 0.0, 0.0)
pub const up = point(0.0, 1.0, 0.0)

pub fn point(x: F64, y: F64, z: F64) -> Point { Vec3 { x, y, z } }

pub fn distance(a: Point, b: Point) -> F64 { (a - b).length() }

// A bearing is an angle in the level plane, from the x axis toward the z axis.
pub fn level(bearing: F64) -> Point { point(bearing.cos(), 0.0, bearing.sin()) }
pub fn bearing_of(direction: Point) -> F64 { direction.z.atan2(direction.x) }

// The shorter way round from one bearing to another, between -pi and pi.
pub fn turn_between(from: F64, to: F64) -> F64 { (to - from + pi).floor_mod(tau) - pi }

// Rises from 0 to 1 as `t` does, starting and stopping gently.
pub fn eased(t: F64) -> F64 {
  part = t.clamp(0.0, 1.0)
  part * part * (3.0 - 2.0 * part)
}

// How much of a gap to close in this much time, so that easing is the same at any frame rate.
pub fn catch_up(rate: F64, seconds: F64) -> F64 { 1.0 - (-rate * seconds).exp() }

pub fn bezier(a: Point, b: Point, c: Point, d: Point, t: F64) -> Point {
  s = 1.0 - t
  a * (s * s * s) + b * (3.0 * s * s * t) + c * (3.0 * s * t * t) + d * (t * t * t)
}

expect turn_between(3.0, -3.0).is_near(0.2832, 0.0001)
expect turn_between(0.5, 0.25 + 2.0 * tau).is_near(-0.25, 0.0001)
expect bezier(origin, up, up, point(2.0, 0.0, 0.0), 0.5) == point(0.25, 0.75, 0.0)

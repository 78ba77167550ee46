// Where the sky is seen from, and how it lands on the paper.
import vectors { Vec2 }
import ../rules/geometry { Point, level, point, turn_between, up }

// A position on the canvas, in CSS pixels from its top left corner.
pub type Spot = Vec2<F64>

pub fn spot(x: F64, y: F64) -> Spot { Vec2 { x, y } }

const middle = point(0.0, 2.2, 0.0)

// Anything nearer to the eye than this isn't drawn.
const nearest = 0.8

// The camera looks at `focus` along `bearing`, and downward by `pitch`.
pub data Camera { focus: Point = middle, bearing: F64 = -1.47, pitch: F64 = 0.46, zoom: F64 = 1.0 }

// A tall canvas is given a view from behind one bank, so that the crossing runs up the page.
pub fn Camera.fitting(size: Spot) -> Camera {
  if size.x > size.y { Camera {} } else { Camera { bearing: -0.6, pitch: 0.6, zoom: 1.25 } }
}

// The sky turns as if its near side had been dragged by this many pixels.
pub fn Camera.turned(self, drag: Spot) -> Camera {
  Camera {
    ..self,
    bearing: @bearing + drag.x * 0.006,
    pitch: (@pitch + drag.y * 0.006).clamp(-1.5, 1.5),
  }
}

// What's at `about` stays there, except that zooming out draws the focus back to the middle. So the
// scene can't be lost.
pub fn Camera.zoomed(self, factor: F64, about: Spot, size: Spot) -> Camera {
  zoom = (@zoom * factor).clamp(0.7, 6.0)
  lens = @lens(size)
  offset = lens.place_under(about, lens.depth_of(@focus)).mix(@focus, @zoom / zoom) - middle
  leash = 26.0 * max(1.0 - 1.0 / zoom, 0.0)
  Camera { ..self, zoom, focus: middle + offset.normalize_or_zero() * min(offset.length(), leash) }
}

pub fn Camera.approach(edit self, goal: Camera, share: F64) {
  @focus = @focus.mix(goal.focus, share)
  @bearing += turn_between(@bearing, goal.bearing) * share
  @pitch += (goal.pitch - @pitch) * share
  @zoom *= (goal.zoom / @zoom).pow(share)
}

// A camera that's been fitted to a canvas of some size.
pub data Lens { eye: Point, forward: Point, right: Point, upward: Point, focal: F64, size: Spot }

pub fn Camera.lens(self, size: Spot) -> Lens {
  forward = level(@bearing) * @pitch.cos() - up * @pitch.sin()
  right = level(@bearing).cross(up)

  // The eye comes in faster than the picture grows, so a close view is also a wider one.
  range = 70.0 / @zoom.pow(1.25)
  pixels_a_pace = min(size.x / 45.0, size.y / 27.0) * @zoom
  Lens {
    eye: @focus - forward * range,
    forward,
    right,
    upward: right.cross(forward),
    focal: range * pixels_a_pace,
    size,
  }
}

// `scale` is the size of a pace at that depth, in pixels.
pub data Seen { at: Spot, depth: F64, scale: F64 }

pub fn Lens.see(self, place: Point) -> Seen? {
  offset = place - @eye
  depth = offset.dot(@forward)
  if depth < nearest { return none }
  scale = @focal / depth
  at = spot(@size.x / 2.0 + offset.dot(@right) * scale, @size.y / 2.0 - offset.dot(@upward) * scale)
  Seen { at, depth, scale }
}

pub fn Lens.depth_of(self, place: Point) -> F64 { max((place - @eye).dot(@forward), nearest) }

// The place at this depth that's seen at `at`.
pub fn Lens.place_under(self, at: Spot, depth: F64) -> Point {
  offset = (at - @size / 2.0) * (depth / @focal)
  @eye + @forward * depth + @right * offset.x - @upward * offset.y
}

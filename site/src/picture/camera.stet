// Where the sky is seen from, and how it lands on the paper.
import vectors { Vec2 }
import ../rules/geometry { Point, level, point, turn_between, up }

// A position on the canvas, in CSS pixels from its top left corner.
pub type Spot = Vec2<F64>

pub fn spot(x: F64, y: F64) -> Spot { Vec2 { x, y } }

const middle = point(0.0, 2.2, 0.0)

// Anything nearer to the eye than this isn't drawn.
const nearest = 0.8

// A magpie's wings and tail reach this many paces from its place.
const bird_radius = 1.5

// The camera looks at `focus` along `bearing`, and downward by `pitch`.
pub data Camera { focus: Point = middle, bearing: F64 = -1.47, pitch: F64 = 0.46, zoom: F64 = 1.0 }

// A tall canvas is given a view from behind one bank, so that the crossing runs up the page.
pub fn Camera.fitting(size: Spot) -> Camera {
  if size.x > size.y { Camera {} } else { Camera { bearing: -0.6, pitch: 0.6, zoom: 1.25 } }
}

// The sky turns as if its near side had been dragged by this many pixels.
pub fn Camera.turned(self, drag: Spot) -> Camera {
  Camera {
    ..self,
    bearing: @bearing + drag.x * 0.006,
    pitch: (@pitch + drag.y * 0.006).clamp(-1.5, 1.5),
  }
}

// What's at `about` stays there, except that zooming out draws the focus back to the middle. So the
// scene can't be lost.
pub fn Camera.zoomed(self, factor: F64, about: Spot, size: Spot) -> Camera {
  zoom = (@zoom * factor).clamp(0.7, 6.0)
  lens = @lens(size)
  offset = lens.place_under(about, lens.depth_of(@focus)).mix(@focus, @zoom / zoom) - middle
  leash = 26.0 * max(1.0 - 1.0 / zoom, 0.0)
  Camera { ..self, zoom, focus: middle + offset.normalize_or_zero() * min(offset.length(), leash) }
}

pub fn Camera.approach(edit self, goal: Camera, share: F64) {
  @focus = @focus.mix(goal.focus, share)
  @bearing += turn_between(@bearing, goal.bearing) * share
  @pitch += (goal.pitch - @pitch) * share
  @zoom *= (goal.zoom / @zoom).pow(share)
}

// A camera that's been fitted to a canvas of some size.
pub data Lens { eye: Point, forward: Point, right: Point, upward: Point, focal: F64, size: Spot }

pub fn Camera.lens(self, size: Spot) -> Lens {
  forward = level(@bearing) * @pitch.cos() - up * @pitch.sin()
  right = level(@bearing).cross(up)

  // The eye comes in faster than the picture grows, so a close view is also a wider one.
  range = 70.0 / @zoom.pow(1.25)
  pixels_a_pace = min(size.x / 45.0, size.y / 27.0) * @zoom
  Lens {
    eye: @focus - forward * range,
    forward,
    right,
    upward: right.cross(forward),
    focal: range * pixels_a_pace,
    size,
  }
}

// `scale` is the size of a pace at that depth, in pixels.
pub data Seen { at: Spot, depth: F64, scale: F64 }

pub fn Lens.see(self, place: Point) -> Seen? {
  offset = place - @eye
  depth = offset.dot(@forward)
  if depth < nearest { return none }
  scale = @focal / depth
  at = spot(@size.x / 2.0 + offset.dot(@right) * scale, @size.y / 2.0 - offset.dot(@upward) * scale)
  Seen { at, depth, scale }
}

pub fn Lens.depth_of(self, place: Point) -> F64 { max((place - @eye).dot(@forward), nearest) }

// The place at this depth that's seen at `at`.
pub fn Lens.place_under(self, at: Spot, depth: F64) -> Point {
  offset = (at - @size / 2.0) * (depth / @focal)
  @eye + @forward * depth + @right * offset.x - @upward * offset.y
}

// Shrinks the picture, if it has to, until there's room in it for a magpie at each of these places.
pub fn Lens.taking_in(self, places: [Point]) -> Lens {
  claim identical(result, Lens { ..self, focal: result.focal })
  claim every place in places {
    if is_before(result, place) { is_in_frame(result, place) }
  }

  var focal = @focal
  for place in places {
    longest = @longest_focal(place)
    if longest < focal { focal = longest }
  }

  lens = Lens { ..self, focal }
  prove every place in places {
    if is_before(lens, place) { is_in_frame(lens, place) }
  } by {
    fits(lens, place)
  }

  lens
}

fn Lens.longest_focal(self, place: Point) -> F64 {
  offset = place - @eye
  depth = @depth_of(place)
  min(
    @size.x / 2.0 * depth / (offset.dot(@right).abs() + bird_radius),
    @size.y / 2.0 * depth / (offset.dot(@upward).abs() + bird_radius),
  )
}

// The place is in front of the eye, and no number is absurd. A lens is made from sines, which the
// prover can't follow, so this much is only tested.
pub spec fn is_before(lens: Lens, place: Point) -> Bool {
  offset = place - lens.eye
  1.0 <= offset.dot(lens.forward) <= 1e3
    and offset.dot(lens.right).abs() <= 1e3
    and offset.dot(lens.upward).abs() <= 1e3
    and 1.0 <= lens.size.x <= 1e5
    and 1.0 <= lens.size.y <= 1e5
    and 0.0 <= lens.focal <= 1e9
}

pub spec fn is_in_frame(lens: Lens, place: Point) -> Bool {
  lens.see(place) is some(seen) and 0.0 < seen.at.x < lens.size.x and 0.0 < seen.at.y < lens.size.y
}

proof fn fits(lens: Lens, place: Point) {
  require not (lens.focal > lens.longest_focal(place))
  claim if is_before(lens, place) { is_in_frame(lens, place) }

  if not is_before(lens, place) { return }
  offset = place - lens.eye
  fits_across(lens.size.x, offset.dot(lens.right), offset.dot(lens.forward), lens.focal)
  fits_across(lens.size.y, offset.dot(lens.upward), offset.dot(lens.forward), lens.focal)
}

proof fn fits_across(width: F64, aside: F64, depth: F64, focal: F64) {
  require 1.0 <= width <= 1e5, aside.abs() <= 1e3, 1.0 <= depth <= 1e3, 0.0 <= focal <= 1e9

  spec longest = width / 2.0 * depth / (aside.abs() + bird_radius)
  claim longest > 0.0
  claim if focal <= longest {
    0.0 < width / 2.0 + aside * (focal / depth) < width
      and 0.0 < width / 2.0 - aside * (focal / depth) < width
  }
}

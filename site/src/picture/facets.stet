// Everything solid in the figure is made of flat triangles, each in one shade of one ink.
import math { tau }
import ../rules/geometry { Point, level, point, up }
import ./camera { Lens, Spot }
import ./inks { Ink }

const sunlight = point(-0.55, 0.72, 0.42)

// An `inked` edge is a thin black line, and a `pale` one is a broad margin that goes under the
// cast.
pub type Edge = bare | inked | pale

// A facet with a `tone` keeps that shade, and any other is lit by the way that it faces.
pub data Facet { a: Point, b: Point, c: Point, ink: Ink, tone: F64? = none, edge: Edge = :bare }

// A facet as it lands on the paper. `color` is a position in the palette.
pub data Patch { a: Spot, b: Spot, c: Spot, depth: F64, color: Int, edge: Edge }

pub data Mesh { facets: List<Facet> = [] }

// A thing's own axes, so that it can be modeled at the origin.
pub data Frame { at: Point, forward: Point, upward: Point, right: Point }

pub fn Frame.new(
  at: Point,
  bearing: F64,
  pitch: F64 = 0.0,
  roll: F64 = 0.0,
  size: F64 = 1.0,
) -> Frame {
  forward = level(bearing) * pitch.cos() + up * pitch.sin()
  across = level(bearing).cross(up)
  right = across * roll.cos() - across.cross(forward) * roll.sin()
  Frame { at, forward: forward * size, upward: right.cross(forward) * size, right: right * size }
}

pub fn Frame.place(self, ahead: F64, above: F64, aside: F64 = 0.0) -> Point {
  @at + @forward * ahead + @upward * above + @right * aside
}

// White needs an outline, to stand out from the paper.
pub fn Mesh.triangle(edit self, a: Point, b: Point, c: Point, ink: Ink) {
  @facets.push(Facet { a, b, c, ink, edge: if ink == :white { :inked } else { :bare } })
}

pub fn Mesh.quad(edit self, a: Point, b: Point, c: Point, d: Point, ink: Ink) {
  @triangle(a, b, c, ink)
  @triangle(a, c, d, ink)
}

// A ribbon, from points that are on its two edges by turns.
pub fn Mesh.strip(edit self, points: [Point], ink: Ink) {
  for n in 2..points.size { @triangle(points[n - 2], points[n - 1], points[n], ink) }
}

// An open tube, whose radius goes from `start` to `end`. It's a cone if `end` is 0. Its sides are
// triangles, so the corners at its far end lie between those at its near one.
pub fn Mesh.tube(
  edit self,
  from: Point,
  to: Point,
  start: F64,
  end: F64,
  ink: Ink,
  sides: Int = 4,
) {
  spokes = spokes_round(to - from, sides)
  for n in 0..2 * sides by 2 {
    (corner, peak) = (from + spokes[n + 2] * start, to + spokes[n + 1] * end)
    @triangle(from + spokes[n] * start, corner, peak, ink)
    if end > 0.0 { @triangle(peak, corner, to + spokes[n + 3] * end, ink) }
  }
}

// A cone that closes the far end of a tube, and has its corners in the same places. With an odd
// number of sides, those are just opposite the corners of the near end.
pub fn Mesh.cap(edit self, from: Point, to: Point, radius: F64, ink: Ink, sides: Int) {
  require sides % 2 == 1

  spokes = spokes_round(to - from, sides)
  for n in 0..2 * sides by 2 {
    @triangle(from - spokes[n] * radius, from - spokes[n + 2] * radius, to, ink)
  }
}

// The directions from a tube's axis to the corners of its near end and its far end, by turns.
fn spokes_round(length: Point, sides: Int) -> List<Point> {
  axis = length.normalize_or_zero()

  // Nothing in the figure lines up with this slanted direction for long.
  across = axis.cross(point(0.48, 0.6, 0.64)).normalize_or_zero()
  over = axis.cross(across)
  List.filled_by(2 * sides + 2, n => {
    angle = F64(n) * tau / F64(2 * sides)
    across * angle.cos() + over * angle.sin()
  })
}

// A rounded lump, which reaches from `center` to plus and minus `half`.
pub fn Mesh.gem(edit self, center: Point, half: Point, radius: F64, ink: Ink) {
  (low, high) = (center - half * 0.45, center + half * 0.45)
  @tube(low, center - half, radius, 0.0, ink, sides: 5)
  @tube(low, high, radius, radius, ink, sides: 5)
  @cap(high, center + half, radius, ink, 5)
}

// The facets that can be seen, in the order in which they were added.
pub fn Mesh.flattened(self, lens: Lens) -> List<Patch> {
  @facets.filter_map(facet => facet.patch(lens))
}

pub fn Mesh.back_to_front(self, lens: Lens) -> List<Patch> { furthest_first(@flattened(lens)) }

// In this order, nearer patches are painted over those behind them.
pub fn furthest_first(take patches: List<Patch>) -> List<Patch> {
  patches.sort_with((a, b) => a.depth > b.depth)
  patches
}

fn Facet.patch(self, lens: Lens) -> Patch? {
  (a, b, c) = (try lens.see(@a), try lens.see(@b), try lens.see(@c))
  color = @ink.shade(@tone else @light(lens.eye))
  depth = a.depth + b.depth + c.depth
  Patch { a: a.at, b: b.at, c: c.at, depth, color, edge: @edge }
}

// How well lit the side that faces the eye is, from 0 to 1.
fn Facet.light(self, eye: Point) -> F64 {
  normal = (@b - @a).cross(@c - @a).normalize_or_zero()
  0.5 + 0.5 * normal.dot(sunlight) * normal.dot(eye - @a).sign()
}

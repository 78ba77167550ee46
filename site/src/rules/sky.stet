// The sky's geography.
import ./geometry { Point, point }
import ./roster { Lover, most_resting }

// This is the gap between the two headlands. One magpie bridges one pace of it.
pub const river_paces = 30

// The figure is a round chart of this radius, and the walkers keep well inside it.
pub const chart_radius = 20.5
const roaming_radius = 16.0
pub const ceiling = 10.0

pub fn bank(lover: Lover) -> Point {
  reach = F64(river_paces) / 2.0 + 0.5
  point(if lover == :weaver { -reach } else { reach }, 0.0, 0.0)
}

pub table Cluster | title: Str        | center: Point {
  sisters         | "the Six Sisters" | point(-8.0, 4.5, -6.5)
  shuttle         | "the Shuttle"     | point(3.0, 1.0, 11.5)
  beehive         | "the Beehive"     | point(10.0, 5.5, -7.5)
}

// Somewhere for the end of a bridge to go. It circles the place once it gets there.
pub data Lure { at: Point, radius: F64 = 2.6 }

// The bridge passes a little below the stars, so that they're level with the walker.
pub fn Cluster.lure(self) -> Lure { Lure { at: @center - point(0.0, 1.0, 0.0), radius: 3.8 } }

// The nearest place to this one where a walker may be led.
pub fn within_bounds(place: Point) -> Point {
  shrink = roaming_radius / max(place.x.hypot(place.z), roaming_radius)
  point(place.x * shrink, place.y.clamp(0.0, ceiling), place.z * shrink)
}

// Where a walker drifts when nobody is leading. Each keeps to their own side of the river.
pub fn stroll(lover: Lover, seconds: F64) -> Lure {
  time = seconds.floor_mod(36.0)
  match lover {
    :weaver if time < 4.0 => Lure { at: point(-7.0, 1.0, 9.0) }
    :weaver if time < 22.0 => Cluster.sisters.lure()
    :weaver => Lure { at: point(-9.0, 2.5, 6.0), radius: 4.5 }
    :cowherd if time < 11.0 => Cluster.beehive.lure()
    :cowherd => Cluster.shuttle.lure()
  }
}

// The stars of the Dipper, from the end of the handle and round the bowl.
pub const dipper: [Point] = [
  point(-7.4, 5.6, -16.0),
  point(-4.6, 6.9, -16.5),
  point(-2.0, 6.7, -17.0),
  point(0.8, 6.2, -17.0),
  point(5.6, 6.8, -16.5),
  point(5.4, 4.0, -16.0),
  point(1.7, 3.8, -16.5),
]

// Resting birds sit on the lines between the Dipper's stars, as they would on telegraph wires. Each
// perch is a line's number, and how far along that line it is.
const perches: [(Int, F64)] = [
  (3, 0.5), (1, 0.5), (5, 0.4), (2, 0.5), (0, 0.5), (3, 0.18),
  (3, 0.82), (5, 0.8), (1, 0.22), (2, 0.78), (0, 0.22), (3, 0.34),
  (5, 0.2), (1, 0.78), (3, 0.66), (2, 0.22), (5, 0.6), (0, 0.78),
]

// The numbers go round, so any 18 in a row are different perches.
pub fn perch(number: Int) -> Point {
  (line, along) = perches[number % perches.size]
  dipper[line].mix(dipper[line + 1], along) + point(0.0, 0.45, 0.0)
}

expect perches.size == most_resting
expect within_bounds(point(30.0, -2.0, 40.0)) == point(9.6, 0.0, 12.8)
expect within_bounds(point(3.0, 99.0, 4.0)) == point(3.0, 10.0, 4.0)

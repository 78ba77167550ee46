// The banks, what the lovers left on them, and the stars.
import math { pi, tau }
import random
import ../rules/geometry { Point, level, point, up }
import ../rules/roster { Lover }
import ../rules/sky { Cluster }
import ./facets { Frame, Mesh }
import ./inks { Ink }

pub const banks = raise_banks()
pub const belongings = set_out_belongings()

fn raise_banks() -> Mesh {
  var mesh = Mesh {}
  for lover in Lover.all { add_crag(edit mesh, lover) }
  mesh
}

// The outline of a bank's top, as paces toward the river and to one side of where the lover stands.
const shoreline: [(F64, F64)] = [
  (0.5, 0.5), (-0.9, 2.0), (-0.8, 4.6), (-2.6, 6.4), (-4.9, 5.2), (-5.8, 1.8),
  (-5.9, -2.2), (-4.8, -5.8), (-2.3, -6.6), (-0.7, -4.2), (-0.9, -1.9), (0.5, -0.5),
]

// A bank, and what's on it, lies within this many paces of its middle.
pub const bank_radius = 6.7

pub fn middle_of_bank(lover: Lover) -> Point { bank_frame(lover).place(-3.2, 0.0) }

fn bank_frame(lover: Lover) -> Frame {
  Frame(sky.bank(lover), if lover == :weaver { 0.0 } else { pi })
}

fn add_crag(edit mesh: Mesh, lover: Lover) {
  var rng = random.new(3 + Int(lover))
  frame = bank_frame(lover)
  (summit, root) = (frame.place(-3.2, 0.1), frame.place(-3.2, -7.5))
  rim = shoreline.map(
    ((ahead, aside)) => frame.place(ahead, -0.14 * aside.abs() * rng.float(), aside)
  )
  waist = List.filled_by(rim.size, n => {
    rim[n].mix(rim[(n + 1) % rim.size], 0.5).mix(root, 0.05 + 0.2 * rng.float()) - up * 1.5
  })

  for n in 0..rim.size {
    next = (n + 1) % rim.size
    mesh.triangle(summit, rim[n], rim[next], :sand)
    mesh.triangle(rim[n], rim[next], waist[n], :ochre)
    mesh.triangle(waist[n], rim[next], waist[next], :ochre)
    mesh.triangle(waist[n], waist[next], root, if n % 3 == 0 { :teal } else { :black })
  }
}

fn set_out_belongings() -> Mesh {
  var mesh = Mesh {}
  add_loom(edit mesh, Frame(bank_frame(:weaver).place(-3.4, 0.0, 3.6), 0.9))
  add_ox(edit mesh, Frame(bank_frame(:cowherd).place(-3.6, 0.0, -2.0), 2.7))
  mesh
}

// The cloth is half woven, and the bare warp runs on above it.
fn add_loom(edit mesh: Mesh, frame: Frame) {
  for side in [-1.05, 1.05] {
    mesh.tube(frame.place(0.0, 0.0, side), frame.place(0.0, 3.3, side), 0.12, 0.1, :black)
    mesh.tube(frame.place(-0.7, 0.1, side), frame.place(0.7, 0.1, side), 0.13, 0.13, :black)
  }

  for height in [0.6, 3.0] {
    mesh.tube(frame.place(0.0, height, -1.4), frame.place(0.0, height, 1.4), 0.11, 0.11, :black)
  }

  var zigzag = List<Point>()
  for n in 0..9 {
    aside = F64(n - 4) * 0.21
    mesh.tube(
      frame.place(-0.1, 0.7, aside),
      frame.place(0.0, 3.0, aside),
      0.03,
      0.0,
      :black,
      sides: 3,
    )
    zigzag.push(frame.place(0.15, if n % 2 == 0 { 0.7 } else { 2.0 }, aside))
  }

  mesh.strip(zigzag, :teal)
}

fn add_ox(edit mesh: Mesh, frame: Frame) {
  mesh.gem(frame.place(0.0, 1.4), frame.forward * 1.6, 0.8, :black)
  mesh.gem(frame.place(1.75, 1.7), frame.forward * 0.62 - up * 0.3, 0.42, :black)
  mesh.tube(frame.place(-1.5, 1.5), frame.place(-1.8, 0.5), 0.04, 0.1, :black)
  for side in [-1.0, 1.0] {
    for ahead in [-0.8, 0.7] {
      mesh.tube(
        frame.place(ahead, 1.2, 0.4 * side),
        frame.place(ahead, 0.0, 0.4 * side),
        0.3,
        0.13,
        :black,
      )
    }

    bend = frame.place(1.5, 2.2, 0.85 * side)
    mesh.tube(frame.place(1.55, 2.0, 0.2 * side), bend, 0.16, 0.13, :teal)
    mesh.tube(bend, frame.place(1.4, 2.9, 0.65 * side), 0.13, 0.0, :teal)
  }
}

// The Pleiades are a sister short, since the seventh is the Weaver Girl.
table star_count(cluster: Cluster) -> Int {
  :sisters => 6
  :shuttle => 4
  :beehive => 11
}

const cluster_radius = 1.45
const dipper_star_size = 0.55

// The second star of a cluster is its largest.
fn star_size(n: Int, count: Int) -> F64 { (1.7 + 0.4 * F64(n * 2 % 3 - 1)) / F64(count).sqrt() }

// The centers and radii of some balls that hold all of those stars, however they've turned.
pub const starry_places: List<(Point, F64)> = sky.dipper.map(star => (star, dipper_star_size))
  + Cluster.all.map(cluster => (cluster.center, cluster_radius + star_size(1, star_count(cluster))))

pub fn add_stars(edit mesh: Mesh, seconds: F64) {
  for cluster in Cluster.all { add_cluster(edit mesh, cluster, seconds) }
  for n, star in sky.dipper {
    add_star(edit mesh, Frame(star, F64(n) * 0.1, pitch: F64(n), size: dipper_star_size), :ochre)
  }
}

// The stars are spread evenly over a ball, which turns slowly.
fn add_cluster(edit mesh: Mesh, cluster: Cluster, seconds: F64) {
  count = star_count(cluster)
  for n in 0..count {
    height = 1.0 - (2.0 * F64(n) + 1.0) / F64(count)
    bearing = F64(n) * 2.4 + seconds * 0.2
    at = cluster.center
      + (level(bearing) * (1.0 - height * height).sqrt() + up * height) * cluster_radius
    add_star(
      edit mesh,
      Frame(at, 0.7 * bearing.sin(), pitch: F64(n), size: star_size(n, count)),
      if n % 3 == 2 { :teal } else { :ochre },
    )
  }
}

fn add_star(edit mesh: Mesh, frame: Frame, ink: Ink) {
  outline = List.filled_by(9, n => {
    (angle, reach) = (F64(n) * tau / 8.0, if n % 2 == 0 { 1.0 } else { 0.42 })
    frame.place(reach * angle.cos(), reach * angle.sin())
  })

  for side in [-0.4, 0.4] {
    for n in 0..8 {
      mesh.triangle(frame.place(0.0, 0.0, side), outline[n], outline[n + 1], ink)
    }
  }
}

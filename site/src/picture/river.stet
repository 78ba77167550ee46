// The Milky Way, as a mosaic that frays into shards at its edges, with stars drifting down it.
import random { Rng }
import ../rules/geometry { Point, eased, point }
import ./facets { Facet, Mesh }

pub const surface = -5.0

const half_length = 44.0
const half_width = 13.5
const rows = 32
const columns = 12

// `across` and `along` go from -1 to 1.
fn on_river(across: F64, along: F64) -> Point {
  meander = -9.0 * (along * 3.0).sin() * along.abs().sqrt()
  point(meander + across * half_width, surface, along * half_length)
}

pub const mosaic = lay_mosaic()

fn lay_mosaic() -> Mesh {
  var rng = random.new(7), mesh = Mesh {}, corners = List<(F64, F64)>()
  for row in 0..=rows {
    for column in 0..=columns {
      corners.push((jittered(edit rng, column, columns), jittered(edit rng, row, rows)))
    }
  }

  for row in 0..rows {
    for column in 0..columns {
      (top, bottom) = (row * (columns + 1) + column, (row + 1) * (columns + 1) + column)
      lean = rng.below(2)
      add_shard(edit mesh, edit rng, [corners[top], corners[top + 1], corners[bottom + lean]])
      add_shard(edit mesh, edit rng, [
        corners[bottom],
        corners[bottom + 1],
        corners[top + 1 - lean],
      ])
    }
  }

  mesh
}

fn jittered(edit rng: Rng, index: Int, count: Int) -> F64 {
  (F64(index) + 0.7 * (rng.float() - 0.5)) / F64(count) * 2.0 - 1.0
}

// Shards are darkest in midstream, and get paler, smaller and scarcer toward the edges.
fn add_shard(edit mesh: Mesh, edit rng: Rng, corners: [(F64, F64)]) {
  (across, along) = (corners.sum(corner => corner.0) / 3.0, corners.sum(corner => corner.1) / 3.0)
  outward = (across.powi(4) + along.powi(4)).pow(0.25) + 0.24 * (rng.float() - 0.5)
  fray = eased((outward - 0.58) / 0.55)
  if fray > 0.85 { return }

  places = corners.map(corner => on_river(corner.0, corner.1).mix(on_river(across, along), fray))
  tone = 0.04 + 0.6 * outward + 0.32 * rng.float()
  is_sandbar = rng.chance(0.45 * fray)
  mesh.facets.push(Facet {
    a: places[0],
    b: places[1],
    c: places[2],
    ink: if is_sandbar { :sand } else { :wash },
    tone: tone - 0.35 * fray,
  })
}

pub data Sparkle { at: Point, size: F64 }

data Drifter { across: F64, start: F64, size: F64 }

const drifters = scatter_drifters()

fn scatter_drifters() -> List<Drifter> {
  var rng = random.new(77)
  List.filled_by(200, _ => Drifter {
    across: (rng.float() - rng.float()) * 0.75,
    start: rng.float() * 2.0,
    size: 0.16 + 0.5 * rng.float().powi(4),
  })
}

// The current is fastest in midstream. A star shrinks away at one end, and grows again at the
// other.
pub fn sparkles(seconds: F64) -> List<Sparkle> {
  drifters.map(star => {
    along = (star.start + seconds * 0.025 * (1.0 - star.across.abs())).floor_mod(2.0) - 1.0
    Sparkle { at: on_river(star.across, along * 0.85), size: star.size * (1.0 - along.powi(6)) }
  })
}

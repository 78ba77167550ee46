// The festival's ribbons, which trail from the birds, and the bunting that they hang on the routes.
import ../rules/crossing { Crossing }
import ../rules/festival
import ../rules/geometry { Point, eased, level, up }
import ../rules/magpie { Magpie }
import ../rules/roster { Lover }
import ./facets { Mesh }
import ./inks { Ink }

const ribbon_inks: [Ink] = [:ochre, :red, :teal]

// Only this much of a very long route is hung with flags, to keep the frames quick.
const most_flags = 300

pub fn add_streamers(edit mesh: Mesh, crossing: Crossing) {
  (size, hung) = match crossing.act {
    :festival => (eased(crossing.act_seconds * 3.0), festival.paces_flown(crossing.act_seconds))
    :parting => (1.0 - eased(crossing.act_seconds), 0.0)
    else => return
  }

  for bird, magpie in crossing.magpies {
    if crossing.flock.roster.is_plank(bird) { continue }
    add_ribbon(edit mesh, crossing.flock.places[bird], magpie, size, ribbon_inks[bird % 3])
  }

  for lover in Lover.all {
    add_bunting(edit mesh, crossing.walker(lover).route, lover, hung, crossing.seconds)
  }
}

// The ribbon twists by where it is in the sky, so the twists stay put as it's drawn through them.
fn add_ribbon(edit mesh: Mesh, head: Point, magpie: Magpie, size: F64, ink: Ink) {
  var edges: List<Point> = [head]
  for age, place in magpie.wake {
    twist = (place.x + place.y + place.z) * 0.7
    width = 0.34 * size * (1.0 - F64(age) / F64(magpie.wake.size))
    half = (up * twist.cos() + level(1.0) * twist.sin()) * width
    edges.extend([place + half, place - half])
  }

  mesh.strip(edges, ink)
}

// The flags unfurl from the meeting backward, as far as the first birds have got.
fn add_bunting(edit mesh: Mesh, route: [Point], lover: Lover, hung: F64, seconds: F64) {
  ink: Ink = if lover == :weaver { :ochre } else { :teal }
  for back in 1..min(route.size, most_flags) {
    unfurled = eased((hung - F64(back)) / 4.0)
    if unfurled == 0.0 { return }
    (a, b) = (route[route.size - back], route[route.size - back - 1])
    flutter = level(F64(back) + seconds * 3.0) * 0.18
    mesh.triangle(a, b, a.mix(b, 0.5) + (flutter - up * 0.85) * unfurled, ink)
  }
}

import ../rules/geometry { distance, level, point }
import ../rules/sky { Lure }

// The corners of the teal facets that lie wholly within a shoe's length of a place, measured from
// that place. Nothing else that a lover wears is both so small and so low.
fn shoe_at(mesh: Mesh, place: Point) -> List<Point> {
  var shoe = List<Point>()
  for facet in mesh.facets {
    corners = [facet.a - place, facet.b - place, facet.c - place]
    if facet.ink == :teal and corners.all(corner => corner.length() < 0.5) { shoe.extend(corners) }
  }

  shoe
}

fn check_stands_on(mesh: Mesh, back: Point, facing: F64) {
  // The shoe rests on the bird's back, with its heel behind the middle and its toe ahead.
  shoe = shoe_at(mesh, back)
  expect shoe.map(corner => corner.y).min() is some(gap) and gap.abs() < 0.07
  expect shoe.any(corner => corner.dot(level(facing)) < -0.1)
  expect shoe.any(corner => corner.dot(level(facing)) > 0.3)

  // A leg goes up from it.
  expect mesh.facets.any(
    facet => facet.ink == :black and distance(facet.c, back) < 0.3 and facet.a.y > back.y + 0.5
  )
}

test "each foot that's down is drawn in a shoe on a bird's back, uphill, downhill and at rest" {
  var crossing = Crossing()
  lover = each(Lover.weaver, Lover.cowherd)
  crossing.want_resting(each(0, 18))
  crossing.run(3.1)
  while crossing.seconds < 40.0 {
    if crossing.seconds < 26.0 {
      height = if crossing.seconds < 18.0 { 10.0 } else { 0.0 }
      crossing.lead(lover, Lure { at: point(0.0, height, 0.0) })
    } else {
      crossing.bring_together()
    }

    crossing.run(0.14)
    var mesh = Mesh {}
    add_lover(edit mesh, crossing, lover)
    walker = crossing.walker(lover)
    feet_down = if walker.stride >= 0.85 { 2 } else { 1 }
    for bird in crossing.flock.roster.crew(lover).birds[..feet_down] {
      check_stands_on(mesh, crossing.flock.places[bird], walker.facing)
    }
  }

  expect crossing.act == :festival and crossing.walker(lover).route.any(place => place.y > 8.0)
}

import ../rules/geometry { distance, origin }
import ./camera { Camera }
import ./viewing { Screen }

fn lens_from(pitch: F64) -> Lens { Camera { pitch }.lens(Screen.plain.size) }

fn Mesh.add_tile(edit self, z: F64, ink: Ink) {
  @triangle(point(0.0, 0.0, z), point(1.0, 0.0, z), point(0.0, 0.0, z + 1.0), ink)
}

test "nearer facets are painted later, and those behind the eye aren't painted" {
  var mesh = Mesh {}
  mesh.add_tile(5.0, :teal)
  mesh.add_tile(200.0, :red)
  mesh.add_tile(-5.0, :ochre)
  colors = mesh.back_to_front(lens_from(0.5)).map(patch => patch.color)
  expect colors == [Ink.ochre.shade(0.86), Ink.teal.shade(0.86)]
}

test "the underside of a facet is in shadow" {
  var mesh = Mesh {}
  mesh.add_tile(0.0, :teal)
  expect mesh.flattened(lens_from(-0.5))[0].color == Ink.teal.shade(0.14)
}

test "a cap has its corners on those at the far end of its tube" {
  var tube = Mesh {}, cap = Mesh {}
  sides = each(3, 5)
  tube.tube(origin, up, 0.2, 0.5, :black, sides: sides)
  cap.cap(up, up * 2.0, 0.5, :black, sides)
  expect cap.facets.size == sides
  for facet in cap.facets {
    expect tube.facets.any(other => distance(other.c, facet.a) < 1e-9)
  }
}

import ./camera { Camera }
import ./viewing { Screen }

fn lens_from(pitch: F64) -> Lens { Camera { pitch }.lens(Screen.plain.size) }

fn Mesh.add_tile(edit self, z: F64, ink: Ink) {
  @triangle(point(0.0, 0.0, z), point(1.0, 0.0, z), point(0.0, 0.0, z + 1.0), ink)
}

test "nearer facets are painted later, and those behind the eye aren't painted" {
  var mesh = Mesh {}
  mesh.add_tile(5.0, :teal)
  mesh.add_tile(200.0, :red)
  mesh.add_tile(-5.0, :ochre)
  colors = mesh.back_to_front(lens_from(0.5)).map(patch => patch.color)
  expect colors == [Ink.ochre.shade(0.86), Ink.teal.shade(0.86)]
}

test "the underside of a facet is in shadow" {
  var mesh = Mesh {}
  mesh.add_tile(0.0, :teal)
  expect mesh.flattened(lens_from(-0.5))[0].color == Ink.teal.shade(0.14)
}

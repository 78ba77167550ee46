import math { pi }
import ../rules/geometry { distance, origin }
import ./viewing { Screen, seen_through }

test "seen square on, x runs to the right and y runs up" {
  lens = Camera { focus: origin, bearing: -pi / 2.0, pitch: 0.0 }.lens(Screen.plain.size)
  seen = seen_through(lens, point(3.0, 2.0, 0.0))
  expect (seen.at - spot(510.0, 260.0)).length() < 0.001
  expect lens.see(point(0.0, 0.0, 80.0)) is none
}

test "the place under a spot is the place that's seen there" {
  camera = Camera { bearing: each(-2.0, 0.3), pitch: each(-1.2, 0.5), zoom: each(0.8, 3.0) }
  lens = camera.lens(each(Screen.all).size)
  place = point(4.0, -1.0, 2.5)
  seen = seen_through(lens, place)
  expect distance(lens.place_under(seen.at, lens.depth_of(place)), place) < 0.001
}

test "zooming in holds on to what's under the pointer, and zooming out finds the middle again" {
  (size, pointer) = (Screen.plain.size, spot(700.0, 200.0))
  lens = Camera {}.lens(size)
  place = lens.place_under(pointer, lens.depth_of(middle))
  closer = Camera {}.zoomed(3.0, pointer, size)
  seen = seen_through(closer.lens(size), place)
  expect (seen.at - pointer).length() < 0.001
  expect closer.zoomed(0.01, spot(0.0, 0.0), size) == Camera { zoom: 0.7 }
}

import test_tabs { css }
import ./helpers { canvas, color_of, is_dark, open_figure }
import ./rules/geometry { point }

with test_tabs

test "the figure opens on a teal river between ochre banks, and a bridge with a gap in it" {
  tab = open_figure()
  expect tab.texts(css("h1")) == ["Not Quite Enough Magpies"]
  expect tab.bounding_box(canvas()).height > 500.0
  river = color_of(tab, point(0.0, -5.0, 5.0))
  expect river.g > river.r + 25 and river.b > river.r
  for side in [-1.0, 1.0] {
    bank = color_of(tab, point(17.5 * side, 0.0, -4.0 * side))
    expect bank.r > bank.g > bank.b + 40
    for x in [1.7, 5.7, 12.7] { expect is_dark(tab, point(x * side, 0.0, 0.0)) }
  }

  // The gap is empty, but for the dot in its middle where a leader line ends.
  expect not is_dark(tab, point(-0.4, 0.0, 0.0)) and is_dark(tab, point(0.0, 0.0, 0.0))
}

test "the page fits a phone, and the commentary stays clear of the figure's buttons" {
  tab = open_figure()
  tab.resize(each(340, 660, 900), 740)
  tab.type("Ride along with", "13. Encampment")
  expect not tab.overflows_horizontally(css("html"))
  expect tab.bounding_box(canvas()).height > 380.0
  expect not tab.bounding_box(css(".commentary")).overlaps(tab.bounding_box(css(".corner")))
}

test "pressing things at random breaks nothing" {
  set_time_limit(4m)
  open_figure().run_random_steps(30)
}

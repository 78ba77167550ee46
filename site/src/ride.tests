import test_tabs { BoundingBox, BrowserTab, css, wait }
import ./helpers { canvas, is_dark, open_figure, point_to }
import ./rules/geometry { point }

with test_tabs

fn commentary(tab: BrowserTab) -> List<Text> { tab.texts(css(".commentary p")) }

test "clicking a magpie follows it through a whole lap" {
  set_time_limit(120s)
  tab = open_figure()
  point_to(tab, point(-11.5, 0.0, 0.0))
  tab.pointer_down()
  tab.pointer_up()
  expect commentary(tab) == ["Fig. 7a. No. 4, Room, trodden on 0 times. Being counted."]
  expect tab.value("Ride along with") == "3"

  var doings = List<Text>()
  for _ in 0..46 {
    wait(250ms)
    (word, _) = tab.texts(css(".commentary i"))[0].cut(' ')
    if doings.last() != word { doings.push(word) }
  }

  expect doings.join(" ") == "Being Bracing Bearing Racing Coming Being Bracing Bearing"
  expect commentary(tab) == ["Fig. 7a. No. 4, Room, trodden on 2 times. Bearing the Weaver Girl."]
  expect tab.texts(css(".answer")) == ["Steady, with regular openings at the front."]
}

test "a magpie can be picked by name, and hopping off brings back the view" {
  set_time_limit(120s)
  tab = open_figure()
  ox = point(19.1, 1.4, 2.0)
  tab.type("Ride along with", "18. Hairy Head")
  wait(6s)
  expect tab.has_text(css(".commentary"), "No. 18, Hairy Head, trodden on 1 time.")
  expect not is_dark(tab, ox)
  if each(false, true) { tab.click("Hop off") } else { tab.press("escape") }
  wait(3s)
  expect commentary(tab).is_empty() and tab.value("Ride along with") == "" and is_dark(tab, ox)
}

test "on a phone that's on its side, the commentary doesn't cover the bird that's being ridden" {
  tab = open_figure()
  tab.resize(667, 320)
  tab.type("Ride along with", "13. Encampment")

  // director.tests shows that the bird is this near to the middle.
  sky = tab.bounding_box(canvas())
  reach = 0.15 * sky.height
  middle = BoundingBox {
    x: sky.x + sky.width / 2.0 - reach,
    y: sky.y + sky.height / 2.0 - reach,
    width: 2.0 * reach,
    height: 2.0 * reach,
  }

  expect not tab.bounding_box(css(".commentary")).overlaps(middle)
}

test "a drag that starts on a magpie turns the sky, and doesn't pick it" {
  tab = open_figure()
  point_to(tab, point(-11.5, 0.0, 0.0))
  tab.pointer_down()
  tab.point_at(canvas(), 400.0, 400.0)
  tab.pointer_up()
  expect commentary(tab).is_empty() and tab.is_enabled("Reset view")
}

test "all 28 magpies are on the list" {
  tab = open_figure()
  expect tab.count(css("select option")) == 29
  tab.type("Ride along with", "28. Chariot")
  expect commentary(tab) == ["Fig. 7a. No. 28, Chariot, trodden on 0 times. Being counted."]
}

import test_tabs { BoundingBox, BrowserTab, becomes_true, css, wait }
import ./helpers { canvas, is_dark, open_figure, open_figure_with, point_to }
import ./rules/geometry { point }

with test_tabs

fn commentary(tab: BrowserTab) -> List<Text> { tab.texts(css(".commentary p")) }

test "clicking a magpie follows it through a whole lap" {
  set_time_limit(120s)
  tab = open_figure()
  point_to(tab, point(-11.5, 0.0, 0.0))
  tab.pointer_down()
  tab.pointer_up()
  expect commentary(tab) == ["Fig. 7a. No. 4, Room, trodden on 0 times. Being counted."]
  expect tab.value("Ride along with") == "3"

  var doings = List<Text>()
  for _ in 0..46 {
    wait(250ms)
    (word, _) = tab.texts(css(".commentary i"))[0].cut(' ')
    if doings.last() != word { doings.push(word) }
  }

  expect doings.join(" ") == "Being Bracing Bearing Racing Coming Being Bracing Bearing"
  expect commentary(tab) == ["Fig. 7a. No. 4, Room, trodden on 2 times. Bearing the Weaver Girl."]
  expect tab.texts(css(".answer")) == ["Steady, with regular openings at the front."]
}

test "a magpie can be picked by name, and hopping off brings back the view" {
  set_time_limit(120s)
  tab = open_figure()
  ox = point(19.1, 1.4, 2.0)
  tab.type("Ride along with", "18. Hairy Head")
  wait(6s)
  expect tab.has_text(css(".commentary"), "No. 18, Hairy Head, trodden on 1 time.")
  expect not is_dark(tab, ox)
  if each(false, true) { tab.click("Hop off") } else { tab.press("escape") }
  wait(3s)
  expect commentary(tab).is_empty() and tab.value("Ride along with") == "" and is_dark(tab, ox)
}

test "on a phone that's on its side, the commentary doesn't cover the bird that's being ridden" {
  tab = open_figure()
  tab.resize(667, 320)
  tab.type("Ride along with", "13. Encampment")

  // director.tests shows that the bird is this near to the middle.
  sky = tab.bounding_box(canvas())
  reach = 0.15 * sky.height
  middle = BoundingBox {
    x: sky.x + sky.width / 2.0 - reach,
    y: sky.y + sky.height / 2.0 - reach,
    width: 2.0 * reach,
    height: 2.0 * reach,
  }

  expect not tab.bounding_box(css(".commentary")).overlaps(middle)
}

test "a drag that starts on a magpie turns the sky, and doesn't pick it" {
  tab = open_figure()
  point_to(tab, point(-11.5, 0.0, 0.0))
  tab.pointer_down()
  tab.point_at(canvas(), 400.0, 400.0)
  tab.pointer_up()
  expect commentary(tab).is_empty() and tab.is_enabled("Reset view")
}

test "all 28 magpies are on the list" {
  tab = open_figure()
  expect tab.count(css("select option")) == 29
  tab.type("Ride along with", "28. Chariot")
  expect commentary(tab) == ["Fig. 7a. No. 28, Chariot, trodden on 0 times. Being counted."]
}

const give_rest = "Give it a rest"
const slider = "Send magpies off to rest"
const off_duty = "Off duty, with a seat on the Dipper."

fn tally(tab: BrowserTab) -> Text { tab.texts(css(".tally"))[0].first_bytes(24) }

// Picks a magpie, and returns what it's doing.
fn ride(tab: BrowserTab, name: Str) -> Text {
  tab.type("Ride along with", name)
  doing(tab)
}

fn doing(tab: BrowserTab) -> Text { tab.texts(css(".commentary i"))[0] }

test "a ridden magpie is given a rest with its rider aboard, and the meeting wakes it" {
  set_time_limit(120s)
  tab = open_figure()
  wait(9750ms)
  expect not tab.is_visible(give_rest)
  expect ride(tab, "12. Rooftop") == "Racing underneath, with 4 ahead."
  tab.click(give_rest)
  wait(10s)
  expect commentary(tab) == ["Fig. 7a. No. 12, Rooftop, trodden on 1 time. {off_duty}"]
  expect tab.is_disabled(give_rest) and tab.value(slider) == "1"
  expect tally(tab) == "27 at work and 1 resting" and tab.value("Ride along with") == "11"

  wait(2s)
  tab.click("Let them meet")
  expect becomes_true(25s, () => tab.is_visible("Part them for another year"))
  wait(1s)
  expect tally(tab) == "28 at work and 0 resting" and doing(tab) == "Being a streamer."
  expect tab.value(slider) == "0" and tab.is_disabled(give_rest)
  expect tab.is_visible("0 of 12 entered")
  tab.click("Part them for another year")
  expect tab.is_disabled(give_rest)
  wait(3s)
  expect doing(tab).starts_with("Racing") and tab.is_enabled(give_rest)
}

test "once the bridges have joined, a spare magpie wheels below, and nobody can be led" {
  set_time_limit(120s)
  tab = open_figure()
  tab.click("Let them meet")
  tab.type("Ride along with", "8. Ladle")
  wait(7500ms)
  expect doing(tab) == "Wheeling below, and not looking."
  expect tab.is_visible("They need no leading now. Drag the sky to turn it.")
  expect tab.is_disabled("Weaver Girl") and tab.is_disabled("Cowherd")
}

// Tries every fourth pixel near the ridden bird, which is a little below the middle of the sky.
fn white_spots(tab: BrowserTab) -> Int {
  sky = tab.bounding_box(canvas())
  List
    .filled_by(144, n => {
      (across, down) = (F64(n % 12) * 4.0 - 22.0, F64(n / 12) * 4.0 + 52.0)
      tab.color_at(canvas(), sky.width / 2.0 + across, sky.height / 2.0 + down)
    })
    .count(color => color.a > 200 and color.r > 240 and color.b > 215)
}

test "white shows on a ridden magpie that has perched, and after each quarter turn" {
  set_time_limit(4m)
  tab = open_figure()
  wait(9750ms)
  tab.type("Ride along with", "12. Rooftop")
  tab.click(give_rest)
  wait(10s)
  tab.click("Pause")
  for _ in 0..4 {
    expect white_spots(tab) >= 5
    tab.point_at(canvas(), 300.0, 100.0)
    tab.pointer_down()
    tab.point_at(canvas(), 562.0, 100.0)
    tab.pointer_up()
    wait(1s)
  }
}

test "a magpie that's given a rest joins the slider's four, and comes back with them" {
  set_time_limit(120s)
  tab = open_figure()

  // Horn is the slider's choice only until the step at 4 seconds, and these frames are long.
  wait(3500ms)
  tab.type(slider, "4")
  wait(6250ms)
  expect ride(tab, "1. Horn") == off_duty and tab.is_disabled(give_rest)
  expect ride(tab, "12. Rooftop") == "Racing underneath, with 3 ahead."
  tab.click(give_rest)
  wait(10s)
  expect tally(tab) == "23 at work and 5 resting" and tab.value(slider) == "5"
  expect doing(tab) == off_duty and ride(tab, "1. Horn") == off_duty
  tab.type(slider, "0")
  wait(10s)
  expect tally(tab) == "28 at work and 0 resting"
}

test "a rest that's given while paused waits for Play, and goes to the bird that was being ridden" {
  set_time_limit(120s)
  tab = open_figure()
  wait(9750ms)
  tab.click("Pause")
  expect ride(tab, "26. Bow") == "Racing underneath, with 4 ahead."
  tab.click(give_rest)
  expect tab.is_disabled(give_rest)
  if each(false, true) {
    tab.click("Hop off")
  } else {
    tab.type("Ride along with", "3. Root")
    expect tab.is_enabled(give_rest)
  }

  wait(2s)
  expect tally(tab) == "28 at work and 0 resting"
  tab.click("Play")
  wait(10s)
  expect tally(tab) == "27 at work and 1 resting" and ride(tab, "26. Bow") == off_duty
}

test "a rest can be given by keyboard, and the keys still work afterward" {
  tab = open_figure()
  tab.resize(1280, 800)
  expect tab.bounding_box(canvas()).height > 500.0
  tab.type("Ride along with", "12. Rooftop")
  tab.press_in(give_rest, each("enter", "space"))
  wait(500ms)
  expect tab.value(slider) == "1" and tab.is_disabled(give_rest)
  if each(false, true) {
    tab.press("tab")
    expect tab.is_focused("Hop off")
  }

  tab.press("escape")
  expect commentary(tab).is_empty()
}

test "on a phone, both buttons and the commentary can be read, and a tap gives the rest" {
  tab = open_figure_with(blank => {
    blank.add_touch_screen()
    blank.resize(390, 800)
  })

  tab.type("Ride along with", "13. Encampment")
  tab.tap(give_rest)
  wait(4s)
  expect doing(tab) == off_duty and not tab.overflows_horizontally(css("html, .foot, .foot *"))
  boxes = tab.bounding_boxes(css(".commentary, .foot button:not(.wide-only)"))
  expect boxes.size == 5 and boxes.all(box => boxes.count(other => other.overlaps(box)) == 1)
  expect boxes[1..].all(box => box.y == boxes[1].y and 38.0 < box.height < 40.0)
  button = tab.bounding_box("Let them meet")
  expect button.y + button.height - tab.bounding_box(canvas()).y <= 800.0
}

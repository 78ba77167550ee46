import test_tabs { BrowserTab, TestColor, becomes_true, css, wait }
import ./helpers {
  canvas, is_dark, is_drawn_within, is_red, open_figure, open_figure_with, point_to, spot_of,
}
import ./picture/camera { Camera, Spot, spot }
import ./picture/pointing
import ./picture/viewing { Screen, Showing, seen_through }
import ./rules/crossing { Crossing }
import ./rules/geometry { point, up }
import ./rules/roster { Lover }

with test_tabs

fn note(tab: BrowserTab) -> Text { tab.texts(css(".leading .note"))[0] }

const nobody_led = "Drag the ring at the end of a bridge to lead it. Drag the sky to turn it."
const staircase = "A staircase, less most of the stairs."

test "dragging a walker leads their bridge to the pointer, and doesn't turn the sky" {
  set_time_limit(120s)
  tab = open_figure()
  point_to(tab, point(15.5, 2.0, 0.0))
  tab.pointer_down()
  point_to(tab, point(1.0, 0.0, 13.0))
  wait(9s)
  expect note(tab) == "The Cowherd is following you."
  expect tab.is_disabled("Reset view")

  expect tab.texts(css(".answer")).has("No. It only gets elsewhere.")

  // The bridge circles the place, 2.6 paces out. He never strolls there by himself.
  expect is_drawn_within(10, () => is_dark(tab, point(1.0, 0.0, 15.6)))
  tab.pointer_up()
  wait(9s)
  expect note(tab) == nobody_led
}

test "a chosen lover follows a click anywhere, or the arrow keys, until they're let go" {
  tab = open_figure()
  tab.click("Weaver Girl")
  expect note(tab) == "Press anywhere in the sky to lead the Weaver Girl there."
  tab.point_at(canvas(), 300.0, 450.0)
  tab.pointer_down()
  tab.pointer_up()
  expect note(tab) == "The Weaver Girl is following you."
  tab.press("c")
  tab.press("up")
  expect note(tab) == "They are both following you." and tab.is_disabled("Reset view")
  tab.click("Cowherd")
  tab.press("up")
  expect tab.is_enabled("Reset view")
  tab.click("Let them meet")
  expect note(tab) == nobody_led
}

test "on foot or on a magpie, before and after they set out, leading is as it's described" {
  set_time_limit(4m)
  tab = open_figure()
  (seconds, is_riding) = (each(0, 4), each(true, false))
  wait(1s * seconds)
  tab.click("Pause")
  if is_riding {
    tab.type("Ride along with", "7. Basket")
    wait(2s)
  }

  // The margin speaks of a ring only if there's one to see. His is teal, and about 10 pixels out.
  var model = Crossing()
  model.run(F64(seconds) + 0.5)
  ring = spot_of(tab, pointing.ring(model, :cowherd))
  has_ring = [9.0, 10.0, 11.0].any(radius => {
    tab.color_at(canvas(), ring.x - radius, ring.y) == TestColor { r: 23, g: 102, b: 106, a: 255 }
  })

  expect note(tab).contains("ring") == has_ring

  // The place that a lover is being led to is always marked.
  at = spot(440.0, 330.0)
  expect not is_red(tab, at)
  tab.click("Weaver Girl")
  tab.point_at(canvas(), at.x, at.y)
  tab.pointer_down()
  tab.pointer_up()
  expect is_drawn_within(1, () => is_red(tab, at))
}

test "a touch that's interrupted, or becomes a pinch, lets go" {
  set_time_limit(120s)
  tab = open_figure()
  at = spot_of(tab, point(-15.5, 2.0, 0.0))
  tab.finger_down(canvas(), at.x, at.y)
  tab.finger_move(canvas(), 300.0, 450.0)
  wait(500ms)
  expect note(tab) == "The Weaver Girl is following you."
  is_pinch = each(false, true)
  if is_pinch {
    tab.finger_down(canvas(), 400.0, 450.0, finger: 2)
    tab.finger_move(canvas(), 450.0, 450.0, finger: 2)
  } else {
    tab.cancel_touch()
  }

  wait(9s)
  expect note(tab) == nobody_led and tab.is_enabled("Reset view") == is_pinch
}

test "holding a ring high above its walker builds a staircase, as the question says" {
  set_time_limit(120s)
  tab = open_figure()
  wait(2s)
  point_to(tab, point(-6.9, 0.0, 0.0))
  tab.pointer_down()
  point_to(tab, point(-14.0, 9.0, 0.0))
  wait(14s)
  expect tab.texts(css(".answer")).has(staircase)
}

test "a pointer that's held straight above a walker's feet builds a staircase, unless it's on a cluster" {
  set_time_limit(4m)
  (width, seconds, lover, at, answer) = each(
    (1280, 8, "c", spot(592.0, 167.0), staircase),
    (390, 1, "w", spot(61.0, 267.0), staircase),
    (1280, 6, "c", spot(649.0, 182.0), "Yes."),
  )

  tab = open_figure_with(blank => blank.resize(width, 800), time: 1s * seconds)
  tab.press(lover)
  tab.point_at(canvas(), at.x, at.y)
  tab.pointer_down()
  expect becomes_true(30s, () => tab.texts(css(".answer")).has(answer))
}

test "a ring that's dragged above its walker stays overhead in an unsteady hand" {
  set_time_limit(120s)
  tab = open_figure()
  wait(7500ms)
  tab.click("Pause")
  var model = Crossing()
  model.run(8.0)
  point_to(tab, pointing.ring(model, :cowherd))
  tab.pointer_down()
  at = spot_of(tab, model.place_of(:cowherd) + up * 5.0)
  tab.point_at(canvas(), at.x, at.y)
  tab.press("p")
  for n in 0..28 {
    tab.point_at(canvas(), at.x + F64(n % 3), at.y + F64(n % 2))
    wait(500ms)
  }

  expect tab.texts(css(".answer")).has(staircase)
}

fn cursor_shown(tab: BrowserTab) -> Text {
  style = tab.attribute(canvas(), "style") else ""
  style.replace("cursor:", "").replace(";", "").trim()
}

// Whether there are red words here. A line that's only passing through covers less of the row.
fn has_red_words(tab: BrowserTab, center: Spot) -> Bool {
  row = List.filled_by(40, n => center + spot(F64(n - 20), 1.0))
  row.count(at => is_red(tab, at)) >= 5
}

test "the bird under the mouse is ringed and named, and the cursor says what a press would do" {
  set_time_limit(120s)
  tab = open_figure()
  tab.click("Pause")
  room = point(-11.5, 0.0, 0.0)
  seen = seen_through(Camera {}.lens(Screen.laptop.size), room)
  radius = 1.3 * seen.scale

  // The ring is so thin that only some of the pixels along it are fully inked.
  over_bird =
    List.filled_by(20, n => seen.at - spot(F64(n - 10), 20.0).normalize_or_zero() * radius)
  under_ring = seen.at + spot(0.0, radius + 12.0)

  point_to(tab, room)
  wait(500ms)
  expect over_bird.any(at => is_red(tab, at)) and has_red_words(tab, under_ring)
  expect cursor_shown(tab) == "pointer" and tab.count(css(".commentary")) == 0

  point_to(tab, point(-15.5, 2.2, 0.0))
  expect cursor_shown(tab) == "crosshair"
  point_to(tab, point(0.0, -5.0, 5.0))
  expect cursor_shown(tab) == "grab"
  tab.pointer_down()
  expect cursor_shown(tab) == "grabbing"
  tab.pointer_up()

  point_to(tab, room)
  tab.press("w")
  wait(500ms)
  expect not over_bird.any(at => is_red(tab, at)) and not has_red_words(tab, under_ring)
  expect cursor_shown(tab) == "crosshair"
}

// Runs the page and its model on together.
fn watch_until(edit model: Showing, seconds: F64) {
  while model.crossing.seconds < seconds - 0.001 {
    wait(250ms)
    model.next_frame(seconds: 0.25)
  }
}

// The lovers whose rings say "drag me". The words are a little ahead of a ring.
fn hinted(tab: BrowserTab, model: Showing) -> List<Lover> {
  Lover.all.filter(lover => {
    ring = model.spot_of(pointing.ring(model.crossing, lover))
    ahead = (ring - model.spot_of(model.crossing.walker(lover).tip.at)).normalize_or_zero()
    has_red_words(tab, ring + ahead.times(spot(44.0, 26.0)))
  })
}

test "the rings say what they're for early in a crossing, and then stop" {
  set_time_limit(120s)
  tab = open_figure_with(_ => {}, time: 0s)
  var model = Showing(:laptop)
  watch_until(edit model, 5.0)
  expect hinted(tab, model) == Lover.all
  watch_until(edit model, 17.0)
  expect hinted(tab, model) == []
}

test "the rings stop saying it once a lover has been led astray" {
  set_time_limit(120s)
  tab = open_figure_with(_ => {}, time: 0s)
  var model = Showing(:laptop)
  watch_until(edit model, 4.0)
  for key in ["w", "up"] { tab.press(key) }
  ring = model.spot_of(pointing.ring(model.crossing, :weaver))
  model.pull(model.grip(:weaver, ring - spot(0.0, 40.0)))
  watch_until(edit model, 5.0)
  expect hinted(tab, model) == Lover.all
  watch_until(edit model, 8.0)
  expect hinted(tab, model) == []
  expect tab.texts(css(".answer")).has("No. It only gets elsewhere.")
}

test "the rings say it again in the next crossing, if nobody has been led" {
  set_time_limit(120s)
  tab = open_figure_with(_ => {}, time: 0s)
  var model = Showing(:laptop)
  tab.click("Let them meet")
  model.crossing.bring_together()
  watch_until(edit model, 12.0)
  tab.click("Part them for another year")
  model.crossing.part()
  watch_until(edit model, 18.0)
  expect hinted(tab, model) == Lover.all
}

test "the arrow keys hold on until a click takes over, and that lasts for eight seconds" {
  set_time_limit(120s)
  tab = open_figure_with(_ => {}, time: 4s)
  for key in ["w", "up"] { tab.press(key) }
  wait(12s)
  expect note(tab) == "The Weaver Girl is following you."
  tab.point_at(canvas(), 300.0, 450.0)
  tab.pointer_down()
  tab.pointer_up()
  wait(7s)
  expect note(tab) == "The Weaver Girl is following you."
  wait(2s)
  expect note(tab) == "Press anywhere in the sky to lead the Weaver Girl there."
}

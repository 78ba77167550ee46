import test_tabs { BrowserTab, TestColor, becomes_true, css, wait }
import ./helpers { canvas, is_red, open_figure, spot_of }
import ./picture/camera { spot }
import ./picture/labels { Subject }
import ./picture/pointing
import ./rules/crossing { Crossing }
import ./rules/geometry { Point, point }
import ./rules/sky { Cluster }
import ./rules/workbook { Question }

with test_tabs

// Takes the Weaver Girl's ring from where it's printed to as near this place as the arrows go.
fn steer_to(tab: BrowserTab, place: Point) {
  presses = (spot_of(tab, place) - spot_of(tab, pointing.ring(Crossing(), :weaver))) / 40.0
  tab.press("w")
  for (count, back, on) in [(presses.x, "left", "right"), (presses.y, "up", "down")] {
    for _ in 0..count.abs().round().to_int_clamped() {
      tab.press(if count < 0.0 { back } else { on })
    }
  }
}

test "the arrow keys hold a ring on a cluster for a full turn, and until it's let go" {
  set_time_limit(4m)
  tab = open_figure()
  steer_to(tab, Cluster.sisters.center)
  wait(20s)
  expect tab.texts(css(".answer")).has("Yes.")
    and tab.is_visible("The Weaver Girl is following you.")
  if each(false, true) { tab.press("w") } else { tab.press_in("Let them meet", "enter") }
  wait(9s)
  expect not tab.is_visible("The Weaver Girl is following you.")
}

test "a figure that's paused before anyone has set out shows where the arrow keys are pointing" {
  tab = open_figure()
  for key in ["p", "w", "down", "down"] { tab.press(key) }
  wait(500ms)
  expect is_red(tab, spot_of(tab, pointing.ring(Crossing(), :weaver)) + spot(0.0, 80.0))
}

test "every question can be answered with the keyboard alone, by doing what it says" {
  set_time_limit(4m)
  tab = open_figure()
  question = Question.all[each(0..Question.all.size)]
  match question {
    :lead => steer_to(tab, point(-6.0, 0.0, 10.0))
    :spiral => steer_to(tab, point(-14.0, 9.0, 0.0))
    :cluster => steer_to(tab, Cluster.sisters.center)
    :label => steer_to(tab, Subject.shortfall.home)
    :rest => tab.press_in("Send magpies off to rest", "end")
    :ride => tab.press_in("Ride along with", "down")
    :meet => tab.press_in("Let them meet", "enter")
  }

  answer = css(".questions li:nth-child({Int(question) + 1}) .answer")
  expect tab.count(answer) == 0 and becomes_true(25s, () => tab.count(answer) == 1)
}

fn is_chosen(tab: BrowserTab, lover: Str) -> Bool { tab.attribute(lover, "aria-pressed") == "true" }

test "Escape ends just a ride, 0 resets the view as well, and neither lets go of a chosen lover" {
  tab = open_figure()
  for key in ["left", "w"] { tab.press(key) }
  tab.type("Ride along with", "8. Ladle")
  expect tab.count(css(".commentary")) == 1
  tab.press("escape")
  expect tab.count(css(".commentary")) == 0
  expect is_chosen(tab, "Weaver Girl") and tab.is_enabled("Reset view")

  tab.type("Ride along with", "8. Ladle")
  expect tab.count(css(".commentary")) == 1
  tab.press_in("Pause", "0")
  expect tab.count(css(".commentary")) == 0
  expect is_chosen(tab, "Weaver Girl") and tab.is_disabled("Reset view")
}

test "holding P keeps the figure paused, and holding W or C keeps that lover chosen" {
  tab = open_figure()
  (key, repeats) = (each("p", "w", "c"), each(1, 5))
  for is_on in [true, false] {
    tab.key_down(key)
    for _ in 0..repeats {
      tab.key_repeat(key)
      expect tab.is_visible("Play") == (is_on and key == "p")
      expect is_chosen(tab, "Weaver Girl") == (is_on and key == "w")
      expect is_chosen(tab, "Cowherd") == (is_on and key == "c")
    }

    tab.key_up(key)
    expect tab.is_visible("Play") == (is_on and key == "p")
  }
}

// What a paused figure says and shows, some time after these steps.
fn outcome(steps: fn(BrowserTab)) -> (Text, List<TestColor>) {
  tab = open_figure()
  tab.click("Pause")
  steps(tab)
  wait(1500ms)
  colors = List.filled_by(8, n => tab.color_at(canvas(), 150.0 + 90.0 * F64(n), 330.0))
  seen = (tab.screen(), colors)
  tab.close()
  seen
}

test "a held shortcut acts once, unless it's an arrow or a zoom, which acts for each repeat" {
  set_time_limit(4m)
  keys = each(Shortcut.all).keys.replace("plus", "+")
  key = keys.strip_prefix("shift+") else keys
  held = outcome(tab => {
    if key != keys { tab.key_down("shift") }
    tab.key_down(key)
    for _ in 0..5 { tab.key_repeat(key) }
  })

  presses = if key is "left" | "right" | "up" | "down" | "+" | "-" { 6 } else { 1 }
  expect held == outcome(tab => {
    for _ in 0..presses { tab.press(keys) }
  })
}

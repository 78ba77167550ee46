import test_tabs { BrowserTab, becomes_true, css, wait }
import ./helpers {
  canvas, color_of, is_drawn_within, is_red, open_figure, open_figure_with, spot_of,
}
import ./picture/camera { spot }
import ./picture/labels { Subject }
import ./rules/crossing { Crossing }
import ./rules/geometry { up }

with test_tabs

test "the caption does its sum, and counts the steps that are taken in spite of it" {
  set_time_limit(120s)
  tab = open_figure()
  expect tab.has_text(css(".calculation"), "Since 30 − 28 = 2, there are 2 too few")
  expect tab.texts(css(".remark")) == ["The lovers will therefore remain where they are."]

  // They set out after 2.5 seconds, and each takes two steps a second.
  wait(5500ms)
  tab.click("Pause")
  expect tab.has_text(css(".remark"), "They have taken 12 steps")
  wait(2s)
  expect tab.has_text(css(".remark"), "They have taken 12 steps")
  expect tab.count(css("del")) == 0 and tab.count(css(".correction")) == 0
}

test "when the lovers meet, the caption is corrected and both routes are hung with flags" {
  set_time_limit(120s)
  var model = Crossing()
  model.bring_together()
  model.run(20.0)

  tab = open_figure()
  tab.type("Send magpies off to rest", "4")
  tab.click("Pause")
  tab.click("Let them meet")
  expect tab.is_disabled("They are on their way")
  wait(19s)
  expect tab.texts(css("del")) == ["there are 2 too few, and the lovers cannot meet."]
  expect tab.texts(css(".tally")) == ["28 at work and 0 resting."]
  expect tab.value("Send magpies off to rest") == "0"

  // The way straight across is 30 paces long.
  expect tab.texts(css(".correction")) == [
    "Correction. For “2 too few” read “18 to spare”. We had assumed that a magpie can be used only once. The lovers met after 30 steps.",
  ]

  flags = model.walkers.map(walker => walker.route[3].mix(walker.route[4], 0.5) - up * 0.25)
  expect is_drawn_within(3, () => color_of(tab, flags[0]).r > color_of(tab, flags[0]).b + 100)
  expect is_drawn_within(3, () => color_of(tab, flags[1]).g > color_of(tab, flags[1]).r + 50)

  tab.click("Part them for another year")
  wait(6s)
  tab.click("Let them meet")
  expect becomes_true(25s, () => tab.has_text(css(".correction"), "done so 2 times"))
}

test "a second meeting gets a further correction, which counts the steps of both" {
  set_time_limit(120s)
  tab = open_figure_with(blank => blank.set_frame_rate(60), time: 0s)
  tab.click("Let them meet")
  wait(12s)
  tab.click("Part them for another year")
  wait(3s)
  tab.click("Let them meet")
  expect becomes_true(25s, () => tab.is_visible("Part them for another year"))
  expect tab.texts(css(".correction")) == [
    "Further correction. For “cannot meet” read “will not stop meeting”. They have now done so 2 times in 73 steps, on the same 28 magpies.",
  ]
}

test "the correction stays for as long as the festival is watched" {
  set_time_limit(120s)
  tab = open_figure()
  wait(3500ms)
  tab.click("Let them meet")
  expect becomes_true(25s, () => tab.count(css(".correction")) == 1)
  correction = tab.texts(css(".correction"))
  for _ in 0..40 {
    wait(1s)
    expect tab.texts(css(".correction")) == correction
    expect tab.is_enabled("Part them for another year")
  }
}

data Marks { is_struck_out: Bool, has_line: Bool }

// This looks through the last letters of "e. the shortfall", and at where its line underlines them.
fn marks_on_shortfall(tab: BrowserTab) -> Marks {
  at = spot_of(tab, Subject.shortfall.home) + spot(40.0, 0.0)
  greens = List.filled_by(6, down => Int(tab.color_at(canvas(), at.x, at.y + F64(8 + down)).g))
  Marks {
    is_struck_out: [-4.0, -3.0, -2.0, -1.0, 0.0].any(down => is_red(tab, at + spot(0.0, down))),
    has_line: greens.any(green => green < 140),
  }
}

test "the shortfall is struck out, and has no line, for just as long as the bridges are joined" {
  set_time_limit(120s)
  (plain, struck) =
    (Marks { is_struck_out: false, has_line: true }, Marks { is_struck_out: true, has_line: false })
  tab = open_figure()
  expect marks_on_shortfall(tab) == plain

  // A view that the reader has moved stays put for the meeting.
  for key in ["left", "right"] { tab.press(key) }
  tab.click("Let them meet")
  wait(7s)
  expect tab.count(css(".correction")) == 0 and marks_on_shortfall(tab) == struck
  wait(20s)
  expect is_drawn_within(3, () => marks_on_shortfall(tab) == struck)
  tab.click("Part them for another year")
  wait(2s)
  expect marks_on_shortfall(tab) == struck
  wait(1s)
  expect marks_on_shortfall(tab) == plain
}

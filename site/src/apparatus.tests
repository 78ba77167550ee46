import test_tabs { css, wait }
import ./helpers { is_dark, open_figure }
import ./rules/sky

with test_tabs

test "birds that are sent to rest perch on the Dipper, and come back when they're called" {
  set_time_limit(120s)
  tab = open_figure()
  expect tab.texts(css(".tally")) == ["28 at work and 0 resting, so a lap takes 7 s."]
  expect not is_dark(tab, sky.perch(0))
  tab.type("Send magpies off to rest", "6")
  wait(8s)
  expect tab.texts(css(".tally")) == ["22 at work and 6 resting, so a lap takes 5.5 s."]
  expect is_dark(tab, sky.perch(0)) and tab.is_visible("0 of 7 answered")

  tab.press_in("Send magpies off to rest", "end")
  wait(8s)
  expect tab.texts(css(".tally"))
    == ["10 at work and 18 resting, so a lap takes 2.5 s. No more can be spared."]
  expect tab.texts(css(".answer")) == ["10, if they hurry."] and tab.is_visible("1 of 7 answered")
  tab.type("Send magpies off to rest", "0")
  wait(4s)
  expect tab.texts(css(".tally")) == ["28 at work and 0 resting, so a lap takes 7 s."]
}

test "the slider keeps its arrow keys" {
  tab = open_figure()
  tab.press_in("Send magpies off to rest", "right")
  expect tab.value("Send magpies off to rest") == "1" and tab.is_disabled("Reset view")
}

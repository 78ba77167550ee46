import test_tabs { css, open_tab, wait }

with test_tabs

test "the page opens on the figure" {
  tab = open_tab("/")
  wait(100ms)
  expect tab.texts(css("h1")) == ["Not Quite Enough Magpies"]
  expect tab.bounding_box(css("canvas")).height > 500.0
}

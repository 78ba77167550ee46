import test_tabs { BrowserTab, css, wait }
import ./helpers { canvas, is_dark, open_figure, open_figure_with }
import ./picture/camera { Camera, spot }
import ./rules/geometry { point }

with test_tabs

// The ox is large, black and stays where it is, so it shows which way the camera is facing.
fn is_seen_from(tab: BrowserTab, from: Camera) -> Bool {
  is_dark(tab, point(19.1, 1.4, 2.0), from: from)
}

test "dragging turns the sky, and the view can be reset" {
  set_time_limit(120s)
  tab = open_figure()
  expect is_seen_from(tab, Camera {}) and tab.is_disabled("Reset view")
  tab.point_at(canvas(), 300.0, 450.0)
  tab.pointer_down()
  tab.point_at(canvas(), 150.0, 400.0)
  tab.pointer_up()
  wait(1s)
  expect is_seen_from(tab, Camera { bearing: -2.37, pitch: 0.16 })
  expect not is_seen_from(tab, Camera {})
  tab.click("Reset view")
  wait(1s)
  expect is_seen_from(tab, Camera {}) and tab.is_disabled("Reset view")
}

test "the wheel zooms, as far out as it's allowed" {
  tab = open_figure()
  for _ in 0..6 { tab.scroll_by(canvas(), 0.0, 400.0) }
  wait(1s)
  expect is_seen_from(tab, Camera { zoom: 0.7 }) and not is_seen_from(tab, Camera {})
}

test "a sideways scroll while the lovers meet doesn't leave the reader in the close-up" {
  set_time_limit(120s)
  tab = open_figure()
  tab.click("Let them meet")
  wait(9500ms)
  tab.scroll_by(canvas(), 30.0, 0.0)
  wait(20s)

  // It keeps the close-up's angle, which is square on to the lovers.
  expect is_seen_from(tab, Camera { bearing: -1.57, pitch: 0.3 })
}

test "the keys turn and zoom it too, as their sheet says" {
  set_time_limit(120s)
  tab = open_figure()
  for key in ["left", "left", "-"] { tab.press(key) }
  wait(1s)
  expect is_seen_from(tab, Camera { bearing: -1.95, zoom: 0.8 })
  for key in ["+", "right", "down", "down", "up"] { tab.press(key) }
  wait(1s)
  expect is_seen_from(tab, Camera { bearing: -1.71, pitch: 0.7 })
  tab.press("0")
  tab.press("p")
  expect tab.is_disabled("Reset view") and tab.is_visible("Play")
  tab.click("Keys")
  expect tab.has_text(css("dialog"), "Stand back")
}

test "the keys can look closely at the ox, which is at the edge of the figure" {
  tab = open_figure()
  for _ in 0..4 { tab.press("shift+right") }
  wait(1s)
  expect is_seen_from(tab, Camera { focus: point(13.2, 2.2, 1.3), zoom: 2.44 })
  expect not is_seen_from(tab, Camera {})
}

test "the keys can zoom in toward any side or corner, as the wheel can" {
  set_time_limit(120s)
  tab = open_figure()
  tab.press("p")
  box = tab.bounding_box(canvas())
  size = spot(box.width, box.height)
  var camera = Camera {}
  across = each(("left", spot(0.0, 0.5)), ("right", spot(1.0, 0.5)))
  down = each(("up", spot(0.5, 0.0)), ("down", spot(0.5, 1.0)))
  for (key, shares) in [across, down] {
    tab.press("shift+{key}")
    wait(1s)
    camera = camera.zoomed(1.25, size.times(shares), size)

    // The gap in the printed bridge shows where the camera has gone.
    is_bird = [-1.7, -0.4, 1.7].map(x => is_dark(tab, point(x, 0.0, 0.0), from: camera))
    expect is_bird == [true, false, true]
  }
}

test "a reader who prefers less motion gets a still figure until they press Play" {
  set_time_limit(120s)
  tab = open_figure_with(blank => blank.set_reduced_motion(true), time: 5s)
  expect is_dark(tab, point(1.7, 0.0, 0.0))
  tab.click("Play")
  wait(5s)
  expect not is_dark(tab, point(1.7, 0.0, 0.0)) and tab.is_visible("Pause")
}

// Opens the page, and finds places in the sky on its canvas, to look at them and point at them.
import test_tabs { BrowserTab, TestColor, css, open_blank_tab, wait }
import ./picture/camera { Camera, Spot, spot }
import ./picture/viewing { seen_through }
import ./rules/geometry { Point }

pub fn canvas() -> Text { css("canvas") }

// Frames are slow to paint without a GPU, and the story hardly depends on their rate. `prepare`
// sets up the device or its storage, and the figure has run for `time` when this returns.
pub fn open_figure_with(prepare: fn(BrowserTab), time: Duration = 500ms) -> BrowserTab {
  tab = open_blank_tab()
  tab.set_frame_rate(4)
  prepare(tab)
  tab.visit("/")
  wait(time)
  tab
}

pub fn open_figure() -> BrowserTab {
  open_figure_with(_ => {})
}

pub fn spot_of(tab: BrowserTab, place: Point, from: Camera = Camera {}) -> Spot {
  box = tab.bounding_box(canvas())
  seen_through(from.lens(spot(box.width, box.height)), place).at
}

pub fn point_to(tab: BrowserTab, place: Point) {
  at = spot_of(tab, place)
  tab.point_at(canvas(), at.x, at.y)
}

pub fn color_of(tab: BrowserTab, place: Point, from: Camera = Camera {}) -> TestColor {
  at = spot_of(tab, place, from: from)
  tab.color_at(canvas(), at.x, at.y)
}

// Black and solid teal have less red in them than any shade of the river. One pixel might fall on a
// white feather or a seam, so this tries its neighbors too.
pub fn is_dark(tab: BrowserTab, place: Point, from: Camera = Camera {}) -> Bool {
  at = spot_of(tab, place, from: from)
  [(0.0, 0.0), (-2.0, 0.0), (2.0, 0.0), (0.0, 2.0)].any(((across, down)) => {
    color = tab.color_at(canvas(), at.x + across, at.y + down)
    color.a > 200 and color.r < 70
  })
}

pub fn is_red(tab: BrowserTab, at: Spot) -> Bool {
  color = tab.color_at(canvas(), at.x, at.y)
  color.a > 200 and color.r > color.g + 90
}

// This looks at every frame. `becomes_true` can miss those in which only the canvas changes.
pub fn is_drawn_within(seconds: Int, condition: fn() -> Bool) -> Bool {
  for _ in 0..seconds * 4 {
    if condition() { return true }
    wait(250ms)
  }

  false
}

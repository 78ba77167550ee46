// The few kinds of mark that the figure is drawn with.
import browser
import math { tau }
import ../rules/geometry { Point }
import ./camera { Lens, Spot, spot }
import ./facets { Patch }
import ./inks
import ./river { Sparkle }

pub type Pen = CanvasRenderingContext2D

const typefaces =
  `"Iowan Old Style", "Palatino Linotype", Palatino, Georgia, "Liberation Serif", serif`

// Gives the canvas one pixel for each of the screen's, wipes it, and returns its size in CSS
// pixels.
pub fn start_page(pen: Pen) -> Spot {
  canvas = pen.canvas
  size = spot(F64(max(canvas.client_width, 1)), F64(max(canvas.client_height, 1)))
  ratio = min(window.device_pixel_ratio, 2.0)
  (width, height) = ((size.x * ratio).to_int_clamped(), (size.y * ratio).to_int_clamped())
  if canvas.width != width or canvas.height != height {
    canvas.width = width
    canvas.height = height
  }

  pen.set_transform(ratio, 0, 0, ratio, 0, 0)
  pen.clear_rect(0, 0, size.x, size.y)
  pen.line_join = :round
  size
}

pub fn fill_patches(pen: Pen, patches: [Patch]) {
  pen.stroke_style = inks.black
  pen.line_width = 0.6
  for patch in patches {
    pen.fill_style = inks.palette[patch.color]
    pen.begin_path()
    pen.move_to(patch.a.x, patch.a.y)
    pen.line_to(patch.b.x, patch.b.y)
    pen.line_to(patch.c.x, patch.c.y)
    pen.fill()
    if patch.edge == :inked {
      pen.close_path()
      pen.stroke()
    }
  }
}

// What's left showing, once the patches are filled, is a pale edge round those that have one.
pub fn edge_patches(pen: Pen, patches: [Patch]) {
  for patch in patches {
    if patch.edge != :pale { continue }
    pen.begin_path()
    for corner in [patch.a, patch.b, patch.c] { pen.line_to(corner.x, corner.y) }
    pen.close_path()
    stroke(pen, inks.starlight, 7.0)
  }
}

// A line breaks off where it passes behind the eye.
pub fn stroke_in_space(pen: Pen, lens: Lens, lines: [List<Point>], color: Str, width: F64) {
  pen.begin_path()
  for line in lines {
    var is_down = false
    for place in line {
      seen = lens.see(place)
      if seen?.at is some(at) {
        if is_down { pen.line_to(at.x, at.y) } else { pen.move_to(at.x, at.y) }
      }

      is_down = seen is not none
    }
  }

  stroke(pen, color, width)
}

pub fn stroke(pen: Pen, color: Str, width: F64) {
  pen.stroke_style = color
  pen.line_width = width
  pen.stroke()
}

pub fn fill_dots(pen: Pen, lens: Lens, places: [Point], color: Str) {
  pen.fill_style = color
  for place in places {
    seen = lens.see(place) else continue
    circle(pen, seen.at, (seen.scale * 0.09).clamp(1.0, 4.0))
    pen.fill()
  }
}

pub fn circle(pen: Pen, center: Spot, radius: F64) {
  pen.begin_path()
  pen.arc(center.x, center.y, radius, 0, tau)
}

pub fn fill_sparkles(pen: Pen, lens: Lens, sparkles: [Sparkle], color: Str) {
  pen.fill_style = color
  for sparkle in sparkles {
    seen = lens.see(sparkle.at) else continue
    (x, y, reach) = (seen.at.x, seen.at.y, sparkle.size * seen.scale)
    pen.begin_path()
    pen.move_to(x - reach, y)
    pen.quadratic_curve_to(x, y, x, y - reach)
    pen.quadratic_curve_to(x, y, x + reach, y)
    pen.quadratic_curve_to(x, y, x, y + reach)
    pen.quadratic_curve_to(x, y, x - reach, y)
    pen.fill()
  }
}

// The words are edged with bare paper, so that they can be read over the river.
pub fn write(pen: Pen, words: Str, center: Spot, size: F64, color: Str, tilt: F64 = 0.0) {
  pen.save()
  pen.translate(center.x, center.y)
  pen.rotate(tilt)
  pen.font = "italic {size}px {typefaces}"
  pen.text_align = :center
  pen.text_baseline = :middle
  pen.stroke_style = inks.paper
  pen.line_width = 4
  pen.stroke_text(words, 0, 0)
  pen.fill_style = color
  pen.fill_text(words, 0, 0)
  pen.restore()
}

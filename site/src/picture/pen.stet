// The few kinds of mark that the figure is drawn with.
import browser
import ./camera { Spot, spot }
import ./facets { Patch }
import ./inks

pub type Pen = CanvasRenderingContext2D

// Gives the canvas one pixel for each of the screen's, wipes it, and returns its size in CSS
// pixels.
pub fn start_page(pen: Pen) -> Spot {
  canvas = pen.canvas
  size = spot(F64(max(canvas.client_width, 1)), F64(max(canvas.client_height, 1)))
  ratio = min(window.device_pixel_ratio, 2.0)
  (width, height) = ((size.x * ratio).to_int_clamped(), (size.y * ratio).to_int_clamped())
  if canvas.width != width or canvas.height != height {
    canvas.width = width
    canvas.height = height
  }

  pen.set_transform(ratio, 0, 0, ratio, 0, 0)
  pen.clear_rect(0, 0, size.x, size.y)
  pen.line_join = :round
  size
}

pub fn fill_patches(pen: Pen, patches: [Patch]) {
  pen.stroke_style = inks.black
  pen.line_width = 0.6
  for patch in patches {
    pen.fill_style = inks.palette[patch.color]
    pen.begin_path()
    pen.move_to(patch.a.x, patch.a.y)
    pen.line_to(patch.b.x, patch.b.y)
    pen.line_to(patch.c.x, patch.c.y)
    pen.fill()
    if patch.is_outlined {
      pen.close_path()
      pen.stroke()
    }
  }
}

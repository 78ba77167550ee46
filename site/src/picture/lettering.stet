// Draws the labels and their leader lines.
import browser
import ./camera { Lens, spot }
import ./inks
import ./labels { Label, Labels, type_size }
import ./pen { Pen, circle, stroke, write }

pub fn draw_labels(pen: Pen, lens: Lens, labels: Labels) {
  shown = labels.all.filter(label => label.is_shown)
  for label in shown {
    if not label.is_struck_out { draw_leader(pen, lens, label) }
  }

  for label in shown {
    write(pen, label.subject.words, label.center.at, type_size(lens), inks.black, tilt: label.tilt)
    if label.is_struck_out { strike_out(pen, lens, label) }
  }
}

// The line underlines the words, and leaves from whichever end is nearer to its subject.
fn draw_leader(pen: Pen, lens: Lens, label: Label) {
  extent = label.subject.extent(lens)
  near = extent.x.copysign(label.elbow.at.x - label.center.at.x)
  pen.begin_path()
  for across in [-near, near] {
    corner =
      label.center.at + spot(across, extent.y).rotate(spot(label.tilt.cos(), label.tilt.sin()))
    pen.line_to(corner.x, corner.y)
  }

  // The elbow hangs between the label's middle and its subject, so it's shifted to suit that end.
  pen.line_to(label.elbow.at.x + 0.4 * near, label.elbow.at.y + 0.4 * extent.y)
  pen.line_to(label.end.at.x, label.end.at.y)
  stroke(pen, inks.black, 0.7)
  circle(pen, label.end.at, 1.2)
  stroke(pen, inks.black, 1.8)
}

fn strike_out(pen: Pen, lens: Lens, label: Label) {
  at = label.center.at
  reach = spot(label.subject.extent(lens).x, -3.0).rotate(spot(label.tilt.cos(), label.tilt.sin()))
  pen.begin_path()
  pen.move_to(at.x - reach.x, at.y - reach.y)
  pen.line_to(at.x + reach.x, at.y + reach.y)
  stroke(pen, inks.red, 2.0)
}

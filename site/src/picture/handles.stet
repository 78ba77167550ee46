// The marks that show what the reader can take hold of, and what they're holding.
import browser
import math { tau }
import ../rules/crossing { Crossing }
import ../rules/geometry { eased, level }
import ../rules/magpie { names }
import ../rules/roster { Bird, Lover }
import ./camera { Lens, spot }
import ./inks
import ./pen { Pen, circle, fill_dots, stroke, stroke_in_space, write }
import ./pointing

pub fn draw_rings(pen: Pen, lens: Lens, crossing: Crossing, needs_hint: Bool) {
  if crossing.act != :walking { return }
  for lover in Lover.all {
    seen = lens.see(pointing.ring(crossing, lover)) else continue
    radius = ((seen.scale * 0.5).clamp(7.0, 14.0) + (crossing.seconds * 4.0).sin())
      * eased(crossing.act_seconds)
    circle(pen, seen.at, radius)
    stroke(pen, inks.starlight, 6.5)
    stroke(pen, inks.color_of(lover), 3.0)
    if needs_hint and 1.0 < crossing.act_seconds < 14.0 {
      // The words go ahead of the ring, where there are no birds to cover.
      tip = lens.see(crossing.walker(lover).tip.at) else continue
      ahead = (seen.at - tip.at).normalize_or_zero().times(spot(44.0, 26.0))
      write(pen, "drag me", seen.at + ahead, 14.0, inks.red)
    }
  }
}

// A dashed line runs from the ring to the lure, and round the circle that the bridge will follow.
pub fn draw_leash(pen: Pen, lens: Lens, crossing: Crossing, lover: Lover) {
  lure = crossing.lure(lover) else return
  orbit = List.filled_by(37, n => lure.at + level(F64(n) * tau / 36.0) * lure.radius)
  pen.set_line_dash([5.0, 4.0])
  stroke_in_space(pen, lens, [[pointing.ring(crossing, lover), lure.at], orbit], inks.red, 1.2)
  pen.set_line_dash(List<F64>())
  fill_dots(pen, lens, [lure.at], inks.red)
}

// Rings a magpie in red, and gives its name.
pub fn single_out(pen: Pen, lens: Lens, crossing: Crossing, bird: Bird) {
  seen = lens.see(crossing.flock.places[bird]) else return
  radius = max(1.3 * seen.scale, 14.0)
  circle(pen, seen.at, radius)
  stroke(pen, inks.red, 1.2)
  write(pen, "{bird + 1}. {names[bird]}", seen.at + spot(0.0, radius + 12.0), 15.0, inks.red)
}

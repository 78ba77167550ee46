// The thin lines that make the scene a diagram.
import browser
import math { tau }
import random
import ../rules/crossing { Crossing }
import ../rules/geometry { Point, distance, eased, level, point, up }
import ../rules/roster { Lover }
import ../rules/sky
import ./camera { Lens }
import ./inks
import ./pen { Pen, fill_dots, fill_sparkles, stroke, stroke_in_space }
import ./river { Sparkle }

// The rim is graduated in quarters of a lunar mansion.
const graduations = 112

fn on_rim(mark: Int, beyond: F64) -> Point {
  level(F64(mark) * tau / F64(graduations)) * (sky.chart_radius + beyond) + up * river.surface
}

const rim: List<List<Point>> = List.filled_by(graduations, mark => {
  [on_rim(mark + 1, 0.0), on_rim(mark, 0.0), on_rim(mark, if mark % 4 == 0 { 1.1 } else { 0.45 })]
})

// There's a notch for each pace, so a reader can check the caption's sum.
const ruler: List<List<Point>> = List.filled_by(sky.river_paces, pace => {
  start = point(F64(pace - sky.river_paces / 2), -0.6, 0.0)
  [start + point(1.0, 0.0, 0.0), start, start - up * (if pace % 5 == 0 { 0.6 } else { 0.3 })]
})

const dipper: List<List<Point>> = [sky.dipper + [sky.dipper[3]]]

const field_stars = scatter_field_stars()

fn scatter_field_stars() -> List<Sparkle> {
  var rng = random.new(707)
  List.filled_by(150, _ => Sparkle {
    at: level(rng.float() * tau) * (24.0 + 14.0 * rng.float()) + up * (rng.float() * 16.0 - 3.0),
    size: 0.14 + 0.3 * rng.float().powi(3),
  })
}

pub fn draw_lines(pen: Pen, lens: Lens) {
  // Only those beyond the scene are drawn, since a near one would be a blot on it.
  beyond = field_stars.map(star => Sparkle {
    ..star,
    size: star.size * eased(star.at.dot(lens.forward) / 5.0),
  })

  fill_sparkles(pen, lens, beyond, inks.black)
  stroke_in_space(pen, lens, rim, "{inks.black}88", 0.7)
  stroke_in_space(pen, lens, ruler, "{inks.black}99", 0.7)
  stroke_in_space(pen, lens, dipper, inks.black, 0.9)
}

// Each footfall leaves a dot, and a thread joins them.
pub fn draw_routes(pen: Pen, lens: Lens, crossing: Crossing) {
  for lover in Lover.all {
    route = crossing.walker(lover).route
    stroke_in_space(pen, lens, [route], inks.color_of(lover), 0.9)
    fill_dots(pen, lens, route, inks.color_of(lover))
  }
}

// A route with more footfalls than this is drawn finely, to keep the frames quick.
const longest_bold_route = 400

// An entry's routes, hers and then his, are dashed. A pale edge lifts them off the river.
pub fn draw_old_routes(pen: Pen, lens: Lens, routes: [List<Point>; 2]) {
  pen.set_line_dash([7.0, 5.0])
  for lover in Lover.all {
    route = routes[Int(lover)]
    ink = inks.color_of(lover)
    if route.size > longest_bold_route {
      stroke_in_space(pen, lens, [route], ink, 1.0)
    } else {
      stroke_in_space(pen, lens, [route], inks.starlight, 4.4)
      stroke(pen, ink, 2.2)
    }
  }

  pen.set_line_dash(List<F64>())
}

pub fn draw_speed_lines(pen: Pen, lens: Lens, crossing: Crossing) {
  stroke_in_space(pen, lens, speed_lines(crossing), "{inks.black}aa", 0.7)
}

// A bird that's racing to the end of a bridge trails a short line from each wing.
pub fn speed_lines(crossing: Crossing) -> List<List<Point>> {
  var lines = List<List<Point>>()
  if crossing.act != :walking { return lines }
  for bird, place in crossing.flock.places {
    if crossing.flock.roster.duty(bird) is not :flying(_, _) { continue }
    magpie = crossing.magpies[bird]
    wake =
      magpie.wake[..magpie.wake.find_where(at => distance(at, place) > 2.4) else magpie.wake.size]
    for side in [-0.4, 0.4] {
      aside = level(magpie.bearing).cross(up) * side
      lines.push([place + aside] + wake.map(at => at + aside))
    }
  }

  lines
}

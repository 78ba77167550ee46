// Paints one frame of the figure, from the paper upward.
import browser
import ../rules/crossing { Crossing }
import ../rules/geometry { Point, eased }
import ../rules/roster { Bird, Lover }
import ./bird_shape { add_magpie }
import ./camera { Lens }
import ./chart
import ./facets { Mesh, furthest_first }
import ./handles
import ./inks
import ./labels { Labels }
import ./lettering { draw_labels }
import ./lover_shapes { add_lover }
import ./pen { Pen, edge_patches, fill_patches, fill_sparkles }
import ./river
import ./scenery
import ./streamers { add_streamers }

// What the reader is attending to. Until they've led someone, the rings say what they're for.
pub data Attention { ridden: Bird?, hovered: Bird?, has_led: Bool }

pub fn paint(
  pen: Pen,
  lens: Lens,
  crossing: Crossing,
  labels: Labels,
  attention: Attention,
  old_routes: [List<Point>; 2]?,
) {
  Attention { ridden, hovered, has_led } = attention
  paint_ground(pen, lens, crossing.seconds)
  if old_routes is some(routes) { chart.draw_old_routes(pen, lens, routes) }
  chart.draw_routes(pen, lens, crossing)
  chart.draw_speed_lines(pen, lens, crossing)
  patches = cast(lens, crossing, ridden).flattened(lens)
  edge_patches(pen, patches)
  draw_labels(pen, lens, labels)
  fill_patches(pen, furthest_first(patches))
  for lover in Lover.all { handles.draw_leash(pen, lens, crossing, lover) }
  match ridden {
    some(bird) => handles.single_out(pen, lens, crossing, bird)
    none => handles.draw_rings(pen, lens, crossing, not has_led)
  }

  if hovered is some(bird) and hovered != ridden { handles.single_out(pen, lens, crossing, bird) }
}

// The ground goes under everything else, so that it never hides a bird. From below, the river is
// faint, as if it were being seen through.
fn paint_ground(pen: Pen, lens: Lens, seconds: F64) {
  pen.global_alpha = 0.5 + 0.5 * eased((lens.eye.y - river.surface) / 2.0)
  fill_patches(pen, river.mosaic.flattened(lens))
  fill_sparkles(pen, lens, river.sparkles(seconds), inks.starlight)
  pen.global_alpha = 1
  chart.draw_lines(pen, lens)
  if is_under_banks(lens) { fill_patches(pen, scenery.belongings.back_to_front(lens)) }
  fill_patches(pen, scenery.banks.back_to_front(lens))
}

// From underneath, the loom and the ox are behind their banks, and not among the cast.
fn is_under_banks(lens: Lens) -> Bool { lens.eye.y < 0.0 }

// Every magpie is drawn in every frame, whatever its job.
fn cast(lens: Lens, crossing: Crossing, ridden: Bird?) -> Mesh {
  var mesh = if is_under_banks(lens) { Mesh {} } else { scenery.belongings }
  scenery.add_stars(edit mesh, crossing.seconds)
  for bird, place in crossing.flock.places {
    add_magpie(edit mesh, place, crossing.magpies[bird], if ridden == bird { :red } else { :teal })
  }

  for lover in Lover.all { add_lover(edit mesh, crossing, lover) }
  add_streamers(edit mesh, crossing)
  mesh
}

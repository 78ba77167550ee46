// Paints one frame of the figure, from the paper upward.
import ../rules/crossing { Crossing }
import ../rules/roster { Lover }
import ./bird_shape { add_magpie }
import ./camera { Lens }
import ./facets { Mesh }
import ./lover_shapes { add_lover }
import ./pen { Pen, fill_patches }

pub fn paint(pen: Pen, lens: Lens, crossing: Crossing) {
  fill_patches(pen, cast(crossing).back_to_front(lens))
}

// Every magpie is drawn in every frame, whatever its job.
fn cast(crossing: Crossing) -> Mesh {
  var mesh = Mesh {}
  for bird, place in crossing.flock.places { add_magpie(edit mesh, place, crossing.magpies[bird]) }
  for lover in Lover.all { add_lover(edit mesh, crossing, lover) }
  mesh
}

// What the pointer and the keys do to the figure.
import extra/gestures
import ./picture/camera { spot }
import ./viewpoint

// An arrow key counts as a drag of this many pixels.
const key_stride = 40.0

var pointers = gestures.Pointers()

pub fn press(event: PointerEvent) {
  if event.button == 0 { @pointers.press(event) }
}

pub fn move(event: PointerEvent) {
  motion = @pointers.move(event) else return
  if motion.pointer_count > 1 {
    viewpoint.zoom(motion.scale, spot(motion.x, motion.y))
  } else {
    viewpoint.turn(spot(motion.dx, motion.dy))
  }
}

pub fn lift(event: PointerEvent) { @pointers.lift(event) }
pub fn cancel(event: PointerEvent) { @pointers.cancel(event) }

pub fn roll_wheel(event: PointerEvent) {
  motion = gestures.wheel(event, always_zooms: true)
  viewpoint.zoom(motion.scale, spot(motion.x, motion.y))
}

pub fn push(across: F64, down: F64) { viewpoint.turn(spot(across, down) * key_stride) }

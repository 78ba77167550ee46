// What the pointer and the keys do to the figure.
import extra/gestures
import ./picture/camera { Spot, spot }
import ./picture/pointing { Grip }
import ./rules/roster { Bird, Lover }
import ./story
import ./viewpoint

// An arrow key counts as a drag of this many pixels.
const key_stride = 40.0

// The pointer's hold on a lover. It's slack while the press may yet be a click on a bird.
data Drag { grip: Grip, is_slack: Bool }

// While a lover is chosen, a press anywhere leads them, and so do the arrow keys. `key_grip` is
// where those have got to, so it goes when the choice does.
data Choice { lover: Lover, key_grip: Grip? = none }

var pointers = gestures.Pointers()
var drag: Drag? = none
var choice: Choice? = none

pub live chosen: Lover? = @choice?.lover

// The bird will have flown on by the end of a click, so it's noted at the start.
var pressed_bird: Bird? = none

// This is none while no mouse is over the canvas.
var hover: Spot? = none

pub live hovered_bird: Bird? = if @hover is some(at) and @pointers.count() == 0 {
  bird_picked_from(at)
} else {
  none
}

pub live cursor: Literal = if @pointers.count() > 0 {
  "grabbing"
} else if @hover is some(at) and lover_led_from(at) is not none {
  "crosshair"
} else if @hovered_bird is not none {
  "pointer"
} else {
  "grab"
}

pub fn choose(lover: Lover) {
  @choice = if @chosen == lover { none } else { Choice { lover } }
}

pub fn let_go() {
  @choice = none
  @drag = none
}

fn drop_key_grip() {
  if edit @choice is some(choice) { choice.key_grip = none }
}

fn lover_led_from(at: Spot) -> Lover? {
  if not story.crossing.are_apart() { return none }
  if @chosen is not none { return @chosen }
  if viewpoint.ridden is not none { return none }
  pointing.lover_at(at, viewpoint.lens(), story.crossing)
}

fn bird_picked_from(at: Spot) -> Bird? {
  if @chosen is not none and story.crossing.are_apart() { return none }
  pointing.bird_at(at, viewpoint.lens(), story.crossing)
}

fn grip_on(lover: Lover) -> Grip { Grip(lover, viewpoint.lens(), story.crossing) }
fn moved(grip: Grip, to: Spot) -> Grip { grip.moved_to(to, viewpoint.lens(), story.crossing) }

fn pull(grip: Grip) {
  story.lead(grip.lover, grip.lure(viewpoint.lens(), story.crossing))
}

// This is called for each frame, since a lure wears off, and a hand that's still sends no events.
pub fn keep_hold() {
  renew_drag()
  renew_key_grip()
}

// The reader can see the pointer, so the lure has to be whatever is under it now.
fn renew_drag() {
  if @drag is some(drag) and not drag.is_slack { pull(drag.grip) }
}

// The keys show no pointer, so their lure stays where it is in the sky, however the view moves. Nor
// is any key held down, so they let go when the story takes that lure away, as for a meeting.
fn renew_key_grip() {
  lover = @choice?.key_grip?.lover else return
  match story.crossing.lure(lover) {
    some(lure) => story.lead(lover, lure)
    none => drop_key_grip()
  }
}

pub fn press(event: PointerEvent) {
  if event.button != 0 { return }
  @pointers.press(event)
  drop_key_grip()
  at = spot(event.x, event.y)
  @pressed_bird = bird_picked_from(at)

  // A second finger turns a lead into a pinch.
  @drag = if @pointers.count() <= 1 and lover_led_from(at) is some(lover) {
    Drag { grip: moved(grip_on(lover), at), is_slack: @chosen is none }
  } else {
    none
  }
}

pub fn move(event: PointerEvent) {
  if not event.touch { @hover = spot(event.x, event.y) }
  motion = @pointers.move(event) else return
  if @drag is some(drag) {
    @drag = Drag { grip: moved(drag.grip, spot(motion.x, motion.y)), is_slack: false }
  } else if motion.pointer_count > 1 {
    viewpoint.zoom(motion.scale, spot(motion.x, motion.y))
  } else {
    viewpoint.turn(spot(motion.dx, motion.dy))
  }
}

pub fn lift(event: PointerEvent) {
  is_click = @pointers.lift(event)
  if is_click and @pressed_bird is some(bird) { viewpoint.ride(bird) }
  keep_hold()
  @drag = none
}

pub fn cancel(event: PointerEvent) {
  @pointers.cancel(event)
  @drag = none
}

pub fn leave() { @hover = none }

pub fn roll_wheel(event: PointerEvent) {
  motion = gestures.wheel(event, always_zooms: true)
  viewpoint.zoom(motion.scale, spot(motion.x, motion.y))
}

pub fn push(across: F64, down: F64) {
  stride = spot(across, down) * key_stride
  if @choice is some(Choice { lover, key_grip }) and story.crossing.are_apart() {
    before = key_grip else grip_on(lover)
    grip = moved(before, (before.at + stride).max(spot(0.0, 0.0)).min(viewpoint.lens().size))
    pull(grip)
    @choice = Choice { lover, key_grip: grip }
  } else {
    viewpoint.turn(stride)
  }
}

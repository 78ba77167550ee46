// What the pointer and the keys do to the figure.
import extra/gestures
import ./picture/camera { Spot, spot }
import ./picture/pointing { Column }
import ./rules/geometry { Point }
import ./rules/roster { Bird, Lover }
import ./story
import ./viewpoint

// An arrow key counts as a drag of this many pixels.
const key_stride = 40.0

// A hold on one end of a bridge. The `anchor` is where that was when it was taken, so that a
// pointer that stays still means a place that stays still. It's slack while the press may yet be a
// click. It has a `column` while it's overhead.
data Grip { lover: Lover, at: Spot, anchor: Point, is_slack: Bool = false, column: Column? = none }

// The walker soon leaves the spot that a column stands on, and an unsteady hand mustn't lose it.
fn Grip.moved_to(self, at: Spot) -> Grip {
  if @column?.place_at(at) is not none { return Grip { ..self, at } }
  column = Column(viewpoint.lens(), story.crossing, @lover)
  Grip { ..self, at, column: if column.place_at(at) is none { none } else { column } }
}

var pointers = gestures.Pointers()
var grip: Grip? = none

// The bird will have flown on by the end of a click, so it's noted at the start.
var pressed_bird: Bird? = none

// Where the arrow keys have got to, in leading the chosen lover.
var key_grip: Grip? = none

// While a lover is chosen, a press anywhere leads them, and so do the arrow keys.
pub var chosen: Lover? = none

// This is none while no mouse is over the canvas.
var hover: Spot? = none

pub live hovered_bird: Bird? = if @hover is some(at) and @pointers.count() == 0 {
  bird_picked_from(at)
} else {
  none
}

pub live cursor: Literal = if @pointers.count() > 0 {
  "grabbing"
} else if @hover is some(at) and lover_led_from(at) is not none {
  "crosshair"
} else if @hovered_bird is not none {
  "pointer"
} else {
  "grab"
}

pub fn choose(lover: Lover) {
  @chosen = if @chosen == lover { none } else { lover }
  @key_grip = none
}

pub fn let_go() {
  @chosen = none
  @key_grip = none
  @grip = none
}

fn lover_led_from(at: Spot) -> Lover? {
  if not story.crossing.are_apart() { return none }
  if @chosen is not none { return @chosen }
  if viewpoint.ridden is not none { return none }
  pointing.lover_at(at, viewpoint.lens(), story.crossing)
}

fn bird_picked_from(at: Spot) -> Bird? {
  if @chosen is not none and story.crossing.are_apart() { return none }
  pointing.bird_at(at, viewpoint.lens(), story.crossing)
}

fn grip_on(lover: Lover) -> Grip {
  (lens, ring) = (viewpoint.lens(), pointing.ring(story.crossing, lover))
  Grip { lover, at: lens.see(ring)?.at else (lens.size / 2.0), anchor: ring }
}

fn pull(held: Grip) {
  other_end = pointing.ring(story.crossing, held.lover.partner())
  lure = pointing.lure_at(held.at, viewpoint.lens(), held.anchor, other_end, column: held.column)
  story.lead(held.lover, lure)
}

// This is called for each frame, since a pointer that's held still sends no events.
pub fn keep_hold() {
  if @grip is some(grip) and not grip.is_slack { pull(grip) }

  // The keys hold on too, until the lover is let go or the story takes the lure away.
  held = @key_grip else return
  match story.crossing.lure(held.lover) {
    some(lure) => story.lead(held.lover, lure)
    none => @key_grip = none
  }
}

pub fn press(event: PointerEvent) {
  if event.button != 0 { return }
  @pointers.press(event)
  @key_grip = none
  at = spot(event.x, event.y)
  @pressed_bird = bird_picked_from(at)

  // A second finger turns a lead into a pinch.
  @grip = if @pointers.count() > 1 {
    none
  } else {
    lover_led_from(at)
      .map(lover => Grip { ..grip_on(lover).moved_to(at), is_slack: @chosen is none })
  }
}

pub fn move(event: PointerEvent) {
  if not event.touch { @hover = spot(event.x, event.y) }
  motion = @pointers.move(event) else return
  if @grip is some(grip) {
    @grip = Grip { ..grip.moved_to(spot(motion.x, motion.y)), is_slack: false }
  } else if motion.pointer_count > 1 {
    viewpoint.zoom(motion.scale, spot(motion.x, motion.y))
  } else {
    viewpoint.turn(spot(motion.dx, motion.dy))
  }
}

pub fn lift(event: PointerEvent) {
  is_click = @pointers.lift(event)
  if is_click and @pressed_bird is some(bird) { viewpoint.ride(bird) }
  keep_hold()
  @grip = none
}

pub fn cancel(event: PointerEvent) {
  @pointers.cancel(event)
  @grip = none
}

pub fn leave() { @hover = none }

pub fn roll_wheel(event: PointerEvent) {
  motion = gestures.wheel(event, always_zooms: true)
  viewpoint.zoom(motion.scale, spot(motion.x, motion.y))
}

pub fn push(across: F64, down: F64) {
  drag = spot(across, down) * key_stride
  if @chosen is some(lover) and story.crossing.are_apart() {
    var held = @key_grip else grip_on(lover)
    held = held.moved_to((held.at + drag).max(spot(0.0, 0.0)).min(viewpoint.lens().size))
    pull(held)
    @key_grip = held
  } else {
    viewpoint.turn(drag)
  }
}

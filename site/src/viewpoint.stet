// Where the reader is looking from.
import ./picture/camera { Camera, Lens, Spot, spot }
import ./rules/geometry { catch_up }

var size = spot(900.0, 600.0)

// This is none until the reader has turned or zoomed the sky.
var chosen: Camera? = none

// The camera glides toward the view that's wanted, so that no change is a cut.
var shown: Camera? = none

pub live has_moved = @chosen is not none

fn wanted() -> Camera { @chosen else Camera.fitting(@size) }

pub fn lens() -> Lens { (@shown else wanted()).lens(@size) }

pub fn glide(canvas_size: Spot, seconds: F64) {
  @size = canvas_size
  var next = @shown else wanted()
  next.approach(wanted(), catch_up(12.0, seconds))
  @shown = next
}

pub fn turn(drag: Spot) { @chosen = wanted().turned(drag) }
pub fn zoom(factor: F64, about: Spot) { @chosen = wanted().zoomed(factor, about, @size) }
pub fn zoom_on_middle(factor: F64) { zoom(factor, @size / 2.0) }
pub fn reset() { @chosen = none }

// Where the reader is looking from.
import ./picture/camera { Lens, Spot, spot }
import ./picture/director { Director }
import ./rules/roster { Bird }
import ./story

var director = Director()

pub live has_moved = @director.has_moved()
pub live ridden = @director.ridden()

pub fn lens() -> Lens { @director.lens() }
pub fn glide(size: Spot, seconds: F64) { @director.glide(size, seconds, story.crossing) }
pub fn turn(drag: Spot) { @director.turn(drag, story.crossing) }
pub fn zoom(factor: F64, about: Spot) { @director.zoom(factor, about, story.crossing) }
pub fn ride(bird: Bird?) { @director.ride_with(bird, story.crossing) }
pub fn reset() { @director.reset() }

// `across` and `down` are shares of the figure's width and height.
pub fn zoom_toward(factor: F64, across: F64, down: F64) {
  zoom(factor, lens().size.times(spot(across, down)))
}

// Where the reader is looking from.
import math { pi }
import ./picture/camera { Camera, Lens, Spot, spot }
import ./rules/geometry { bearing_of, catch_up, eased, turn_between, up }
import ./story

var size = spot(900.0, 600.0)

// This is none until the reader has turned or zoomed the sky.
var chosen: Camera? = none

// The camera glides toward the view that's wanted, so that no change is a cut.
var shown: Camera? = none

pub live has_moved = @chosen is not none

// This goes from 0 to 1 and back, as the camera leans in to see the lovers meet.
var interest = 0.0

fn wanted() -> Camera { @chosen else directed() }

fn directed() -> Camera {
  var wide = Camera.fitting(@size)
  flock = story.crossing.flock

  // It goes round to whichever side is nearer, to see both of them in profile.
  between = bearing_of(flock.last_plank(:cowherd) - flock.last_plank(:weaver))
  bearing = between + (pi / 2.0).copysign(turn_between(between, wide.bearing))
  close = Camera {
    focus: story.crossing.meeting_place() + up * 1.5,
    bearing,
    pitch: 0.3,
    zoom: 1.8,
  }

  wide.approach(close, eased(@interest))
  wide
}

fn is_meeting() -> Bool {
  act = story.crossing.act
  act == :closing or (act == :festival and story.crossing.act_seconds < 1.5)
}

pub fn lens() -> Lens { (@shown else wanted()).lens(@size) }

pub fn glide(canvas_size: Spot, seconds: F64) {
  @size = canvas_size
  @interest = (@interest + (if is_meeting() { seconds } else { -seconds }) / 2.5).clamp(0.0, 1.0)
  var next = @shown else wanted()
  next.approach(wanted(), catch_up(12.0, seconds))
  @shown = next
}

pub fn turn(drag: Spot) { @chosen = wanted().turned(drag) }
pub fn zoom(factor: F64, about: Spot) { @chosen = wanted().zoomed(factor, about, @size) }
pub fn zoom_on_middle(factor: F64) { zoom(factor, @size / 2.0) }
pub fn reset() { @chosen = none }

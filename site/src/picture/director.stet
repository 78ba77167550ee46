// Moves the camera: where the reader puts it, after a magpie, or in to see the lovers meet.
import math { pi }
import ../rules/crossing { Crossing }
import ../rules/geometry { Point, bearing_of, catch_up, distance, eased, turn_between, up }
import ../rules/roster { Bird, Lover }
import ./camera { Camera, Lens, Spot, is_before, is_in_frame, spot }
import ./scenery

// The lovers are still side by side if the camera is this many radians off their profile.
const widest_slant = 0.435

// The line of sight has to miss a bank by this many paces, for both lovers to be clear of it.
const bank_berth = 3.6

// The `seat` is a camera whose bearing is measured from `heading`. That follows the bird's own
// bearing slowly, so that the rider isn't flung about.
data Ride { bird: Bird, heading: F64, seat: Camera }

pub type Director {
  size: Spot = spot(900.0, 600.0),
  // This is none until the reader has turned or zoomed the sky.
  chosen: Camera? = none,
  ride: Ride? = none,
  // The camera glides toward the view that's wanted, so that no change is a cut.
  shown: Camera? = none,
  // This goes from 0 to 1 after a large change of view, which needs a gentler glide.
  settled: F64 = 1.0,
  // This goes from 0 to 1 and back, as the camera goes round to see the lovers meet from the side.
  gone_round: F64 = 0.0,
  // So does this, as it comes in for a close-up, unless a bird is too far off for that.
  come_in: F64 = 0.0,
  // If the reader turns or zooms in meanwhile, it comes in from there, and still pulls back.
  was_moved_at_meeting: Bool = false,
  // This is under 1 while the picture is shrunk, to keep a magpie from leaving it.
  framing: F64 = 1.0,
  // Magpies may leave the picture only while this is over 0. A close view that the reader asks for
  // raises it as far as 1, and it runs down afterward, to give the camera time to pull back.
  leeway: F64 = 0.0,
  framed: Lens? = none,
}

pub fn Director.new() -> Director { Director {} }
pub fn Director.lens(self) -> Lens { @framed else Camera.fitting(@size).lens(@size) }
pub fn Director.ridden(self) -> Bird? { @ride?.bird }
pub fn Director.has_moved(self) -> Bool { @chosen is not none or @ride is not none }

pub fn Director.turn(edit self, drag: Spot, crossing: Crossing) {
  // Turning is never taken as asking for a closer view.
  claim identical(@asked_zoom(), old @asked_zoom())

  if edit @ride is some(ride) {
    ride.seat = ride.seat.turned(drag)
  } else {
    Camera { bearing, pitch, .. } = @wanted(crossing)
    @was_moved_at_meeting = @is_attending_meeting()
    @chosen = Camera { ..@asked(), bearing, pitch }.turned(drag)
  }
}

pub fn Director.zoom(edit self, factor: F64, about: Spot, crossing: Crossing) {
  // The reader is taken to have asked for this much and no more, wherever the camera had got to.
  claim identical(@asked_zoom(), (old @asked_zoom() * factor).clamp(0.7, 6.0))

  if edit @ride is some(ride) {
    ride.seat.zoom = ride.seat.zoomed(factor, about, @size).zoom
  } else {
    from = Camera { ..@wanted(crossing), zoom: @asked().zoom }
    @was_moved_at_meeting = @is_attending_meeting() and factor >= 1.0
    @chosen = from.zoomed(factor, about, @size)
  }
}

// The view that the reader has asked for, apart from a ride.
fn Director.asked(self) -> Camera { @chosen else Camera.fitting(@size) }
fn Director.asked_zoom(self) -> F64 { @ride?.seat.zoom else @asked().zoom }

// The leeway that a zoom earns goes from 0 at the opening view's to 1 at a quarter closer.
fn Director.leeway_for(self, zoom: F64) -> F64 {
  opening = Camera.fitting(@size).zoom
  if zoom <= opening { 0.0 } else { eased((zoom / opening - 1.0) / 0.25) }
}

// Whether the camera is attending to the meeting, however close it has come. It doesn't if the
// reader had chosen a view beforehand.
fn Director.is_attending_meeting(self) -> Bool {
  @gone_round > 0.0 and (@chosen is none or @was_moved_at_meeting)
}

pub fn Director.ride_with(edit self, choice: Bird?, crossing: Crossing) {
  @settled = 0.0
  heading = @wanted(crossing).bearing
  @ride = choice.map(bird => {
    // The rider sits on whichever side of the bird they were already watching from.
    bearing = (1.05).copysign(turn_between(crossing.magpies[bird].bearing, heading))
    seat = Camera { focus: crossing.flock.places[bird], bearing, pitch: 0.25, zoom: 2.7 }
    Ride { bird, heading: heading - bearing, seat }
  })
}

pub fn Director.reset(edit self) {
  @chosen = none
  @ride = none
  @settled = 0.5
}

pub fn Director.glide(edit self, size: Spot, seconds: F64, crossing: Crossing) {
  // Only the reader can give the magpies leeway, and a full one is gone in two seconds.
  claim if identical(size, old @size) { identical(@asked_zoom(), old @asked_zoom()) }
  claim if @asked_zoom() <= Camera.fitting(size).zoom {
    identical(@leeway, max(old @leeway - seconds / 2.0, 0.0))
  }

  // No magpie is out of the frame without it, or in a view that's no closer than the opening one.
  claim if @leeway == 0.0 or (@shown is some(now) and now.zoom <= Camera.fitting(size).zoom) {
    every place in crossing.flock.places {
      if is_before(@lens(), place) { is_in_frame(@lens(), place) }
    }
  }

  claim @shown is not none and identical(@lens().size, size)

  @resize(size)
  @settled = min(@settled + seconds / 1.5, 1.0)
  @leeway = max(@leeway - seconds / 2.0, @leeway_for(@asked_zoom()))
  @come_in = ramp(@come_in, calls_for_close_up(crossing), seconds)

  // Short bridges are soon walked, so the camera may still be on its way round when they meet.
  @gone_round = ramp(@gone_round, are_meeting(crossing, 1.5), seconds)
  if @gone_round == 0.0 { @was_moved_at_meeting = false }

  var shown = @shown else @wanted(crossing)
  if edit @ride is some(ride) {
    // The camera is carried along before it's eased, so that even a fast bird can't outrun it.
    place = crossing.flock.places[ride.bird]
    shown.focus = shown.focus + (place - ride.seat.focus)
    ride.seat.focus = place
    ride.heading += turn_between(ride.heading, crossing.magpies[ride.bird].bearing)
      * catch_up(0.9, seconds)
  }

  shown.approach(@wanted(crossing), catch_up(1.5 + 10.5 * eased(@settled), seconds))
  @shown = shown
  @frame_flock(shown, seconds, crossing)
}

// A tall figure opens closer than a wide one, and the reader's zoom is kept in proportion to that.
fn Director.resize(edit self, size: Spot) {
  (before, after) = (Camera.fitting(@size).zoom, Camera.fitting(size).zoom)
  if before != after and edit @chosen is some(chosen) { chosen.zoom = chosen.zoom / before * after }
  @size = size
}

// The picture shrinks ahead of a bird that's making for its edge, and grows again slowly, so that
// it doesn't pulse with each lap. The reader's own close view is left as it is.
fn Director.frame_flock(edit self, shown: Camera, seconds: F64, crossing: Crossing) {
  full = shown.lens(@size)
  usable_leeway = min(@leeway_for(shown.zoom), @leeway)
  places = crossing.flock.places
  soon = List.filled_by(places.size, bird => places[bird] + crossing.magpies[bird].velocity * 0.3)
  goal = allowed_framing(full, soon, usable_leeway)
  rate = if goal < @framing { 3.0 } else { 0.3 + 10.0 * usable_leeway }
  @framing += (goal - @framing) * catch_up(rate, seconds)

  // Easing can fall behind a quick bird, or a quick turn of the sky.
  @framing = min(@framing, allowed_framing(full, places, usable_leeway))
  lens = Lens { ..full, focal: full.focal * @framing }
  is_wide = shown.zoom <= Camera.fitting(@size).zoom
  @framed = if is_wide or @leeway == 0.0 { lens.taking_in(places) } else { lens }
}

// This goes from what would take in all the places up to 1, as `leeway` goes from 0 to 1.
fn allowed_framing(full: Lens, places: [Point], leeway: F64) -> F64 {
  needed = full.taking_in(places).focal / full.focal
  needed + (1.0 - needed) * leeway
}

fn Director.wanted(self, crossing: Crossing) -> Camera {
  if @ride is some(Ride { heading, seat, .. }) {
    // It looks a little above the bird, to take in the bridge and the walker.
    return Camera {
      ..seat,
      focus: seat.focus + up * (3.5 / seat.zoom),
      bearing: heading + seat.bearing,
    }
  }

  if @chosen is some(chosen) and not @was_moved_at_meeting { return chosen }
  var wide = @asked()
  close = close_up(crossing, wide)
  wide.approach(Camera { ..wide, bearing: close.bearing, pitch: close.pitch }, eased(@gone_round))
  wide.approach(Camera { ..wide, focus: close.focus, zoom: close.zoom }, eased(@come_in))
  Camera { bearing, pitch, .. } = @chosen else return wide
  Camera { ..wide, bearing, pitch }
}

// It takes two and a half seconds to go from 0 to 1, and as long to come back.
fn ramp(amount: F64, is_rising: Bool, seconds: F64) -> F64 {
  (amount + (if is_rising { seconds } else { -seconds }) / 2.5).clamp(0.0, 1.0)
}

fn are_meeting(crossing: Crossing, lingering_seconds: F64) -> Bool {
  crossing.act == :closing
    or (crossing.act == :festival and crossing.act_seconds < lingering_seconds)
}

// A close-up has no room for a bird that's far from the lovers, such as one on the Dipper.
fn calls_for_close_up(crossing: Crossing) -> Bool {
  are_meeting(crossing, 0.5)
    and crossing.flock.places.all(place => distance(place, crossing.meeting_place()) < 14.0)
}

// This goes round to whichever side is nearer, to see both lovers in profile.
fn close_up(crossing: Crossing, wide: Camera) -> Camera {
  between = bearing_of(crossing.flock.last_stance(:cowherd) - crossing.flock.last_stance(:weaver))
  profile = between + (pi / 2.0).copysign(turn_between(between, wide.bearing))
  slant = slant_past_banks(crossing.meeting_place(), profile)

  // It looks down more as well, which lifts the bank over their heads.
  Camera {
    focus: crossing.meeting_place() + up * 1.5,
    bearing: profile + slant,
    pitch: 0.3 + 0.5 * slant.abs(),
    zoom: 1.6 * wide.zoom,
  }
}

// The lovers would be lost against an ochre bank, so the camera looks past it if a slant will do.
fn slant_past_banks(place: Point, bearing: F64) -> F64 {
  for lover in Lover.all {
    offset = scenery.middle_of_bank(lover) - place
    aside = turn_between(bearing_of(offset), bearing)
    needed = min((scenery.bank_radius + bank_berth) / offset.xz().length(), 1.0).asin()
    slant = needed - aside.abs()
    if 0.0 < slant <= widest_slant { return slant.copysign(aside) }
  }

  0.0
}

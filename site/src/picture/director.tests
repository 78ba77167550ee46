import ../rules/drawn { Paces, Resting, lure_near }
import ../rules/geometry { point }
import ../rules/roster { Lover }
import ../rules/running { usual_frame }
import ../rules/sky { Lure }
import ./bird_shape { add_magpie }
import ./facets { Mesh }
import ./lover_shapes { add_lover }
import ./scenery
import ./viewing { Screen, Showing, is_on_patch, seen_through }

test "a ridden magpie stays in the middle of the picture at work, at rest and at the festival" {
  var crossing = Crossing(), director = Director()
  bird: Bird = each(0, 13, 20)
  size = each(Screen.phone, Screen.plain).size
  crossing.want_resting(each(0, 18))
  director.ride_with(bird, crossing)
  for _ in 0..1500 {
    crossing.run(0.033)
    director.glide(size, 0.033, crossing)
    seen = seen_through(director.lens(), crossing.flock.places[bird])
    expect (seen.at - size / 2.0).length() < 80.0
  }

  expect crossing.act == :festival
}

test "a ridden magpie stays in the middle on its way to rest, and so does its stand-in" {
  var showing = Showing(each(Screen.phone, Screen.laptop), resting: each(0, 18))
  for _ in 0..240 { showing.next_frame() }
  roster = copy showing.crossing.flock.roster
  (crews, resting) = (roster.crews, roster.resting)
  bird = each(crews[0].birds[4], resting.first() else crews[1].birds[13])
  showing.director.ride_with(bird, showing.crossing)
  for _ in 0..40 { showing.next_frame() }
  for sent in crews[0].birds { showing.crossing.send_bird(sent) }
  for _ in 0..200 {
    showing.next_frame()
    seen = showing.director.lens().see(showing.crossing.flock.places[bird])
    expect seen?.at is some(at) and (at - showing.size / 2.0).length() < 0.15 * showing.size.y
  }

  expect crews[0].birds.all(sent => showing.crossing.flock.roster.resting.has(sent))
}

test "until the lovers meet, the view that the page opens with takes in every magpie" {
  var crossing = Crossing(), director = Director()
  size = each(Screen.all).size
  crossing.want_resting(each(0, 18))
  while crossing.are_apart() {
    director.glide(size, 0.1, crossing)
    for place in crossing.flock.places {
      at = seen_through(director.lens(), place).at
      expect 0.0 < at.x < size.x and 0.0 < at.y < size.y
    }

    crossing.run(0.1)
  }
}

// How many pixels a pace takes up, in the middle of the sky.
fn Showing.scale(self) -> F64 { seen_through(@director.lens(), up * 2.2).scale }

// Every feather is in the frame.
fn Showing.check_flock(self) {
  var mesh = Mesh {}
  for bird, place in @crossing.flock.places {
    add_magpie(edit mesh, place, @crossing.magpies[bird], :teal)
  }

  patches = mesh.flattened(@director.lens())
  expect patches.size == mesh.facets.size
  expect patches.all(
    patch => [patch.a, patch.b, patch.c].all(at => 0.0 < at.x < @size.x and 0.0 < at.y < @size.y)
  )

  // That isn't done by shrinking the picture to a dot.
  expect @scale() > 4.0
}

fn Showing.watch(edit self, frames: Int) {
  for _ in 0..frames {
    @next_frame()
    @check_flock()
  }
}

// The pointer is held at these shares of the figure's width and height.
fn Showing.lead(edit self, lover: Lover, shares: Spot, frames: Int) {
  grip = @grip(lover, @size.times(shares))
  for _ in 0..frames {
    @pull(grip)
    @watch(1)
  }
}

test "no magpie leaves the frame when a lover is led to its edge, or in the festival after that" {
  set_time_limit(120s)
  var showing = Showing(each(Screen.phone, Screen.letterbox))
  edge = each(spot(0.05, 0.5), spot(0.95, 0.5), spot(0.5, 0.05), spot(0.5, 0.95))
  showing.lead(:weaver, edge, 600)
  showing.crossing.bring_together()
  showing.watch(700)
  expect showing.crossing.act == :festival and showing.crossing.act_seconds > 15.0
}

test "the picture shrinks smoothly for a walker at its edge, and grows back when she returns" {
  var showing = Showing(:phone), scales = List<F64>()
  opening = showing.scale()
  for (x, z) in [(-11.0, -11.5), (-8.0, 3.0)] {
    for _ in 0..600 {
      showing.crossing.lead(:weaver, Lure { at: point(x, 0.0, z) })
      showing.crossing.lead(:cowherd, Lure { at: point(8.0, 0.0, -3.0) })
      showing.next_frame()
      scales.push(showing.scale() / opening)
    }
  }

  expect 0.7 < scales[599] < 0.95 and scales[1199].is_near(1.0, 0.001)
  for n in 1..scales.size { expect scales[n].is_near(scales[n - 1], 0.01) }
}

test "a reader who zooms in gets as close as they asked, and the flock is back when they reset" {
  var showing = Showing(:phone)
  showing.lead(:weaver, spot(0.05, 0.5), 400)
  showing.director.zoom(2.0, showing.size / 2.0, showing.crossing)
  for _ in 0..30 { showing.next_frame() }
  expect showing.scale().is_near(2.0 * Showing(:phone).scale(), 0.01)
  showing.director.reset()
  for _ in 0..10 { showing.next_frame() }
  showing.watch(40)
}

test "the camera comes in to see the lovers meet, and pulls back even if the sky is turned then" {
  var showing = Showing(:phone)
  opening = showing.scale()
  showing.crossing.bring_together()

  // This is just before the flock bursts out, which the picture has to make room for.
  showing.watch(196)
  expect showing.crossing.act == :closing
  bearing = bearing_of(showing.director.lens().forward)
  showing.director.turn(spot(100.0, 0.0), showing.crossing)
  showing.watch(8)
  expect showing.scale() > 1.5 * opening
  showing.watch(200)
  expect turn_between(bearing, bearing_of(showing.director.lens().forward)).is_near(0.6, 0.01)
}

test "birds that wake for the meeting are seen all the way from the Dipper" {
  var showing = Showing(:phone, resting: 18)
  while showing.crossing.seconds < 45.0 {
    showing.next_frame()
    for place in showing.crossing.flock.places {
      at = showing.spot_of(place)
      expect 0.0 < at.x < showing.size.x and 0.0 < at.y < showing.size.y
    }
  }

  expect showing.crossing.act == :festival and showing.crossing.flock.roster.at_work() == 28
}

test "zooming out while the lovers meet ends the close view" {
  var showing = Showing(:phone)
  showing.crossing.bring_together()
  showing.watch(165)
  showing.director.zoom(0.8, spot(0.0, 0.0), showing.crossing)
  showing.watch(106)
}

test "a sky that's been turned doesn't become a close view when a phone is laid on its side" {
  var showing = Showing(:phone, resting: 18)
  showing.director.turn(spot(0.0, 200.0), showing.crossing)
  showing.watch(200)
  showing.size = Screen.phone_on_side.size
  for _ in 0..10 { showing.next_frame() }
  showing.watch(200)
}

type Percent = Int where 0 <= it <= 100
type Pixels = Int where -400 <= it <= 400
type Frames = Int where 0 <= it <= 200
type Gesture = lead(Lover, Percent, Percent) | turn(Pixels, Pixels) | stand_back | rest | meet

test "no magpie leaves the frame however the reader leads, and turns the sky" (
  screen: Screen,
  gestures: [(Gesture, Frames); 5],
) {
  set_time_limit(5m)
  var showing = Showing(screen)
  for (gesture, frames) in gestures {
    match gesture {
      :lead(lover, x, y) => showing.lead(lover, spot(F64(x), F64(y)) / 100.0, frames)
      :turn(x, y) => showing.director.turn(spot(F64(x), F64(y)), showing.crossing)
      :stand_back => showing.director.zoom(0.8, spot(0.0, 0.0), showing.crossing)
      :rest => showing.crossing.want_resting(18)
      :meet => showing.crossing.bring_together()
    }

    showing.watch(frames)
  }
}

type Look = pinch(Percent, Percent, Percent) | turn(Pixels, Pixels) | ride(Bird) | resize(Screen)

test "a reader who ends up no closer than they began sees the whole flock, whatever came between" (
  screen: Screen,
  looks: [(Look, Percent); 4],
) {
  set_time_limit(120s)
  var showing = Showing(screen), zoomed_by = 1.0

  // This starts as the camera is coming in.
  showing.crossing.bring_together()
  for _ in 0..161 { showing.next_frame() }
  for (look, frames) in looks {
    match look {
      :pinch(wider, x, y) => {
        factor = 1.0 + F64(wider) / 250.0
        about = showing.size.times(spot(F64(x), F64(y))) / 100.0
        showing.director.zoom(factor, about, showing.crossing)
        zoomed_by *= factor
      }
      :turn(x, y) => showing.director.turn(spot(F64(x), F64(y)), showing.crossing)
      :ride(bird) => showing.director.ride_with(bird, showing.crossing)
      :resize(other) => showing.size = other.size
    }

    for _ in 0..=frames / 2 { showing.next_frame() }
    if look is :ride(_) { showing.director.ride_with(none, showing.crossing) }
  }

  for _ in 0..100 { showing.next_frame() }
  showing.director.zoom(1.0 / zoomed_by, showing.size / 2.0, showing.crossing)
  for _ in 0..40 { showing.next_frame() }
  showing.watch(100)
}

test "a magpie that's picked at any moment stays in the middle, however its rider looks about" (
  screen: Screen,
  rides: [(Bird, Frames, Pixels, Pixels, Percent); 4],
) {
  set_time_limit(120s)
  var showing = Showing(screen, resting: 12)
  for (bird, frames, across, down, closeness) in rides {
    showing.director.ride_with(bird, showing.crossing)
    showing.director.turn(spot(F64(across), F64(down)), showing.crossing)
    showing.director.zoom(0.25 + F64(closeness) / 50.0, spot(0.0, 0.0), showing.crossing)

    // The camera has two seconds to glide there.
    for _ in 0..40 { showing.next_frame() }
    for _ in 0..frames * 2 {
      showing.next_frame()
      seen = showing.director.lens().see(showing.crossing.flock.places[bird])
      expect seen?.at is some(at) and (at - showing.size / 2.0).length() < 0.15 * showing.size.y
    }
  }
}

test "the camera glides to a magpie without a cut, and its rider can turn it" {
  var showing = Showing(:laptop)
  showing.watch(200)
  bank = point(-15.5, 0.0, 0.0)
  before = seen_through(showing.director.lens(), bank)
  showing.director.ride_with(20, showing.crossing)
  showing.director.glide(showing.size, 0.016, showing.crossing)
  expect showing.director.lens().see(bank)?.at is some(at) and (at - before.at).length() < 20.0

  // The story is paused, so that the bird doesn't turn the camera too.
  for _ in 0..100 { showing.director.glide(showing.size, 0.1, showing.crossing) }
  bearing = bearing_of(showing.director.lens().forward)
  showing.director.turn(spot(100.0, 0.0), showing.crossing)
  showing.director.glide(showing.size, 1.0, showing.crossing)
  expect turn_between(bearing, bearing_of(showing.director.lens().forward)).is_near(0.6, 0.01)
}

// How many degrees the level line between the lovers is from running straight across the picture.
fn Showing.slant(self) -> F64 {
  between = (@crossing.place_of(:weaver) - @crossing.place_of(:cowherd)).xz()
  across = @director.lens().right.xz()
  between.cross(across).abs().atan2(between.dot(across).abs()) * 180.0 / pi
}

// At 60 frames a second, the camera makes no cut, and no magpie is out of the picture.
fn Showing.glide_for(edit self, frames: Int) {
  for _ in 0..frames {
    (forward, scale) = (@director.lens().forward, @scale())
    @next_frame(seconds: usual_frame)
    lens = @director.lens()
    expect (lens.forward - forward).length() < 0.04 and (@scale() / scale).is_near(1.0, 0.05)
    expect @crossing.flock.places.all(
      place => lens.see(place)?.at is some(at) and 0.0 < at.x < @size.x and 0.0 < at.y < @size.y
    )
  }
}

// Lets the lovers meet, and returns the least slant in the two seconds after that.
fn Showing.slant_at_meeting(edit self) -> F64 {
  @crossing.bring_together()
  while @crossing.act != :festival { @glide_for(1) }
  var least = @slant()
  for _ in 0..120 {
    @glide_for(1)
    least = min(least, @slant())
  }

  least
}

test "the lovers meet side by side while magpies are resting" {
  (resting, seconds, screen) =
    each((18, 9, Screen.laptop), (1, 8, Screen.laptop), (18, 6, Screen.phone))
  var showing = Showing(screen, resting: resting)
  showing.glide_for(seconds * 60)
  expect showing.slant_at_meeting() < 30.0
}

test "they meet side by side when one crew is much smaller than the other" {
  var showing = Showing(each(Screen.phone, Screen.laptop))
  first = each(0, 14)
  for bird in first..first + 9 { showing.crossing.send_bird(bird) }
  showing.glide_for(each(6, 9, 14, 20) * 60)
  expect showing.slant_at_meeting() < 30.0
}

test "wherever the lovers meet and however many birds rest, the camera glides to their side and back" (
  screen: Screen,
  resting: Resting,
  leads: [(Lover, Paces, Paces, Paces, Frames); 3],
) {
  set_time_limit(120s)
  var showing = Showing(screen, resting: resting)
  eye = showing.director.lens().eye
  for (lover, x, y, z, frames) in leads {
    showing.crossing.lead(lover, lure_near(x, y, z))
    for _ in 0..120 + 2 * frames {
      if showing.crossing.are_apart() { showing.glide_for(1) }
    }
  }

  expect showing.slant_at_meeting() < 30.0
  showing.glide_for(240)
  expect distance(showing.director.lens().eye, eye) < 0.01
}

test "a reader who has turned the sky keeps their view through the meeting" {
  var showing = Showing(:laptop, resting: each(0, 1, 18))
  showing.director.turn(spot(20.0, 0.0), showing.crossing)
  showing.glide_for(9 * 60)
  eye = showing.director.lens().eye
  showing.crossing.bring_together()
  for _ in 0..30 {
    showing.glide_for(30)
    expect distance(showing.director.lens().eye, eye) < 0.01
  }

  expect showing.crossing.act == :festival
}

// Whether any part of either lover is seen against a bank, the loom or the ox.
fn Showing.are_against_scenery(self) -> Bool {
  lens = @director.lens()
  backdrop = scenery.banks.flattened(lens) + scenery.belongings.flattened(lens)
  var lovers = Mesh {}
  for lover in Lover.all { add_lover(edit lovers, @crossing, lover) }
  lovers.flattened(lens).any(part => backdrop.any(patch => is_on_patch(part.a, patch)))
}

test "the untouched meeting is seen from the side against river or paper, paused or not" {
  set_time_limit(120s)
  var showing = Showing(each(Screen.laptop, Screen.phone))
  showing.glide_for(33 * 60)
  for _ in 0..20 {
    showing.glide_for(6)
    expect not showing.are_against_scenery()
  }

  expect showing.crossing.act == :festival and showing.slant() < 30.0
  is_paused = each(false, true)
  for _ in 0..50 {
    if is_paused {
      showing.director.glide(showing.size, 0.1, showing.crossing)
    } else {
      showing.glide_for(6)
    }

    expect not showing.are_against_scenery()
  }
}

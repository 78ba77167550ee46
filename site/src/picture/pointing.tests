import ../rules/geometry { distance, origin, point }
import ../rules/workbook { Workbook }
import ./camera { Camera, spot }
import ./viewing { Screen, Showing, seen_through }

const home = Camera {}.lens(Screen.plain.size)

fn spot_of(place: Point) -> Spot { seen_through(home, place).at }

// Where she's led by a grip that was taken in the middle of the sky, and has been moved to this
// spot.
fn lure_at(pointer: Spot) -> Lure {
  grip = Grip { lover: :weaver, at: spot_of(origin), anchor: origin }
  grip.moved_to(pointer, home, Crossing()).lure(home, Crossing())
}

test "a lure is under the pointer, whether that's high or low on the page" {
  pointer = spot(each(380.0, 460.0), each(150.0, 300.0, 440.0))
  lure = lure_at(pointer)
  expect (spot_of(lure.at) - pointer).length() < 0.001
  expect lure.at.y >= 0.0
}

test "pointing above the place where a ring was taken leads higher, and not further off" {
  above = point(0.0, 9.0, 0.0)
  expect distance(lure_at(spot_of(above)).at, above) < 0.3
}

test "pointing above a walker means overhead, so that the way there is a spiral" {
  var crossing = Crossing()
  crossing.run(8.0)
  overhead = crossing.place_of(:weaver) + up * 6.0
  grip = Grip(:weaver, home, crossing).moved_to(spot_of(overhead), home, crossing)
  expect distance(grip.lure(home, crossing).at, overhead) < 0.001

  // Her ring is at another depth, so the same spot would otherwise mean somewhere else.
  expect distance(Grip { ..grip, column: none }.lure(home, crossing).at, overhead) > 1.0
}

test "pointing at a cluster means going round it" {
  cluster = Cluster.all[each(0..3)]
  expect lure_at(spot_of(cluster.center) + spot(15.0, -15.0)) == cluster.lure()
}

test "pointing at the other end means going to it, however near or far it is" {
  var crossing = Crossing()
  crossing.run(each(0.0, 8.0, 25.0))
  other_end = ring(crossing, :cowherd)
  grip =
    Grip(:weaver, home, crossing).moved_to(spot_of(other_end) + spot(20.0, 0.0), home, crossing)
  expect grip.lure(home, crossing).at == other_end
}

test "a walker is taken by the ring or the waist, and not from the open sky" {
  crossing = Crossing()
  expect lover_at(spot_of(point(-6.9, 0.0, 0.0)), home, crossing) == :weaver
  expect lover_at(spot_of(point(15.5, 2.0, 0.0)), home, crossing) == :cowherd
  expect lover_at(spot(450.0, 500.0), home, crossing) is none
}

test "each of the 28 magpies can be picked by pointing at it, whatever it's doing" {
  var crossing = Crossing()
  crossing.want_resting(9)
  crossing.run(each(0.0, 15.0, 45.0))
  for bird in 0..28 {
    expect bird_at(spot_of(crossing.flock.places[bird]), home, crossing) == bird
  }

  expect bird_at(spot(2.0, 2.0), home, crossing) is none
}

test "overhead is from 4 to 12 paces above the feet, and within 2 to either side" {
  crossing = Crossing()
  (height, aside) = (each(3.9, 4.1, 9.0, 11.9, 12.1), each(-2.1, -1.9, 0.0, 1.9, 2.1))
  place = crossing.place_of(:weaver) + up * height + home.right * aside
  found = Column(home, crossing, :weaver).place_at(spot_of(place))
  expect (found is not none) == (4.0 < height < 12.0 and aside.abs() < 2.0)
  if found is some(at) { expect distance(at, place) < 0.001 }
}

test "nothing is overhead in a view that's steeper than 55 degrees" {
  (crossing, pitch) = (Crossing(), each(-0.97, -0.95, 0.95, 0.97))
  lens = Camera { pitch }.lens(Screen.plain.size)
  pointer = seen_through(lens, crossing.place_of(:weaver) + up * 8.0).at
  expect (Column(lens, crossing, :weaver).place_at(pointer) is none) == (pitch.abs() > 0.96)
}

test "a cluster or the other end wins over overhead" {
  var crossing = Crossing()
  crossing.run(6.0)
  grip = Grip(:cowherd, home, crossing)
  on_beehive = grip.moved_to(spot_of(Cluster.beehive.center), home, crossing)
  expect on_beehive.column is not none and on_beehive.lure(home, crossing) == Cluster.beehive.lure()

  // The view is then shifted, to bring her ring under the pointer.
  above = grip.moved_to(spot_of(crossing.place_of(:cowherd) + up * 4.5), home, crossing)
  other_end = ring(crossing, :weaver)
  shifted = Lens { ..home, eye: home.eye + other_end - home.place_under(above.at, 55.0) }
  expect above.column is not none and above.lure(shifted, crossing).at == other_end
}

type Tenths = Int where 0 <= it <= 250
type Height = Int where 41 <= it <= 119
type Aside = Int where -18 <= it <= 18
type Drag = Int where -600 <= it <= 600
type Tilt = Int where -70 <= it <= 40

// The height and the distance to one side are in tenths of a pace.
test "a hold above a walker's head answers question 7.2, at any time and from any side" (
  lover: Lover,
  when: Tenths,
  height: Height,
  aside: Aside,
  turn: (Drag, Tilt),
  is_phone: Bool,
) {
  set_time_limit(4m)
  var showing = Showing(if is_phone { :phone } else { :laptop }), workbook = Workbook()
  showing.director.turn(spot(F64(turn.0), F64(turn.1)), showing.crossing)
  showing.crossing.run(F64(when) / 10.0)
  showing.director.glide(showing.size, 10.0, showing.crossing)

  offset = up * (F64(height) / 10.0) + showing.director.lens().right * (F64(aside) / 10.0)
  grip = showing.grip(lover, showing.spot_of(showing.crossing.place_of(lover) + offset))
  for _ in 0..300 {
    lure = grip.lure(showing.director.lens(), showing.crossing)
    other_end = ring(showing.crossing, lover.partner())
    if lure.at == other_end or Cluster.all.any(cluster => cluster.lure() == lure) { return }
    showing.crossing.lead(lover, lure)
    showing.next_frame(seconds: 0.1)
    workbook.watch(showing.crossing, none, [])
    if workbook.answered.has(:spiral) { break }
  }

  expect workbook.answered.has(:spiral)
}

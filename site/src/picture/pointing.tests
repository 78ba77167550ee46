import ../rules/geometry { distance, origin, point }
import ../rules/workbook { Workbook }
import ./camera { Camera, spot }
import ./director { Director }
import ./viewing { Screen, seen_through }

const home = Camera {}.lens(Screen.plain.size)
const far_end = point(-14.0, 0.0, 6.0)

fn spot_of(place: Point) -> Spot { seen_through(home, place).at }

test "a lure is under the pointer, whether that's high or low on the page" {
  pointer = spot(each(380.0, 460.0), each(150.0, 300.0, 440.0))
  lure = lure_at(pointer, home, origin, far_end)
  expect (spot_of(lure.at) - pointer).length() < 0.001
  expect lure.at.y >= 0.0
}

test "pointing above a place means overhead, so that the way there is a spiral" {
  overhead = point(0.0, 9.0, 0.0)
  expect distance(lure_at(spot_of(overhead), home, origin, far_end).at, overhead) < 0.3
}

test "pointing at a cluster means going round it" {
  cluster = Cluster.all[each(0..3)]
  expect lure_at(spot_of(cluster.center) + spot(15.0, -15.0), home, origin, far_end)
    == cluster.lure()
}

test "pointing at the other end means going to it, however near or far it is" {
  expect lure_at(spot_of(far_end) + spot(20.0, 0.0), home, origin, far_end).at == far_end
}

test "a walker is taken by the ring or the waist, and not from the open sky" {
  crossing = Crossing()
  expect lover_at(spot_of(point(-6.9, 0.0, 0.0)), home, crossing) == :weaver
  expect lover_at(spot_of(point(15.5, 2.0, 0.0)), home, crossing) == :cowherd
  expect lover_at(spot(450.0, 500.0), home, crossing) is none
}

test "each of the 28 magpies can be picked by pointing at it, whatever it's doing" {
  var crossing = Crossing()
  crossing.want_resting(9)
  crossing.run(each(0.0, 15.0, 45.0))
  for bird in 0..28 {
    expect bird_at(spot_of(crossing.flock.places[bird]), home, crossing) == bird
  }

  expect bird_at(spot(2.0, 2.0), home, crossing) is none
}

test "overhead is from 4 to 12 paces above the feet, and within 2 to either side" {
  crossing = Crossing()
  (height, aside) = (each(3.9, 4.1, 9.0, 11.9, 12.1), each(-2.1, -1.9, 0.0, 1.9, 2.1))
  place = crossing.place_of(:weaver) + up * height + home.right * aside
  found = Column(home, crossing, :weaver).place_at(spot_of(place))
  expect (found is not none) == (4.0 < height < 12.0 and aside.abs() < 2.0)
  if found is some(at) { expect distance(at, place) < 0.001 }
}

test "nothing is overhead in a view that's steeper than 55 degrees" {
  (crossing, pitch) = (Crossing(), each(-0.97, -0.95, 0.95, 0.97))
  lens = Camera { pitch }.lens(Screen.plain.size)
  pointer = seen_through(lens, crossing.place_of(:weaver) + up * 8.0).at
  expect (Column(lens, crossing, :weaver).place_at(pointer) is none) == (pitch.abs() > 0.96)
}

test "a cluster or the other end wins over overhead" {
  var crossing = Crossing()
  crossing.run(6.0)
  column = Column(home, crossing, :cowherd)
  (beehive, above) = (Cluster.beehive, crossing.place_of(:cowherd) + up * 4.5)
  expect [beehive.center, above].all(place => column.place_at(spot_of(place)) is not none)
  expect lure_at(spot_of(beehive.center), home, origin, far_end, column: column) == beehive.lure()
  other_end = home.place_under(spot_of(above), 55.0)
  expect lure_at(spot_of(above), home, origin, other_end, column: column).at == other_end
}

type Tenths = Int where 0 <= it <= 250
type Height = Int where 41 <= it <= 119
type Aside = Int where -18 <= it <= 18
type Drag = Int where -600 <= it <= 600
type Tilt = Int where -70 <= it <= 40

// The height and the distance to one side are in tenths of a pace.
test "a hold above a walker's head answers question 7.2, at any time and from any side" (
  lover: Lover,
  when: Tenths,
  height: Height,
  aside: Aside,
  turn: (Drag, Tilt),
  is_phone: Bool,
) {
  set_time_limit(4m)
  size = if is_phone { Screen.phone.size } else { Screen.laptop.size }
  var crossing = Crossing(), director = Director(), workbook = Workbook()
  director.glide(size, 0.0, crossing)
  director.turn(spot(F64(turn.0), F64(turn.1)), crossing)
  crossing.run(F64(when) / 10.0)
  director.glide(size, 10.0, crossing)

  lens = director.lens()
  place = crossing.place_of(lover) + up * (F64(height) / 10.0) + lens.right * (F64(aside) / 10.0)
  pointer = seen_through(lens, place).at
  (anchor, column) = (ring(crossing, lover), Column(lens, crossing, lover))
  for _ in 0..300 {
    other_end = ring(crossing, lover.partner())
    lure = lure_at(pointer, director.lens(), anchor, other_end, column: column)
    if lure.at == other_end or Cluster.all.any(cluster => cluster.lure() == lure) { return }
    crossing.lead(lover, lure)
    crossing.run(0.1)
    director.glide(size, 0.1, crossing)
    workbook.watch(crossing, none, [])
    if workbook.answered.has(:spiral) { break }
  }

  expect workbook.answered.has(:spiral)
}

import ../rules/drawn { Paces, Resting, lure_near }
import ../rules/running { run_until, run_while }
import ./camera { Camera }
import ./director { Director }
import ./facets { Mesh }
import ./scenery
import ./viewing { Screen, seen_through }

const front = Camera {}.lens(Screen.laptop.size)

fn miss(labels: Labels, lens: Lens, place: Point, subject: Subject = :weaver) -> F64 {
  at = seen_through(lens, place).at
  (labels.all[Int(subject)].end.at - at).length()
}

test "a leader line is left behind when the sky turns, and then catches up" {
  var labels = Labels()
  her_head = point(-15.5, 4.6, 0.0)
  labels.keep_up(front, Crossing(), 0.016)
  expect miss(labels, front, her_head) < 0.1

  turned = Camera { bearing: -0.4 }.lens(front.size)
  labels.keep_up(turned, Crossing(), 0.05)
  expect miss(labels, turned, her_head) > 100.0
  for _ in 0..16 { labels.keep_up(turned, Crossing(), 0.25) }
  expect miss(labels, turned, her_head) < 0.5
}

test "from any side, the labels settle inside the figure and clear of each other" {
  size = each(Screen.laptop, Screen.phone, Screen.small_phone).size
  lens = Camera { bearing: F64(each(0..6)), pitch: each(-1.0, 0.0, 1.5) }.lens(size)
  var labels = Labels()
  labels.keep_up(lens, Crossing(), 5.0)
  shown = labels.all.filter(label => label.is_shown and label.footing is none)
  expect labels.all.count(label => label.is_shown) >= 6
  expect labels.all[Int(Subject.sisters)].is_shown == (size.x > 500.0)
  for n, label in shown {
    extent = label.subject.extent(lens)
    expect is_inside(label.center.at - size / 2.0, size / 2.0 - extent)
    for other in shown[..n] {
      expect not is_inside(
        label.center.at - other.center.at,
        (extent + other.subject.extent(lens)) * 0.99,
      )
    }
  }
}

test "a label tips under a walker who's led across it" {
  var labels = Labels(), crossing = Crossing(), steepest = 0.0, was_noticed = false
  for _ in 0..200 {
    crossing.lead(:weaver, sky.Lure { at: Subject.shortfall.home })
    crossing.run(0.1)
    labels.keep_up(front, crossing, 0.1)
    if labels.all[Int(Subject.shortfall)].tilt.abs() > 0.1
        and labels.walked_on_by(front, crossing).has(:weaver) {
      was_noticed = true
    }

    steepest = max(steepest, labels.all[Int(Subject.shortfall)].tilt.abs())
    expect labels.all[Int(Subject.river)].tilt == 0.0
  }

  expect steepest > 0.15 and was_noticed
}

test "the leader lines find the lovers, a plank and a flying bird, wherever those have got to" {
  var crossing = Crossing(), labels = Labels()
  labels.keep_up(front, crossing, 0.016)
  crossing.want_resting(each(0, 18))
  crossing.run(12.0)
  labels.keep_up(front, crossing, 5.0)
  expect miss(labels, front, crossing.place_of(:weaver) + up * 4.6) < 0.5
  expect miss(labels, front, crossing.place_of(:cowherd) + up * 4.6, subject: :cowherd) < 0.5
  for (subject, is_plank) in [(Subject.plank, true), (Subject.racer, false)] {
    bird =
      crossing.flock.places.find_where(place => miss(labels, front, place, subject: subject) < 0.5)
    expect bird is some(found) and crossing.flock.roster.is_plank(found) == is_plank
  }
}

test "paused at 20 seconds, the shortfall's line settles halfway between the bridges' last birds" {
  var crossing = Crossing(), labels = Labels()
  labels.keep_up(front, crossing, 0.016)
  expect miss(labels, front, point(0.0, 0.0, 0.0), subject: :shortfall) < 0.1
  crossing.run(20.0)
  labels.keep_up(front, crossing, 5.0)
  halfway = (crossing.flock.last_plank(:weaver) + crossing.flock.last_plank(:cowherd)) / 2.0
  expect miss(labels, front, halfway, subject: :shortfall) < 0.5
}

test "the shortfall's line finds the gap, wherever the bridges are led and however long they are" (
  leads: [(Lover, Paces, Paces, Paces, Resting); 3],
) {
  var crossing = Crossing(), labels = Labels()
  for (lover, x, y, z, resting) in leads {
    crossing.lead(lover, lure_near(x, y, z))
    crossing.want_resting(resting)
    crossing.run(4.0)
    labels.keep_up(front, crossing, 5.0)
    ends =
      crossing.flock.roster.crews.map(crew => crossing.flock.places[crew.birds[crew.landed - 1]])
    if crossing.are_apart() {
      expect miss(labels, front, (ends[0] + ends[1]) / 2.0, subject: :shortfall) < 0.5
    }
  }
}

// The labels that have a star over their words, going by the stars' own triangles.
fn starred(labels: Labels, lens: Lens, crossing: Crossing) -> List<Subject> {
  var stars = Mesh {}
  scenery.add_stars(edit stars, crossing.seconds)
  spots = stars.flattened(lens).flat_map(patch => {
    [patch.a, patch.b, patch.c, patch.a.mix(patch.b, 0.5), patch.b.mix(patch.c, 0.5)]
  })

  covered = labels.all.filter(
    label => label.is_shown and spots.any(at => {
      offset = (at - label.center.at).rotate(spot(label.tilt.cos(), -label.tilt.sin()))
      is_inside(offset, label.subject.extent(lens))
    })
  )

  covered.map(label => label.subject)
}

fn check_paused(edit labels: Labels, edit director: Director, crossing: Crossing, size: Spot) {
  for _ in 0..40 {
    director.glide(size, 0.25, crossing)
    labels.keep_up(director.lens(), crossing, 0.25)
  }

  expect starred(labels, director.lens(), crossing) == []
  for label in labels.all.filter(label => label.is_shown and label.footing is none) {
    expect is_inside(
      label.center.at - size / 2.0,
      size / 2.0 - label.subject.extent(director.lens()),
    )
  }
}

test "paused at a meeting, the labels settle where no star covers a word" {
  var crossing = Crossing(), labels = Labels(), director = Director()
  (pressed_at, paused_at) = each((35.0, 35.0), (33.0, 33.0), (9.0, 16.5))
  run_until(edit crossing, pressed_at)
  crossing.bring_together()
  run_until(edit crossing, paused_at)
  check_paused(edit labels, edit director, crossing, each(Screen.all).size)
}

type Pixels = Int where -520 <= it <= 520
type Tenths = Int where 0 <= it <= 150

test "however the sky is turned and wherever the lovers stand, no star covers a settled label" (
  screen: Screen,
  drag: (Pixels, Pixels)?,
  stands_back: Bool,
  leads: [(Lover, Paces, Paces, Paces, Tenths); 3],
) {
  set_time_limit(120s)
  var crossing = Crossing(), labels = Labels(), director = Director()
  director.glide(screen.size, 0.0, crossing)
  if drag is some((x, y)) { director.turn(spot(F64(x), F64(y)), crossing) }
  if stands_back { director.zoom(0.7, spot(0.0, 0.0), crossing) }
  for (lover, x, y, z, tenths) in leads {
    crossing.lead(lover, lure_near(x, y, z))
    crossing.run(F64(tenths) / 10.0)
    check_paused(edit labels, edit director, crossing, screen.size)
  }

  crossing.bring_together()
  run_while(edit crossing, now => now.are_apart(), frame: 0.1)
  check_paused(edit labels, edit director, crossing, screen.size)
}

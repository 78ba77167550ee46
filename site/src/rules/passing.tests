// Crossings in which the lovers' ways run into each other, at 60 frames a second.
import ./crossing { Crossing }
import ./geometry { point }
import ./roster { Lover }
import ./sky { Lure }

fn watch_until(edit crossing: Crossing, seconds: F64) {
  while crossing.seconds < seconds - 0.001 {
    crossing.run(1.0 / 60.0)
    between = crossing.place_of(:weaver) - crossing.place_of(:cowherd)
    if between.y.abs() < 4.0 { expect between.xz().length() >= 0.8 }
  }
}

// The lures are given four seconds apart, and four seconds later the lovers are let meet.
fn led(lures: [(Lover, F64, F64, F64)], resting: Int = 0) -> Crossing {
  var crossing = Crossing()
  crossing.send_to_rest(resting)
  for n, (lover, x, y, z) in lures {
    watch_until(edit crossing, 4.0 * F64(n + 1))
    crossing.lead(lover, Lure { at: point(x, y, z) })
  }

  watch_until(edit crossing, 4.0 * F64(lures.size + 1))
  crossing.bring_together()
  crossing
}

test "lovers who make for each other from different heights keep their distance, and meet" {
  var crossing = led([(:cowherd, 7.0, 10.0, 11.0), (:weaver, 6.0, 3.0, 7.0)])
  watch_until(edit crossing, 37.0)
  expect crossing.meetings == 1
}

test "they keep their distance on long bridges and on short ones" {
  var crossing = led(
    [(:cowherd, -4.0, 8.0, 3.0), (:cowherd, 1.0, 0.0, -9.0), (:weaver, 0.0, 10.0, 10.0)],
    resting: each(0, 18),
  )
  watch_until(edit crossing, 41.0)
  expect crossing.meetings == 1
}

test "lovers who stood close keep their distance as they part" {
  var crossing = led([(:cowherd, 1.0, 4.0, -1.0), (:weaver, 0.0, 0.0, -1.0)])
  watch_until(edit crossing, 52.0)
  crossing.part()
  watch_until(edit crossing, 62.0)
  expect crossing.meetings == 1 and crossing.steps() >= crossing.steps_at_meeting + 28
}

test "lovers who were never led lose no time to going round each other" {
  (resting, deadlines) =
    each((0, [10.04, 11.04, 17.54, 22.54, 31.04]), (18, [10.04, 10.54, 14.54, 20.54, 28.54]))
  for n, pressed_at in [0.0, 4.0, 9.0, 15.0, 22.0] {
    var crossing = Crossing()
    crossing.send_to_rest(resting)
    watch_until(edit crossing, pressed_at)
    crossing.bring_together()
    watch_until(edit crossing, deadlines[n])
    expect crossing.act == :festival
  }
}

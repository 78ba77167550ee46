// Crossings in which the lovers' ways run into each other, at 60 frames a second.
import random
import ./crossing { Crossing }
import ./geometry { Point, point }
import ./roster { Lover }
import ./running { lead_at, meet_from, run_for, run_until, run_while }
import ./sky { Lure }

// The lures are given four seconds apart, and four seconds later the lovers are let meet.
fn led(lures: [(Lover, F64, F64, F64)], resting: Int = 0) -> Crossing {
  var crossing = Crossing()
  crossing.want_resting(resting)
  for n, (lover, x, y, z) in lures { lead_at(edit crossing, 4.0 * F64(n + 1), lover, x, y, z) }

  run_until(edit crossing, 4.0 * F64(lures.size + 1))
  crossing.bring_together()
  crossing
}

test "lovers who make for each other from different heights keep their distance, and meet" {
  var crossing = led([(:cowherd, 7.0, 10.0, 11.0), (:weaver, 6.0, 3.0, 7.0)])
  run_until(edit crossing, 37.0)
  expect crossing.meetings == 1
}

test "they keep their distance on long bridges and on short ones" {
  var crossing = led(
    [(:cowherd, -4.0, 8.0, 3.0), (:cowherd, 1.0, 0.0, -9.0), (:weaver, 0.0, 10.0, 10.0)],
    resting: each(0, 18),
  )
  run_until(edit crossing, 41.0)
  expect crossing.meetings == 1
}

test "lovers who stood close keep their distance as they part" {
  var crossing = led([(:cowherd, 1.0, 4.0, -1.0), (:weaver, 0.0, 0.0, -1.0)])
  run_until(edit crossing, 52.0)
  crossing.part()
  run_until(edit crossing, 62.0)
  expect crossing.meetings == 1 and crossing.steps() >= crossing.steps_at_meeting + 28
}

test "lovers who were never led lose no time to going round each other" {
  (resting, deadlines) =
    each((0, [10.04, 11.04, 17.54, 22.54, 31.04]), (18, [10.04, 10.54, 14.54, 20.54, 28.54]))
  for n, pressed_at in [0.0, 4.0, 9.0, 15.0, 22.0] {
    var crossing = Crossing()
    crossing.want_resting(resting)
    run_until(edit crossing, pressed_at)
    crossing.bring_together()
    run_until(edit crossing, deadlines[n])
    expect crossing.act == :festival
  }
}

fn scatter(edit rng: random.Rng, across: F64, high: F64) -> List<Point> {
  List.filled_by(
    2,
    _ => point(
      rng.float() * 2.0 * across - across,
      5.0 + (rng.float() * 2.0 * high - high),
      rng.float() * 2.0 * across - across,
    ),
  )
}

fn some_resting(edit rng: random.Rng) -> Int { [0, 18, rng.below(19)][rng.below(3)] }

// A join that's been counted on can fall through when it's too late for a swerve, as with seed
// 1897.
test "a reader who dithers just as the bridges are about to join doesn't get the lovers stuck" {
  var rng = random.new(each(1897, 2171, 2902, 4260)), crossing = Crossing(), lets_meet = false
  crossing.want_resting(some_resting(edit rng))
  var lures = scatter(edit rng, 2.0, 2.0)
  patience = 2 + rng.below(12)
  for _ in 0..500 {
    are_close = (crossing.walkers[0].tip.at - crossing.walkers[1].tip.at).length() < 3.0
    if rng.below(if are_close { patience } else { 40 }) == 0 {
      lets_meet = rng.below(3) == 0
      lures = scatter(edit rng, 6.0, 5.0)
      if rng.below(4) == 0 { crossing.want_resting(some_resting(edit rng)) }
    }

    for lover in Lover.all { crossing.lead(lover, Lure { at: lures[Int(lover)] }) }
    if lets_meet { crossing.bring_together() }
    run_for(edit crossing, 0.1)
    crossing.part()
  }

  run_while(edit crossing, now => now.act == :parting)
  crossing.bring_together()
  run_for(edit crossing, 25.0)
  expect crossing.act == :festival
}

fn wander(edit crossing: Crossing, edit rng: random.Rng, tugs: Int, longest_gap: F64) {
  across = [1.0, 4.0, 8.0, 18.0][rng.below(4)]
  leads_both = rng.below(3) == 0
  for _ in 0..tugs {
    if rng.below(6) == 0 { crossing.want_resting(some_resting(edit rng)) }
    (x, y, z) = (rng.float() * 2.0 - 1.0, rng.float() * 14.0 - 2.0, rng.float() * 2.0 - 1.0)
    lure = Lure { at: sky.within_bounds(point(x * across, y, z * across)) }
    if leads_both {
      for lover in Lover.all { crossing.lead(lover, lure) }
    } else {
      crossing.lead(Lover.all[rng.below(2)], lure)
    }

    run_for(edit crossing, rng.float() * longest_gap)
  }
}

// With this seed she ends up just over four paces above him, with both bridges swerving left.
test "lovers who swerve one above the other don't wind round together for ever" {
  var rng = random.new(201170), crossing = Crossing()
  expect rng.below(2) == 0
  wander(edit crossing, edit rng, 3, 6.0)
  meet_from(edit crossing, crossing.seconds)
  crossing.part()
  run_for(edit crossing, 2.6)
  tugs = 1 + rng.below(40)
  wander(edit crossing, edit rng, tugs, 3.0)
  crossing.bring_together()
  run_for(edit crossing, 25.0)
  expect crossing.act == :festival
}

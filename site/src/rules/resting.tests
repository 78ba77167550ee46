// Giving one magpie a rest, at 60 frames a second.
import ./crossing { Crossing }
import ./years { lead_at, meet_from, run_until }

// This changes if any bird is anywhere else.
fn fingerprint(crossing: Crossing) -> F64 {
  var sum = 0.0
  for bird, at in crossing.flock.places { sum += F64(bird + 1) * (at.x + 3.0 * at.y + 7.0 * at.z) }
  sum
}

// These figures were taken before there was a way to send a bird.
test "a reader who sends no bird sees the same crossings as ever" {
  var crossing = Crossing()
  while crossing.act != :festival { crossing.run(1.0 / 60.0) }
  expect crossing.seconds.is_near(34.033, 0.001) and crossing.steps() == 125
  expect fingerprint(crossing).is_near(22075.424, 0.001)

  crossing.part()
  for (seconds, resting) in [(35.0, 7), (41.0, 18), (49.0, 3), (50.0, 12)] {
    lead_at(edit crossing, seconds, :cowherd, -4.0, 6.0, 2.0)
    crossing.send_to_rest(resting)
  }

  run_until(edit crossing, 56.0)
  expect crossing.flock.roster.resting == [4, 17, 3, 16, 2, 15, 1, 26, 13, 25, 0, 27]
  expect fingerprint(crossing).is_near(-16933.851, 0.001)
  meet_from(edit crossing, 56.0)
  expect crossing.seconds.is_near(60.4, 0.001) and crossing.steps() == 218
  expect fingerprint(crossing).is_near(-12279.923, 0.001)
}

// Giving one magpie a rest, at 60 frames a second.
import ./crossing { Crossing }
import ./geometry { distance }
import ./roster { Bird, Lover, flock_size }
import ./running { lead_at, meet_from, run_for, run_to_act, run_until, run_while, usual_frame }
import ./sky

// This changes if any bird is anywhere else.
fn fingerprint(crossing: Crossing) -> F64 {
  var sum = 0.0
  for bird, at in crossing.flock.places { sum += F64(bird + 1) * (at.x + 3.0 * at.y + 7.0 * at.z) }
  sum
}

// These figures were recorded from the page, so that any change to an ordinary crossing shows.
test "a reader who sends no bird sees the two recorded crossings" {
  var crossing = Crossing()
  run_to_act(edit crossing, :festival)
  expect crossing.seconds.is_near(34.033, 0.001) and crossing.steps() == 125
  expect fingerprint(crossing).is_near(22075.424, 0.001)

  crossing.part()
  for (seconds, resting) in [(35.0, 7), (41.0, 18), (49.0, 3), (50.0, 12)] {
    lead_at(edit crossing, seconds, :cowherd, -4.0, 6.0, 2.0)
    crossing.want_resting(resting)
  }

  run_until(edit crossing, 56.0)
  expect crossing.flock.roster.resting == [4, 17, 3, 16, 2, 15, 1, 26, 13, 25, 0, 27]
  expect fingerprint(crossing).is_near(-16933.851, 0.001)
  meet_from(edit crossing, 56.0)
  expect crossing.seconds.is_near(60.4, 0.001) and crossing.steps() == 218
  expect fingerprint(crossing).is_near(-12279.923, 0.001)
}

const horn = 0
const rooftop = 11

// The slider is set at 4 seconds.
fn at_ten_seconds(resting: Int = 0) -> Crossing {
  var crossing = Crossing()
  run_until(edit crossing, 4.0)
  crossing.want_resting(resting)
  run_until(edit crossing, 10.0)
  crossing
}

fn resting_after_ten_more(edit crossing: Crossing) -> List<Bird> {
  run_for(edit crossing, 10.0)
  crossing.flock.roster.resting
}

test "a racing bird that's sent isn't trodden on again, and perches on the Dipper" {
  var crossing = at_ten_seconds()
  expect crossing.flock.roster.duty(rooftop) == :flying(:weaver, 4)
  crossing.send_bird(rooftop)
  expect crossing.rota.wanted == 1 and not crossing.can_send(rooftop)
  expect resting_after_ten_more(edit crossing) == [rooftop] and not crossing.can_send(rooftop)
  expect distance(crossing.flock.places[rooftop], sky.perch(0)) < 0.05
  expect crossing.magpies[rooftop].times_trodden == 1 and not crossing.was_led
}

test "any bird can be sent, even from the printed figure, and the lovers don't lose a step" {
  var crossing = Crossing()
  bird: Bird = each(0..flock_size)
  run_until(edit crossing, each(0.0, 4.25))
  for _ in 0..2 { crossing.send_bird(bird) }
  expect resting_after_ten_more(edit crossing) == [bird] and crossing.rota.wanted == 1
  run_until(edit crossing, 2.5 + 14.25)
  expect crossing.steps() == 56
}

test "a sent bird joins those that the slider chose, and is called back as they are" {
  var crossing = at_ten_seconds(resting: 4)
  chosen = copy crossing.flock.roster.resting
  expect chosen.has(horn) and not crossing.can_send(horn)
  expect crossing.flock.roster.duty(rooftop) == :flying(:weaver, 3)
  for bird in [horn, rooftop] { crossing.send_bird(bird) }
  expect resting_after_ten_more(edit crossing) == chosen + [rooftop]
  expect crossing.rota.wanted == 5
  lowered = each(4, 0)
  crossing.want_resting(lowered)
  expect resting_after_ten_more(edit crossing) == chosen[..lowered]
}

test "a bird that's sent while others are being called back is the one that stays" {
  var crossing = at_ten_seconds(resting: 4)
  crossing.want_resting(0)
  crossing.send_bird(rooftop)
  expect resting_after_ten_more(edit crossing) == [rooftop]
}

test "lowering the slider keeps a sent bird at work only if that leaves it no room" {
  var crossing = at_ten_seconds(resting: 4)
  crossing.send_bird(rooftop)
  (lowered, resting) = each((1, List.filled(1, rooftop)), (0, List<Int>()))
  crossing.want_resting(lowered)
  expect resting_after_ten_more(edit crossing) == resting
  expect crossing.can_send(rooftop) == (lowered == 0)
}

test "none can be sent from the join until they set off, and the meeting cancels one that hasn't gone" {
  var crossing = Crossing()
  crossing.bring_together()

  // His fifteenth step is on this bird, so he's still standing on it in the festival.
  run_while(edit crossing, now => not now.flock.roster.is_plank(27))
  crossing.send_bird(27)
  run_while(edit crossing, now => now.are_apart())
  expect crossing.rota.sent == [27]
  while crossing.act != :walking {
    for bird in 0..flock_size { expect not crossing.can_send(bird) }
    if crossing.act_seconds > 5.0 { crossing.part() }
    crossing.run(usual_frame)
  }

  expect resting_after_ten_more(edit crossing) == [] and crossing.rota.wanted == 0
  for bird in 0..flock_size { expect crossing.can_send(bird) }
}

test "a whole crew can be sent at once, and five of the other's birds take over" {
  var crossing = Crossing()
  run_until(edit crossing, each(0.0, 4.0, 9.3))
  lover = each(Lover.weaver, Lover.cowherd)
  birds = copy crossing.flock.roster.crew(lover).birds
  for bird in birds { crossing.send_bird(bird) }
  expect resting_after_ten_more(edit crossing).sorted() == birds.sorted()
  expect crossing.flock.roster.crew(lover).birds.size == 5 and crossing.rota.wanted == 14
  crossing.want_resting(0)
  expect resting_after_ten_more(edit crossing) == []
  expect crossing.flock.roster.crews.all(crew => crew.birds.size == 14)
}

test "with 18 resting, a sent bird takes the seat of the one that has rested longest" {
  var crossing = Crossing()
  crossing.want_resting(18)
  run_until(edit crossing, 12.0)
  resting = copy crossing.flock.roster.resting
  crew = crossing.flock.roster.crews[each(0, 1)]
  (first, second) = (crew.birds[each(0, 1, 2)], crew.birds[each(3, 4)])
  crossing.send_bird(first)
  run_until(edit crossing, 16.0)
  crossing.send_bird(second)
  expect resting_after_ten_more(edit crossing) == resting[2..] + [first, second]
  expect crossing.rota.wanted == 18
  for perch, bird in [first, second] + resting[2..] {
    expect distance(crossing.flock.places[bird], sky.perch(perch)) < 0.05
    expect crossing.magpies[bird].folded > 0.9
  }
}

test "no more than 18 can be waiting to go" {
  var crossing = Crossing()
  for bird in 0..flock_size { crossing.send_bird(bird) }
  expect resting_after_ten_more(edit crossing).sorted() == List.filled_by(18, bird => bird)
  expect crossing.rota.wanted == 18 and crossing.can_send(18)
}

test "a crew that's sent all at once goes as each bird can be spared, and the lovers still meet" {
  var crossing = at_ten_seconds()
  for bird in 0..14 { crossing.send_bird(bird) }

  // The page numbers the birds from 1.
  expect resting_after_ten_more(edit crossing).map(bird => bird + 1)
    == [8, 9, 11, 10, 12, 13, 1, 2, 3, 4, 5, 6, 7, 14]
  expect crossing.flock.roster.crew(:weaver).birds.map(bird => bird + 1).sorted()
    == [24, 25, 26, 27, 28]
  run_to_act(edit crossing, :festival)
  expect crossing.seconds.is_near(33.53, 0.005) and crossing.steps() == 123
}

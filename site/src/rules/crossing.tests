import ./geometry { point }

fn after(seconds: F64) -> Crossing {
  var crossing = Crossing()
  crossing.run(seconds)
  crossing
}

test "as printed, the birds lie end to end and leave a gap of two paces" {
  crossing = after(2.0)
  expect crossing.steps() == 0 and crossing.place_of(:weaver) == point(-15.5, 0.0, 0.0)

  // Each bird covers half a pace to either side of its place.
  expect crossing.flock.places[13] == point(-1.5, 0.0, 0.0)
  expect crossing.flock.places[27] == point(1.5, 0.0, 0.0)
}

test "each lover takes two steps a second, and the birds share the treading equally" {
  crossing = after(2.5 + 14.25)
  expect crossing.steps() == 56
  expect crossing.magpies.all(magpie => magpie.times_trodden == 2)
}

test "a bird that's been trodden on passes under the bridge, and comes up at the far end" {
  var crossing = after(3.6)
  expect crossing.flock.roster.duty(0) is :flying(_, _)
  crossing.run(1.5)
  expect crossing.flock.places[0].y < crossing.place_of(:weaver).y - 1.5
  while not crossing.flock.roster.is_plank(0) { crossing.advance(0.02) }
  expect distance(crossing.flock.places[0], crossing.walker(:weaver).tip.at) < 0.01
}

// The average speed of the birds that are racing round, once this many have gone to rest.
fn airspeed(resting: Int) -> F64 {
  var crossing = Crossing(), speeds = List<F64>()
  crossing.send_to_rest(resting)
  crossing.run(15.0)
  for _ in 0..100 {
    crossing.advance(0.02)
    for bird in 0..flock_size {
      if crossing.flock.roster.duty(bird) is :flying(_, _) {
        speeds.push(crossing.magpies[bird].velocity.length())
      }
    }
  }

  speeds.sum() / F64(speeds.size)
}

test "the more birds rest, the faster the others whirl" {
  expect airspeed(10) > 1.25 * airspeed(0)
  expect airspeed(18) > 2.0 * airspeed(0)
}

test "asking too many to rest leaves ten at work, and the lovers don't lose a step" {
  var crossing = Crossing()
  crossing.send_to_rest(each(18, 19, 1000))
  crossing.run(2.5 + 14.25)
  expect crossing.flock.roster.at_work() == 10
  expect crossing.steps() == 56
  for perch, bird in crossing.flock.roster.resting {
    expect distance(crossing.flock.places[bird], sky.perch(perch)) < 0.05
  }
}

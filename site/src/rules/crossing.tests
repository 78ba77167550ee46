import ./geometry { point }
import ./running { meets_within, run_while }

fn after(seconds: F64) -> Crossing {
  var crossing = Crossing()
  crossing.run(seconds)
  crossing
}

test "as printed, the birds lie end to end and leave a gap of two paces" {
  crossing = after(2.0)
  expect crossing.steps() == 0 and crossing.place_of(:weaver) == point(-15.5, 0.0, 0.0)

  // Each bird covers half a pace to either side of its place.
  expect crossing.flock.places[13] == point(-1.5, 0.0, 0.0)
  expect crossing.flock.places[27] == point(1.5, 0.0, 0.0)
}

test "each lover takes two steps a second, and the birds share the treading equally" {
  crossing = after(2.5 + 14.25)
  expect crossing.steps() == 56
  expect crossing.magpies.all(magpie => magpie.times_trodden == 2)
}

test "a bird that's been trodden on passes under the bridge, and comes up at the far end" {
  var crossing = after(3.6)
  expect crossing.flock.roster.duty(0) is :flying(_, _)
  crossing.run(1.5)
  expect crossing.flock.places[0].y < crossing.place_of(:weaver).y - 1.5
  run_while(edit crossing, now => not now.flock.roster.is_plank(0), frame: longest_tick)
  expect distance(crossing.flock.places[0], crossing.walker(:weaver).tip.at) < 0.01
}

// The average speed of the birds that are racing round, once this many have gone to rest.
fn airspeed(resting: Int, sent: Int = 0) -> F64 {
  var crossing = Crossing(), speeds = List<F64>()
  crossing.want_resting(resting)
  for n in 0..sent { crossing.send_bird(2 * n) }
  crossing.run(15.0)
  for _ in 0..100 {
    crossing.advance(0.02)
    for bird in 0..flock_size {
      if crossing.flock.roster.duty(bird) is :flying(_, _) {
        speeds.push(crossing.magpies[bird].velocity.length())
      }
    }
  }

  speeds.sum() / F64(speeds.size)
}

test "the more birds rest, the faster the others whirl" {
  expect airspeed(10) > 1.25 * airspeed(0)
  expect airspeed(18) > 2.0 * airspeed(0)
  expect airspeed(0, sent: 10) > 1.25 * airspeed(0)
}

test "asking too many to rest leaves ten at work, and the lovers don't lose a step" {
  var crossing = Crossing()
  crossing.want_resting(each(18, 19, 1000))
  crossing.run(2.5 + 14.25)
  expect crossing.flock.roster.at_work() == 10
  expect crossing.steps() == 56
  for perch, bird in crossing.flock.roster.resting {
    expect distance(crossing.flock.places[bird], sky.perch(perch)) < 0.05
  }
}

test "left alone, the lovers stroll and then meet, and that wakes the resting birds" {
  var crossing = Crossing()
  crossing.want_resting(each(0, 7, 18))
  expect not meets_within(edit crossing, 26.0)
  expect meets_within(edit crossing, 15.0)
  expect 1.0 < distance(crossing.place_of(:weaver), crossing.place_of(:cowherd)) < 2.8
  crossing.run(4.0)
  expect crossing.flock.roster.at_work() == 28
  expect crossing.meetings == 1 and crossing.steps() == crossing.steps_at_meeting
}

test "the birds that the lovers end on have been trodden on, like the rest" {
  var crossing = Crossing()
  crossing.bring_together()
  expect meets_within(edit crossing, 20.0) and crossing.steps() == 30

  // Each lover's fifteenth step is on the first of their fourteen birds.
  for bird, magpie in crossing.magpies {
    expect magpie.times_trodden == (if bird is 0 | 14 { 2 } else { 1 })
  }
}

// How many birds pass near every footfall of both routes, in this many tenths of a second.
fn Crossing.count_flying_both_routes(edit self, tenths: Int) -> Int {
  // The birds leap over the part that's next to the lovers.
  routes = (@walker(:weaver).route + @walker(:cowherd).route).filter(
    place => distance(place, @meeting_place()) > 6.0
  )
  var unvisited = List.filled(flock_size, routes)
  for _ in 0..tenths {
    @run(0.1)
    for bird, at in @flock.places { unvisited[bird].retain(place => distance(place, at) > 3.0) }
  }

  unvisited.count(places => places.is_empty())
}

test "the flock bursts out, and then each free bird flies the whole of both routes" {
  var crossing = Crossing()
  expect meets_within(edit crossing, 45.0)
  crossing.run(1.3)
  center = crossing.meeting_place()
  expect crossing.flock.places.count(place => distance(place, center) > 8.0) == 24
  expect crossing.count_flying_both_routes(400) == 24
}

test "they fly the whole of a long route that the reader chose, too" {
  var crossing = Crossing()
  for (x, y, z) in [(-8.0, 10.0, 10.0), (-10.0, 0.0, -10.0), (0.0, 10.0, -14.0), (-5.0, 5.0, 0.0)] {
    for _ in 0..25 {
      crossing.lead(:weaver, Lure { at: point(x, y, z) })
      crossing.run(1.0)
    }
  }

  expect meets_within(edit crossing, 45.0) and crossing.walker(:weaver).route.size > 200
  expect crossing.count_flying_both_routes(1100) == 24
}

test "lovers who are parted walk new routes, and can meet again" {
  var crossing = Crossing()
  crossing.part()
  expect crossing.act == :printed
  crossing.bring_together()
  expect meets_within(edit crossing, 20.0)
  crossing.run(5.0)
  crossing.part()
  crossing.run(2.5 + 8.0)
  expect crossing.act == :walking and crossing.walker(:weaver).route.size == 17
  crossing.bring_together()
  expect meets_within(edit crossing, 20.0) and crossing.meetings == 2
}

test "a walker who's being led isn't chased, so the walk can go on and on" {
  var crossing = Crossing()
  for _ in 0..100 {
    crossing.lead(:weaver, Lure { at: point(-8.0, 6.0, 3.0) })
    crossing.run(1.0)
  }

  expect crossing.act == :walking
  expect distance(crossing.place_of(:weaver), point(-8.0, 6.0, 3.0)).is_near(2.6, 0.3)
  expect meets_within(edit crossing, 35.0)
}

test "leading one end to the other joins them" {
  var crossing = Crossing()
  lover = each(Lover.weaver, Lover.cowherd)
  while crossing.are_apart() and crossing.seconds < 20.0 {
    crossing.lead(lover, Lure { at: crossing.walker(lover.partner()).tip.at })
    crossing.run(0.5)
  }

  expect crossing.act == :closing
}

test "a long walk remembers its last 1,500 footfalls, and can still end in a festival" {
  set_time_limit(120s)
  var crossing = Crossing(), footfalls = List<Point>()
  while footfalls.size < 1600 {
    crossing.lead(:weaver, Lure { at: point(-8.0, 6.0, 3.0) })
    crossing.advance(0.02)
    if crossing.walker(:weaver).steps > footfalls.size {
      footfalls.push(crossing.flock.feet[0].planted)
    }
  }

  expect crossing.walker(:weaver).route == footfalls[100..]
  expect crossing.walker(:cowherd).route.size == 1500
  crossing.bring_together()
  expect meets_within(edit crossing, 20.0)
}

test "no bird jumps in a festival that's watched for 40 seconds" {
  var crossing = after(4.0)
  crossing.bring_together()
  expect meets_within(edit crossing, 25.0)
  for _ in 0..40 * 60 {
    before = copy crossing.flock.places
    crossing.run(1.0 / 60.0)
    for bird, place in crossing.flock.places { expect distance(place, before[bird]) < 0.5 }
    expect crossing.act == :festival and crossing.meetings == 1
  }
}

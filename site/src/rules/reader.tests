// A reader who does anything at any time, and what must be true throughout.
import random
import ./almanac { Entry, Record }
import ./crossing { Crossing }
import ./drawn { Paces, lure_near }
import ./geometry { Point, distance }
import ./roster { Bird, Lover, flock_size }
import ./running { Waits, check_distance }
import ./sky

type Count = Int where -2 <= it <= 30
type Tenths = Int where 0 <= it <= 80
type Several = Int where 1 <= it <= 20

type Whim =
  | lead(Lover, Paces, Paces, Paces)
  | rest(Count)
  | send_bird(first: Bird, count: Several)
  | bring_together
  | part
  | meet_and_part(Tenths)

fn is_on_bird(crossing: Crossing, sole: Point) -> Bool {
  crossing.flock.places.any(place => distance(place, sole) < 1e-9)
}

fn check_walker(crossing: Crossing, lover: Lover) {
  walker = crossing.walker(lover)
  (left, right) = crossing.soles(lover)
  feet_on_birds = [left, right].count(sole => is_on_bird(crossing, sole))
  if walker.steps > 0 {
    expect feet_on_birds >= (if walker.stride >= 0.85 { 2 } else { 1 })
  }

  // The next bird is never more than a step away.
  next = crossing.flock.places[crossing.flock.next_bird(lover)]
  expect 0.75 < distance(crossing.flock.feet[Int(lover)].planted, next) < 1.1
}

// A foot goes from bird to bird in an arc, so it neither jumps nor comes down between them.
fn check_swing(before: Crossing, crossing: Crossing, lover: Lover) {
  (left, right) = crossing.soles(lover)
  (old_left, old_right) = before.soles(lover)
  expect max(distance(left, old_left), distance(right, old_right)) < 0.2

  if not 0.1 < crossing.walker(lover).stride < 0.75 { return }
  feet = crossing.flock.feet[Int(lover)]
  next = crossing.flock.places[crossing.flock.next_bird(lover)]
  swinging = if left == feet.planted { right } else { left }
  share = (swinging - feet.behind).xz().length() / (next - feet.behind).xz().length()
  expect 0.0 < share < 1.0
  expect 0.04 < swinging.y - feet.behind.mix(next, share).y < 0.5
}

// Each step that the caption counts is counted at once by one bird, which has a foot on it.
fn check_treading(before: Crossing, crossing: Crossing) {
  expect crossing.magpies.sum(magpie => magpie.times_trodden) == crossing.steps()
  for bird, place in crossing.flock.places {
    if crossing.magpies[bird].times_trodden == before.magpies[bird].times_trodden { continue }
    expect Lover.all.any(lover => {
      (left, right) = crossing.soles(lover)
      left == place or right == place
    })
  }
}

// A crossing, and what has to be remembered from one tick to the next to judge it.
data Reading {
  crossing: Crossing = Crossing(),
  waits: Waits = Waits(Crossing(), 50),
  // When the number of birds that should be resting last changed.
  rest_changed_at: F64 = 0.0,
  // When each bird was sent to rest, if it hasn't yet gone or been called back.
  sent_at: List<F64?> = List.filled(flock_size, none),
  // For each bird that's on a lap, the furthest that it has yet been below the whole of its bridge.
  dips: List<F64?> = List.filled(flock_size, none),
  laps_flown: List<Int> = List.filled(flock_size, 0),
}

// A lap that's cut short by a rest, a change of crew or a meeting doesn't count.
fn Reading.check_lap(edit self, before: Crossing, bird: Bird) {
  dip = @dips[bird].take()
  if @crossing.act != :walking { return }
  flock = @crossing.flock
  at = flock.places[bird]
  match flock.roster.duty(bird) {
    :flying(lover, _) if not before.flock.roster.crew(lover).birds.has(bird) => return
    :flying(lover, _) if dip is not none or before.flock.roster.is_plank(bird) => {
      crew = flock.roster.crew(lover)
      depths = crew.birds[..crew.landed].map(plank => flock.places[plank].y - at.y)

      // On the way downhill, a lap starts one stair above the walker.
      expect depths.any(depth => depth > -0.5)

      // It passes below the walker, unless it's rising to an end that has spiraled over them.
      from_walker = at - @crossing.place_of(lover)
      is_rising_to_end = (dip else 0.0) > 2.0 and at.y <= @crossing.walker(lover).tip.at.y
      expect from_walker.xz().length() > 0.8 or from_walker.y < 0.5 or is_rising_to_end
      @dips[bird] = max(dip else 0.0, depths.min() else panic("a bridge has planks"))
    }
    :plank(_, _) if dip is some(depth) => {
      expect depth > 2.0
      @laps_flown[bird] += 1
    }
    else => return
  }
}

// Birds go to rest or come back within ten seconds, once the figure has come to life.
fn Reading.check_rest(edit self, before: Crossing) {
  if @crossing.act == :printed or @crossing.rota.wanted != before.rota.wanted {
    @rest_changed_at = @crossing.seconds
  }

  if @crossing.seconds > @rest_changed_at + 10.0 {
    expect @crossing.flock.roster.resting.size == @crossing.rota.wanted
  }
}

// A sent bird goes within ten seconds, unless the slider or a meeting leaves it no room.
fn Reading.check_sent(edit self, bird: Bird) {
  sent_at = @sent_at[bird] else return
  expect @crossing.seconds < sent_at + 10.0
  if @crossing.flock.roster.resting.has(bird) or @crossing.act == :festival {
    @sent_at[bird] = none
  }
}

fn Reading.watch(edit self, tenths: Int) {
  for _ in 0..tenths * 5 {
    before = copy @crossing
    @crossing.advance(0.02)
    expect @crossing.flock.places.all(place => place.length() < 34.0)
    check_distance(@crossing)
    @waits.check(@crossing)
    @check_rest(before)
    check_treading(before, @crossing)
    for bird in 0..flock_size {
      @check_lap(before, bird)
      @check_sent(bird)
    }

    for lover in Lover.all {
      check_walker(@crossing, lover)
      check_swing(before, @crossing, lover)
    }
  }
}

fn Reading.meet(edit self) {
  // The button can't be pressed during a parting. One press is enough for them to meet in 25
  // seconds.
  while @crossing.act == :parting { @watch(1) }
  @crossing.bring_together()
  for _ in 0..25 {
    if @crossing.act == :festival { break }
    @watch(10)
  }

  expect @crossing.act == :festival
  between = @crossing.place_of(:weaver) - @crossing.place_of(:cowherd)
  expect between.xz().length() > 0.99 and between.length() < 2.8
}

fn Reading.act_on(edit self, whim: Whim) {
  match whim {
    :lead(lover, x, y, z) => @crossing.lead(lover, lure_near(x, y, z))
    :rest(count) => {
      for n, bird in @crossing.rota.sent {
        if n >= count { @sent_at[bird] = none }
      }

      @crossing.want_resting(count)
      @rest_changed_at = @crossing.seconds
    }
    :send_bird(first, count) => {
      for n in 0..count {
        bird = (first + n) % flock_size
        if not @crossing.can_send(bird) { continue }
        @crossing.send_bird(bird)
        @sent_at[bird] = @crossing.seconds
        @rest_changed_at = @crossing.seconds
      }
    }
    :bring_together => @crossing.bring_together()
    :part => @crossing.part()
    :meet_and_part(tenths) => {
      @meet()
      @watch(tenths)
      @crossing.part()
    }
  }
}

test "whatever the reader does, the lovers walk on birds that lap beneath, and can still meet" (
  whims: [(Whim, Tenths); 6],
) {
  set_time_limit(5m)
  var reading = Reading {}
  for (whim, tenths) in whims {
    reading.act_on(whim)
    reading.watch(tenths)
  }

  reading.meet()
}

test "whatever the reader does, a retracing keeps every rule of walking" (
  before: [(Whim, Tenths); 4],
  during: [(Whim, Tenths); 2],
) {
  set_time_limit(5m)
  var reading = Reading {}
  for (whim, tenths) in before {
    reading.act_on(whim)
    reading.watch(tenths)
  }

  reading.meet()
  retracing = Entry { year: 1, record: Record(reading.crossing) }.retracing()
  for (whim, tenths) in during {
    reading.crossing.retrace(retracing)
    reading.watch(4 * tenths)
    reading.act_on(whim)
  }

  reading.meet()
}

type Quick = Int where 0 <= it <= 15

test "birds that are sent in quick succession all go, wherever the slider is" (
  rounds: [(Count, [(Bird, Several, Quick); 4]); 3],
) {
  set_time_limit(5m)
  var reading = Reading {}
  for (resting, presses) in rounds {
    reading.act_on(:rest(resting))
    for (first, count, tenths) in presses {
      reading.watch(tenths)
      reading.act_on(:send_bird(first, count))
    }

    reading.watch(30)
  }

  reading.watch(75)
  reading.meet()
}

type Nearby = Int where -4 <= it <= 4
type Moments = Int where 1 <= it <= 30

test "lovers who are led about in one small part of the sky keep their distance, and can meet" (
  resting: Count,
  tugs: [(Lover, Nearby, Nearby, Nearby, Moments); 12],
) {
  set_time_limit(5m)
  var reading = Reading {}
  reading.act_on(:rest(resting))
  reading.act_on(:lead(:weaver, -4, 3, 0))
  reading.act_on(:lead(:cowherd, 4, 6, 0))
  reading.watch(50)
  for (lover, x, y, z, tenths) in tugs {
    reading.act_on(:lead(lover, x, 4 + y, z))
    reading.watch(tenths)
    reading.act_on(:part)
  }

  reading.meet()
}

test "every magpie's laps pass under the bridge, up a spiral and down again" {
  var reading = Reading {}
  for height in [10, 10, 10, 0, 0, 0] {
    reading.act_on(:lead(:weaver, -9, height, 0))
    reading.act_on(:lead(:cowherd, 9, height, 0))
    reading.watch(60)
  }

  expect reading.laps_flown.all(laps => laps >= 4)
}

test "lovers whose bridges close one above the other don't end up standing in the same place" {
  var reading = Reading {}
  reading.act_on(:bring_together)
  reading.watch(48)
  reading.act_on(:lead(:weaver, 0, 0, -4))
  reading.watch(25)
  reading.meet()
}

test "laps stay under a bridge that winds back over its own walker" {
  var reading = Reading {}
  for (height, tenths) in [(0, 77), (0, 78), (0, 78), (0, 78), (6, 78), (10, 78)] {
    reading.act_on(:lead(:cowherd, 0, height, 0))
    reading.watch(tenths)
  }

  reading.meet()
}

test "lovers who wind round each other to get level don't drift off the chart" {
  var reading = Reading {}
  reading.watch(1)
  for (x, y, z) in [(0, 0, 0), (0, 0, 0), (0, 0, 0), (0, 4, 0), (4, 7, 1), (6, 10, 8)] {
    reading.act_on(:lead(:weaver, x, y, z))
    reading.watch(40)
  }

  reading.meet()
  expect reading.crossing.meeting_place().xz().length() < sky.chart_radius
}

test "birds that are sent off during the festival go, and ten can carry the next crossing" {
  var reading = Reading {}
  reading.meet()
  reading.act_on(:rest(18))
  reading.watch(50)
  reading.act_on(:part)
  reading.watch(150)
  expect reading.crossing.flock.roster.at_work() == 10 and reading.crossing.act == :walking
  reading.meet()
}

fn Reading.dabble(edit self, seed: Int) {
  var rng = random.new(seed)
  for _ in 0..25 {
    match rng.below(10) {
      0 => @act_on(:rest([0, 18, 17, rng.below(19)][rng.below(4)]))
      1 | 2 | 3 => @act_on(
        :lead(Lover.all[rng.below(2)], rng.below(31) - 15, rng.below(11), rng.below(31) - 15)
      )
      4 => @act_on(:send_bird(rng.below(28), 1 + rng.below(20)))
      5 => if rng.below(4) == 0 { @act_on(:meet_and_part(rng.below(30))) }
      else => @act_on(:send_bird(rng.below(if seed % 2 == 0 { 14 } else { 28 }), 1))
    }

    @watch(rng.below(30))
  }
}

test "a sent bird that's alone in the air goes, and one whose stand-in is far off lands first" {
  set_time_limit(120s)
  var reading = Reading {}
  reading.dabble(each(3188, 5955))
  reading.meet()
}

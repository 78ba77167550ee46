// A reader who does anything at any time, and what must be true throughout.
import ./crossing { Crossing }
import ./geometry { Point, distance, point }
import ./roster { Lover }
import ./sky { Lure }

type Paces = Int where -20 <= it <= 20
type Count = Int where -2 <= it <= 30
type Tenths = Int where 0 <= it <= 80

type Whim =
  | lead(Lover, Paces, Paces, Paces)
  | rest(Count)
  | bring_together
  | part
  | meet_and_part(Tenths)

fn is_on_bird(crossing: Crossing, sole: Point) -> Bool {
  crossing.flock.places.any(place => distance(place, sole) < 1e-9)
}

fn check_walker(crossing: Crossing, lover: Lover) {
  walker = crossing.walker(lover)
  (left, right) = crossing.soles(lover)
  feet_on_birds = [left, right].count(sole => is_on_bird(crossing, sole))
  if walker.steps > 0 {
    expect feet_on_birds >= (if walker.stride >= 0.85 { 2 } else { 1 })
  }

  // The next bird is never more than a step away.
  next = crossing.flock.places[crossing.flock.next_bird(lover)]
  expect 0.75 < distance(crossing.flock.feet[Int(lover)].planted, next) < 1.1
}

// A foot goes from bird to bird in an arc, so it neither jumps nor comes down between them.
fn check_swing(before: Crossing, crossing: Crossing, lover: Lover) {
  (left, right) = crossing.soles(lover)
  (old_left, old_right) = before.soles(lover)
  expect max(distance(left, old_left), distance(right, old_right)) < 0.2

  if not 0.1 < crossing.walker(lover).stride < 0.75 { return }
  feet = crossing.flock.feet[Int(lover)]
  next = crossing.flock.places[crossing.flock.next_bird(lover)]
  swinging = if left == feet.planted { right } else { left }
  share = (swinging - feet.behind).xz().length() / (next - feet.behind).xz().length()
  expect 0.0 < share < 1.0
  expect 0.04 < swinging.y - feet.behind.mix(next, share).y < 0.5
}

fn watch(edit crossing: Crossing, tenths: Int) {
  var waits = [0, 0]
  for _ in 0..tenths * 5 {
    before = copy crossing
    crossing.advance(0.02)
    expect crossing.flock.places.all(place => place.length() < 34.0)
    for side, lover in Lover.all {
      check_walker(crossing, lover)
      check_swing(before, crossing, lover)

      // Nobody is left standing for over a second, waiting for a bird.
      is_waiting = crossing.act == :walking and crossing.walker(lover).stride >= 1.0
      waits[side] = if is_waiting { waits[side] + 1 } else { 0 }
      expect waits[side] <= 50
    }
  }
}

fn meet(edit crossing: Crossing) {
  for _ in 0..15 {
    if crossing.act == :festival { break }
    crossing.bring_together()
    watch(edit crossing, 20)
  }

  expect crossing.act == :festival
  expect 0.9 < distance(crossing.place_of(:weaver), crossing.place_of(:cowherd)) < 2.8
}

fn act_on(edit crossing: Crossing, whim: Whim) {
  match whim {
    :lead(lover, x, y, z) =>
      crossing.lead(lover, Lure { at: sky.within_bounds(point(F64(x), F64(y), F64(z))) })
    :rest(count) => crossing.send_to_rest(count)
    :bring_together => crossing.bring_together()
    :part => crossing.part()
    :meet_and_part(tenths) => {
      meet(edit crossing)
      watch(edit crossing, tenths)
      crossing.part()
    }
  }
}

test "whatever the reader does, the lovers walk on birds and can still meet" (
  whims: [(Whim, Tenths); 6],
) {
  set_time_limit(5m)
  var crossing = Crossing()
  for (whim, tenths) in whims {
    act_on(edit crossing, whim)
    watch(edit crossing, tenths)
  }

  meet(edit crossing)
}

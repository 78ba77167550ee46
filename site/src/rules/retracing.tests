import json
import math { tau }
import ./almanac { Almanac, Entry, Record }
import ./crossing { Crossing }
import ./drawn { Paces, Resting, lure_near }
import ./flock { longest_tick }
import ./geometry { bearing_of, level, point, turn_between }
import ./roster { Lover }
import ./running {
  Waits, check_distance, lead_at, meet_from, meets_within, run_for, run_to_act, run_until,
  run_while, usual_frame,
}
import ./years

fn retracing_of(record: Record, year: Int = 1) -> Retracing { Entry { year, record }.retracing() }

// A step is crowded if the other lover was within a pace and a half on the way to it.
data Step { at: Point, is_crowded: Bool }

// Presses "Walk it again", checks the walk and the meeting, and returns each lover's steps.
fn walk_again(edit crossing: Crossing, record: Record) -> [List<Step>; 2] {
  footfalls = max(record.route(:weaver).size, record.route(:cowherd).size)
  deadline = crossing.seconds + 60.0 + 0.5 * F64(footfalls)
  var steps: [List<Step>; 2] = [[], []], is_crowded = [false, false], waits = Waits(crossing, 60)
  crossing.retrace(retracing_of(record))
  while crossing.act != :festival {
    expect crossing.retraced_year() == 1 and crossing.seconds < deadline
    before = copy crossing.walkers.map(walker => walker.steps)
    crossing.run(usual_frame)
    check_distance(crossing)
    waits.check(crossing)
    between = crossing.place_of(:weaver) - crossing.place_of(:cowherd)
    for lover in Lover.all {
      if between.y.abs() < 4.5 and between.xz().length() < 1.5 { is_crowded[Int(lover)] = true }
      if crossing.walker(lover).steps > before[Int(lover)] {
        steps[Int(lover)].push(Step {
          at: crossing.flock.feet[Int(lover)].planted,
          is_crowded: is_crowded[Int(lover)],
        })

        is_crowded[Int(lover)] = false
      }
    }
  }

  expect distance(crossing.meeting_place(), record.meeting_place()) < 5.0
  expect crossing.retraced_year() is none
  steps
}

fn check_followed(record: Record, walked: [List<Step>; 2], may_swerve: Bool = false) {
  for lover in Lover.all {
    check_route(record.route(lover), walked[Int(lover)], may_swerve: may_swerve)
  }
}

// Each footfall but five at each end has a step within a pace, and those steps come in order. If
// the lovers `may_swerve`, it's three paces where they were in each other's way.
fn check_route(route: [Point], steps: [Step], may_swerve: Bool = false) {
  var at = 0
  for n in 5..route.size - 5 {
    while at < steps.size {
      has_swerved =
        may_swerve and steps[max(at - 8, 0)..min(at + 8, steps.size)].any(step => step.is_crowded)
      if distance(steps[at].at, route[n]) <= (if has_swerved { 3.0 } else { 1.0 }) { break }
      at += 1
    }

    expect at < steps.size
  }
}

test "after a reload they go back and climb the same spiral, and then walk a year that starts in mid-air" {
  set_time_limit(120s)
  (first, second) = (Record(years.spiral()), Record(years.after_spiral()))
  var crossing = Crossing()
  run_until(edit crossing, 10.0)
  crossing.want_resting(each(0, 18))
  walked = walk_again(edit crossing, first)
  check_followed(first, walked)
  for lover in Lover.all {
    expect walked[Int(lover)].any(step => distance(step.at, sky.bank(lover)) < 1.5)
  }

  expect walked[0].any(step => step.at.y > 9.0) and crossing.seconds < 101.0
  expect distance(crossing.meeting_place(), point(0.2, 5.1, 9.3)) < 5.0 and not crossing.was_led

  run_for(edit crossing, 3.0)
  check_followed(second, walk_again(edit crossing, second))
  expect distance(crossing.meeting_place(), point(-1.4, 2.8, -1.5)) < 5.0
  expect crossing.meetings == 2 and not crossing.was_led
}

test "lovers whose routes cross on the same level pass each other, and meet only at the end" {
  var crossing = years.crossed()
  record = Record(crossing)
  expect crossing.seconds.is_near(26.0, 0.1) and record.steps == 93
  if each(false, true) { crossing = Crossing() }
  check_followed(record, walk_again(edit crossing, record))
}

// How many times a walk through these places goes round.
fn turns_in(places: [Point]) -> F64 {
  bearings = List.filled_by(places.size - 1, n => bearing_of(places[n + 1] - places[n]))
  List.filled_by(bearings.size - 1, n => turn_between(bearings[n], bearings[n + 1])).sum() / tau
}

test "she goes round both of the tight loops in an entry that was saved with them" {
  record = json.decode<Almanac>(years.saved_with_loops).entries[0].record
  route = record.route(:weaver)
  expect record.steps == 84 and route.size == 42
  var crossing = Crossing()
  run_until(edit crossing, 11.0)
  walked = walk_again(edit crossing, record)
  check_followed(record, walked)
  expect crossing.seconds <= 92.0

  // From her 11th footfall to her 30th, she has to turn as far as the route does.
  steps = walked[0].map(step => step.at)
  from = steps.find_where(at => distance(at, route[10]) < 0.7) else panic("she passes it")
  more = steps[from..].find_where(at => distance(at, route[29]) < 1.0) else panic("she passes it")
  expect turns_in(steps[from..=from + more]).is_near(turns_in(route[10..=29]), 0.25)
}

test "a retracing that starts at 11 seconds ends at a known time and place" {
  looped = json.decode<Almanac>(years.saved_with_loops).entries[0].record
  (record, seconds, steps, place) = each(
    (looped, 42.03, 158, point(0.23, 1.83, 0.84)),
    (Record(years.crossed()), 44.53, 167, point(-0.04, 0.0, 5.48)),
  )
  var crossing = Crossing()
  run_until(edit crossing, 11.0)
  check_followed(record, walk_again(edit crossing, record))
  expect crossing.seconds.is_near(seconds, 0.005) and crossing.steps() == steps
  expect distance(crossing.meeting_place(), place) < 0.01
}

test "they finish a retracing in which the last of her racers, or all of her crew, are sent to rest" {
  record = Record(years.spiral())
  var crossing = Crossing()
  crossing.retrace(retracing_of(record))
  run_until(edit crossing, 3.6)
  sent = copy crossing.flock.roster.crew(:weaver).birds[each(13, 0)..]
  for bird in sent { crossing.send_bird(bird) }
  expect crossing.retraced_year() == 1
  check_followed(record, walk_again(edit crossing, record))
  expect sent.all(bird => crossing.flock.roster.resting.has(bird)) and not crossing.was_led
}

test "whoever finishes first circles nearby, and isn't met until the other has finished too" {
  var crossing = Crossing()
  his = List.filled_by(
    60,
    n => point(10.0 * (F64(n) / 10.0).cos(), 0.0, 10.0 * (F64(n) / 10.0).sin()),
  )
  crossing.retrace(Retracing(1, [his[59]], his, his[59]))

  // She's there by now. His bridge gets to its start after 4 seconds, and takes 29 more.
  run_until(edit crossing, 22.0)
  while crossing.seconds < 33.0 {
    expect crossing.act == :walking and distance(crossing.place_of(:weaver), his[59]) < 4.0
    crossing.run(0.1)
  }

  run_until(edit crossing, 48.0)
  expect crossing.act == :festival
}

test "the longest entry is walked from the oldest footfall that it kept" {
  set_time_limit(4m)
  record = Record(years.longest())
  var crossing = Crossing()
  walked = walk_again(edit crossing, record)
  check_followed(record, walked)
  expect walked[0].size > 1400
    and walked[0][..50].any(step => distance(step.at, record.route(:weaver)[0]) < 1.0)
}

test "lovers who swerve twice in each lap of a long route make up the time" {
  set_time_limit(4m)
  laps = [1.0, -1.0].map(way => List.filled_by(1500, n => {
    angle = way * F64(n) / 3.8 + way
    point(3.8 * angle.cos(), 2.0, 3.8 * angle.sin())
  }))

  var crossing = Crossing()
  crossing.retrace(Retracing(1, laps[0], laps[1], laps[0][1499].mix(laps[1][1499], 0.5)))
  expect meets_within(edit crossing, 60.0 + 750.0) and crossing.seconds > 700.0
}

// His route is the longer for all its swerves, and he'd fall far behind if he had to make them
// again.
test "lovers who circled each other for twelve minutes share the swerving, and have time in hand" {
  set_time_limit(5m)
  var crossing = Crossing()
  for second in 3..800 {
    lead_at(edit crossing, F64(second), :weaver, 4.0, 1.0, -3.0)
    lead_at(edit crossing, F64(second), :cowherd, 4.0, 3.7, -3.0)
  }

  meet_from(edit crossing, 800.0)
  (record, pressed_at) = (Record(crossing), crossing.seconds)
  check_followed(record, walk_again(edit crossing, record), may_swerve: true)
  expect record.route(:cowherd).size == 1500 and crossing.seconds < pressed_at + 30.0 + 750.0
}

test "leading ends a retracing for both, and the crossing counts every step since they set off" {
  var crossing = years.spiral()
  crossing.retrace(retracing_of(Record(crossing)))
  expect crossing.act == :parting
  lead_at(edit crossing, crossing.seconds + 20.0, :cowherd, 8.0, 2.0, 8.0)
  expect crossing.retraced_year() is none and crossing.was_led
  meet_from(edit crossing, crossing.seconds + 8.0)
  expect Record(crossing).steps == crossing.steps() - 124 and Record(crossing).steps > 100
}

type Seconds = Int where 3 <= it <= 40

test "lovers who are let meet during a retracing do so in 25 seconds, and weren't led" (
  later: Seconds,
) {
  var crossing = years.spiral()
  crossing.retrace(retracing_of(Record(crossing)))
  pressed_at = crossing.seconds + F64(later)
  meet_from(edit crossing, pressed_at)
  expect crossing.seconds < pressed_at + 25.0 and not crossing.was_led
}

test "another year can be chosen on the way, but not while they're closing or parting" {
  (first, second) = (Record(years.spiral()), Record(years.crossed()))
  var crossing = Crossing()
  crossing.retrace(retracing_of(second, year: 2))
  run_until(edit crossing, 15.0)
  check_followed(first, walk_again(edit crossing, first))
  crossing.part()
  crossing.retrace(retracing_of(second))
  run_for(edit crossing, 3.0)
  crossing.bring_together()
  run_to_act(edit crossing, :closing, frame: longest_tick)
  crossing.retrace(retracing_of(second))
  expect crossing.retraced_year() is none
}

type Tenths = Int where 1 <= it <= 60
data Tug { lover: Lover, x: Paces, y: Paces, z: Paces, resting: Resting, tenths: Tenths }

fn tug_about(edit crossing: Crossing, tugs: [Tug]) {
  for tug in tugs {
    crossing.lead(tug.lover, lure_near(tug.x, tug.y, tug.z))
    crossing.want_resting(tug.resting)
    run_for(edit crossing, F64(tug.tenths) / 10.0)
  }
}

test "any crossing can be walked again, from wherever the lovers have got to" (
  then: [Tug; 8],
  since: [Tug; 3],
) {
  set_time_limit(5m)
  var crossing = Crossing()
  tug_about(edit crossing, then)
  meet_from(edit crossing, crossing.seconds)
  record = Record(crossing)
  crossing.part()
  tug_about(edit crossing, since)
  run_while(edit crossing, now => not now.can_retrace(), frame: longest_tick)
  check_followed(record, walk_again(edit crossing, record), may_swerve: true)
}

// Joining an old route makes the tightest turns that an entry can have, and each press makes more.
test "an entry that contains retracings can be walked again, and so can the entry of that" (
  start: Seconds,
  presses: [[Tenths; 3]; 3],
) {
  set_time_limit(5m)
  var crossing = Crossing()
  meet_from(edit crossing, F64(start))
  for gaps in presses {
    older = Record(crossing)
    crossing = Crossing()
    for tenths in gaps {
      run_for(edit crossing, 2.0 + F64(tenths) / 10.0)
      crossing.retrace(retracing_of(older))
    }

    run_to_act(edit crossing, :festival)
    var later = Crossing()
    run_until(edit later, F64(start) / 2.0)
    check_followed(Record(crossing), walk_again(edit later, Record(crossing)), may_swerve: true)
  }
}

// These are turns in tenths of a radian. A bridge can turn by 1.8 radians in a pace.
type Bend = Int where -18 <= it <= 18

test "any route that a bridge could lay is followed to within a pace, however it winds" (
  bends: [Bend; 8],
) {
  set_time_limit(5m)
  var hers: List<Point> = [point(-11.0, 0.0, 0.0)], bearing = 0.0
  for n in 0..50 {
    if 5 <= n < 45 { bearing += F64(bends[n / 5 - 1]) / 10.0 }
    hers.push(hers[n] + level(bearing))
  }

  // He waits well above her.
  his = [point(8.0, 10.0, 0.0)]
  var crossing = Crossing(), steps = List<Step>()
  crossing.retrace(Retracing(1, hers, his, his[0]))
  while crossing.seconds < 60.0 {
    crossing.run(0.02)
    steps.push(Step { at: crossing.flock.feet[0].planted, is_crowded: false })
  }

  check_route(hers, steps)
}

import ./geometry { distance }
import ./running { lead_at, meet_from }
import ./years

fn check_routes(record: Record, crossing: Crossing) {
  for lover in Lover.all {
    (kept, walked) = (record.route(lover), crossing.walker(lover).route)
    expect kept.size == walked.size
    for n, place in kept {
      error = (place - walked[n]).abs()
      expect max(error.x, max(error.y, error.z)) <= 0.005001
    }
  }
}

test "a record has both routes to a hundredth of a pace, and the steps of that crossing alone" {
  (first, second) = (years.spiral(), years.after_spiral())
  expect first.seconds.is_near(33.5, 0.1) and first.was_led
  expect Record(first).steps == 124 and Record(first).route(:cowherd).size == 62
  expect distance(Record(first).meeting_place(), point(0.2, 5.1, 9.3)) < 0.1
  check_routes(Record(first), first)

  expect second.steps_at_meeting == 199 and Record(second).steps == 75 and second.was_led
  expect distance(Record(second).meeting_place(), point(-1.4, 2.8, -1.5)) < 0.1
  check_routes(Record(second), second)
}

test "leading counts only for the crossing that it's done in" {
  var crossing = years.spiral()
  crossing.part()
  lead_at(edit crossing, crossing.seconds + 1.0, :weaver, 0.0, 0.0, 0.0)
  meet_from(edit crossing, crossing.seconds + 5.0)
  expect crossing.meetings == 2 and not crossing.was_led
}

test "twelve of the longest records read back as they were saved, and fit in a megabyte" {
  set_time_limit(120s)
  crossing = years.longest()
  record = Record(crossing)
  expect record.steps == 3225 and Lover.all.all(lover => record.route(lover).size == 1500)
  check_routes(record, crossing)

  var almanac = Almanac()
  for _ in 0..12 { expect almanac.enter(record) }
  text = json.encode(almanac)
  expect text.size < 1_000_000 and json.try_decode<Almanac>(text) == almanac
}

fn stub(steps: Size) -> Record {
  Record { steps, routes: ([(0, 0, 0)], [(100, 0, 0)]), met_at: (50, 0, 0) }
}

type Year = Int where 0 <= it <= 20
type Change = enter(u8) | remove(Year)

test "the almanac agrees with a plain list of every year that was ever entered" (
  changes: List<Change>,
) {
  // A year that has been removed is none.
  var almanac = Almanac(), model = List<Int?>()
  for change in List.filled(10, Change.enter(30)) + changes {
    match change {
      :enter(steps) => {
        has_room = model.count(year => year is not none) < 12
        expect almanac.enter(stub(steps)) == has_room
        if has_room { model.push(Int(steps)) }
      }
      :remove(year) => {
        almanac.remove(year)
        if 1 <= year <= model.size { model[year - 1] = none }
      }
    }

    var listed = List<Entry>()
    for n, steps in reverse model {
      if steps is some(count) { listed.push(Entry { year: n + 1, record: stub(count) }) }
    }

    expect almanac.entries == listed
  }
}

test "saved text that breaks the almanac's rules can't be read" {
  var almanac = Almanac()
  for steps in [7, 8] { expect almanac.enter(stub(steps)) }
  text = json.encode(almanac)
  expect json.try_decode<Almanac>(text) == almanac
  (good, bad) = each(
    (`"last_year":2`, `"last_year":1`),
    (`"year":1`, `"year":2`),
    (`"year":1`, `"year":0`),
    (`"steps":7`, `"steps":-7`),
    (`[[0,0,0]]`, `[]`),
    (`[[0,0,0]]`, `[[0,0,10001]]`),
    (`"entries"`, `"other"`),
  )
  expect text.contains(good) and json.try_decode<Almanac>(text.replace(good, bad)) is none
}

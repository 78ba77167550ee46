// The record of past crossings. It's saved in the browser as it stands here.
import json { Json }
import ./crossing { Crossing }
import ./geometry { Point, point }
import ./retracing { Retracing }
import ./roster { Lover }
import ./walker { longest_route }

pub const most_entries = 12

// Nothing in the sky is over 100 paces from its middle, along any axis.
type Hundredths = Int where -10_000 <= it <= 10_000

// A place, to a hundredth of a pace.
type Mark = (Hundredths, Hundredths, Hundredths)
type Marks = List<Mark> where 1 <= it.size <= longest_route

fn mark(place: Point) -> Mark {
  (hundredths(place.x), hundredths(place.y), hundredths(place.z))
}

fn hundredths(paces: F64) -> Int { (paces * 100.0).round().to_int() else panic("it's no place") }
fn place_of(mark: Mark) -> Point { point(F64(mark.0), F64(mark.1), F64(mark.2)) / 100.0 }

// What's kept of a crossing that has ended in a meeting.
pub type Record { pub readonly steps: Size, routes: (Marks, Marks), met_at: Mark }

pub fn Record.new(crossing: Crossing) -> Record {
  Record {
    steps: crossing.steps_since_setting_off(),
    routes: (crossing.walker(:weaver).route.map(mark), crossing.walker(:cowherd).route.map(mark)),
    met_at: mark(crossing.meeting_place()),
  }
}

pub fn Record.route(self, lover: Lover) -> List<Point> {
  (if lover == :weaver { @routes.0 } else { @routes.1 }).map(place_of)
}

// These are hers and then his.
pub fn Record.both_routes(self) -> [List<Point>; 2] { [@route(:weaver), @route(:cowherd)] }

pub fn Record.meeting_place(self) -> Point { place_of(@met_at) }

pub data Entry { key year: Int, record: Record }

pub fn Entry.retracing(self) -> Retracing {
  Retracing(@year, @record.route(:weaver), @record.route(:cowherd), @record.meeting_place())
}

// `last_year` remembers the numbers of entries that have been removed.
pub type Almanac { pub readonly entries: List<Entry>, pub readonly last_year: Size }
  claim @entries.size <= 12
  claim every entry in @entries { 1 <= entry.year <= @last_year }
  // The newest comes first, and no two have the same number.
  // allow(slow-guard): there are twelve at most.
  claim every older in 0..@entries.size {
    every newer in 0..older { @entries[newer].year > @entries[older].year }
  }
  // No entry changes or goes unless it's removed, and a number that has been used stays used.
  claim every method except [remove] {
    every entry in old @entries { @entries.has(entry) }
  }
  claim every method {
    @last_year >= old @last_year
      and (every entry in @entries { entry.year > old @last_year or (old @entries).has(entry) })
  }

pub Record is Json
pub Almanac is Json { is_saved = true }

pub fn Almanac.new() -> Almanac { Almanac { entries: [], last_year: 0 } }
pub fn Almanac.has_room(self) -> Bool { @entries.size < most_entries }

pub fn Almanac.entry(self, year: Int) -> Entry? {
  @entries.first_where(entry => entry.year == year)
}

// Returns false if the almanac is full.
pub fn Almanac.enter(edit self, take record: Record) -> Bool {
  claim result == (old @entries.size < 12)
  claim if not result { identical(self, old self) }
  claim if result {
    @last_year == old @last_year + 1
      and identical(@entries, [Entry { year: @last_year, record }] + old @entries)
  }

  if not @has_room() { return false }
  @last_year += 1
  @entries.insert(0, Entry { year: @last_year, record })
  true
}

pub fn Almanac.remove(edit self, year: Int) {
  claim identical(@entries, (old @entries).filter(entry => entry.year != year))
  claim @last_year == old @last_year

  @entries.retain(entry => entry.year != year)
}

// Bringing an entry of the almanac back into the sky.
import ./rules/geometry { Point }
import ./rules/roster { Lover }
import ./shelf

pub var shown_year: Int? = none

// These are hers and then his, or there are none.
pub live shown_routes: List<List<Point>> = if @shown_year is some(year)
    and shelf.almanac.entry(year) is some(entry) {
  Lover.all.map(lover => entry.record.route(lover))
} else {
  []
}

pub fn toggle_shown(year: Int) {
  @shown_year = if @shown_year == year { none } else { year }
}

fn is_gone(year: Int?) -> Bool { year is some(number) and shelf.almanac.entry(number) is none }

// An entry may be removed in any tab.
task hide_removed {
  run while is_gone(@shown_year)

  @shown_year = none
}

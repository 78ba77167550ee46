// Bringing an entry of the almanac back into the sky.
import ./hand
import ./rules/almanac { Entry }
import ./rules/geometry { Point }
import ./shelf
import ./story

pub var shown_year: Int? = none

pub live shown_routes: [List<Point>; 2]? = if @shown_year is some(year) {
  shelf.almanac.entry(year)?.record.both_routes()
} else {
  none
}

pub fn toggle_shown(year: Int) {
  @shown_year = if @shown_year == year { none } else { year }
}

// If a lover stayed chosen, the next try at turning the sky would lead them off the route.
pub fn walk_again(entry: Entry) {
  @shown_year = entry.year
  hand.let_go()
  story.retrace(entry.retracing())
  Window.scroll_to("plate")
}

fn is_gone(year: Int?) -> Bool { year is some(number) and shelf.almanac.entry(number) is none }

// An entry may be removed in any tab.
task hide_removed {
  run while is_gone(@shown_year)

  @shown_year = none
}

task stop_walking_removed {
  run while is_gone(story.crossing.retraced_year())

  story.stop_retracing()
}

// Bringing an entry of the almanac back into the sky.
import ./hand
import ./rules/almanac { Entry }
import ./rules/geometry { Point }
import ./rules/roster { Lover }
import ./shelf
import ./story

pub var shown_year: Int? = none

// These are hers and then his, or there are none.
pub live shown_routes: List<List<Point>> = if @shown_year is some(year)
    and shelf.almanac.entry(year) is some(entry) {
  Lover.all.map(lover => entry.record.route(lover))
} else {
  []
}

pub fn toggle_shown(year: Int) {
  @shown_year = if @shown_year == year { none } else { year }
}

// If a lover stayed chosen, the next try at turning the sky would lead them off the route.
pub fn walk_again(entry: Entry) {
  @shown_year = entry.year
  hand.let_go()
  story.retrace(entry.retracing())
  Window.scroll_to("plate")
}

fn is_gone(year: Int?) -> Bool { year is some(number) and shelf.almanac.entry(number) is none }

// An entry may be removed in any tab.
task hide_removed {
  run while is_gone(@shown_year)

  @shown_year = none
}

task stop_walking_removed {
  run while is_gone(story.crossing.retraced_year())

  story.stop_retracing()
}

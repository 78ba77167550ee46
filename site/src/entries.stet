// The almanac, as it's printed in the margin.
import widgets/dialog
import ./picture/camera { Spot }
import ./picture/vignette { Vignette, vignette_size }
import ./recall
import ./rules/almanac { Entry, Record, most_entries }
import ./rules/roster { Lover }
import ./shelf
import ./story

pub view Entries() {
  live count = shelf.almanac.entries.size

  <section class="almanac" tabindex="-1">
    <h2>"Almanac" <span>"{@count} of {most_entries} entered"</span></h2>
    <div role="status">
      if shelf.is_unreadable {
        <p class="notice">
          "The saved almanac couldn't be read. The next entry will start a new one."
        </p>
      }
    </div>
    if @count == 0 {
      <p class="note">
        "No crossings are recorded. Lead either lover, and theirs will be entered when they meet."
      </p>
    } else {
      <ul>
        for entry in shelf.almanac.entries { <Row entry={entry}/> }
      </ul>
    }
  </section>
}

view Row(entry: Entry) {
  var is_stuck = false
  live can_retrace = story.crossing.can_retrace()
  live is_walked = story.crossing.retraced_year() == entry.year

  action ask_to_remove() {
    skip if running

    has_agreed = await dialog.confirm(
      "Remove Year {entry.year}?",
      detail: "Its routes will be lost, and its number won't be used again.",
      accept: "Remove it",
      decline: "Keep it",
      is_destructive: true,
    )
    if has_agreed { @is_stuck = not shelf.remove(entry.year) }
  }

  <li class.walked={@is_walked}>
    <Plate record={entry.record}/>
    <p id="year-{entry.year}">
      <b>"Year {entry.year}:"</b>
      " {entry.record.steps.with_noun("step", "steps")}"
    </p>
    <div class="choices" role="group" aria-labelledby="year-{entry.year}">
      <button class="again" disabled={not @can_retrace} on.click={recall.walk_again(entry)}>
        "Walk it again"
      </button>
      <button
        aria-pressed={recall.shown_year == entry.year}
        on.click={recall.toggle_shown(entry.year)}
      >
        "Show"
      </button>
      <button on.click={ask_to_remove()}>"Remove"</button>
    </div>
    if @is_stuck {
      <div class="notice" role="alert">"The browser wouldn't save that, so this entry stays."</div>
    }
  </li>
}

view Plate(record: Record) {
  live vignette = Vignette(record)

  <svg viewBox="0 0 {vignette_size.x} {vignette_size.y}" role="img" aria-label="The two routes">
    <polygon class="river" points={as_points(@vignette.river)}/>
    for n, at in @vignette.banks key n {
      <ellipse class="bank" cx={at.x} cy={at.y} rx="5" ry="3"/>
    }
    for lover in Lover.all {
      <polyline class="route-{lover.name}" points={as_points(@vignette.routes[Int(lover)])}/>
    }
    <circle cx={@vignette.meeting.x} cy={@vignette.meeting.y} r="2.2"/>
  </svg>
}

fn as_points(spots: [Spot]) -> Text {
  spots.map(at => "{at.x.to_fixed(1)},{at.y.to_fixed(1)}").join(" ")
}

// This goes with the controls, where it's in view when the lovers meet.
pub view Receipt() {
  <div class="receipt" role="status">
    match shelf.fate {
      some(:entered(year)) if shelf.almanac.entry(year) is not none => <p class="note">
        "Entered in the almanac as Year {year}."
      </p>
      some(:no_room) => <p class="notice">
        "The almanac is full, so this crossing wasn't entered. Remove an entry before they part, and it will be."
      </p>
      some(:not_saved) => <p class="notice">
        "This crossing's entry couldn't be saved. The browser's storage is full or shut."
      </p>
      else => {}
    }
  </div>
}

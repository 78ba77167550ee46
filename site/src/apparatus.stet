// The controls in the margin.
import ./entries { Receipt }
import ./hand
import ./ride
import ./rules/roster { Lover, most_resting }
import ./story
import ./viewpoint

pub view Apparatus() {
  <section class="apparatus">
    <h2>"Apparatus"</h2>
    <Leading/>
    <Resting/>
    <ride.Chooser/>
    <div><Meeting/><Receipt/></div>
  </section>
}

view Leading() {
  live are_apart = story.crossing.are_apart()
  live led = Lover.all.filter(lover => story.crossing.lure(lover) is not none)
  live year = story.crossing.retraced_year()
  live has_rings =
    viewpoint.ridden is none and not (story.is_paused and story.crossing.act == :printed)

  <div class="leading">
    <div class="choices" role="group" aria-label="Who to lead">
      <span>"Lead the"</span>
      for lover in Lover.all {
        <button
          class="lead-{lover.name}"
          aria-pressed={hand.chosen == lover}
          disabled={not @are_apart}
          on.click={hand.choose(lover)}
        >
          {lover.title}
        </button>
      }
    </div>
    <p class="note">
      <span class="retracing" role="status">
        if @year is some(year) { "They are walking Year {year} again. " }
      </span>
      if @year is not none {
        if @are_apart { "Leading either of them will end that." }
      } else if not @are_apart {
        "They need no leading now. Drag the sky to turn it."
      } else if @led.size == 2 {
        "They are both following you."
      } else if @led.first() is some(lover) {
        "The {lover.title} is following you."
      } else if hand.chosen is some(lover) {
        "Press anywhere in the sky to lead the {lover.title} there."
      } else if @has_rings {
        "Drag the ring at the end of a bridge to lead it. Drag the sky to turn it."
      } else {
        "Choose a lover to lead them. Drag the sky to turn it."
      }
    </p>
  </div>
}

// A field needs its arrow keys, which would otherwise be taken to turn the sky.
fn keep_arrows(event: KeyEvent) {
  if event.key.starts_with("Arrow") { event.stop_propagation() }
}

view Resting() {
  live wanted: Int = story.crossing.rota.wanted
  live at_work = story.crossing.flock.roster.at_work()
  live resting = story.crossing.flock.roster.resting.size
  live are_apart = story.crossing.are_apart()
  live lap_seconds = story.crossing.lap_seconds()

  <div class="resting">
    <label>
      "Send magpies off to rest"
      <input
        type="range"
        min="0"
        max={most_resting}
        value={@wanted}
        on.input={story.want_resting(value)}
        on.keydown={keep_arrows(event)}
      />
    </label>
    <p class="note tally">
      "{@at_work} at work and {@resting} resting"
      if @are_apart { ", so a lap takes {@lap_seconds} s." } else { "." }
      if @wanted == most_resting { " No more can be spared." }
    </p>
  </div>
}

view Meeting() {
  live have_met = story.crossing.act == :festival
  live can_be_brought = story.crossing.is_strolling()
    or (story.crossing.are_apart() and story.crossing.retraced_year() is not none)
  live is_parting = story.crossing.act == :parting

  <button
    class="meeting"
    disabled={not (@have_met or @can_be_brought)}
    on.click={if @have_met { story.part() } else { story.bring_together() }}
  >
    if @have_met {
      "Part them for another year"
    } else if @can_be_brought {
      "Let them meet"
    } else if @is_parting {
      "They are saying goodbye"
    } else {
      "They are on their way"
    }
  </button>
}

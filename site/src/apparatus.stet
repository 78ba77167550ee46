// The controls in the margin.
import ./rules/roster { most_resting }
import ./story

pub view Apparatus() {
  <section class="apparatus">
    <h2>"Apparatus"</h2>
    <Resting/>
    <Meeting/>
  </section>
}

// A field needs its arrow keys, which would otherwise be taken to turn the sky.
fn keep_arrows(event: KeyEvent) {
  if event.key.starts_with("Arrow") { event.stop_propagation() }
}

view Resting() {
  live wanted: Int = story.crossing.wanted_resting
  live at_work = story.crossing.flock.roster.at_work()
  live resting = story.crossing.flock.roster.resting.size
  live lap_seconds = story.crossing.lap_seconds()

  <div>
    <label>
      "Send magpies off to rest"
      <input
        type="range"
        min="0"
        max={most_resting}
        value={@wanted}
        on.input={story.send_to_rest(value)}
        on.keydown={keep_arrows(event)}
      />
    </label>
    <p class="note tally">
      "{@at_work} at work and {@resting} resting, so a lap takes {@lap_seconds} s."
      if @wanted == most_resting { " No more can be spared." }
    </p>
  </div>
}

view Meeting() {
  live have_met = story.crossing.act == :festival
  live is_strolling = story.crossing.is_strolling()
  live is_parting = story.crossing.act == :parting

  <button
    class="meeting"
    disabled={not (@have_met or @is_strolling)}
    on.click={if @have_met { story.part() } else { story.bring_together() }}
  >
    if @have_met {
      "Part them for another year"
    } else if @is_strolling {
      "Let them meet"
    } else if @is_parting {
      "They are saying goodbye"
    } else {
      "They are on their way"
    }
  </button>
}

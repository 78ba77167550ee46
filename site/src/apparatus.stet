// The controls in the margin.
import ./rules/roster { most_resting }
import ./story

pub view Apparatus() {
  <section class="apparatus">
    <h2>"Apparatus"</h2>
    <Resting/>
  </section>
}

// A field needs its arrow keys, which would otherwise be taken to turn the sky.
fn keep_arrows(event: KeyEvent) {
  if event.key.starts_with("Arrow") { event.stop_propagation() }
}

view Resting() {
  live wanted: Int = story.crossing.wanted_resting
  live at_work = story.crossing.flock.roster.at_work()
  live resting = story.crossing.flock.roster.resting.size
  live lap_seconds = story.crossing.lap_seconds()

  <div>
    <label>
      "Send magpies off to rest"
      <input
        type="range"
        min="0"
        max={most_resting}
        value={@wanted}
        on.input={story.send_to_rest(value)}
        on.keydown={keep_arrows(event)}
      />
    </label>
    <p class="note tally">
      "{@at_work} at work and {@resting} resting, so a lap takes {@lap_seconds} s."
      if @wanted == most_resting { " No more can be spared." }
    </p>
  </div>
}

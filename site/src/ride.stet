// Choosing a magpie to ride with, and the running commentary on it.
import ./rules/crossing { Act }
import ./rules/magpie { names }
import ./rules/roster { Bird, Duty, flock_size }
import ./story
import ./viewpoint

pub view Chooser() {
  live picked: Text = if viewpoint.ridden is some(bird) { "{bird}" } else { "" }

  <label class="choices">
    "Ride along with"
    <select
      value={@picked}
      on.change={viewpoint.ride(Bird.of(value.to_int() else -1))}
      on.keydown={if event.key != "Escape" { event.stop_propagation() }}
    >
      <option value="">"no magpie"</option>
      for bird in 0..flock_size { <option value="{bird}">"{bird + 1}. {names[bird]}"</option> }
    </select>
  </label>
}

pub view Commentary(bird: Bird) {
  live doing = describe(story.crossing.flock.roster.duty(bird), story.crossing.act)
  live times = story.crossing.magpies[bird].times_trodden
  live can_rest = story.crossing.can_send(bird)

  <div class="commentary">
    <p>
      <b>"Fig. 7a. "</b>
      "No. {bird + 1}, {names[bird]}, trodden on {@times.with_noun("time", "times")}. "
      <i>{@doing}</i>
    </p>
  </div>
  <div class="saddle">
    <button disabled={not @can_rest} on.click={story.send_bird(bird)}>"Give it a rest"</button>
    <button on.click={viewpoint.ride(none)}>"Hop off"</button>
  </div>
}

fn describe(duty: Duty, act: Act) -> Text {
  if act == :printed { return "Being counted." }
  match duty {
    :resting(_) => "Off duty, with a seat on the Dipper."
    :plank(lover, 0) => "Bearing the {lover.title}."
    :plank(lover, 1) if act is :festival | :parting => "Bearing the {lover.title}."
    :plank(_, 1) => "Bracing itself."
    :plank(_, place) => "Being a bridge, {place} steps from the foot."
    :flying(_, _) if act == :festival => "Being a streamer."
    :flying(_, _) if act != :walking => "Wheeling below, and not looking."
    :flying(_, 0) => "Coming up to land."
    :flying(_, queued) => "Racing underneath, with {queued} ahead."
  }
}

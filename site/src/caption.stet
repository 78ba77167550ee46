// The caption's calculation, and its correction.
import ./rules/roster { flock_size, most_resting }
import ./rules/sky { river_paces }
import ./story

const shortfall = river_paces - flock_size

pub view Caption() {
  live meetings = story.crossing.meetings

  <figcaption>
    <p class="calculation">
      <b>"Figure 7. "</b>
      "The Milky Way is {river_paces} paces wide, and one magpie spans one pace. There are {flock_size} magpies. "
      "Since " <span class="sum">"{river_paces} − {flock_size} = {shortfall}"</span> ", "
      if @meetings == 0 { <Conclusion/> } else { <del><Conclusion/></del> }
    </p>
    <div>
      if @meetings == 0 { <Remark/> }
      <div role="status">
        if @meetings > 0 { <Correction key={@meetings} meetings={@meetings}/> }
      </div>
    </div>
  </figcaption>
}

view Conclusion() {
  <span>"there are {shortfall} too few, and the lovers cannot meet."</span>
}

view Remark() {
  live steps = story.crossing.steps()

  <p class="remark">
    if @steps == 0 {
      "The lovers will therefore remain where they are."
    } else {
      "The lovers have not read the caption. They have taken {@steps.with_noun("step", "steps")}, every one on a magpie."
    }
  </p>
}

view Correction(meetings: Int) {
  live steps = story.crossing.steps_at_meeting
  live words = if meetings == 1 {
    "For “{shortfall} too few” read “{most_resting} to spare”. We had assumed that a magpie can be used only once. The lovers met after {@steps} steps."
  } else {
    "For “cannot meet” read “will not stop meeting”. They have now done so {meetings} times in {@steps} steps, on the same {flock_size} magpies."
  }

  // It's printed a word at a time.
  <p class="correction">
    <b>
      if meetings == 1 { "Correction." } else { "Further correction." }
    </b>
    for n, word in @words.split(' ').list() key n {
      <span style.animation-delay="{600 + n * 90}ms">" {word}"</span>
    }
  </p>
}

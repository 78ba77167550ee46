// The crossing that the page is showing, and what the reader can do to it.
import ./rules/crossing { Crossing }
import ./rules/retracing { Retracing }
import ./rules/roster { Bird, Lover }
import ./rules/sky { Lure }

pub var crossing = Crossing()
pub var is_paused = Window.matches_media("(prefers-reduced-motion: reduce)")

// Only this file can change the crossing, and none of the reader's orders moves a bird by itself.
pub fn lead(lover: Lover, lure: Lure) {
  claim identical(@crossing.flock, old @crossing.flock)

  @crossing.lead(lover, lure)
}

pub fn want_resting(count: Int) {
  claim identical(@crossing.flock, old @crossing.flock)

  @crossing.want_resting(count)
}

pub fn send_bird(bird: Bird) {
  claim identical(@crossing.flock, old @crossing.flock)
  claim @is_paused == old @is_paused

  @crossing.send_bird(bird)
}

pub fn toggle_pause() {
  claim identical(@crossing.flock, old @crossing.flock)

  @is_paused = not @is_paused
}

pub fn stop_retracing() {
  claim identical(@crossing.flock, old @crossing.flock)

  @crossing.stop_retracing()
}

// These three would seem to do nothing in a figure that stayed paused.
pub fn bring_together() {
  claim identical(@crossing.flock, old @crossing.flock)

  @crossing.bring_together()
  @is_paused = false
}

pub fn part() {
  claim identical(@crossing.flock, old @crossing.flock)

  @crossing.part()
  @is_paused = false
}

pub fn retrace(take retracing: Retracing) {
  claim identical(@crossing.flock, old @crossing.flock)

  @crossing.retrace(retracing)
  @is_paused = false
}

pub fn run(seconds: F64) {
  // A frame runs the crossing on by its own time, and does nothing else to it.
  claim identical(
    @crossing,
    if old @is_paused { old @crossing } else { run_on(old @crossing, seconds) },
  )

  if not @is_paused { @crossing.run(seconds) }
}

spec fn run_on(before: Crossing, seconds: F64) -> Crossing {
  var after = before
  after.run(seconds)
  after
}

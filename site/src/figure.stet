// The canvas, and the loop that keeps it moving.
import browser
import ./hand
import ./keys
import ./picture/labels { Labels }
import ./picture/painter
import ./picture/pen { start_page }
import ./questions
import ./recall
import ./ride
import ./shelf
import ./story
import ./viewpoint

// A hidden tab gets no frames, so a long gap counts as a short one.
const longest_frame_ms = 250.0

fn animate(canvas: HTMLCanvasElement) {
  pen = canvas.get_context("2d") else return
  var labels = Labels()
  var last_frame = await Window.next_frame()
  loop {
    now = await Window.next_frame()
    seconds = (now - last_frame).clamp(0.0, longest_frame_ms) / 1000.0
    last_frame = now
    hand.keep_hold()
    story.run(seconds)
    shelf.keep_up()
    viewpoint.glide(start_page(pen), seconds)
    lens = viewpoint.lens()
    labels.keep_up(lens, story.crossing, seconds)
    questions.mark(labels.walked_on_by(lens, story.crossing))
    attention = painter.Attention {
      ridden: viewpoint.ridden,
      hovered: hand.hovered_bird,
      has_led: questions.has_led,
    }

    painter.paint(pen, lens, story.crossing, labels, attention, recall.shown_routes)
  }
}

pub view Plate() {
  <div class="plate" id="plate">
    <div class="sky"><Sky/></div>
    // These go under the sky, since they'd hide birds if they were on it.
    <div class="foot">
      if viewpoint.ridden is some(bird) { <ride.Commentary bird={bird}/> }
      <Buttons/>
    </div>
  </div>
}

view Buttons() {
  <div class="corner">
    <button on.click={story.toggle_pause()}>
      if story.is_paused { "Play" } else { "Pause" }
    </button>
    <button disabled={not viewpoint.has_moved} on.click={viewpoint.reset()}>"Reset view"</button>
    <keys.KeysButton/>
  </div>
}

view Sky() {
  <canvas
    role="img"
    aria-label="The Weaver Girl and the Cowherd cross the Milky Way on two short bridges of magpies"
    style.cursor={hand.cursor}
    on.pointerdown={hand.press(event)}
    on.pointermove={hand.move(event)}
    on.pointerup={hand.lift(event)}
    on.pointercancel={hand.cancel(event)}
    on.pointerleave={hand.leave()}
    on.wheel.prevent={hand.roll_wheel(event)}
    on.mount={await animate(element)}
  ></canvas>
}

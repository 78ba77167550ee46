// The canvas, and the loop that keeps it moving.
import browser
import ./picture/camera { Camera }
import ./picture/painter
import ./picture/pen { start_page }
import ./story

// A hidden tab gets no frames, so a long gap counts as a short one.
const longest_frame_ms = 250.0

fn animate(canvas: HTMLCanvasElement) {
  pen = canvas.get_context("2d") else return
  var last_frame = await Window.next_frame()
  loop {
    now = await Window.next_frame()
    seconds = (now - last_frame).clamp(0.0, longest_frame_ms) / 1000.0
    last_frame = now
    story.run(seconds)
    painter.paint(pen, Camera {}.lens(start_page(pen)), story.crossing)
  }
}

pub view Sky() {
  <canvas
    role="img"
    aria-label="The Weaver Girl and the Cowherd cross the Milky Way on two short bridges of magpies"
    on.mount={await animate(element)}
  ></canvas>
}

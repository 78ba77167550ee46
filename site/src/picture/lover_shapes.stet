// The Weaver Girl and the Cowherd.
import ../rules/crossing { Crossing }
import ../rules/geometry { Point, up }
import ../rules/roster { Lover }
import ./facets { Frame, Mesh }
import ./inks { Ink }

// `swing` is how far the right foot is ahead of the body, which the arms answer. The hands go to
// `clasp` as `reach` goes to 1.
data Pose { frame: Frame, swing: F64, clasp: Point, reach: F64, seconds: F64 }

pub fn add_lover(edit mesh: Mesh, crossing: Crossing, lover: Lover) {
  walker = crossing.walker(lover)
  (left, right) = crossing.soles(lover)
  frame = Frame(
    crossing.place_of(lover) + up * (0.25 * walker.lift()),
    walker.facing,
    pitch: -0.13 * walker.reach,
    size: 1.1,
  )
  swing = (right - frame.at).dot(frame.forward)
  clasp = crossing.meeting_place() + up * 2.3
  pose = Pose { frame, swing, clasp, reach: walker.reach, seconds: crossing.seconds }
  add_leg(edit mesh, frame, -1.0, left)
  add_leg(edit mesh, frame, 1.0, right)
  add_head(edit mesh, frame)
  match lover {
    :weaver => add_weaver(edit mesh, pose)
    :cowherd => add_cowherd(edit mesh, pose)
  }
}

fn add_leg(edit mesh: Mesh, frame: Frame, side: F64, sole: Point) {
  hip = frame.place(0.0, 1.6, 0.14 * side)
  ankle = sole + up * 0.16 + frame.right * (0.08 * side)

  // The nearer the foot is to the hip, the further the knee bends.
  slack = max(0.76 - (hip - ankle).length_squared() / 4.0, 0.0)
  knee = hip.mix(ankle, 0.5) + frame.forward * (0.6 * slack.sqrt())
  mesh.tube(hip, knee, 0.2, 0.19, :black)
  mesh.tube(knee, ankle, 0.19, 0.09, :black)
  mesh.tube(ankle - frame.forward * 0.14, ankle + frame.forward * 0.4 - up * 0.1, 0.16, 0.0, :teal)
}

fn add_head(edit mesh: Mesh, frame: Frame) {
  mesh.gem(frame.place(0.08, 3.08), frame.upward * 0.36, 0.3, :sand)
  mesh.gem(frame.place(-0.12, 3.2), frame.upward * 0.34, 0.32, :black)
}

// `cuff` is the radius of the sleeve at the wrist.
fn add_arms(edit mesh: Mesh, pose: Pose, ink: Ink, cuff: F64) {
  for side in [-1.0, 1.0] {
    shoulder = pose.frame.place(0.0, 2.6, 0.33 * side)
    swinging = pose.frame.place(0.2 - pose.swing * side * 0.8, 1.7, 0.8 * side)
    hand = swinging.mix(pose.clasp + pose.frame.right * (0.35 * side), pose.reach)
    wrist = shoulder.mix(hand, 0.82)
    mesh.tube(shoulder, wrist, 0.15, cuff, ink)
    mesh.tube(wrist, shoulder.mix(hand, 1.1), 0.13, 0.0, :sand)
  }
}

fn add_weaver(edit mesh: Mesh, pose: Pose) {
  frame = pose.frame
  hem = frame.place(-0.14, 0.5, 0.12 * pose.swing)
  border = hem.mix(frame.place(0.0, 1.95), 0.18)
  mesh.tube(hem, border, 0.88, 0.78, :teal, sides: 7)
  mesh.tube(border, frame.place(0.0, 1.95), 0.8, 0.32, :ochre, sides: 7)
  mesh.tube(frame.place(0.0, 1.92), frame.place(0.0, 2.18), 0.34, 0.32, :black, sides: 5)
  mesh.tube(frame.place(0.0, 2.18), frame.place(0.0, 2.62), 0.3, 0.42, :ochre, sides: 5)
  mesh.tube(frame.place(0.0, 2.62), frame.place(0.0, 2.9), 0.42, 0.0, :teal, sides: 5)
  add_arms(edit mesh, pose, :ochre, 0.38)
  mesh.gem(frame.place(-0.24, 3.66), frame.upward * 0.3 - frame.forward * 0.1, 0.21, :black)
  mesh.tube(frame.place(-0.62, 3.68, -0.35), frame.place(0.25, 3.45, 0.35), 0.07, 0.0, :ochre)
  for side in [-1.0, 1.0] { add_scarf(edit mesh, pose, side) }
}

// She weaves the clouds, and wears a length of one.
fn add_scarf(edit mesh: Mesh, pose: Pose, side: F64) {
  edge = List.filled_by(14, n => {
    along = F64(n) / 13.0
    wave = (along * 7.0 - pose.seconds * 3.2 + side).sin() * along
    width = if n % 2 == 0 { 0.13 } else { -0.13 }
    pose.frame.place(
      -0.1 - 2.9 * along,
      2.55 + 0.4 * (wave + side * along) + width,
      side * (0.35 + 0.5 * along) + 0.2 * wave,
    )
  })

  mesh.strip(edge, :teal)
}

fn add_cowherd(edit mesh: Mesh, pose: Pose) {
  frame = pose.frame
  mesh.tube(frame.place(0.0, 1.2), frame.place(0.0, 1.85), 0.58, 0.36, :teal, sides: 6)
  mesh.tube(frame.place(0.0, 1.82), frame.place(0.0, 2.02), 0.39, 0.38, :ochre, sides: 5)
  mesh.tube(frame.place(0.0, 2.0), frame.place(0.0, 2.62), 0.36, 0.5, :teal, sides: 5)
  mesh.tube(frame.place(0.0, 2.62), frame.place(0.0, 2.9), 0.5, 0.0, :teal, sides: 5)
  mesh.tube(frame.place(-0.04, 3.42), frame.place(-0.16, 3.95), 0.85, 0.0, :ochre, sides: 8)
  add_arms(edit mesh, pose, :teal, 0.18)

  // In the story, he brings their two children in baskets on a pole.
  for side in [-1.0, 1.0] {
    end = frame.place(-0.3 + 0.75 * side, 2.7 + 0.1 * pose.swing * side, 1.3 * side)
    mesh.tube(frame.place(-0.3, 2.78), end, 0.06, 0.05, :black, sides: 3)
    add_basket(edit mesh, end, end - up * 1.25 + frame.forward * (0.15 * pose.swing))
  }
}

fn add_basket(edit mesh: Mesh, hook: Point, rim: Point) {
  mesh.tube(rim + up * 0.4, hook, 0.04, 0.0, :black, sides: 3)
  mesh.gem(rim + up * 0.15, up * 0.24, 0.21, :sand)
  mesh.tube(rim + up * 0.28, rim + up * 0.5, 0.24, 0.0, :black, sides: 5)
  mesh.tube(rim, rim - up * 0.5, 0.44, 0.28, :ochre, sides: 5)
}

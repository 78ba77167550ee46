// A magpie, folded as if from paper.
import ../rules/geometry { Point }
import ../rules/magpie { Magpie }
import ./facets { Facet, Frame, Mesh }
import ./inks { Ink }

// A bird's place is the middle of its back, since that's where a foot comes down. `sheen` is
// the ink for its wings and tail.
pub fn add_magpie(edit mesh: Mesh, at: Point, magpie: Magpie, sheen: Ink) {
  // As it settles, the perched shape grows out of the flying one, which then shrinks away.
  if magpie.folded > 0.02 {
    add_perched(edit mesh, frame_of(at, magpie, magpie.folded), sheen)
  }

  if magpie.folded > 0.98 { return }
  frame = frame_of(at, magpie, 1.0 - magpie.folded)
  for side in [-1.0, 1.0] {
    add_flank(edit mesh, frame, side)
    add_tail(edit mesh, frame, side, magpie, sheen)
    add_wing(edit mesh, frame, side, magpie, sheen)
  }
}

// A shape is at full size once the bird is halfway into it.
fn frame_of(at: Point, magpie: Magpie, share: F64) -> Frame {
  size = 0.8 * min(2.0 * share, 1.0)
  Frame(at, magpie.bearing, pitch: magpie.pitch, roll: magpie.roll, size: size)
}

// It sits up, so its `gaze` dips from the frame's `forward` to be level.
fn add_perched(edit mesh: Mesh, frame: Frame, sheen: Ink) {
  for side in [-1.0, 1.0] { add_plump_side(edit mesh, frame, side, sheen) }

  (head, gaze) = (frame.place(0.72, -0.14), frame.place(0.8, -0.6) - frame.at)
  size = gaze.length()
  mesh.gem(head, gaze * 0.3, 0.25 * size, :black)
  mesh.tube(head + gaze * 0.21, head + gaze * 0.58, 0.11 * size, 0.0, :black, sides: 3)

  (root, widest) = (frame.place(-0.55, -0.3), frame.place(-1.5, -0.56))
  mesh.tube(root, widest, 0.08 * size, 0.15 * size, sheen, sides: 3)
  mesh.cap(widest, frame.place(-1.76, -0.63), 0.15 * size, sheen, 3)
}

// From the top down, there's a black back, a white shoulder, a folded wing and a white belly.
fn add_plump_side(edit mesh: Mesh, frame: Frame, side: F64, sheen: Ink) {
  back = frame.at
  nape = frame.place(0.52, -0.03)
  throat = frame.place(0.6, -0.38)
  breast = frame.place(0.36, -0.75)
  belly = frame.place(-0.16, -0.86)
  rump = frame.place(-0.72, -0.32)
  shoulder = frame.place(0.4, -0.12, 0.27 * side)
  saddle = frame.place(-0.3, -0.08, 0.23 * side)
  wrist = frame.place(0.28, -0.34, 0.42 * side)
  elbow = frame.place(-0.22, -0.3, 0.39 * side)
  flank = frame.place(-0.2, -0.54, 0.41 * side)
  mesh.quad(back, nape, shoulder, saddle, :black)
  mesh.triangle(back, saddle, rump, :black)
  mesh.quad(throat, nape, shoulder, wrist, :black)
  mesh.triangle(throat, wrist, breast, :black)
  mesh.triangle(wrist, elbow, flank, :black)
  mesh.triangle(elbow, flank, rump, sheen)
  mesh.triangle(belly, flank, rump, :black)
  add_bright_white(edit mesh, shoulder, saddle, wrist)
  add_bright_white(edit mesh, saddle, elbow, wrist)
  add_dull_white(edit mesh, saddle, rump, elbow)
  add_bright_white(edit mesh, wrist, flank, breast)
  add_dull_white(edit mesh, breast, flank, belly)
}

// White that was in shade would be taken for the paper, so these two keep their tones. The brighter
// stands out by itself, and only the duller needs an outline.
fn add_bright_white(edit mesh: Mesh, a: Point, b: Point, c: Point) {
  mesh.facets.push(Facet { a, b, c, ink: :white, tone: 1.0 })
}

fn add_dull_white(edit mesh: Mesh, a: Point, b: Point, c: Point) {
  mesh.facets.push(Facet { a, b, c, ink: :white, tone: 0.9, edge: :inked })
}

fn add_flank(edit mesh: Mesh, frame: Frame, side: F64) {
  back = frame.at
  crown = frame.place(0.56, 0.16)
  cheek = frame.place(0.55, -0.04, 0.15 * side)
  chin = frame.place(0.68, -0.1)
  flank = frame.place(0.1, -0.16, 0.27 * side)
  belly = frame.place(0.08, -0.48)
  rump = frame.place(-0.52, -0.16)
  mesh.triangle(crown, frame.place(0.95, 0.0), chin, :black)
  mesh.triangle(crown, chin, cheek, :black)
  mesh.quad(back, crown, cheek, flank, :black)
  mesh.quad(cheek, chin, belly, flank, :black)
  mesh.triangle(back, flank, rump, :black)
  mesh.triangle(flank, belly, rump, :white)
}

// A plank lowers its tail, to make room for the bird behind.
fn add_tail(edit mesh: Mesh, frame: Frame, side: F64, magpie: Magpie, sheen: Ink) {
  droop = 0.5 * (1.0 - max(magpie.effort, magpie.folded))
  edge = frame.place(-1.25, -0.28 - droop * 0.8, 0.2 * side)
  mesh.triangle(frame.place(-0.35, -0.12), edge, frame.place(-1.6, -0.16 - droop), sheen)
}

// A plank holds its wings still and fans them out, so that each is an ochre board of the walkway.
fn add_wing(edit mesh: Mesh, frame: Frame, side: F64, magpie: Magpie, sheen: Ink) {
  flatness = magpie.flatness

  // The outer half of the wing follows the inner half a little late.
  sweep = 0.1 * (1.0 - flatness) + 0.75 * magpie.effort
  arm = wing_bone(
    frame,
    side,
    0.1 * (1.0 - flatness) + sweep * magpie.wingbeat.sin(),
    magpie.folded,
  )
  hand = wing_bone(frame, side, 1.3 * sweep * (magpie.wingbeat - 0.9).sin(), magpie.folded)
  chord = frame.forward * (1.0 - 0.6 * magpie.folded)

  shoulder =
    frame.place(0.3 + 0.1 * flatness, -0.05 - 0.12 * flatness, (0.14 + 0.08 * flatness) * side)
  hip = frame.place(-0.25 - 0.2 * flatness, -0.09 - 0.12 * flatness, 0.12 * side)
  inner = 0.6 + 0.4 * flatness
  wrist = shoulder + arm * inner + chord * 0.12
  trailing = hip + arm * inner - chord * 0.1
  tip = wrist + hand * (1.38 - inner) - chord * 0.25
  feather = trailing + hand * (0.5 - 0.2 * flatness) + chord * 0.05
  if magpie.is_flat() {
    add_board(edit mesh, shoulder, wrist, hip)
    add_board(edit mesh, hip, wrist, trailing)
    mesh.triangle(wrist, feather, trailing, sheen)
  } else {
    mesh.triangle(shoulder, wrist, hip, :black)
    mesh.triangle(hip, wrist, trailing, sheen)
    mesh.triangle(wrist, feather, trailing, :white)
  }

  mesh.triangle(wrist, tip, feather, :black)
}

// The walkways need an edge, to stand out from the banks, which are ochre too.
fn add_board(edit mesh: Mesh, a: Point, b: Point, c: Point) {
  mesh.facets.push(Facet { a, b, c, ink: :ochre, edge: :pale })
}

// The direction of a wing that's raised by `angle`, and swung back along the body as it folds.
fn wing_bone(frame: Frame, side: F64, angle: F64, folded: F64) -> Point {
  spread = frame.right * (side * angle.cos()) + frame.upward * angle.sin()
  spread.mix(frame.place(-0.6, -0.16, 0.14 * side) - frame.at, folded)
}

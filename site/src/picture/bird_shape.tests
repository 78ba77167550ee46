import ../rules/crossing { Crossing }
import ./camera { Camera, spot }
import ./viewing { Screen, is_on_patch, seen_through }

// The colors that show at points a 20th of a pace apart, so that there are 400 to a square pace.
fn colors_seen(mesh: Mesh, camera: Camera) -> List<Int> {
  lens = camera.lens(Screen.plain.size)
  middle = seen_through(lens, camera.focus)
  patches = mesh.back_to_front(lens)
  var colors = List<Int>()
  for across in -30..=30 {
    for down in -30..=30 {
      at = middle.at + spot(F64(across), F64(down)) * (middle.scale / 20.0)
      if patches.last_where(patch => is_on_patch(at, patch)) is some(top) { colors.push(top.color) }
    }
  }

  colors
}

fn count_of(colors: [Int], ink: Ink, least_light: F64 = 0.0) -> Int {
  colors.count(color => ink.shade(least_light) <= color <= ink.shade(1.0))
}

type Degrees = Int where -180 <= it <= 180
type Tilt = Int where -85 <= it <= 85
type Perch = Int where 0 <= it < 18

const dozing = after_a_long_rest()

fn after_a_long_rest() -> Crossing {
  var crossing = Crossing()
  crossing.want_resting(18)
  crossing.run(16.0)
  crossing
}

// White that's in shade is the color of the paper, so it doesn't count.
test "from any side, a perched magpie is plump, and shows black and bright white" (
  perch: Perch,
  bearing: Degrees,
  pitch: Tilt,
) {
  bird = dozing.flock.roster.resting[perch]
  focus = dozing.flock.places[bird]
  var mesh = Mesh {}
  add_magpie(edit mesh, focus, dozing.magpies[bird], :teal)
  colors = colors_seen(mesh, Camera {
    focus,
    bearing: F64(bearing) / 57.3,
    pitch: F64(pitch) / 57.3,
    zoom: 2.7,
  })

  expect colors.size >= 110
  expect count_of(colors, :white, least_light: 0.75) >= 12 and count_of(colors, :black) >= 30
}

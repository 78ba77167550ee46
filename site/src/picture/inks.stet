// The printer has ochre, teal and black, and keeps a little red for corrections.
import ../rules/roster { Lover }

// Each ink runs from its darkest shade to its lightest.
pub table Ink | dark: Int | light: Int {
  black       | 0x0d1012  | 0x3f4748
  teal        | 0x0b3d42  | 0x35968f
  wash        | 0x4b9891  | 0xdcdfbd
  ochre       | 0x87520f  | 0xf0bb52
  sand        | 0xbf8d48  | 0xf3dfaa
  white       | 0xcdc3a4  | 0xfffbec
  red         | 0x8c2413  | 0xe05a34
}

pub const paper = "#efe3c0"
pub const starlight = "#fffbec"
pub const black = "#1d2122"
pub const teal = "#17666a"
pub const ochre = "#a86a14"
pub const red = "#b5361c"

pub fn color_of(lover: Lover) -> Text {
  if lover == :weaver { ochre } else { teal }
}

const shades = 16

// This has the CSS color of every shade, so that none is spelled out while drawing.
pub const palette: List<Text> =
  Ink.all.flat_map(ink => List.filled_by(shades, shade => color(ink, shade)))

fn color(ink: Ink, shade: Int) -> Text {
  channels = [16, 8, 0].map(shift => {
    (dark, light) = ((ink.dark >> shift) & 255, (ink.light >> shift) & 255)
    (dark + (light - dark) * shade / (shades - 1)).hex(2)
  })

  "#{channels.join("")}"
}

// The position in `palette` of this ink, lit by an amount from 0 to 1.
pub fn Ink.shade(self, light: F64) -> Int {
  Int(self) * shades + (light * F64(shades)).to_int_clamped(0, shades - 1)
}

expect palette[Ink.teal.shade(-0.2)] == "#0b3d42"
expect palette[Ink.red.shade(1.0)] == "#e05a34"

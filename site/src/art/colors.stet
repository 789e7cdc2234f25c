// The colors of the canvases. The page around them has the same ones, in style.css.
import ../rules/block { Axis }

pub data Color { red: F64, green: F64, blue: F64 }

fn rgb(hex: Int) -> Color {
  Color { red: F64(hex >> 16), green: F64((hex >> 8) & 255), blue: F64(hex & 255) }
}

pub const bone = rgb(0xf3e7c9)
pub const rock = rgb(0x74503a)
pub const open = rgb(0x27323c)
pub const speck = rgb(0x7f9db8)
pub const pencil = rgb(0x8fdcff)
pub const hint = rgb(0xffd23f)
pub const stranded = rgb(0x8fe08a)
pub const mistake = rgb(0xff6b5e)
pub const dark = rgb(0x111316)  // For outlines, shadows and the dot on a revealed cube.
pub const white = rgb(0xffffff)

pub fn of_axis(axis: Axis) -> Color {
  match axis {
    :top => rgb(0x5fd4c4)
    :front => rgb(0x7fb2ff)
    :left => rgb(0xd79bf0)
  }
}

pub fn Color.lit(self, light: F64) -> Color {
  Color { red: @red * light, green: @green * light, blue: @blue * light }
}

pub fn Color.css(self, light: F64 = 1.0, opacity: F64 = 1.0) -> Text {
  "rgba({channel(@red * light)},{channel(@green * light)},{channel(@blue * light)},{opacity})"
}

fn channel(level: F64) -> Int { level.to_int_clamped(0, 255) }

// The color of a value: hue for its direction, and brightness for its size.
import math { pi, tau }
import ./complex { Complex }

pub data Color { red: u8, green: u8, blue: u8 }

pub const undefined = Color { red: 128, green: 128, blue: 128 }
pub const black = Color { red: 0, green: 0, blue: 0 }
pub const white = Color { red: 255, green: 255, blue: 255 }
const darker_gray = Color { red: 127, green: 127, blue: 127 }

// Lays `other` over it, where `cover` goes from 0 for none to 1 for all.
pub fn Color.mix(self, other: Color, cover: F64) -> Color {
  claim if result == undefined { self == undefined }

  mixed = Color {
    red: mix_channel(@red, other.red, cover),
    green: mix_channel(@green, other.green, cover),
    blue: mix_channel(@blue, other.blue, cover),
  }

  // Half black and half white would pass for an undefined value.
  if mixed == undefined and self != undefined { darker_gray } else { mixed }
}

fn mix_channel(from: u8, to: u8, share: F64) -> u8 {
  u8((F64(from) + (F64(to) - F64(from)) * share).round().to_int_clamped(0, 255))
}

// Which contour bands to add. A band of size is one doubling, and `grid` adds one for each 30
// degrees of direction.
pub type Bands = size | grid | off

pub fn of_value(value: Complex?, bands: Bands) -> Color {
  claim (result == undefined) == (value is none)

  number = value else return undefined
  if number == complex.zero { return black }
  doublings = min(number.abs(), F64.max_value()).log2()
  turn = (number.arg() / tau).floor_mod(1)
  shade = match bands {
    :size => band_shade(doublings)
    :grid => band_shade(doublings) * band_shade(turn * 12)
    :off => 1.0
  }

  // The power lifts the middle of the range, to make up for what the bands take away.
  on_wheel(turn, (0.5 + (doublings / 5).atan() / pi).pow(0.85) * shade)
}

// Each band brightens toward its upper end, and then drops. The drop is a steep slope, which makes
// a smooth edge without looking at a neighboring pixel.
fn band_shade(level: F64) -> F64 {
  along = level - level.floor()
  0.84 + 0.16 * min(along / 0.95, (1 - along) / 0.05)
}

// Red is at a turn of 0, and yellow, green, cyan, blue and magenta follow. The lightness goes from
// 0 for black to 1 for white.
fn on_wheel(turn: F64, lightness: F64) -> Color {
  claim result != undefined

  // The brightest and the dimmest channel only meet at black and white, so no gray comes of them.
  level = (lightness * 255).round().to_int_clamped(0, 255)
  spread = min(level, 255 - level) * 7 / 8
  (high, low) = (u8(level + spread), u8(level - spread))

  // The third channel eases in and out, or the picture would have a crease at each pure color.
  sixths = turn * 6
  share = (1 - (sixths * pi).cos()) / 2
  middle = mix_channel(low, high, share)
  match sixths.to_int_clamped(0, 5) {
    0 => Color { red: high, green: middle, blue: low }
    1 => Color { red: middle, green: high, blue: low }
    2 => Color { red: low, green: high, blue: middle }
    3 => Color { red: low, green: middle, blue: high }
    4 => Color { red: middle, green: low, blue: high }
    else => Color { red: high, green: low, blue: middle }
  }
}

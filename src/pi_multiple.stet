// The simple multiples of pi, such as 3pi/8, that a residue or an integral may be written as.
import math { pi }

const tolerance = 0.000001
const largest_divisor = 12
const largest_multiple = 100

// This stands for factor * pi / divisor.
pub type Multiple { pub readonly factor: Int, pub readonly divisor: Int }
  claim @factor != 0 and 1 <= @divisor <= 12 and -100 * @divisor <= @factor <= 100 * @divisor
  // It's in lowest terms.
  claim every common in 2..=12 { @factor % common != 0 or @divisor % common != 0 }

// They are at least pi/132 apart, so no number is near two.
pub fn near(number: F64) -> Multiple? {
  claim if result is some(found) {
    (F64(found.factor) * pi / F64(found.divisor) - number).abs() <= 0.000001
  }

  for divisor in 1..=largest_divisor {
    most = largest_multiple * divisor
    factor = (number * F64(divisor) / pi).round().to_int(-most, most) else continue
    if factor == 0 or factor.gcd(divisor) != 1 { continue }
    multiple = Multiple { factor, divisor }
    if (multiple.value() - number).abs() <= tolerance { return multiple }
  }

  none
}

pub fn Multiple.value(self) -> F64 { F64(@factor) * pi / F64(@divisor) }

pub fn Multiple.real_text(self) -> Text { @times("pi") }

// The i goes before the divisor, since a formula can't have it after.
pub fn Multiple.imaginary_text(self) -> Text { @times("pi i") }

fn Multiple.times(self, unit: Str) -> Text {
  above = match @factor {
    1 => "{unit}"
    -1 => "-{unit}"
    else => "{@factor}{unit}"
  }

  if @divisor == 1 { above } else { "{above}/{@divisor}" }
}

// A constant's exact value, for as long as it's a ratio of small whole numbers. Floats alone can't
// tell 2^2 - 4, which is 0, from 1e20 + 1 - 1e20, which only comes out as 0.
import ./complex { Complex }
import ./formula { Operator }

const limit = 4e15  // A float holds every whole number up to twice this, so a sum is exact too.

// The real and imaginary parts of both are whole. It needn't be in lowest terms.
pub type Fraction { top: Complex, bottom: Complex }

// Returns none unless both parts are small whole numbers.
pub fn whole(z: Complex) -> Fraction? {
  if z != nearest_whole(z) { return none }
  Fraction { top: try if_small(z), bottom: complex.one }
}

// Reads a number such as 2.5e-3, which has no sign.
pub fn from_decimal(text: Str) -> Fraction? {
  lower = text.lower_ascii()
  (digits, exponent) = lower.cut('e')
  places = digits.cut('.').1?.size else 0
  scale = (try (exponent else "0").to_float()) - F64(places)
  unscaled = try real(try digits.replace(".", "").to_float())
  unscaled.times(try (try real(10)).power(Complex(scale, 0)))
}

// Returns none if the result is too large to hold, is undefined or may be no fraction.
pub fn operate(operator: Operator, left: Fraction, right: Fraction) -> Fraction? {
  match operator {
    :plus | :minus => Fraction {
      top: operator.apply(try product(left.top, right.bottom), try product(right.top, left.bottom)),
      bottom: try product(left.bottom, right.bottom),
    }
    :times => left.times(right)
    :over => left.times(try right.inverse())
    :power => left.power(try right.as_whole())
  }
}

// Returns none unless it's the square of a whole number.
pub fn Fraction.sqrt(self) -> Fraction? {
  square = try @as_whole()
  root = try whole(square.sqrt())
  if root.top * root.top == square { root } else { none }
}

pub fn Fraction.as_whole(self) -> Complex? {
  quotient = nearest_whole(@top / @bottom)
  if product(quotient, @bottom) == @top { quotient } else { none }
}

fn Fraction.times(self, other: Fraction) -> Fraction? {
  Fraction { top: try product(@top, other.top), bottom: try product(@bottom, other.bottom) }
}

fn Fraction.power(self, exponent: Complex) -> Fraction? {
  if exponent.im != 0 { return none }
  base = if exponent.re < 0 { try @inverse() } else { self }
  count = try i32.of(try exponent.re.abs().to_int())
  Fraction {
    top: try if_small(base.top.whole_power(count)),
    bottom: try if_small(base.bottom.whole_power(count)),
  }
}

fn Fraction.inverse(self) -> Fraction? {
  if @top == complex.zero { none } else { Fraction { top: @bottom, bottom: @top } }
}

fn real(number: F64) -> Fraction? { whole(Complex(number, 0)) }

fn nearest_whole(z: Complex) -> Complex { Complex(z.re.round(), z.im.round()) }

fn product(left: Complex, right: Complex) -> Complex? { if_small(left * right) }

fn if_small(z: Complex) -> Complex? {
  if z.abs() < limit { z } else { none }
}

expect from_decimal("1.250E+2")?.as_whole() == Complex(125, 0)
expect from_decimal("125e-1") is some(half) and half.as_whole() is none
expect from_decimal("1.0000000000000001") is none and from_decimal("1e-400") is none

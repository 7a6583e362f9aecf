// Complex numbers, and the elementary functions of them. Each many-valued function gives its
// principal value. A result that doesn't exist, or is too large for a float, isn't finite.
import math { pi }

pub data Complex { re: F64, im: F64 }

pub Complex is vector

pub const zero = Complex { re: 0, im: 0 }
pub const one = Complex { re: 1, im: 0 }
pub const i = Complex { re: 0, im: 1 }

pub fn Complex.new(re: F64, im: F64) -> Complex { Complex { re, im } }

pub fn Complex.polar(size: F64, angle: F64) -> Complex {
  Complex(size * angle.cos(), size * angle.sin())
}

pub fn Complex.is_finite(self) -> Bool { @re.is_finite() and @im.is_finite() }

pub fn Complex.abs(self) -> F64 {
  square = @re * @re + @im * @im

  // hypot is slower, and only needed where the square overflows or underflows.
  if 1e-290 < square < 1e290 { square.sqrt() } else { @re.hypot(@im) }
}

// The angle, above -pi and up to pi. A negative zero counts as zero, or else `-1`, which is 1
// negated, would lie below the cut and have -i as its square root.
pub fn Complex.arg(self) -> F64 {
  (if @im == 0 { 0.0 } else { @im }).atan2(@re)
}

pub fn Complex.conj(self) -> Complex { Complex(@re, -@im) }

pub fn Complex.times(self, other: Complex) -> Complex {
  Complex(@re * other.re - @im * other.im, @re * other.im + @im * other.re)
}

// Smith's method, which doesn't square the divisor, so huge and tiny ones work.
pub fn Complex.over(self, other: Complex) -> Complex {
  if other.re.abs() >= other.im.abs() {
    ratio = other.im / other.re
    Complex(@re + @im * ratio, @im - @re * ratio) / (other.re + other.im * ratio)
  } else {
    ratio = other.re / other.im
    Complex(@re * ratio + @im, @im * ratio - @re) / (other.re * ratio + other.im)
  }
}

pub fn Complex.whole_power(self, exponent: i32) -> Complex {
  var product = one, square = if exponent < 0 { one / self } else { self }
  var left = Int(exponent).abs()
  while left > 0 {
    if left % 2 == 1 { product = product * square }
    square = square * square
    left /= 2
  }

  product
}

pub fn Complex.power(self, exponent: Complex) -> Complex {
  if exponent == zero { return one }
  if self == zero and exponent.re > 0 { return zero }
  if self == zero { return Complex(F64.nan(), F64.nan()) }
  (exponent * @ln()).exp()
}

pub fn Complex.exp(self) -> Complex { Complex.polar(@re.exp(), @im) }

pub fn Complex.ln(self) -> Complex { Complex(@abs().ln(), @arg()) }

pub fn Complex.sqrt(self) -> Complex {
  if self == zero { return zero }
  larger = (@abs() / 2 + @re.abs() / 2).sqrt()
  smaller = @im.abs() / (2 * larger)
  root = if @re >= 0 { Complex(larger, smaller) } else { Complex(smaller, larger) }
  if @im < 0 { root.conj() } else { root }
}

pub fn Complex.sin(self) -> Complex { Complex(@re.sin() * @im.cosh(), @re.cos() * @im.sinh()) }

pub fn Complex.cos(self) -> Complex { Complex(@re.cos() * @im.cosh(), -@re.sin() * @im.sinh()) }

pub fn Complex.tan(self) -> Complex {
  // This far from the real axis it's i or -i to the last digit, and sinh is about to overflow.
  if @im.abs() > 300 { return Complex(0, @im.sign()) }
  (cos, sinh) = (@re.cos(), @im.sinh())
  Complex(@re.sin() * cos, sinh * @im.cosh()) / (cos * cos + sinh * sinh)
}

pub fn Complex.sinh(self) -> Complex { -i * (i * self).sin() }

pub fn Complex.cosh(self) -> Complex { (i * self).cos() }

pub fn Complex.tanh(self) -> Complex { -i * (i * self).tan() }

// This and acos follow Kahan. The textbook's logarithms lose every digit near a zero.
pub fn Complex.asin(self) -> Complex {
  (below, above) = ((one - self).sqrt(), (one + self).sqrt())
  Complex(@re.atan2((below * above).re), (below.conj() * above).im.asinh())
}

pub fn Complex.acos(self) -> Complex {
  (below, above) = ((one - self).sqrt(), (one + self).sqrt())
  Complex(2 * below.re.atan2(above.re), (above.conj() * below).im.asinh())
}

pub fn Complex.atan(self) -> Complex {
  decreases if @im < 0 { 1 } else { 0 }

  if @im < 0 { return -(-self).atan() }
  angle = Complex((1 - @im) * (1 + @im) - @re * @re, 2 * @re).arg()
  Complex(angle / 2, (4 * @im / (@re * @re + (1 - @im) * (1 - @im))).log1p() / 4)
}

// Lanczos's coefficients for g = 7.
const lanczos: [F64; 9] = [
  0.99999999999980993,
  676.5203681218851,
  -1259.1392167224028,
  771.32342877765313,
  -176.61502916214059,
  12.507343278686905,
  -0.13857109526572012,
  9.9843695780195716e-6,
  1.5056327351493116e-7,
]

pub fn Complex.gamma(self) -> Complex {
  if @re >= 0.5 { return gamma_on_the_right(self) }

  // Taking out the nearest whole number makes the sine exactly zero at each pole.
  whole = @re.round()
  sign = if whole.floor_mod(2) == 0 { 1.0 } else { -1.0 }
  sine = (Complex(@re - whole, @im) * pi).sin() * sign
  Complex(pi, 0) / (sine * gamma_on_the_right(one - self))
}

fn gamma_on_the_right(z: Complex) -> Complex {
  var series = Complex(lanczos[0], 0)
  for k in 1..9 {
    series += Complex(lanczos[k], 0) / Complex(z.re + F64(k - 1), z.im)
  }

  shifted = Complex(z.re + 6.5, z.im)
  (Complex(z.re - 0.5, z.im) * shifted.ln() - shifted).exp() * series * (2 * pi).sqrt()
}

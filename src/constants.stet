// A part of a formula that has no z, and the rules for how exact it is. Its value is worked out as
// the formula is read, along with what floats may have cost it.
import ./complex { Complex }
import ./cuts { Cut }
import ./estimate { Estimate }
import ./formula { Function, Operator }
import ./fraction { Fraction }

// asin and acos are taken to be exact at ±1, so a constant that has lost most of its digits would
// gain a false certainty there. It's only moved to the end of a cut from this near, and only counts
// as exact there if it has this little rounding.
const farthest_from_end = 1e-12
const most_error_at_end = 1e-9

const last_digit = 16 * F64.epsilon()  // What a whole exponent may have lost, as a share of it.
const largest_stray_part = 1e-9        // As a share of the value, or of 1 if that's larger.

// `exact` is its true value, if that's known. An undefined constant's value isn't finite.
pub type Constant { pub readonly estimate: Estimate, pub readonly exact: Fraction? }

pub fn of(value: Complex) -> Constant {
  Constant { estimate: Estimate { value, error: 0 }, exact: fraction.whole(value) }
}

// Reads a number such as 2.5e-3, which has no sign. Returns none if it's no number or is too large.
pub fn from_decimal(text: Str) -> Constant? {
  value = Complex(try text.to_float(), 0)
  Constant { estimate: Estimate { value, error: 0 }, exact: fraction.from_decimal(text) }
}

fn undefined() -> Constant { of(Complex(F64.nan(), F64.nan())) }

pub fn operate(operator: Operator, left: Constant, right: Constant) -> Constant {
  if not (left.is_defined() and right.is_defined()) { return undefined() }
  exact = if (left.exact, right.exact) is (some(first), some(second)) {
    fraction.operate(operator, first, second)
  } else {
    none
  }

  step = if operator == :power {
    power(left.snapped_to(cuts.of_power), right)
  } else {
    estimate.operate(operator, left.as_operand(), right.as_operand()).rounded()
  }

  from_step(step, exact)
}

pub fn apply(function: Function, argument: Constant) -> Constant {
  if not argument.is_defined() { return undefined() }
  snapped = if cuts.of(function) is some(cut) { argument.snapped_to(cut) } else { argument }
  var step = estimate.apply(function, snapped.as_operand()).rounded()

  // The slope is infinite at a branch point, so it can't give the error.
  known = snapped.as_known()
  if function == :sqrt and known.value == complex.zero { step.error = known.error.sqrt() }
  if function is :asin | :acos and counts_as_end(known) { step.error = 0 }

  from_step(step, if function == :sqrt { argument.exact?.sqrt() } else { none })
}

fn power(base: Constant, exponent: Constant) -> Estimate {
  if exponent.as_whole_exponent() is some(whole) {
    return estimate.raise(base.as_operand(), whole).rounded()
  }

  var step = estimate.operate(:power, base.as_operand(), exponent.as_operand()).rounded()

  // This is a branch point too.
  if base.estimate.value == complex.zero {
    step.error = estimate.largest_power(base.as_known(), exponent.as_known())
  }

  step
}

fn from_step(step: Estimate, exact: Fraction?) -> Constant {
  if step.value.is_finite() { Constant { estimate: step, exact } } else { undefined() }
}

fn Constant.is_defined(self) -> Bool { @estimate.value.is_finite() }

// What a step starts from, just as it would if the formula had a z in it.
fn Constant.as_operand(self) -> Estimate { @estimate.rounded() }

// The same, but with no error if it's known to be just that whole number.
fn Constant.as_known(self) -> Estimate {
  is_exact = @exact?.as_whole() == @estimate.value
  if is_exact { Estimate { ..@estimate, error: 0 } } else { @as_operand() }
}

// An exponent that only came out whole by losing digits isn't one.
pub fn Constant.as_whole_exponent(self) -> i32? {
  Estimate { value, error } = @as_known()
  if value.im != 0 or value.re != value.re.round() { return none }
  if not (error <= last_digit * value.abs()) { return none }
  i32.of(try value.re.to_int())
}

// Whoever types acos(e^(i pi)) means just that point. But one that only came out at ±1 by losing
// digits could be anywhere.
fn counts_as_end(found: Estimate) -> Bool {
  (found.value == complex.one or found.value == -complex.one) and found.error <= most_error_at_end
}

// Rounding leaves e^(-i pi) a hair below the negative axis, and that mustn't choose its logarithm.
// So a constant that's within its own rounding of the cut counts as on it. It keeps its error.
pub fn Constant.snapped_to(self, cut: Cut) -> Constant {
  Estimate { value, error } = @estimate

  // What's nothing but rounding could be anywhere, so it's no more on the cut than off it.
  if not (error < value.abs()) { return self }

  snapped = match cut {
    :below_zero => if value.re < 0 { snap_to_real_axis(value, error) } else { value }
    :beyond_one => snap_beyond_one(value, error)
    :beyond_i => complex.i * snap_beyond_one(-complex.i * value, error)
  }

  Constant { ..self, estimate: Estimate { value: snapped, error } }
}

fn snap_beyond_one(z: Complex, error: F64) -> Complex {
  end = Complex(z.re.sign(), 0)
  if (z - end).abs() <= min(error, farthest_from_end) { return end }
  if z.re.abs() > 1 { snap_to_real_axis(z, error) } else { z }
}

fn snap_to_real_axis(z: Complex, error: F64) -> Complex { Complex(z.re, or_zero(z.im, error)) }

// Takes a real or imaginary part that's within its rounding of 0 as 0. But a value that has lost
// its digits, such as tan(pi/2), is no more 0 than anything else.
pub fn Constant.without_stray_parts(self) -> Estimate {
  Estimate { value, error } = @estimate
  slack = min(error, largest_stray_part * max(value.abs(), 1))
  Estimate { value: Complex(or_zero(value.re, slack), or_zero(value.im, slack)), error }
}

fn or_zero(number: F64, slack: F64) -> F64 {
  if number.abs() <= slack { 0 } else { number }
}

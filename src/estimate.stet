// A formula's value, with a measure of how wrong it may be. Near 1, z^3 - 3z^2 + 3z - 1 is nothing
// but rounding, and without this its random hues would pass for jumps, zeros and poles.
//
// `operate`, `raise` and `apply` are the only rules for how an error passes through one step of a
// formula. `of` chains them at a single point. Two other modules chain them at several points at
// once, since they compare the values after every step:
// - features.stet does it along a piece of a path, to see if anything could hide between them.
// - sides.stet does it across a cut, to see if a jump is still there.
import math { pi }
import ./complex { Complex }
import ./formula { Formula, Function, Operator }

// The error is a first-order estimate and not a strict bound. It may be infinite or NaN.
pub data Estimate { value: Complex, error: F64 }

// Counts both the rounding of each step and the effect of moving z by up to `blur`. Like
// `Formula.value_at`, it returns none if any step is undefined.
pub fn of(function: Formula, z: Complex, blur: F64) -> Estimate? {
  step = match function {
    :z => Estimate { value: z, error: blur }
    :constant(constant) => constant.estimate
    :binary(operator, left, right) =>
      operate(operator, try of(left, z, blur), try of(right, z, blur))
    :whole_power(base, exponent) => raise(try of(base, z, blur), exponent)
    :call(called, argument) => apply(called, try of(argument, z, blur))
  }

  if not step.value.is_finite() { return none }
  step.rounded()
}

// Adds what the step that made this value may itself have lost.
pub fn Estimate.rounded(self) -> Estimate {
  rounding = 2 * F64.epsilon() * @value.abs() + F64.smallest_normal()
  Estimate { value: @value, error: @error + rounding }
}

pub fn operate(operator: Operator, left: Estimate, right: Estimate) -> Estimate {
  value = operator.apply(left.value, right.value)
  error = match operator {
    :plus | :minus => left.error + right.error
    :times => left.value.abs() * right.error + (right.value.abs() + right.error) * left.error
    // It's infinite if the divisor may be zero.
    :over => (left.error + value.abs() * right.error) / max(right.value.abs() - right.error, 0)
    :power => {
      from_base = right.value.abs() * (left.error / left.value.abs())
      share = from_base + left.value.ln().abs() * right.error
      is_wild = left.is_lost() or (share > 1 and right.is_lost())
      max(value.abs() * share, if is_wild { largest_power(left, right) } else { 0 })
    }
  }

  Estimate { value, error }
}

// The largest that a power can be, wherever its base and its exponent are within their errors.
pub fn largest_power(base: Estimate, exponent: Estimate) -> F64 {
  size = base.value.abs()
  (low, high) = (max(size - base.error, 0).ln(), (size + base.error).ln())
  (least, most) = (exponent.value.re - exponent.error, exponent.value.re + exponent.error)
  from_size = max(max(low * least, low * most), max(high * least, high * most))
  (from_size + pi * (exponent.value.im.abs() + exponent.error)).exp()
}

// Whether it's nothing but error. A function may be flat at such a value, and steep at the true
// one.
fn Estimate.is_lost(self) -> Bool { @error > @value.abs() }

pub fn raise(base: Estimate, exponent: i32) -> Estimate {
  size = base.value.abs()
  worst = if exponent < 0 { max(size - base.error, 0) } else { size + base.error }
  error = worst.powi(exponent) * (F64(exponent).abs() * base.error / worst)
  Estimate { value: base.value.whole_power(exponent), error }
}

pub fn apply(function: Function, argument: Estimate) -> Estimate {
  value = function.apply(argument.value)
  if argument.error > 1 and argument.is_lost() and can_outrun_slope(function) {
    return Estimate { value, error: F64.infinity() }
  }

  Estimate { value, error: slope(function, argument.value, value) * argument.error }
}

// Whether a long move can change the function by far more than its slope at the start would.
table can_outrun_slope(function: Function) -> Bool {
  :exp or :sin or :cos or :sinh or :cosh => true
  :tan or :tanh or :atan or :gamma       => true
  :log or :sqrt or :asin or :acos        => false
  :conj or :re or :im or :abs or :arg    => false
}

// The size of the function's derivative at z, where its value is `value`, or something larger.
fn slope(function: Function, z: Complex, value: Complex) -> F64 {
  match function {
    :exp => value.abs()
    :log | :arg => 1 / z.abs()
    :sqrt => 0.5 / value.abs()
    :sin | :cos | :sinh | :cosh => value.abs().hypot(1)
    :tan => (complex.one + value * value).abs()
    :tanh => (complex.one - value * value).abs()
    :asin | :acos => 1 / ((complex.one - z).abs().sqrt() * (complex.one + z).abs().sqrt())
    :atan => 1 / (complex.i - z).abs() / (complex.i + z).abs()
    :gamma => {
      nearest_pole = Complex(min(z.re.round(), 0), 0)
      value.abs() * (8 + (1 + z.abs()).ln() + 1 / (z - nearest_pole).abs())
    }
    :conj | :re | :im | :abs => 1
  }
}

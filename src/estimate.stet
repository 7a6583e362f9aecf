// A formula's value, with a measure of how wrong it may be. Near 1, z^3 - 3z^2 + 3z - 1 is nothing
// but rounding, and without this its random hues would pass for jumps, zeros and poles.
import ./complex { Complex }
import ./formula { Formula, Function, Operator }

// The error is a first-order estimate and not a strict bound. It may be infinite or NaN.
pub data Estimate { value: Complex, error: F64 }

// Counts both the rounding of each step and the effect of moving z by up to `blur`. Like
// `Formula.value_at`, it returns none if any step is undefined.
pub fn of(function: Formula, z: Complex, blur: F64) -> Estimate? {
  step = match function {
    :z => Estimate { value: z, error: blur }
    :constant(value, error) => Estimate { value, error }
    :binary(operator, left, right) =>
      operate(operator, try of(left, z, blur), try of(right, z, blur))
    :whole_power(base, exponent) => raise(try of(base, z, blur), exponent)
    :call(called, argument) => apply(called, try of(argument, z, blur))
  }

  if not step.value.is_finite() { return none }
  step.rounded()
}

// Adds what the step that made this value may itself have lost.
pub fn Estimate.rounded(self) -> Estimate {
  rounding = 2 * F64.epsilon() * @value.abs() + F64.smallest_normal()
  Estimate { value: @value, error: @error + rounding }
}

pub fn operate(operator: Operator, left: Estimate, right: Estimate) -> Estimate {
  value = operator.apply(left.value, right.value)
  error = match operator {
    :plus | :minus => left.error + right.error
    :times => left.value.abs() * right.error + (right.value.abs() + right.error) * left.error
    // It's infinite if the divisor may be zero.
    :over => (left.error + value.abs() * right.error) / max(right.value.abs() - right.error, 0)
    :power => {
      from_base = right.value.abs() * (left.error / left.value.abs())
      value.abs() * (from_base + left.value.ln().abs() * right.error)
    }
  }

  Estimate { value, error }
}

pub fn raise(base: Estimate, exponent: i32) -> Estimate {
  size = base.value.abs()
  worst = if exponent < 0 { max(size - base.error, 0) } else { size + base.error }
  error = worst.powi(exponent) * (F64(exponent).abs() * base.error / worst)
  Estimate { value: base.value.whole_power(exponent), error }
}

pub fn apply(function: Function, argument: Estimate) -> Estimate {
  value = function.apply(argument.value)
  Estimate { value, error: slope(function, argument.value, value) * argument.error }
}

// The size of the function's derivative at z, where its value is `value`, or something larger.
fn slope(function: Function, z: Complex, value: Complex) -> F64 {
  match function {
    :exp => value.abs()
    :log | :arg => 1 / z.abs()
    :sqrt => 0.5 / value.abs()
    :sin | :cos | :sinh | :cosh => value.abs().hypot(1)
    :tan => (complex.one + value * value).abs()
    :tanh => (complex.one - value * value).abs()
    :asin | :acos => 1 / ((complex.one - z).abs().sqrt() * (complex.one + z).abs().sqrt())
    :atan => 1 / (complex.i - z).abs() / (complex.i + z).abs()
    :gamma => {
      nearest_pole = Complex(min(z.re.round(), 0), 0)
      value.abs() * (8 + (1 + z.abs()).ln() + 1 / (z - nearest_pole).abs())
    }
    :conj | :re | :im | :abs => 1
  }
}

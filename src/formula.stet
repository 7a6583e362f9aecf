// A function of z, as a tree, and its value at a point.
import ./complex { Complex }
import ./cuts { Cut }
import ./estimate { Estimate }
import ./fraction { Fraction }

pub type Operator = plus | minus | times | over | power

pub type Function =
  | exp
  | log
  | sqrt
  | sin
  | cos
  | tan
  | sinh
  | cosh
  | tanh
  | asin
  | acos
  | atan
  | gamma
  | conj
  | re
  | im
  | abs
  | arg

pub type Formula =
  | z
  | constant(Complex, error: F64, exact: Fraction?)  // The error is what floats may have cost it.
  | binary(Operator, Formula, Formula)
  | whole_power(Formula, i32)
  | call(Function, Formula)

pub fn number(value: Complex) -> Formula { :constant(value, 0, fraction.whole(value)) }

// Joins two formulas, and works out the result now if neither depends on z.
pub fn combine(operator: Operator, take left: Formula, take right: Formula) -> Formula {
  is_constant = left is :constant(_, _, _) and right is :constant(_, _, _)
  exact = if (left.exact(), right.exact()) is (some(first), some(second)) {
    fraction.operate(operator, first, second)
  } else {
    none
  }

  if operator == :power { left.snap_to(:below_zero) }
  joined: Formula = if operator == :power and right.whole_number() is some(exponent) {
    :whole_power(left, exponent)
  } else {
    :binary(operator, left, right)
  }

  if is_constant { joined.as_constant(exact) } else { joined }
}

// Applies a function, and works out the result now if its argument doesn't depend on z.
pub fn call(function: Function, take argument: Formula) -> Formula {
  is_constant = argument is :constant(_, _, _)
  exact = if function == :sqrt { argument.exact()?.sqrt() } else { none }
  if cut_of(function) is some(cut) { argument.snap_to(cut) }
  applied: Formula = :call(function, argument)
  if is_constant { applied.as_constant(exact) } else { applied }
}

pub table cut_of(function: Function) -> Cut? {
  :log or :sqrt or :arg                 => :below_zero
  :asin or :acos                        => :beyond_one
  :atan                                 => :beyond_i
  :exp or :sin or :cos or :tan          => none
  :sinh or :cosh or :tanh               => none
  :gamma or :conj or :re or :im or :abs => none
}

// A constant that's within its own rounding of the cut counts as on it. It keeps its error.
fn Formula.snap_to(edit self, cut: Cut) {
  if self is :constant(value, error, exact) {
    self = :constant(cut.snap(value, error), error, exact)
  }
}

fn Formula.as_constant(self, exact: Fraction?) -> Formula {
  found = estimate.of(self, complex.zero, 0) else return number(Complex(F64.nan(), F64.nan()))
  :constant(found.value, @error_on_branch_point() else found.error, exact)
}

fn Formula.exact(self) -> Fraction? {
  if self is :constant(_, _, exact) { exact } else { none }
}

// A constant's value, with no error if it's known to be just that whole number.
fn Formula.as_estimate(self) -> Estimate? {
  :constant(value, error, exact) = self else return none
  if exact?.as_whole() == value {
    Estimate { value, error: 0 }
  } else {
    Estimate { value, error }.rounded()
  }
}

// The slope is infinite there, so it can't give the error. Returns none anywhere else.
fn Formula.error_on_branch_point(self) -> F64? {
  match self {
    :call(:sqrt, base) if base.as_estimate() is some(found) and found.value == complex.zero =>
      found.error.sqrt()
    :binary(:power, base, exponent)
      if base.as_estimate() is some(found) and found.value == complex.zero =>
        estimate.largest_power(found, try exponent.as_estimate())
    // Whoever types acos(e^(i pi)) means just that point.
    :call(:asin | :acos, argument)
      if argument.as_estimate() is some(found) and cuts.counts_as_end(found.value, found.error) =>
        0.0
    else => none
  }
}

// An exponent that only came out whole by losing digits isn't one.
fn Formula.whole_number(self) -> i32? {
  Estimate { value, error } = try @as_estimate()
  if value.im != 0 or value.re != value.re.round() { return none }
  if not (error <= 16 * F64.epsilon() * value.abs()) { return none }
  i32.of(try value.re.to_int())
}

// Whether it's free of the functions that can turn the hue backward around a zero, or not at all.
pub fn Formula.is_analytic(self) -> Bool {
  match self {
    :z | :constant(_, _, _) => true
    :binary(_, left, right) => left.is_analytic() and right.is_analytic()
    :whole_power(base, _) => base.is_analytic()
    :call(:conj | :re | :im | :abs | :arg, _) => false
    :call(_, argument) => argument.is_analytic()
  }
}

// Returns none if any step is undefined or overflows, even if later steps would hide that, as they
// would in exp(-1/z) at 0.
pub fn Formula.value_at(self, z: Complex) -> Complex? {
  value = match self {
    :z => z
    :constant(constant, _, _) => constant
    :binary(operator, left, right) => operator.apply(try left.value_at(z), try right.value_at(z))
    :whole_power(base, exponent) => (try base.value_at(z)).whole_power(exponent)
    :call(function, argument) => function.apply(try argument.value_at(z))
  }

  if value.is_finite() { value } else { none }
}

pub fn Operator.apply(self, left: Complex, right: Complex) -> Complex {
  match self {
    :plus => left + right
    :minus => left - right
    :times => left * right
    :over => left / right
    :power => left.power(right)
  }
}

pub fn Function.apply(self, z: Complex) -> Complex {
  match self {
    :exp => z.exp()
    :log => z.ln()
    :sqrt => z.sqrt()
    :sin => z.sin()
    :cos => z.cos()
    :tan => z.tan()
    :sinh => z.sinh()
    :cosh => z.cosh()
    :tanh => z.tanh()
    :asin => z.asin()
    :acos => z.acos()
    :atan => z.atan()
    :gamma => z.gamma()
    :conj => z.conj()
    :re => Complex(z.re, 0)
    :im => Complex(z.im, 0)
    :abs => Complex(z.abs(), 0)
    :arg => Complex(if z == complex.zero { F64.nan() } else { z.arg() }, 0)
  }
}

// A function of z, as a tree, and its value at a point.
import ./complex { Complex }
import ./cuts { Cut }
import ./estimate

pub type Operator = plus | minus | times | over | power

pub type Function =
  | exp
  | log
  | sqrt
  | sin
  | cos
  | tan
  | sinh
  | cosh
  | tanh
  | asin
  | acos
  | atan
  | gamma
  | conj
  | re
  | im
  | abs
  | arg

pub type Formula =
  | z
  | constant(Complex, error: F64)  // The error is what working it out may have cost.
  | binary(Operator, Formula, Formula)
  | whole_power(Formula, i32)
  | call(Function, Formula)

pub fn number(value: Complex) -> Formula { :constant(value, 0) }

// Joins two formulas, and works out the result now if neither depends on z.
pub fn combine(operator: Operator, take left: Formula, take right: Formula) -> Formula {
  is_constant = left is :constant(_, _) and right is :constant(_, _)
  if operator == :power { left.snap_to(:below_zero) }
  joined: Formula = if operator == :power and right.whole_number() is some(exponent) {
    :whole_power(left, exponent)
  } else {
    :binary(operator, left, right)
  }

  if is_constant { joined.as_constant() } else { joined }
}

// Applies a function, and works out the result now if its argument doesn't depend on z.
pub fn call(function: Function, take argument: Formula) -> Formula {
  is_constant = argument is :constant(_, _)
  if cut_of(function) is some(cut) { argument.snap_to(cut) }
  applied: Formula = :call(function, argument)
  if is_constant { applied.as_constant() } else { applied }
}

pub table cut_of(function: Function) -> Cut? {
  :log or :sqrt or :arg                 => :below_zero
  :asin or :acos                        => :beyond_one
  :atan                                 => :beyond_i
  :exp or :sin or :cos or :tan          => none
  :sinh or :cosh or :tanh               => none
  :gamma or :conj or :re or :im or :abs => none
}

// A constant that's within its own rounding of the cut counts as on it. It keeps its error.
fn Formula.snap_to(edit self, cut: Cut) {
  if self is :constant(value, error) { self = :constant(cut.snap(value, error), error) }
}

fn Formula.as_constant(self) -> Formula {
  found = estimate.of(self, complex.zero, 0) else return number(Complex(F64.nan(), F64.nan()))
  :constant(found.value, if @is_on_branch_point() { 0 } else { found.error })
}

// The slope is infinite there, but whoever types acos(-1) means just that point.
fn Formula.is_on_branch_point(self) -> Bool {
  match self {
    :call(:sqrt, :constant(value, _)) | :binary(:power, :constant(value, _), _) =>
      value == complex.zero
    :call(:asin | :acos, :constant(value, _)) => value == complex.one or value == -complex.one
    else => false
  }
}

fn Formula.whole_number(self) -> i32? {
  :constant(value, _) = self else return none
  if value.im != 0 or value.re != value.re.round() { return none }
  i32.of(try value.re.to_int())
}

// Whether it's free of the functions that can turn the hue backward around a zero, or not at all.
pub fn Formula.is_analytic(self) -> Bool {
  match self {
    :z | :constant(_, _) => true
    :binary(_, left, right) => left.is_analytic() and right.is_analytic()
    :whole_power(base, _) => base.is_analytic()
    :call(:conj | :re | :im | :abs | :arg, _) => false
    :call(_, argument) => argument.is_analytic()
  }
}

// Returns none if any step is undefined or overflows, even if later steps would hide that, as they
// would in exp(-1/z) at 0.
pub fn Formula.value_at(self, z: Complex) -> Complex? {
  value = match self {
    :z => z
    :constant(constant, _) => constant
    :binary(operator, left, right) => operator.apply(try left.value_at(z), try right.value_at(z))
    :whole_power(base, exponent) => (try base.value_at(z)).whole_power(exponent)
    :call(function, argument) => function.apply(try argument.value_at(z))
  }

  if value.is_finite() { value } else { none }
}

pub fn Operator.apply(self, left: Complex, right: Complex) -> Complex {
  match self {
    :plus => left + right
    :minus => left - right
    :times => left * right
    :over => left / right
    :power => left.power(right)
  }
}

pub fn Function.apply(self, z: Complex) -> Complex {
  match self {
    :exp => z.exp()
    :log => z.ln()
    :sqrt => z.sqrt()
    :sin => z.sin()
    :cos => z.cos()
    :tan => z.tan()
    :sinh => z.sinh()
    :cosh => z.cosh()
    :tanh => z.tanh()
    :asin => z.asin()
    :acos => z.acos()
    :atan => z.atan()
    :gamma => z.gamma()
    :conj => z.conj()
    :re => Complex(z.re, 0)
    :im => Complex(z.im, 0)
    :abs => Complex(z.abs(), 0)
    :arg => Complex(if z == complex.zero { F64.nan() } else { z.arg() }, 0)
  }
}

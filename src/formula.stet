// A function of z, as a tree, and its value at a point.
import ./complex { Complex }
import ./constants { Constant }
import ./cuts

pub type Operator = plus | minus | times | over | power

pub type Function =
  | exp
  | log
  | sqrt
  | sin
  | cos
  | tan
  | sinh
  | cosh
  | tanh
  | asin
  | acos
  | atan
  | gamma
  | conj
  | re
  | im
  | abs
  | arg

pub type Formula =
  | z
  | constant(Constant)
  | binary(Operator, Formula, Formula)
  | whole_power(Formula, i32)
  | call(Function, Formula)

pub fn number(value: Complex) -> Formula { :constant(constants.of(value)) }

// Joins two formulas, and works out the result now if neither depends on z.
pub fn combine(operator: Operator, take left: Formula, take right: Formula) -> Formula {
  if left is :constant(first) and right is :constant(second) {
    return :constant(constants.operate(operator, first, second))
  }

  if operator == :power {
    if left is :constant(base) { left = :constant(base.snapped_to(cuts.of_power)) }
    if right is :constant(exponent) and exponent.as_whole_exponent() is some(whole) {
      return :whole_power(left, whole)
    }
  }

  :binary(operator, left, right)
}

// Applies a function, and works out the result now if its argument doesn't depend on z.
pub fn call(function: Function, take argument: Formula) -> Formula {
  if argument is :constant(constant) { return :constant(constants.apply(function, constant)) }
  :call(function, argument)
}

// Visits the whole formula, and then each of its parts in the same way, from left to right.
pub fn Formula.each_part(self, visit: fn(Formula)) {
  visit(self)
  match self {
    :z | :constant(_) => {}
    :binary(_, left, right) => {
      left.each_part(visit)
      right.each_part(visit)
    }
    :whole_power(inner, _) | :call(_, inner) => inner.each_part(visit)
  }
}

// Whether it's free of the functions that can turn the hue backward around a zero, or not at all.
pub fn Formula.is_analytic(self) -> Bool {
  match self {
    :z | :constant(_) => true
    :binary(_, left, right) => left.is_analytic() and right.is_analytic()
    :whole_power(base, _) => base.is_analytic()
    :call(:conj | :re | :im | :abs | :arg, _) => false
    :call(_, argument) => argument.is_analytic()
  }
}

// Returns none if any step is undefined or overflows, even if later steps would hide that, as they
// would in exp(-1/z) at 0.
pub fn Formula.value_at(self, z: Complex) -> Complex? {
  value = match self {
    :z => z
    :constant(constant) => constant.estimate.value
    :binary(operator, left, right) => operator.apply(try left.value_at(z), try right.value_at(z))
    :whole_power(base, exponent) => (try base.value_at(z)).whole_power(exponent)
    :call(function, argument) => function.apply(try argument.value_at(z))
  }

  if value.is_finite() { value } else { none }
}

pub fn Operator.apply(self, left: Complex, right: Complex) -> Complex {
  match self {
    :plus => left + right
    :minus => left - right
    :times => left * right
    :over => left / right
    :power => left.power(right)
  }
}

pub fn Function.apply(self, z: Complex) -> Complex {
  match self {
    :exp => z.exp()
    :log => z.ln()
    :sqrt => z.sqrt()
    :sin => z.sin()
    :cos => z.cos()
    :tan => z.tan()
    :sinh => z.sinh()
    :cosh => z.cosh()
    :tanh => z.tanh()
    :asin => z.asin()
    :acos => z.acos()
    :atan => z.atan()
    :gamma => z.gamma()
    :conj => z.conj()
    :re => Complex(z.re, 0)
    :im => Complex(z.im, 0)
    :abs => Complex(z.abs(), 0)
    :arg => Complex(if z == complex.zero { F64.nan() } else { z.arg() }, 0)
  }
}

// A zero and a pole in one box cancel, and the walk around it counts nothing. But the formula shows
// where poles and cuts can come from: a divisor that vanishes, say, or a logarithm of zero. These
// parts are its hazards, and a box is worth a closer look if the hue of any of them winds.
import ./complex { Complex }
import ./formula { Formula, Function }

// Returns formulas whose zeros take in every pole and branch point of this one.
pub fn of(function: Formula) -> List<Formula> {
  var hazards = List<Formula>()
  collect(function, edit hazards)
  hazards.retain(hazard => hazard is not :constant(_))
  hazards
}

fn collect(function: Formula, edit hazards: List<Formula>) {
  match function {
    :z | :constant(_) => {}
    :binary(operator, left, right) => {
      if operator == :over { _ = hazards.push_unique(right) }
      if operator == :power { _ = hazards.push_unique(left) }
      collect(left, edit hazards)
      collect(right, edit hazards)
    }
    :whole_power(base, exponent) => {
      if exponent < 0 { _ = hazards.push_unique(base) }
      collect(base, edit hazards)
    }
    :call(called, argument) => {
      if of_call(called, argument) is some(hazard) { _ = hazards.push_unique(hazard) }
      collect(argument, edit hazards)
    }
  }
}

fn of_call(function: Function, argument: Formula) -> Formula? {
  one: Formula = :constant(complex.one)
  match function {
    :log | :sqrt | :arg => argument
    :abs | :conj => argument  // These can make a zero that doesn't wind, as in z conj(z).
    :tan => formula.call(:cos, argument)
    :tanh => formula.call(:cosh, argument)
    :asin | :acos => formula.combine(:minus, one, :whole_power(argument, 2))
    :atan => formula.combine(:plus, one, :whole_power(argument, 2))
    :gamma => formula.combine(:over, one, formula.call(:gamma, argument))
    :exp | :sin | :cos | :sinh | :cosh | :re | :im => none
  }
}

// A zero and a pole in one box cancel, and the walk around it counts nothing. But the formula shows
// where poles and cuts can come from: a divisor that vanishes, say, or a logarithm of zero. These
// parts are its hazards, and a box is worth a closer look if any of them vanishes there.
import ./complex { Complex }
import ./estimate
import ./formula { Formula, Function }
import ./plane { Rect }
import ./winding

const most_parts = 32  // How many parts of a box are followed at once, on the way down to a zero.

// Returns formulas whose zeros take in every pole and branch point of this one.
pub fn of(function: Formula) -> List<Formula> {
  var hazards = List<Formula>()
  function.each_part(part => {
    if of_part(part) is some(hazard) and hazard is not :constant(_) {
      _ = hazards.push_unique(hazard)
    }
  })

  hazards
}

fn of_part(part: Formula) -> Formula? {
  match part {
    :binary(:over, _, divisor) => divisor
    :binary(:power, base, _) => base
    :whole_power(base, exponent) if exponent < 0 => base
    :call(called, argument) => of_call(called, argument)
    else => none
  }
}

fn of_call(function: Function, argument: Formula) -> Formula? {
  one = formula.number(complex.one)
  match function {
    :log | :sqrt | :arg => argument
    :abs | :conj => argument  // These can make a zero that doesn't wind, as in z conj(z).
    :tan => formula.call(:cos, argument)
    :tanh => formula.call(:cosh, argument)
    :asin | :acos => formula.combine(:minus, one, :whole_power(argument, 2))
    :atan => formula.combine(:plus, one, :whole_power(argument, 2))
    :gamma => formula.combine(:over, one, formula.call(:gamma, argument))
    :exp | :sin | :cos | :sinh | :cosh | :re | :im => none
  }
}

// Fails with a Doubt if the walk around the box can't see the hazard's hue.
pub fn vanishes_in(hazard: Formula, box: Rect) -> Bool {
  // A hazard may jump where the function doesn't, as sqrt(z) does in sin(sqrt(z))/sqrt(z).
  turns = winding.turns_around(hazard, box) catch :jump { return sinks_to_zero(hazard, box) }
  turns != 0 or hides_zeros(hazard, box)
}

// Whether a formula has zeros in a box that it doesn't wind around. An analytic one's zeros all
// wind forward, so only a pole can hide them, and that has a hazard of its own.
pub fn hides_zeros(function: Formula, box: Rect) -> Bool {
  not function.is_analytic() and sinks_to_zero(function, box)
}

// Looks for a zero by size alone, in ever smaller parts of the box.
fn sinks_to_zero(function: Formula, box: Rect) -> Bool {
  var parts: List<Rect> = [box]
  while not parts.is_empty() {
    var lows = parts.filter_map(part => (try size_if_near_zero(function, part), part))
    lows.sort_by(low => low.0)
    parts.clear()
    for (_, part) in lows.first_items(most_parts) {
      if part.longer_side() <= box.blur() { return true }
      parts.extend(part.quarters(0.5, 0.5) else return true)
    }
  }

  false
}

// The least size at a corner that may have a zero within reach. A zero on a cut only shows from one
// side of it, so the middle wouldn't do.
fn size_if_near_zero(function: Formula, box: Rect) -> F64? {
  sizes = box.corners().filter_map(corner => {
    found = estimate.of(function, corner, box.diagonal()) else return 0.0
    if found.error < found.value.abs() { none } else { found.value.abs() }
  })

  sizes.min()
}

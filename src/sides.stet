// Compares a formula's values at the two ends of a tiny step, to tell whether it jumps in between.
import ./complex
import ./estimate { Estimate }
import ./formula { Formula, Function, Operator }
import ./piece { Piece }
import ./winding { Doubt }

// Each error covers a move to the middle of the step, so what's left of the difference isn't slope.
// A jump is drowned if one of the formula's parts shows that it's there, but it's under the
// rounding of the whole, as it is near 0 in 1/z^9 + log(z).
pub type Sides { before: Estimate, after: Estimate, is_drowned: Bool = false }

// How far the formula jumps, as a share of its value, or 0 unless that's clear of rounding.
pub fn Sides.jump(self) -> F64 {
  change = (@after.value - @before.value).abs()
  if not (change > 2 * (@before.error + @after.error)) { return 0 }
  change / max(@before.value.abs(), @after.value.abs())
}

// Whether there's a cut here, however faint, that the formula doesn't close again.
pub fn Sides.has_cut(self) -> Bool { @is_drowned or @jump() > 0 }

// Fails with a Doubt if either value is undefined. A long sum recurses once for each term, so the
// work is left to other functions, to keep this one's frame small.
pub fn of(function: Formula, step: Piece) -> Sides {
  match function {
    :z => ends_of(step)
    :constant(constant) => rounded(constant.estimate, constant.estimate, false)
    :binary(operator, left, right) => operate_across(operator, of(left, step), of(right, step))
    :whole_power(base, exponent) => raise_across(of(base, step), exponent)
    :call(called, argument) => apply_across(called, of(argument, step))
  }
}

fn ends_of(step: Piece) -> Sides {
  error = step.length() / 2
  rounded(Estimate { value: step.from, error }, Estimate { value: step.to, error }, false)
}

// This and the next two take estimate.stet's step on both sides, and carry a drowned jump along.
fn operate_across(operator: Operator, left: Sides, right: Sides) -> Sides {
  before = estimate.operate(operator, left.before, right.before)
  after = estimate.operate(operator, left.after, right.after)

  // A sum or a product can only close a cut with another one, or with a factor of 0.
  stays_open =
    operator != :power and left.has_cut() != right.has_cut() and before.value != complex.zero
  rounded(before, after, stays_open or left.is_drowned or right.is_drowned)
}

fn raise_across(base: Sides, exponent: i32) -> Sides {
  Sides { before, after, is_drowned } = base
  rounded(estimate.raise(before, exponent), estimate.raise(after, exponent), is_drowned)
}

fn apply_across(function: Function, argument: Sides) -> Sides {
  Sides { before, after, is_drowned } = argument
  rounded(estimate.apply(function, before), estimate.apply(function, after), is_drowned)
}

fn rounded(before: Estimate, after: Estimate, must_jump: Bool) -> Sides {
  if not (before.value.is_finite() and after.value.is_finite()) { fail Doubt.undefined }
  sides = Sides { before: before.rounded(), after: after.rounded() }
  Sides { ..sides, is_drowned: must_jump and sides.jump() == 0 }
}

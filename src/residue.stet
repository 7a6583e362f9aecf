// A pole's residue, from the integral around it. A small circle is sure to take in nothing else,
// but its values are huge and cancel. So this tries ever larger ones, for as long as that's safe.
import math { tau }
import ./complex { Complex }
import ./contour { Contour }
import ./estimate { Estimate }
import ./formula { Formula }
import ./integral
import ./locate { Point, Target }
import ./plane { Rect }
import ./winding

const most_stalls = 4  // How many circles in a row may do no better, as errors don't fall evenly.

// The function has to be analytic. Returns none if no number can be trusted.
pub fn at(target: Target, pole: Point) -> Estimate? {
  var best = try inside(target.function, contour.polygon(pole.box.corners()))
  var counts = hazard_counts(target, pole.box), radius = pole.box.diagonal(), stalls = 0
  while best.error > integral.small_error and stalls < most_stalls {
    // The hazards also show what isn't listed, as it's past the window's edge or too faint.
    wider = hazard_counts(target, Rect.square_around(pole.box.center(), radius))
    if any at, count in counts { count is not none and wider[at] != count } { break }
    next = inside(target.function, contour.circle(pole.box.center(), radius)) else break

    // If they differ, this circle crosses a cut. Unless that's glaring, the last one may have too.
    surprise = (next.value - best.value).abs() / (next.error + best.error)
    if surprise > 1000 { break }
    if surprise > 1 { return none }

    stalls = if next.error < 0.9 * best.error { 0 } else { stalls + 1 }
    if next.error < best.error { best = next }
    counts = wider
    radius *= 1 + 4 / F64(8 + pole.order())  // The error falls by no more than about 50 times.
  }

  best
}

// The sum of the residues inside a path.
fn inside(function: Formula, path: Contour) -> Estimate? {
  found = try integral.along(function, path.pieces, path.blur)
  Estimate { value: found.value / Complex(0, tau), error: found.error / tau }
}

fn hazard_counts(target: Target, box: Rect) -> List<Int?> {
  target.hazards.map(hazard => some(winding.turns_around(hazard, box)) catch _ { none })
}

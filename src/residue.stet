// A pole's residue, from the integral around it. A small circle is sure to take in nothing else,
// but its values are huge and cancel. So this tries ever larger ones, for as long as that's safe.
import math { tau }
import ./complex { Complex }
import ./contour { Contour }
import ./estimate { Estimate }
import ./formula { Formula }
import ./integral
import ./jumps
import ./locate { Point, Target }
import ./plane { Rect }
import ./seams
import ./winding

const most_stalls = 4   // How many circles in a row may do no better, as errors don't fall evenly.
const most_skips = 100  // How many may cross a cut. It can take a larger one to see that it closes.

// The function has to be analytic. Returns none if no number can be trusted.
pub fn at(target: Target, pole: Point) -> Estimate? {
  edge = contour.polygon(pole.box.corners())
  var best: Estimate? = none
  if not crosses_cut(target, edge) { best = try inside(target.function, edge) }
  var counts = hazard_counts(target, pole.box), radius = pole.box.diagonal(), stalls = 0, skips = 0
  while stalls < most_stalls and skips < most_skips {
    if best is some(found) and found.error <= integral.small_error { break }

    // The hazards also show what isn't listed, as it's past the window's edge or too faint.
    wider = hazard_counts(target, Rect.square_around(pole.box.center(), radius))
    if any at, count in counts { count is not none and wider[at] != count } { break }
    circle = contour.circle(pole.box.center(), radius)
    counts = wider
    radius *= 1 + 4 / F64(8 + pole.order())  // The error falls by no more than about 50 times.
    if crosses_cut(target, circle) {
      skips += 1
      continue
    }

    next = inside(target.function, circle) else break
    so_far = best else next

    // If they differ, this circle takes in something else. Unless that's glaring, the last one may
    // have too.
    surprise = (next.value - so_far.value).abs() / (next.error + so_far.error)
    if surprise > 1000 { break }
    if surprise > 1 { return none }

    stalls = if next.error < 0.9 * so_far.error { 0 } else { stalls + 1 }
    best = if next.error < so_far.error { next } else { so_far }
  }

  best
}

// The integral around such a path is no residue, even if the jump is far too small to see there.
fn crosses_cut(target: Target, path: Contour) -> Bool {
  resolution = jumps.resolution_for_residue(path.pieces[0].length())
  crossings = seams.crossings(target.function, target.seams, path, resolution) catch _ {
    return true
  }

  crossings.any(sides => sides.has_cut())
}

// The sum of the residues inside a path.
fn inside(function: Formula, path: Contour) -> Estimate? {
  found = try integral.along(function, path.pieces, path.blur)
  Estimate { value: found.value / Complex(0, tau), error: found.error / tau }
}

fn hazard_counts(target: Target, box: Rect) -> List<Int?> {
  target.hazards.map(hazard => some(winding.turns_around(hazard, box)) catch _ { none })
}

// A pole's residue, from the integral around it. A small circle is sure to take in nothing else,
// but its values are huge and cancel. So this tries ever larger ones, for as long as that's safe.
import math { tau }
import ./complex { Complex }
import ./contour { Contour }
import ./estimate { Estimate }
import ./formula { Formula }
import ./integral
import ./jumps
import ./locate { Point, Target }
import ./plane { Rect }
import ./seams
import ./winding

const most_stalls = 4  // How many circles in a row may do no better, as errors don't fall evenly.
const most_skips = 100  // How many may cross a cut. It can take a larger one to see that it closes.
const stalled_share = 0.9  // A circle does no better if its error is this share of the best one's.
const glaring_factor = 1000  // Answers that differ by this many times their errors plainly differ.

// The function has to be analytic. Returns none if no number can be trusted.
pub fn at(target: Target, pole: Point) -> Estimate? {
  var circles = Circles(target, pole)
  edge = contour.polygon(pole.box.corners())
  var best = if crosses_cut(target, edge) {
    Best { found: try circles.next_answer(), stalls: 1 }  // It had nothing to do better than.
  } else {
    Best { found: try inside(target.function, edge), stalls: 0 }
  }

  while best.may_improve() and circles.next_answer() is some(next) {
    match compare(best.found, next) {
      :agree => best.consider(next)
      :differ_glaringly => break  // This circle takes in something else.
      :differ => return none      // So does this one, but the last one may have too.
    }
  }

  best.found
}

type Comparison = agree | differ | differ_glaringly

fn compare(first: Estimate, second: Estimate) -> Comparison {
  surprise = (second.value - first.value).abs() / (second.error + first.error)
  if surprise > glaring_factor { return :differ_glaringly }
  if surprise > 1 { :differ } else { :agree }
}

// The answer with the least error so far, and how many circles in a row have done no better.
type Best { found: Estimate, stalls: Int }

fn Best.may_improve(self) -> Bool {
  @stalls < most_stalls and @found.error > integral.small_error
}

fn Best.consider(edit self, next: Estimate) {
  @stalls = if next.error < stalled_share * @found.error { 0 } else { @stalls + 1 }
  if next.error < @found.error { @found = next }
}

// Ever larger circles around a pole. `counts` has each hazard's turns around the last of them.
type Circles { target: read Target, pole: Point, radius: F64, counts: List<Int?>, skips: Int = 0 }

fn Circles.new(target: Target, pole: Point) -> Circles {
  Circles { target, pole, radius: pole.box.diagonal(), counts: hazard_counts(target, pole.box) }
}

// The residue by the next circle that crosses no cut. Returns none if no more can be tried.
fn Circles.next_answer(edit self) -> Estimate? {
  while @skips < most_skips {
    circle = try @next_circle()
    if not crosses_cut(@target, circle) { return inside(@target.function, circle) }
    @skips += 1
  }

  none
}

// Returns none if it could take in another singularity. The hazards also show one that isn't
// listed, as it's past the window's edge or too faint.
fn Circles.next_circle(edit self) -> Contour? {
  center = @pole.box.center()
  wider = hazard_counts(@target, Rect.square_around(center, @radius))
  if any at, count in @counts { count is not none and wider[at] != count } { return none }
  circle = contour.circle(center, @radius)
  @counts = wider
  @radius *= 1 + 4 / F64(8 + @pole.order())  // The error falls by no more than about 50 times.
  circle
}

// The integral around such a path is no residue, even if the jump is far too small to see there.
fn crosses_cut(target: Target, path: Contour) -> Bool {
  resolution = jumps.resolution_for_residue(path.pieces[0].length())
  crossings = seams.crossings(target.function, target.seams, path, resolution) catch _ {
    return true
  }

  crossings.any(sides => sides.has_cut())
}

// The sum of the residues inside a path.
fn inside(function: Formula, path: Contour) -> Estimate? {
  found = try integral.along(function, path.pieces, path.blur)
  Estimate { value: found.value / Complex(0, tau), error: found.error / tau }
}

fn hazard_counts(target: Target, box: Rect) -> List<Int?> {
  target.hazards.map(hazard => some(winding.turns_around(hazard, box)) catch _ { none })
}

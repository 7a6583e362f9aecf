// A walk only sees a jump that stands out among its samples. But the formula shows where each cut
// runs, so the function can be compared just on either side of it, where its slope hides nothing.
import ./complex { Complex }
import ./contour { Contour }
import ./cuts { Cut }
import ./estimate
import ./features
import ./formula { Formula }
import ./piece { Piece }
import ./sides { Sides }

// The places where part of a formula has its argument on a cut. The whole formula may jump there,
// or may close the cut again, as cos(sqrt(z)) does.
pub type Seam { cut: Cut, argument: Formula }

pub fn of(function: Formula) -> List<Seam> {
  var seams = List<Seam>()
  function.each_part(part => {
    if of_part(part) is some(seam) and seam.argument is not :constant(_) {
      _ = seams.push_unique(seam)
    }
  })

  seams
}

fn of_part(part: Formula) -> Seam? {
  match part {
    :binary(:power, base, _) => Seam { cut: cuts.of_power, argument: base }
    :call(called, argument) => Seam { cut: try cuts.of(called), argument }
    else => none
  }
}

type Scan { seams: [Seam], blur: F64, resolution: F64, steps: List<Piece> = [] }

// Returns the function's values on both sides of each place where a path crosses one of its seams,
// and perhaps at some other places. It may miss two crossings that are closer together than
// `resolution`.
pub fn crossings(function: Formula, seams: [Seam], path: Contour, resolution: F64) -> List<Sides> {
  var scan = Scan { seams, blur: path.blur, resolution: max(resolution, path.blur) }
  for seam in seams {
    for part in path.pieces { scan.along(seam, part) }
  }

  scan.steps.map(step => sides.of(function, step))
}

fn Scan.along(edit self, seam: Seam, part: Piece) {
  // The first test is quicker, but can't rule out an argument that runs along its cut.
  if seam.is_clear_of(part, 2 * part.length()) { return }
  if not features.may_reach(seam.cut, seam.argument, part) { return }
  if part.length() > @resolution {
    for half in part.split() { @along(seam, half) }
  } else if seam.is_above(part.from) != seam.is_above(part.to) {
    z = seam.crossing_in(part, @blur)
    if @steps.any(step => step.distance_to(z) <= @blur) { return }  // Seams often share a line.
    @steps.push(@step_at(seam, z, part.velocity(0.5) / part.length()))
  }
}

fn Seam.crossing_in(self, part: Piece, blur: F64) -> Complex {
  starts_above = @is_above(part.from)
  var around = part
  while around.length() > blur {
    [first, second] = around.split()
    around = if @is_above(first.to) == starts_above { second } else { first }
  }

  around.at(0.5)
}

// Two cuts that close each other may be a rounding apart, and the sliver between them is no jump.
// So a step is long enough to be sure of each seam's side, except for any that it just runs along.
// Otherwise it's as short as it can be, since the function's slope could hide a faint jump.
fn Scan.step_at(self, crossed: Seam, z: Complex, direction: Complex) -> Piece {
  longest = step_through(z, direction * @resolution)
  to_clear = @seams.filter(seam => seam == crossed or seam.is_clear_of(longest))
  is_alone = @seams.all(seam => seam == crossed or seam.is_clear_of(longest, 2 * @resolution))
  var reach = @blur
  while reach < @resolution {
    step = step_through(z, direction * reach)
    if is_alone and crossed.runs_through(step) { return step }
    if to_clear.all(seam => seam.is_clear_of(step)) { return step }
    reach *= 2
  }

  longest
}

fn step_through(z: Complex, half: Complex) -> Piece { Piece { from: z - half, to: z + half } }

fn Seam.height_at(self, z: Complex) -> F64? { @cut.height_of(try @argument.value_at(z)) }

fn Seam.is_above(self, z: Complex) -> Bool { @height_at(z) is some(height) and height >= 0 }

// An end that's right on the cut won't do, since functions differ on which side that counts as.
fn Seam.runs_through(self, step: Piece) -> Bool {
  (some(first), some(second)) = (@height_at(step.from), @height_at(step.to)) else return false
  min(first, second) < 0 < max(first, second)
}

// Whether both ends of a piece are farther from it than rounding and this margin.
fn Seam.is_clear_of(self, part: Piece, margin: F64 = 0) -> Bool {
  [part.from, part.to].all(z => {
    estimate.of(@argument, z, margin) is some(found) and @cut.distance_to(found.value) > found.error
  })
}

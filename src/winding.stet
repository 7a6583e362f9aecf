// Walks around a box or along a contour, and counts the turns that the hue makes.
import ./complex { Complex }
import ./estimate
import ./formula { Formula }
import ./jumps
import ./piece { Piece }
import ./plane { Rect }

// Why a box's count can't be trusted.
pub table Doubt | explanation: Str {
  jump          | "the function jumps here"
  undefined     | "values here are undefined or too large to compute"
  rounding      | "values here are lost in rounding"
  crowded       | "too much happens here to count"
  singular      | "a singular point here has no order"
}

// Whether the walk couldn't see the hue, so that another path might do better.
pub fn Doubt.is_blind_spot(self) -> Bool { self is :undefined | :rounding }

const most_noise = 0.05  // A value is only used if its error is a smaller share of it than this.
const longest_step = 0.4  // This turns the hue by 24 degrees at most, so no quadrant is skipped.
const most_strides = 20_000  // A walk that needs more is given up.

type Quadrant = Int where 0 <= it <= 3

// `noise` is the value's error, as a share of the value.
pub data Sample { z: Complex, value: Complex, noise: F64 }

// Fails with a Doubt unless the value has a direction that can be trusted.
pub fn sample(function: Formula, z: Complex, blur: F64) -> Sample {
  found = estimate.of(function, z, blur) else fail Doubt.undefined
  size = found.value.abs()
  if size > F64.max_value() / 4 { fail Doubt.undefined }  // Dividing it would overflow.
  noise = found.error / size
  if not (noise < most_noise) { fail Doubt.rounding }
  Sample { z, value: found.value, noise }
}

fn Sample.quadrant(self) -> Quadrant {
  if @value.im >= 0 {
    if @value.re >= 0 { 0 } else { 1 }
  } else {
    if @value.re < 0 { 2 } else { 3 }
  }
}

// The quarter turns from one sample to the next, where counterclockwise is positive.
fn quarters_between(from: Sample, to: Sample) -> Int {
  claim -1 <= result <= 1
  claim (from.quadrant() + result).floor_mod(4) == to.quadrant()

  match (to.quadrant() - from.quadrant()).floor_mod(4) {
    0 => 0
    1 => 1
    3 => -1
    else => panic("a smooth step skipped a quadrant")
  }
}

// No stride is shorter than `blur`, and each sample's noise covers a move of that length. So a
// change that's still there at that length is neither slope nor rounding, but a jump.
type Walk { function: read Formula, blur: F64, strides: Int = 0 }

// Counts counterclockwise, or fails with a Doubt.
pub fn turns_around(function: Formula, box: Rect) -> Int {
  // A jump on any stretch of the walk is reported.
  claim if Walk.along failed :jump { fails :jump }

  quarters_around(function, box) / 4
}

fn quarters_around(function: Formula, box: Rect) -> Int {
  // The count is a whole number of turns, with nothing to round off.
  claim if succeeds { result % 4 == 0 }

  blur = box.blur()
  var walk = Walk { function, blur }
  a = sample(function, Complex(box.left, box.bottom), blur)
  b = sample(function, Complex(box.right, box.bottom), blur)
  c = sample(function, Complex(box.right, box.top), blur)
  d = sample(function, Complex(box.left, box.top), blur)
  walk.along(a, b) + walk.along(b, c) + walk.along(c, d) + walk.along(d, a)
}

// Counts the turns along the stretches of a closed path, or fails with a Doubt. It steps over a
// removable singularity, and could take a zero for one, so no known point may be on the path.
pub fn turns_along(function: Formula, stretches: [Piece], blur: F64) -> Int {
  quarters_along(function, stretches, blur) / 4
}

fn quarters_along(function: Formula, stretches: [Piece], blur: F64) -> Int {
  require not stretches.is_empty()

  // The count is a whole number of turns, with nothing to round off.
  claim if succeeds { result % 4 == 0 }

  start = first_sample(function, stretches[0], blur)
  var from = start, quarters = 0
  for at, stretch in stretches {
    invariant (start.quadrant() + quarters).floor_mod(4) == from.quadrant()

    to = if stretches.get(at + 1) is some(next) {
      first_sample(function, next, blur)
    } else {
      start
    }

    var walk = Walk { function, blur }
    quarters += walk.past_blind_spots(from, to, stretch.bend)
    from = to
  }

  quarters
}

// Where else to look along a stretch, if the hue can't be seen at the usual place.
const other_shares = [0.3, 0.7, 0.1, 0.9]

fn first_sample(function: Formula, stretch: Piece, blur: F64) -> Sample {
  sample(function, stretch.from, blur) catch doubt {
    (sample_inside(function, stretch, blur) else fail doubt).0
  }
}

// Returns a sample, and the share of the stretch that comes before it.
fn sample_inside(function: Formula, stretch: Piece, blur: F64) -> (Sample, F64)? {
  if stretch.length() <= blur { return none }
  for share in other_shares {
    return (sample(function, stretch.at(share), blur) catch _ { continue }, share)
  }

  none
}

// Closes in on each blind spot from both sides, and steps over it if they have much the same value.
fn Walk.past_blind_spots(edit self, from: Sample, to: Sample, bend: F64) -> Int {
  claim if succeeds { (from.quadrant() + result).floor_mod(4) == to.quadrant() }

  @along(from, to, bend) catch doubt {
    if not doubt.is_blind_spot() { fail doubt }
    stretch = Piece { from: from.z, to: to.z, bend }
    if sample_inside(@function, stretch, @blur) is some((between, share)) {
      return @past_blind_spots(from, between, bend * share)
        + @past_blind_spots(between, to, bend * (1 - share))
    }

    if not is_short_step(to.value / from.value) { fail doubt }
    quarters_between(from, to)
  }
}

// Returns the quarter turns along a line or an arc, which it halves until each piece is smooth.
fn Walk.along(edit self, from: Sample, to: Sample, bend: F64 = 0) -> Int {
  claim if succeeds { (from.quadrant() + result).floor_mod(4) == to.quadrant() }
  claim if Walk.along failed :jump { fails :jump }

  if @strides >= most_strides { fail Doubt.crowded }
  @strides += 1
  halfway = if bend == 0 {
    (from.z + to.z) / 2
  } else {
    Piece { from: from.z, to: to.z, bend }.at(0.5)
  }

  middle = sample(@function, halfway, @blur)
  if @is_smooth(from, middle, to) {
    return quarters_between(from, middle) + quarters_between(middle, to)
  }

  if (to.z - from.z).abs() <= @blur { fail Doubt.jump }
  @along(from, middle, bend / 2) + @along(middle, to, bend / 2)
}

// Whether both halves of a stride multiply the value by nearly the same factor, which is near 1.
fn Walk.is_smooth(self, from: Sample, middle: Sample, to: Sample) -> Bool {
  (first, second) = (middle.value / from.value, to.value / middle.value)
  if not is_short_step(first) or not is_short_step(second) { return false }
  noise = 2 * (from.noise + 2 * middle.noise + to.noise)
  if (second - first).abs() > jumps.least_plain + noise { return false }

  // A hue that spins a whole number of times in each half would seem to stand still. So take a
  // tiny step too, and see that it goes at the same rate.
  share = 0.001
  nearby = sample(@function, middle.z + (to.z - middle.z) * share, @blur)
  expected = ((first + second) / 2 - complex.one) * share
  (nearby.value / middle.value - complex.one - expected).abs() <= 0.2 * share + noise
}

fn is_short_step(factor: Complex) -> Bool { (factor - complex.one).abs() <= longest_step }

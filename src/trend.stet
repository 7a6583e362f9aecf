// What happens to a function's values on the way in to a box that can't be made any smaller.
import math { tau }
import ./complex { Complex }
import ./formula { Formula }
import ./plane { Rect }
import ./winding { Sample }

pub type Trend = vanishes | blows_up | levels_off | mixed

const sides = 16           // How many directions a point is looked at from.
const least_change = 0.25  // A size that changes by fewer halvings than this is level.

// The hue also winds around z exp(1/z) and z/abs(z), which neither vanish nor blow up. So look
// from all sides at how the size changes on the way in, from two diagonals away to one. At a
// simple zero that's about one halving, and at least 0.7 wherever in the box the zero is.
pub fn toward(function: Formula, box: Rect) -> Trend {
  inner = ring(function, box.center(), box.diagonal())
  outer = ring(function, box.center(), 2 * box.diagonal())
  (near, far) = (inner.map(log_size), outer.map(log_size))
  if falls(far, near) { return :vanishes }
  if falls(far.map(size => -size), near.map(size => -size)) { return :blows_up }
  is_level = every side in 0..sides { (far[side] - near[side]).abs() <= least_change }
  if not is_level or (function.is_analytic() and has_pole_terms(inner, outer)) { return :mixed }
  :levels_off
}

fn ring(function: Formula, center: Complex, radius: F64) -> List<Sample> {
  List.filled_by(sides, side => {
    winding.sample(function, center + Complex.polar(radius, (F64(side) + 0.3) * tau / sides), 0)
  })
}

fn log_size(sample: Sample) -> F64 { sample.value.abs().log2() }

// A stretched zero, as of re(z) + 10i im(z), lies in a valley, and the few sides that look along it
// can show anything. So it's enough that most of them fall, and that the highest does.
fn falls(far: [F64], near: [F64]) -> Bool {
  var falling = 0
  for side, size in near {
    if far[side] - size > least_change { falling += 1 }
  }

  falling >= sides * 3 / 4 and far.any(high => near.all(size => high - size > least_change))
}

// A zero and a pole that are too close to separate still leave a term such as 1/z in the function's
// Laurent series. It at least doubles on the way in, and a removable singularity has none.
fn has_pole_terms(inner: [Sample], outer: [Sample]) -> Bool {
  noise = inner.sum(sample => sample.noise * sample.value.abs() / sides)
  any power in 1..sides / 2 {
    term_size(inner, power) > max(4 * noise, 1.5 * term_size(outer, power))
  }
}

// The size on a ring of the term in z^-power.
fn term_size(samples: [Sample], power: Int) -> F64 {
  var mean = complex.zero
  for side, sample in samples {
    mean += sample.value * Complex.polar(1.0 / sides, F64(power * side) * tau / sides)
  }

  mean.abs()
}

// The integral of f(z) dz along a path, with a measure of how wrong it may be.
import math { tau }
import ./complex { Complex }
import ./estimate { Estimate }
import ./features
import ./formula { Formula }
import ./piece { Piece }

pub const small_error = 1e-11  // This is well below the last digit that's printed.
const most_splits = 200_000  // An integral that needs more is given up.
const ring_size = 16  // How many values stand in for one that's beside a removable singularity.

// Gauss's rule, as a share of the way along a piece and a weight. It never looks at an end.
const nodes = [
  (0.01304673574141414, 0.03333567215434407),
  (0.06746831665550775, 0.0747256745752903),
  (0.1602952158504878, 0.10954318125799102),
  (0.2833023029353764, 0.13463335965499817),
  (0.4255628305091844, 0.14776211235737644),
  (0.5744371694908156, 0.14776211235737644),
  (0.7166976970646236, 0.13463335965499817),
  (0.8397047841495122, 0.10954318125799102),
  (0.9325316833444922, 0.0747256745752903),
  (0.9869532642585859, 0.03333567215434407),
]

const nothing = Estimate { value: complex.zero, error: 0 }

type Sum { function: read Formula, is_analytic: Bool, blur: F64, splits: Int = 0 }

// Returns none if the values are undefined along a stretch, or too wild to add up. A weak pole can
// hide between the samples, so no piece should be longer than its distance from one.
pub fn along(function: Formula, pieces: [Piece], blur: F64) -> Estimate? {
  var sum = Sum { function, is_analytic: function.is_analytic(), blur }
  sum.over_all(pieces)
}

fn Sum.over_all(edit self, pieces: [Piece]) -> Estimate? {
  var total = nothing
  for part in pieces { total = add(total, try @over(part)) }
  if total.error.is_finite() { total } else { none }
}

fn Sum.over(edit self, part: Piece) -> Estimate? {
  if part.length() == 0 { return nothing }
  if part.length() <= @blur { return @over_speck(part) }
  if not features.may_hide_in(@function, part) and @agreed(part) is some(found) { return found }
  if @splits >= most_splits { return none }
  @splits += 1
  fine = try @over_all(part.split())

  // Closing in on a feature only finds noise if it's a removable singularity too.
  if fine.error > small_error and @agreed(part) is some(coarse) and improves_on(coarse, fine) {
    return coarse
  }

  fine
}

fn improves_on(better: Estimate, worse: Estimate) -> Bool {
  16 * better.error + (better.value - worse.value).abs() < worse.error
}

// A piece that's too short to split may have a jump in it, so all that it could add counts as
// error.
fn Sum.over_speck(self, part: Piece) -> Estimate? {
  around = part.bounds().widened(@blur).corners()
  largest = try around.filter_map(z => @function.value_at(z)?.abs()).max()
  Estimate { value: complex.zero, error: 2 * largest * part.length() }
}

// Returns the sum, if two ways to add it up differ by well under their rounding.
fn Sum.agreed(self, part: Piece) -> Estimate? {
  [a, b] = part.split_at(0.38)
  [c, d] = part.split_at(0.53)
  check = add(try @by_gauss(a), try @by_gauss(b))
  found = add(try @by_gauss(c), try @by_gauss(d))
  difference = (found.value - check.value).abs()
  if not (difference <= (found.error + check.error) / 4) { return none }
  Estimate { value: found.value, error: found.error + difference }
}

// Its error is only that of rounding.
fn Sum.by_gauss(self, part: Piece) -> Estimate? {
  // By Cauchy's theorem, it makes no difference to an analytic function if the path moves a little.
  drift = if @is_analytic { 0 } else { @blur }
  var total = nothing
  for (share, weight) in nodes {
    (z, step) = (part.at(share), part.velocity(share) * weight)
    plain = try estimate.of(@function, z, drift + 2 * F64.epsilon() * (z - part.from).abs())
    found = @seen_from_around(z, part.length() / 3, plain) else plain
    total = add(total, Estimate { value: found.value * step, error: found.error * step.abs() })
  }

  if total.error.is_finite() { total } else { none }
}

// Rounding swamps the values beside a removable singularity, such as that of (1 - cos(z))/z^2. But
// an analytic function's value is the mean of those on a ring around it, which may be far quieter.
fn Sum.seen_from_around(self, z: Complex, radius: F64, plain: Estimate) -> Estimate? {
  if not @is_analytic { return none }
  if (try estimate.of(@function, z + Complex.polar(radius, 1), 0)).error > plain.error / 16 {
    return none
  }

  (found, check) = (try @mean_on_ring(z, radius, 0), try @mean_on_ring(z, radius, 0.5))
  error = found.error + (found.value - check.value).abs()

  // It's no such mean if the ring takes in a pole or a cut.
  if not (error + (found.value - plain.value).abs() < plain.error) { return none }
  Estimate { value: found.value, error }
}

fn Sum.mean_on_ring(self, center: Complex, radius: F64, offset: F64) -> Estimate? {
  var total = nothing
  for at in 0..ring_size {
    z = center + Complex.polar(radius, (F64(at) + offset) * tau / ring_size)
    total = add(total, try estimate.of(@function, z, 4 * F64.epsilon() * radius))
  }

  Estimate { value: total.value / ring_size, error: total.error / ring_size }
}

fn add(left: Estimate, right: Estimate) -> Estimate {
  value = left.value + right.value
  Estimate { value, error: left.error + right.error + F64.epsilon() / 2 * value.abs() }
}

// A small jump, a crease or a narrow spike can fall between the samples of a path. But the formula
// shows where they come from: the argument of a logarithm that crosses its cut, say, or that of an
// exponential that moves a long way.
//
// An integral splits its path wherever `may_hide_in` is true. The search and the residues only look
// for a cut where `may_reach` is true, so a wrong no from that one would lose a jump.
import math { pi }
import ./complex { Complex }
import ./cuts { Cut }
import ./estimate { Estimate }
import ./formula { Formula, Function, Operator }
import ./piece { Piece }

const highest_mild_power = 16

// The values that part of a formula takes along a piece. Any that are undefined aren't finite.
type Track = List<Estimate>

// This leaves out the poles of analytic parts, which are the search's to find.
pub fn may_hide_in(function: Formula, part: Piece) -> Bool {
  follow(function, places_on(part)) is none
}

// Whether an argument could be on its function's cut anywhere along the piece.
pub fn may_reach(cut: Cut, argument: Formula, part: Piece) -> Bool {
  track = follow(argument, places_on(part)) else return true
  cut.separates(track[0].value, track[track.size - 1].value)
    or may_cross(cut, track)
    or outruns(track, z => cut.distance_from_end(z))
}

fn places_on(part: Piece) -> [Complex; 5] {
  [part.from, part.at(0.27), part.at(0.5), part.at(0.76), part.to]
}

// Returns none if any step could make a feature between these places. A long sum recurses once for
// each term, so the work is left to other functions, to keep this one's frame small.
fn follow(function: Formula, places: [Complex]) -> Track? {
  match function {
    :z => places.map(z => Estimate { value: z, error: 0 }.rounded())
    :constant(constant) => List.filled(places.size, constant.estimate.rounded())
    :binary(operator, left, right) =>
      operate_along(operator, try follow(left, places), try follow(right, places), right)
    :whole_power(base, exponent) => raise_along(try follow(base, places), exponent, base)
    :call(called, argument) => apply_along(called, try follow(argument, places), argument)
  }
}

// This and the next two take estimate.stet's step at each place, unless it could make a feature.
fn operate_along(operator: Operator, lefts: Track, rights: Track, right: Formula) -> Track? {
  if operator == :over and is_rough(:abs, rights) and not right.is_analytic() { return none }
  if operator == :power and is_rough_power(lefts, rights) { return none }
  List.filled_by(lefts.size, at => estimate.operate(operator, lefts[at], rights[at]).rounded())
}

fn raise_along(bases: Track, exponent: i32, base: Formula) -> Track? {
  if exponent < 0 and is_rough(:abs, bases) and not base.is_analytic() { return none }
  if is_rough_whole_power(bases, exponent) { return none }
  bases.map(found => estimate.raise(found, exponent).rounded())
}

fn apply_along(function: Function, arguments: Track, argument: Formula) -> Track? {
  has_poles = function is :tan | :tanh | :gamma
  if is_rough(function, arguments) and not (has_poles and argument.is_analytic()) { return none }
  arguments.map(found => estimate.apply(function, found).rounded())
}

fn is_rough(function: Function, arguments: Track) -> Bool {
  outruns(arguments, z => room(function, z))
    or (cuts.of(function) is some(cut) and may_cross(cut, arguments))
}

fn is_rough_power(bases: Track, exponents: Track) -> Bool {
  is_rough(:log, bases) or is_rough(:exp, logarithms(bases, exponents))
}

fn is_rough_whole_power(bases: Track, exponent: i32) -> Bool {
  if Int(exponent).abs() <= highest_mild_power { return false }
  exponents = List.filled(bases.size, Estimate { value: Complex(F64(exponent), 0), error: 0 })
  is_rough(:exp, logarithms(bases.map(base => estimate.apply(:abs, base)), exponents))
}

fn logarithms(bases: Track, exponents: Track) -> Track {
  List.filled_by(bases.size, at => {
    estimate.operate(:times, exponents[at], estimate.apply(:log, bases[at]))
  })
}

// Whether any value moves farther than its room, by more than rounding explains.
fn outruns(track: Track, room_at: fn(Complex) -> F64) -> Bool {
  track.any(from => {
    limit = room_at(from.value) + from.error
    track.any(to => (to.value - from.value).abs() > limit + to.error)
  })
}

// How far the function's argument can move from z before anything sudden happens, cuts aside.
fn room(function: Function, z: Complex) -> F64 {
  match function {
    :exp => 8 + max(-z.re, 0) / 2  // Far to the left, it's next to nothing all around.
    :sin | :cos | :sinh | :cosh => 8
    :log | :sqrt | :arg | :abs => z.abs()
    :tan => (z.re.floor_mod(pi) - pi / 2).hypot(z.im)
    :tanh => (z.im.floor_mod(pi) - pi / 2).hypot(z.re)
    :asin | :acos => Cut.beyond_one.distance_from_end(z)
    :atan => Cut.beyond_i.distance_from_end(z)
    :gamma => min((z.re - min(z.re.round(), 0)).hypot(z.im), 8)
    :conj | :re | :im => F64.infinity()
  }
}

fn may_cross(cut: Cut, track: Track) -> Bool {
  heights = track.map(found => Estimate { ..found, value: Complex(0, cut.height_of(found.value)) })
  track.any(found => cut.is_beside(found.value)) and outruns(heights, height => height.abs())
}

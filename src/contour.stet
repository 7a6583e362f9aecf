// A closed path, and how it's read from --contour.
import math { pi, tau }
import scan { Scanner }
import ./complex { Complex }
import ./estimate { Estimate }
import ./parser
import ./piece { Piece }
import ./plane { Rect }

const most_corners = 100

// `blur` is how far rounding may have moved it from the one that was typed.
pub type Contour { pub readonly pieces: List<Piece>, pub readonly blur: F64 }
  // It's closed, and has no gaps.
  claim every at, part in @pieces { identical(part.to, @pieces[(at + 1) % @pieces.size].from) }

// Joins corners in order, where each has the bend of the piece that leaves it.
fn through(corners: [(Complex, F64)], error: F64) -> Contour {
  pieces = List.filled_by(corners.size, at => {
    Piece { from: corners[at].0, to: corners[(at + 1) % corners.size].0, bend: corners[at].1 }
  })

  blur = pieces.map(part => part.bounds().blur()).max() else panic("a contour has corners")
  Contour { pieces, blur: blur + error }
}

// `error` is how wrong the given values may be.
pub fn circle(center: Complex, radius: F64, error: F64 = 0) -> Contour {
  ways = [complex.one, complex.i, -complex.one, -complex.i]
  through(ways.map(way => (center + way * radius, pi / 2)), error)
}

fn semicircle(center: Complex, radius: F64, error: F64) -> Contour {
  ways = [(-complex.one, 0.0), (complex.one, pi / 2), (complex.i, pi / 2)]
  through(ways.map(((way, bend)) => (center + way * radius, bend)), error)
}

pub fn polygon(corners: [Complex], error: F64 = 0) -> Contour {
  through(corners.map(corner => (corner, 0.0)), error)
}

type Shape = circle | semicircle | polygon

// Fails with a scan.ParseError, which says where the mistake is.
pub fn parse(text: Str) -> Contour {
  var input = scan.new(text)
  shape = Shape.from_name(input.eat_word(parser.letters))
    else fail input.error_at(0, "expected circle(c, r), semicircle(c, r) or polygon(a, b, c, ...)")

  if not input.eat_token("(") { fail input.error("expected (") }
  path = if shape == :polygon { parse_polygon(edit input) } else { parse_round(edit input, shape) }
  if not input.eat_token(")") { fail input.error("expected an operator or )") }
  if input.skip_to_token() is not none { fail input.error("expected nothing after the shape") }
  path
}

fn parse_round(edit input: Scanner, shape: Shape) -> Contour {
  center = parse_value(edit input)
  if not input.eat_token(",") { fail input.error("expected a comma, and then the radius") }
  start = next_offset(edit input)
  radius = parse_value(edit input)
  if radius.value.im != 0 or radius.value.re <= radius.error {
    fail input.error_at(start, "the radius has to be real and positive")
  }

  error = center.error + radius.error
  if shape == :circle { return circle(center.value, radius.value.re, error) }
  semicircle(center.value, radius.value.re, error)
}

fn parse_polygon(edit input: Scanner) -> Contour {
  var corners = List<Complex>(), error = 0.0
  while corners.is_empty() or input.eat_token(",") {
    corner = parse_value(edit input)
    corners.push(corner.value)
    error = max(error, corner.error)
  }

  if not (3 <= corners.size <= most_corners) {
    fail input.error("a polygon has 3 to {most_corners} corners, with commas between them")
  }

  polygon(corners, error)
}

fn parse_value(edit input: Scanner) -> Estimate {
  start = next_offset(edit input)
  :constant(constant) = parser.parse_next(edit input)
    else fail input.error_at(start, "this has to be a constant, with no z")

  if not (constant.estimate.value.is_finite() and constant.estimate.error.is_finite()) {
    fail input.error_at(start, "this value is undefined")
  }

  // Rounding mustn't make e^(2pi i) complex, or put an edge that ends at e^(-i pi) below a cut.
  constant.without_stray_parts()
}

fn next_offset(edit input: Scanner) -> Size {
  _ = input.skip_to_token()
  input.offset()
}

// Whether it stays in the window, but for rounding.
pub fn Contour.fits(self, window: Rect) -> Bool {
  // A value that has lost its digits, such as tan(pi/2), is within its rounding of any window.
  slack = min(@blur + window.blur(), window.longer_side() / 10_000)
  @pieces.all(part => part.bounds().is_within(window.widened(slack)))
}

pub fn Contour.passes_within(self, distance: F64, z: Complex) -> Bool {
  @pieces.any(part => part.distance_to(z) <= distance + @blur)
}

pub fn Contour.meets(self, rect: Rect) -> Bool { @pieces.any(part => part.meets(rect, @blur)) }

// Its counterclockwise trips around z, which isn't on it, less its clockwise ones.
pub fn Contour.loops_around(self, z: Complex) -> Int {
  (@pieces.sum(part => part.angle_around(z)) / tau).round().to_int()
    else panic("the point isn't on the contour")
}

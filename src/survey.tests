import math { pi }
import ./complex { Complex }
import ./helpers { z_minus }
import ./parser

const square = Rect { left: -2, right: 2, bottom: -2, top: 2 }

fn found(text: Str, window: Rect = square) -> Findings { search(parser.parse(text), window) }

// Whether these are all of the points, each with its turns, and nothing is uncertain.
fn Findings.is_exactly(self, expected: [(Complex, Int)], within: F64 = 1e-7) -> Bool {
  @uncertain.is_empty() and @has_only(expected, within)
}

fn Findings.has_only(self, expected: [(Complex, Int)], within: F64 = 1e-7) -> Bool {
  @points.size == expected.size and expected.all(((z, turns)) => @points.any(point => {
    (point.place - z).abs() <= within
      and point.turns == turns
      and (point.kind == :zero) == (turns > 0)
  }))
}

fn real(re: F64) -> Complex { Complex(re, 0) }

test "the roots of unity are found" {
  roots = List.filled_by(7, k => (Complex.polar(1, 2 * pi * F64(k) / 7), 1))
  expect found("z^7 - 1").is_exactly(roots)
}

test "the zeros and poles of tan take turns" {
  expected = List.filled_by(7, k => (real(F64(k - 3) * pi / 6), if k % 2 == 0 { -1 } else { 1 }))
  expect found("tan(3z)").is_exactly(expected)
}

test "a point on the window's edge is in, and one just past it is out" {
  expect found("(z - 2 - 2i)(z + 2)(z - 2.001)").is_exactly([(Complex(2, 2), 1), (real(-2), 1)])
  expect found("gamma(z)").is_exactly([(real(0), -1), (real(-1), -1), (real(-2), -1)])
}

test "a function that has neither gives nothing" {
  expect found(each("exp(z)", "7", "exp(40 z^2)")).is_exactly([])
}

test "a cut is one uncertain strip, and a zero away from it is still found" {
  findings = found("log(z)")
  expect findings.has_only([(real(1), 1)])
  [cut] = findings.uncertain else panic("expected one area")
  expect cut.doubt == :jump and cut.boxes == 65
  expect cut.rect.left == -2 and 0 < cut.rect.right < 0.03
  expect -0.03 < cut.rect.bottom < 0 < cut.rect.top < 0.03
}

test "a zero gets no marker if a jump crosses its box" {
  expect found("sqrt(z) (z + 1 - 0.001i)").points.is_empty()
  expect found("sqrt(z) (z + 1 - 0.1i)").has_only([(Complex(-1, 0.1), 1)])
}

test "a function that's nowhere defined, or everywhere zero, is uncertain all over" {
  everywhere = Area { rect: square, boxes: 129 * 129, doubt: :undefined }
  expect found("z/0").uncertain == [everywhere] and found("z/0").points.is_empty()
  expect found("z - z").uncertain == [Area { ..everywhere, doubt: :rounding }]
}

test "a point that's exactly on a line of the grid is found once" {
  corner = Grid(square).box(5000)
  z = Complex(corner.left, each(corner.bottom, corner.center().im))
  expect found(z_minus(z)).is_exactly([(z, 1)])
}

test "a zero whose blind spot spans several boxes is one point" {
  sixth_power = "z^6 - 6z^5 + 15z^4 - 20z^3 + 15z^2 - 6z + 1"
  expect found("({sixth_power})(z + 1)").is_exactly([(real(1), 6), (real(-1), 1)])
  expect found("z^200").is_exactly([(real(0), 200)])
  expect found("z^-200").is_exactly([(real(0), -200)])
}

test "a point is kept even if the simplest number near it is on a line of the grid" {
  corner = Grid(Rect { left: 0, right: 4, bottom: 0, top: 4 }).box(64 * 129 + 64)
  window = plane.window(-corner.left, 4 - corner.left, -corner.bottom, 4 - corner.bottom)
  middle = Grid(window).box(64 * 129 + 64)
  expect middle.left == 0 and middle.bottom == 0

  z = each(Complex(-0.03, 0.5), Complex(0.5, -0.03))
  expect found("{z_minus(z)}^200", window).is_exactly([(z, 200)], 0.05)
}

test "the points on and between two blind spots are found, though their turns cancel" {
  // Measured in boxes from a corner, the zeros at 1 and 3 are on lines of the grid.
  corner = Grid(square).box(5000)
  (x, y) = ("32(re(z) - ({corner.left}))", "32(im(z) - ({corner.bottom}))")
  findings = found("({x} - 1)({x} - 1.5)({x} - 3)({x} - 3.5) + i({y} - 0.6 - 0.3*{x})")
  expect findings.uncertain.is_empty() and findings.points.size == 4
  for at, across in [1.0, 1.5, 3.0, 3.5] {
    z = Complex(corner.left + across / 32, corner.bottom + (0.6 + 0.3 * across) / 32)
    expect (findings.points[at].place - z).abs() < 1e-7 and findings.points[at].kind == :zero
  }
}

test "a point is kept if the search around a blind spot misses it" {
  grid = Grid(strip)
  middle = grid.index(64, 1)
  var outcomes = search_boxes(Target(parser.parse("z")), grid)
  outcomes[middle - 1] = :uncertain(:rounding)
  expect outcomes[middle].points().size == 1
  earlier = copy outcomes

  // A function with no zero stands in for a search that misses one.
  block = grid.block_at(middle - 1).join(grid.block_at(middle))
  go_around(Target(parser.parse("1")), grid, block, edit outcomes)
  expect outcomes == earlier
}

test "a jump that's only met on the way around a blind spot is reported" {
  grid = Grid(strip)
  middle = grid.index(64, 1)
  var outcomes = List.filled(grid.size(), Outcome.counted([]))
  outcomes[middle - 1] = :uncertain(:rounding)
  block = grid.block_at(middle - 1).join(grid.block_at(middle))
  go_around(Target(parser.parse("sqrt(z - 0.001) sqrt(z + 0.001)")), grid, block, edit outcomes)
  for at, outcome in outcomes {
    expect (outcome.doubt() == :jump) == (middle - 1 <= at <= middle)
  }
}

test "a short cut between two blind spots is reported" {
  // Measured in boxes from a corner, two zeros are on lines of the grid. The third shares its box
  // with a short cut whose ends wind opposite ways.
  corner = Grid(square).box(5000)
  w = "32{z_minus(Complex(corner.left, corner.bottom))}"
  cut = "sqrt((im({w}) - 2.2)(im({w}) - 2.3) + i(re({w}) - 1.75))"
  findings = found("({w} - 1 - 0.5i)({w} - 2.5 - 2i)({w} - 1.2 - 2.8i){cut}")
  on_cut = Complex(corner.left + 1.5 / 32, corner.bottom + 2.5 / 32)
  expect findings.points.is_empty()
  expect findings.uncertain.map(area => (area.doubt, area.boxes))
    == [(:rounding, 2), (:rounding, 2), (:jump, 1)]
  expect findings.uncertain[2].rect.has(on_cut)
}

test "a wide blind spot stays uncertain, and so does one that a jump crosses" {
  findings = found(each("z^400", "z^200 sqrt(z)", "exp(1/z^2)"))
  expect findings.points.is_empty()
  expect findings.uncertain.any(area => area.rect.has(complex.zero))
}

test "the smallest and the largest windows work" {
  close = plane.window(1 - 1e-9, 1 + 1e-9, -1e-9, 1e-9)
  expect found("z^2 - 1", close).is_exactly([(real(1), 1)], 1e-13)
  tiny = plane.window(-1e-100, 1e-100, -1e-100, 1e-100)
  expect found("z - 3e-101", tiny).is_exactly([(real(3e-101), 1)], 1e-108)
  huge = plane.window(-1e100, 1e100, -1e100, 1e100)
  expect found("1/(z - 3e99)", huge).is_exactly([(real(3e99), -1)], 1e92)
}

// A window that's one or two boxes high is quick to search.
const strip = Rect { left: -2, right: 2, bottom: -0.02, top: 0.02 }

type Power = Int where -3 <= it <= 3

test "a product of known factors gives just those points" (factors: [(i8, Power); 4]) {
  var text = "exp(iz)", powers = Map<i8, Int>()
  for (at, power) in factors {
    text.add("(z - ({at}/64))^{power}")
    powers.get_or_insert(at, 0) += power
  }

  powers.retain((_, power) => power != 0)
  expect found(text, strip).is_exactly(powers.map((at, power) => (real(F64(at) / 64), power)))
}

test "a slanted cut is uncertain all along, and no point is in an uncertain area" (tilt: i8) {
  angle = F64(tilt) / 10000
  findings = found("sin(5z) log(z exp({angle} i))", strip)
  for step in 1..200 {
    on_cut = Complex.polar(-F64(step) / 100, -angle)
    if strip.has(on_cut) {
      expect findings.uncertain.any(area => area.doubt == :jump and area.rect.has(on_cut))
    }
  }

  expect findings.points.count(point => point.place.re > 0) == 4
  for point in findings.points {
    expect not findings.uncertain.any(area => area.rect.has(point.place))
  }
}

type Finding = nothing | jump | undefined

test "each uncertain box is in just one area, which counts it" (boxes: [Finding; 20]) {
  window = Rect { left: 0, right: 4.5, bottom: 0, top: 3.5 }
  grid = Grid { window, side: 1, columns: 5, rows: 4 }
  outcomes: List<Outcome> = boxes.map(box => match box {
    :nothing => :counted([])
    :jump => :uncertain(:jump)
    :undefined => :uncertain(:undefined)
  })

  areas = uncertain_areas(grid, outcomes)
  centers = List.filled_by(20, at => grid.box(at).center())
  for at, center in centers {
    doubts = areas.filter(area => area.rect.has(center)).map(area => area.doubt)
    expect doubts.size <= 1 and doubts.first() == outcomes[at].doubt()
  }

  for area in areas {
    expect area.boxes == centers.count(center => area.rect.has(center))
    expect area.rect.is_within(window)
  }
}

test "a pole on its divisor's cut is found, and so is the zero beside it" {
  // The function has no cut, since both square roots change sign together.
  findings = found("sqrt(z)/sinh(sqrt(z)) + 1000", plane.window(-20, 20, -0.2, 0.2))
  expect findings.is_exactly([(real(-pi * pi), -1), (real(-9.8893733), 1)], 1e-5)
}

test "two zeros in one box that wind opposite ways are both found" {
  findings = found("50(re(z)^2 - 0.0001) + i im(z)", strip)
  expect findings.uncertain.is_empty()
  expect findings.points.map(point => (point.kind, point.place, point.turns))
    == [(:zero, real(-0.01), -1), (:zero, real(0.01), 1)]
}

test "a zero or a pole that doesn't wind is uncertain, however it's written" {
  findings = found(each("re(z)^2 + im(z)^2", "1/(re(z)^2 + im(z)^2)"), strip)
  expect findings.points.is_empty()
  expect findings.uncertain is [area] and area.boxes == 1 and area.rect.has(complex.zero)
}

test "a zero that's much steeper one way than the other has its order" {
  expect found("re(z) + 10i im(z)", strip).is_exactly([(complex.zero, 1)])
  findings = found("re(z)^2 - 0.0001 + i im(z)", strip)
  expect findings.uncertain.is_empty()
  expect findings.points.map(point => (point.kind, point.place, point.turns))
    == [(:zero, real(-0.01), -1), (:zero, real(0.01), 1)]
}

test "a zero and a pole that can't be separated are uncertain" {
  sixth_power = "z^6 - 6z^5 + 15z^4 - 20z^3 + 15z^2 - 6z + 1"
  findings = found(each("(z - 1.001)^6/({sixth_power})", "(z - 1)^150/(z - 1.000001)^150"))
  expect findings.points.is_empty()
  expect findings.uncertain.any(area => area.rect.has(real(1)))
}

test "the rounding in a constant makes no zeros" {
  expect found("z^8 + sin(pi)").is_exactly([(complex.zero, 8)])
  findings = found("(e^(i pi) + 1)z", strip)
  expect findings.points.is_empty() and findings.uncertain is [area] and area.rect == strip
}

test "a window whose top is a hair below a line of the grid is searched" {
  window = plane.window(0, 10.1, -3.7, 1.1633058079826337)
  findings = found("sqrt(i(z - 5.05 - 1.197i))", window)
  expect findings.points.is_empty() and findings.uncertain.all(area => area.rect.is_within(window))
}

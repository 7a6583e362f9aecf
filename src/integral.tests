import math { pi, tau }
import ./contour
import ./helpers { is_true }
import ./parser

fn around(shape: Str, text: Str) -> Estimate? {
  path = contour.parse(shape)
  along(parser.parse(text), path.pieces, path.blur)
}

test "an integral is 2 pi i times the residues inside" {
  shape = each("circle(0.1, 1)", "semicircle(-0.5i, 2)", "polygon(1, i, -1-i)")
  expect is_true(around(shape, "1/z"), 0, tau) and is_true(around(shape, "z exp(1/z)"), 0, pi)
  expect is_true(around(shape, "sin(3z)/(z - 5)"), 0, 0)
}

test "the integral of conj(z) is 2i times the area" {
  expect is_true(around("semicircle(1, 2)", "conj(z)"), 0, 4 * pi)
  expect is_true(around("polygon(0, 3i, 1)", "conj(z)"), 0, -3)
  expect is_true(around("polygon(1, 1, 1)", "conj(z)"), 0, 0)
}

test "the error covers the truth, however close a pole is" {
  gap = F64.from_decimal(1, each(-9..0))
  pole = "{each("1", "e^i")} * (1 - {gap})"
  expect is_true(around("circle(0, 1)", "1/(z - {pole})"), 0, tau, 1e-13 / gap)
  expect is_true(around("circle(0, 1)", "z/(z - {pole})^2"), 0, tau, 1e-13 / gap / gap)
}

test "the error covers the truth, where large values cancel" {
  expect is_true(around("circle(0, 1)", "exp(30z) + 1/z"), 0, tau, 1)
}

test "the error covers what a contour's values have lost" {
  expect is_true(around("circle(0, 1 + 1e12 sin(pi))", "conj(z)"), 0, tau, 0.1)
}

test "a removable singularity anywhere on the path spoils nothing" (place: u8) {
  shape = "polygon({F64(place) / -128}, 2 + {F64(place) / -128}, i)"
  for text in [
    "sin(z)/z",
    "(1 - cos(z))/z^2",
    "z^3/(z - sin(z))",
    "(e^z - 1 - z - z^2/2)/z^3",
    "(sin(z) - z + z^3/6)/z^5",
  ] {
    expect is_true(around(shape, text), 0, 0, 2e-9)
  }
}

test "there's no integral of values that are undefined" {
  expect around("circle(0, 1)", each("z/0", "exp(1000z)")) is none
}

// Each of these is next to a corner, or narrow, so that no sample falls on it.
test "a small jump counts, wherever it is" {
  depth = F64.from_decimal(1, each(-8..0))
  shape = "polygon(-2 - {depth}i, -1 - {depth}i, -1 + i, -2 + i)"
  expect is_true(around(shape, "1 + 1e-4 log(z)"), 0, -1e-4 * tau)
  expect is_true(around(shape, "1 + 1e-4 atan(2i z)"), 1e-4 * pi, 0)
  expect is_true(around(shape, "1 + 1e-4 z^0.5"), 0, -4e-4 / 3 * (F64(8).sqrt() - 1))
}

test "a crease counts, wherever it is" {
  at = F64.from_decimal(1, each(-5..0))
  crease = each("abs(re(z) - {at})", "sqrt((re(z) - {at})^2)")
  expect is_true(around("polygon(0, 1, 1+i, i)", "{crease} im(z)"), at - at * at - 0.5, 0.5 - at)
}

test "a narrow spike counts" {
  (spike, area) = each(
    ("exp(-1e10 (re(z) - 0.3)^2)", 1e-5 * pi.sqrt()),
    ("1e-22/((re(z) - 0.3)^4 + 1e-20)", 1e-7 * pi / F64(2).sqrt()),
    ("tanh(1e7 (re(z) - 0.3)) - tanh(1e7 (re(z) - 0.30001))", 2e-5),
    ("re(z)^100000 (1 - re(z)) * 100002", 1 / 100001.0),
  )

  expect is_true(around("polygon(0, 1, 1+i, i)", "1 + ({spike}) im(z)"), -area, 0, 1e-9)
}

test "a pole or a cut that the formula cancels spoils nothing" {
  text = each("sin(sqrt(z))/sqrt(z)", "gamma(z) - 1/z", "tan(z + pi/2) + 1/z", "log(1 + z)/z")
  expect is_true(around(each("semicircle(0, 0.5)", "circle(0.25i, 0.25)"), text), 0, 0)
}

test "a removable singularity spoils nothing, even where a part has a branch point or a crease" {
  expect is_true(around("semicircle(0, 2)", "(cos(sqrt(z)) - 1 + z/2)/z^2"), 0, 0)

  // This value comes from mpmath.
  expect is_true(around("semicircle(0, 2)", "(1 - cos(abs(z)))/abs(z)^2"), 0.378532280511105, 0)
}

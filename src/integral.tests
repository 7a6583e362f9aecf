import math { pi, tau }
import ./complex { Complex }
import ./contour
import ./parser

fn around(shape: Str, text: Str) -> Estimate? {
  path = contour.parse(shape)
  along(parser.parse(text), path.pieces, path.blur)
}

// Whether the error covers the truth, and is no more than `most_error`.
fn is_true(found: Estimate?, re: F64, im: F64, most_error: F64 = 1e-10) -> Bool {
  found is some(sum) and (sum.value - Complex(re, im)).abs() <= sum.error <= most_error
}

test "an integral is 2 pi i times the residues inside" {
  shape = each("circle(0.1, 1)", "semicircle(-0.5i, 2)", "polygon(1, i, -1-i)")
  expect is_true(around(shape, "1/z"), 0, tau) and is_true(around(shape, "z exp(1/z)"), 0, pi)
  expect is_true(around(shape, "sin(3z)/(z - 5)"), 0, 0)
}

test "the integral of conj(z) is 2i times the area" {
  expect is_true(around("semicircle(1, 2)", "conj(z)"), 0, 4 * pi)
  expect is_true(around("polygon(0, 3i, 1)", "conj(z)"), 0, -3)
  expect is_true(around("polygon(1, 1, 1)", "conj(z)"), 0, 0)
}

test "the error covers the truth, however close a pole is" {
  gap = F64.from_decimal(1, each(-9..0))
  pole = "{each("1", "e^i")} * (1 - {gap})"
  expect is_true(around("circle(0, 1)", "1/(z - {pole})"), 0, tau, 1e-13 / gap)
  expect is_true(around("circle(0, 1)", "z/(z - {pole})^2"), 0, tau, 1e-13 / gap / gap)
}

test "the error covers the truth, where large values cancel" {
  expect is_true(around("circle(0, 1)", "exp(30z) + 1/z"), 0, tau, 1)
}

test "the error covers what a contour's values have lost" {
  expect is_true(around("circle(0, 1 + 1e12 sin(pi))", "conj(z)"), 0, tau, 0.1)
}

test "a removable singularity anywhere on the path spoils nothing" (place: u8) {
  shape = "polygon({F64(place) / -128}, 2 + {F64(place) / -128}, i)"
  for text in [
    "sin(z)/z",
    "(1 - cos(z))/z^2",
    "z^3/(z - sin(z))",
    "(e^z - 1 - z - z^2/2)/z^3",
    "(sin(z) - z + z^3/6)/z^5",
  ] {
    expect is_true(around(shape, text), 0, 0, 2e-9)
  }
}

test "there's no integral of values that are undefined" {
  expect around("circle(0, 1)", each("z/0", "exp(1000z)")) is none
}

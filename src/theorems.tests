import math { tau }
import ./complex { Complex }
import ./contour
import ./helpers { is_true }
import ./parser
import ./survey

// This has an eighth of the boxes of a square window, so it's quicker to search.
const strip = Rect { left: -8, right: 8, bottom: -1, top: 1 }

const tolerance = 1e-9  // The most error that an integral or a residue may have.

fn measures_of(text: Str, shape: Str) -> Measures {
  function = parser.parse(text)
  measure(function, contour.parse(shape), survey.search(function, strip), strip)
}

fn number_in(reading: Reading<Estimate>?) -> Estimate? {
  if reading is some(:number(found)) { found } else { none }
}

test "a pole outranks an uncertain box, and that outranks a zero" {
  on_all = measures_of("sqrt(z) (z - 1)/(z - i)", "circle(0, 1)")
  expect on_all.turns == :meets(:pole) and on_all.integral == :meets(:pole)
  expect on_all.inside.is_empty() and on_all.may_miss_points

  on_two = measures_of("sqrt(z) (z - 1)", "circle(0, 1)")
  expect on_two.turns == :meets(:uncertain_box) and on_two.integral == :meets(:uncertain_box)

  on_zero = measures_of("(z - 1)/z", "circle(0, 1)")
  expect on_zero.turns == :meets(:zero)
  expect is_true(number_in(on_zero.integral), 0, -tau, tolerance)
  expect turns_of(on_zero.inside) == -1 and not on_zero.may_miss_points
}

test "a point is on the contour as far as its within, which is 1e-7 here" {
  expect measures_of("1/(z - {each("0.9999999", "1.0000001")})", "circle(0, 1)").turns
    == :meets(:pole)
  expect measures_of("(z + 0.9999998)^2/(z - 1.0000002)", "circle(0, 1)").turns == :number(2)
}

test "a contour that slips between two close points takes in just one of them" {
  found = measures_of("(z - 0.3 + 1e-6i)/(z - 0.3 - 1e-6i)", "semicircle(0, 1)")
  expect found.turns == :number(-1) and not found.may_miss_points
  expect is_true(number_in(found.integral), -2e-6 * tau, 0, tolerance)

  spike = measures_of("1 + 1e-24/((z - 0.3)^4 + 1e-24)", "semicircle(0, 1)")
  expect is_true(number_in(spike.integral), 1e-6 * tau / F64(8).sqrt(), 0, tolerance)
}

test "a repeated corner on a removable singularity spoils nothing" {
  shape = each("polygon(0, 1, i, 0)", "polygon(0, 1e-20, 1, i)", "polygon(0, 0, 0)")
  found = measures_of("sin(z)/z", shape)
  expect found.turns == :number(0) and is_true(number_in(found.integral), 0, 0, tolerance)
}

test "turns that the list can't account for are pointed out" {
  found = measure(:z, contour.parse("circle(0, 1)"), Findings { points: [], uncertain: [] }, strip)
  expect found.turns == :number(1) and found.may_miss_points
}

test "an uncertain box counts only if the contour meets it or loops around it" {
  expect measures_of("exp(1/z)", "circle(0, 1)").may_miss_points
  expect not measures_of("exp(1/z)", "polygon(1, i, -1-i, 1, -1-i, i)").may_miss_points
}

test "a pole has no residue if conj or the like is applied to z, but does if it's to a constant" {
  expect measures_of("(abs(z) + 1)/z", "circle(0, 1)").inside is [pole] and pole.residue is none
  found = measures_of("conj(i)/z", "circle(0, 1)")
  expect is_true(number_in(found.inside[0].residue), 0, -1, tolerance)
}

test "a residue takes in nothing of a pole that's just outside the window" {
  found = measures_of("1/(z - 0.99i)^3 + 1/(z - 1.1i)", "circle(0, 1)")
  expect is_true(number_in(found.inside[found.inside.size - 1].residue), 0, 0, tolerance)
}

test "an integral that rounding leaves no digit of is uncertain" {
  found = measures_of("exp(50z)", "circle(0, 1)")
  expect found.turns == :number(0) and found.integral == :uncertain
}

data Place { re: i8, im: i8 }

test "both theorems hold for any polygon" (corners: [Place; 7]) {
  function = parser.parse("(2 - i)/(z - 1/e - i/pi) + 3/(z + pi/7 + i/e) + 1/(z + pi/7 + i/e)^2")
  path = contour.polygon(corners.map(at => Complex(F64(at.re) / 32, F64(at.im) / 128)))
  found = measure(function, path, survey.search(function, strip), strip)
  expect found.turns == :number(turns_of(found.inside)) and not found.may_miss_points

  var total = complex.zero
  for row in found.inside {
    if row.point.kind == :zero { continue }
    truth = if row.point.order() == 1 { Complex(2, -1) } else { Complex(3, 0) }
    expect is_true(number_in(row.residue), truth.re, truth.im, tolerance)
    total += truth * Complex(0, tau * F64(row.loops))
  }

  expect is_true(number_in(found.integral), total.re, total.im, tolerance)
}

import math { pi }
import ./helpers { is_true, z_minus }
import ./parser

const tolerance = 1e-9  // The most error that an ordinary residue may have.

// Looks for the pole as the search of a window would, in a box that has no other.
fn residue_of(text: Str, place: Complex, reach: F64 = 1e-4) -> Estimate? {
  target = Target(parser.parse(text))
  box = Rect.square_around(place + Complex(0.137, 0.291) * reach, reach)
  [pole] = locate.outcome_in(target, box, 4e-10).points() else panic("expected one point of {text}")
  at(target, pole)
}

type Order = Int where 1 <= it <= 12

test "the residue of exp(z)/(z - a)^n is a term of exp's series" (re: i8, im: i8, order: Order) {
  place = Complex(F64(re), F64(im)) / 70
  term = place.exp() / F64(order).gamma()
  found = residue_of("exp(z)/{z_minus(place)}^{order}", place)
  expect is_true(found, term.re, term.im, tolerance)
}

test "a residue is right where the divisor cancels, or has a cut that closes" {
  expect is_true(residue_of("z^2/(z^3 - 3z^2 + 3z - 1)", complex.one, 0.01), 1, 0, tolerance)
  expect is_true(residue_of("1/(z - sin(z))", complex.zero), 0.3, 0, tolerance)
  expect is_true(residue_of("1/z + z^2/(1 - cos(z))", complex.zero), 1, 0, tolerance)
  expect is_true(residue_of("1/cosh(sqrt(z))", Complex(-pi * pi / 4, 0)), pi, 0, tolerance)
  expect is_true(residue_of("gamma(z)", Complex(-3, 0)), -1 / 6.0, 0, tolerance)
}

test "a residue takes in nothing of a neighbor's, even one that's too faint to list" {
  expect is_true(residue_of("1/(z (z - 0.001))", complex.zero), -1000, 0, tolerance)
  expect is_true(residue_of("1/z^20 + 1/(z - 0.05)", complex.zero), 0, 0, 1e20)
  expect is_true(residue_of("1/z^8 + sqrt(z + 0.3)", complex.zero), 0, 0, tolerance)
}

test "a residue takes in nothing of a cut that passes by" {
  place = Complex(-1, 0.05)
  term = complex.one / (place * place * -2)
  expect is_true(residue_of("log(z)/(z + 1 - 0.05i)^3", place), term.re, term.im, tolerance)

  found = residue_of("1/(z + 1 - 0.3i)^{each(2..30 )} + log(z)", Complex(-1, 0.3))
  expect found is none or is_true(found, 0, 0, 1e6)
}

type Faintness = Int where 0 <= it <= 8

test "no cut gets into a residue, however near or faint it is" (
  along: u8,
  away: u8,
  order: Order,
  faintness: Faintness,
) {
  set_time_limit(120s)
  place = Complex(-F64(along) / 256 - 0.05, F64(away) / 1024 + 0.002)
  jumper = ["log(z)", "sqrt(z)", "z^2 log(z)", "z^i", "asin(1 - z)", "atan(i - iz)"][away % 6]
  found = residue_of("1/{z_minus(place)}^{order} + 1e-{faintness}{jumper}", place)
  most_error = if order <= 2 { 1e-8 } else { F64.infinity() }
  expect is_true(found, if order == 1 { 1 } else { 0 }, 0, most_error)
}

test "a residue takes in nothing of a cut that the pole drowns out on every circle" {
  place = Complex(-1, 0.01)
  found = residue_of("1/(z + 1 - 0.01i)^12 + exp(-1000(z + 1)^2) log(z)", place)
  expect is_true(found, 0, 0, F64.infinity())
}

test "a branch point that's faint enough to pass for a pole has no residue" {
  expect residue_of(each("1/z^6 + log(z)", "1e12 z^(-1.00000000001)"), complex.zero) is none
}

test "a pole has its residue at the end of a cut that closes, however that's written" {
  text = each(
    "cos(z^1.5)/z",
    "sin(sqrt(z))/z^1.5",
    "(1 + z^2.5)(1 - z^2.5)/z",
    "(1/z + sqrt(z))(1/z - sqrt(z)) + 1/z",
    "1/z + 0log(z)",
  )

  expect is_true(residue_of(text, complex.zero), 1, 0, tolerance)
}

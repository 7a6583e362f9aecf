import math { pi }
import ./parser

fn written(re: F64, im: F64, error: F64 = 1e-12) -> Text {
  digits_and_within(Estimate { value: Complex(re, im), error }, :decimals).join(" ")
}

fn written_with_pi(re: F64, im: F64, error: F64 = 1e-12) -> Text {
  digits_and_within(Estimate { value: Complex(re, im), error }, :multiples_of_pi).join(" ")
}

test "a number is written as it would be on a blackboard" {
  expect written(-1e-10, -1e-10) == "0 1e-8" and written(2, 1e-10) == "2 1e-8"
  expect written(0, -1) == "-i 1e-8" and written(0, 0.5) == "0.5i 1e-8"
  expect written(1.5, -2) == "1.5-2i 1e-8" and written(-1, 0.999999999) == "-1+i 1e-8"
  expect written(1e-8, 6.28e-7) == "0.00000001+0.00000063i 1e-8"
}

test "a larger error leaves fewer digits" {
  expect written(3.14159265, 0.00001, 2e-4) == "3.142 0.001"
  expect written(1234567, 0, 20) == "1234600 100"
  expect written(0, 1.23456e100, 1e96) == "1.235e+100i 1e+97"
}

type Scale = Int where -12 <= it <= 30
type Digits = Int where 1 <= it <= 14

test "what's written takes in all that the error allows" (
  re: i32,
  im: i32,
  scale: Scale,
  digits: Digits,
) {
  value = Complex(F64(re), F64(im)) / 7e8 * F64.from_decimal(1, scale)
  error = F64.from_decimal(6, scale - digits)
  [number, within] =
    digits_and_within(Estimate { value, error }, :decimals) else panic("expected two cells")
  read_back = parser.parse(number).value_at(complex.zero) else panic("{number} is undefined")
  expect within.to_float() is some(bound)
    and (read_back - value).abs() + error <= bound <= max(20 * error, 1e-8)
}

expect residue_cells(:uncertain, each(Notation.all)) == ["uncertain", "-"]

test "each part may be a multiple of pi, and they join as decimals do" {
  expect written_with_pi(pi, 1e-10) == "pi 1e-8" and written_with_pi(0, -2 * pi) == "-2pi i 1e-8"
  expect written_with_pi(-pi, pi) == "-pi+pi i 1e-8" and written_with_pi(0, 0) == "0 1e-8"
  expect written_with_pi(2, 2 * pi / 3) == "2+2pi i/3 1e-8"
  expect written_with_pi(pi / 4, -1) == "pi/4-i 1e-8"
  expect written_with_pi(pi / 2, -pi / 12) == "pi/2-pi i/12 1e-8"
}

test "it's the usual decimals that have to be near a multiple" {
  expect written_with_pi(pi, 0, 2e-7) == "pi 0.000001"
  expect written_with_pi(pi, 0, 2e-6) == "3.14159 0.00001"
  expect written_with_pi(pi, pi / 2, 2e-6) == "3.14159+1.5708i 0.00001"
}

test "a part keeps its decimals if its multiple would make within false" {
  expect written_with_pi(3.141593, 0) == "3.141593 1e-8"
  expect written_with_pi(3.141593, 0, 2e-7) == "pi 0.000001"
  expect written_with_pi(3.14159266, 0) == "pi 1e-8"
  expect written_with_pi(3.14159267, 0) == "3.14159267 1e-8"
  expect written_with_pi(3.141593, pi) == "3.141593+pi i 1e-8"
  expect written_with_pi(pi, 3.141593) == "pi+3.141593i 1e-8"
}

test "the two parts share one within" {
  expect written_with_pi(pi + 8e-9, pi + 8e-9) == "pi+3.14159266i 1e-8"

  // Beside the decimals of pi/2, the first pi would be too far.
  expect written_with_pi(pi - 4e-9, pi / 2, 5.5e-9) == "pi+pi i/2 1e-8"
}

type Factor = Int where -1300 <= it <= 1300
type Divisor = Int where 1 <= it <= 13
type Fineness = Int where -11 <= it <= -6

test "beside multiples of pi, what's written still takes in all that the error allows" (
  factors: (Factor, Factor),
  divisor: Divisor,
  offsets: (i8, i8),
  spread: u8,
  fineness: Fineness,
) {
  unit = F64.from_decimal(1, fineness)
  value = Complex(F64(factors.0), F64(factors.1)) * (pi / F64(divisor))
    + Complex(F64(offsets.0), F64(offsets.1)) * unit
  found = Estimate { value, error: F64(spread) * unit / 10 }
  [number, within] = digits_and_within(found, :multiples_of_pi) else panic("expected two cells")
  read_back = parser.parse(number).value_at(complex.zero) else panic("{number} is undefined")
  expect within == digits_and_within(found, :decimals)[1]
  expect within.to_float() is some(bound) and (read_back - value).abs() + found.error <= bound
}

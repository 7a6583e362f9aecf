import ./parser

fn written(re: F64, im: F64, error: F64 = 1e-12) -> Text {
  digits_and_within(Estimate { value: Complex(re, im), error }).join(" ")
}

test "a number is written as it would be on a blackboard" {
  expect written(-1e-10, -1e-10) == "0 1e-8" and written(2, 1e-10) == "2 1e-8"
  expect written(0, -1) == "-i 1e-8" and written(0, 0.5) == "0.5i 1e-8"
  expect written(1.5, -2) == "1.5-2i 1e-8" and written(-1, 0.999999999) == "-1+i 1e-8"
  expect written(1e-8, 6.28e-7) == "0.00000001+0.00000063i 1e-8"
}

test "a larger error leaves fewer digits" {
  expect written(3.14159265, 0.00001, 2e-4) == "3.142 0.001"
  expect written(1234567, 0, 20) == "1234600 100"
  expect written(0, 1.23456e100, 1e96) == "1.235e+100i 1e+97"
}

type Scale = Int where -12 <= it <= 30
type Digits = Int where 1 <= it <= 14

test "what's written takes in all that the error allows" (
  re: i32,
  im: i32,
  scale: Scale,
  digits: Digits,
) {
  value = Complex(F64(re), F64(im)) / 7e8 * F64.from_decimal(1, scale)
  error = F64.from_decimal(6, scale - digits)
  [number, within] = digits_and_within(Estimate { value, error }) else panic("expected two cells")
  read_back = parser.parse(number).value_at(complex.zero) else panic("{number} is undefined")
  expect within.to_float() is some(bound)
    and (read_back - value).abs() + error <= bound <= max(20 * error, 1e-8)
}

expect residue_cells(:uncertain) == ["uncertain", "-"]

import ./complex { Complex }
import ./parser

fn both_texts(number: F64) -> Text {
  multiple = near(number) else return "none"
  "{multiple.real_text()}, {multiple.imaginary_text()}"
}

test "a multiple is in lowest terms, with no factor or divisor of 1" {
  expect both_texts(3.14159265) == "pi, pi i" and both_texts(-3.14159265) == "-pi, -pi i"
  expect both_texts(-6.28318531) == "-2pi, -2pi i"
  expect both_texts(0.26179939) == "pi/12, pi i/12"
  expect both_texts(-0.78539816) == "-pi/4, -pi i/4"
  expect both_texts(1.17809725) == "3pi/8, 3pi i/8"
  expect both_texts(8 * pi / 12) == "2pi/3, 2pi i/3"
}

test "a number is near a multiple if it's within 0.000001" {
  expect both_texts(3.14159166) == "pi, pi i" and both_texts(3.14159365) == "pi, pi i"
  expect near(3.14159165) is none and near(3.14159366) is none
}

test "a multiple isn't 0, is at most 100pi, and has a divisor of at most 12" {
  sign = each(1.0, -1.0)
  expect near(sign * 314.159266) is some(largest) and largest.value() == sign * 100 * pi
  for number in [0, 1e-8, 1, pi / 13, 1201 * pi / 12, 101 * pi, 1e300] {
    expect near(sign * number) is none
  }
}

fn typed_back(text: Str) -> Complex {
  parser.parse(text).value_at(complex.zero) else panic("{text} is undefined")
}

test "every multiple is found from its decimals, and can be typed back as a formula" {
  for divisor in 1..=12 {
    for factor in -100 * divisor..=100 * divisor {
      if factor == 0 { continue }
      exact = F64(factor) / F64(divisor) * pi
      found = near(exact.round_to(8)) else panic("{factor}pi/{divisor} wasn't found")
      common = factor.gcd(divisor)
      expect (found.factor, found.divisor) == (factor / common, divisor / common)
      expect (typed_back(found.real_text()) - Complex(exact, 0)).abs() < 1e-12
      expect (typed_back(found.imaginary_text()) - Complex(0, exact)).abs() < 1e-12
    }
  }
}

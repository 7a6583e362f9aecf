import ./parser

// In each of these, a constant takes the place of the #.
const cut_below_zero: List<Text> = ["log#", "ln#", "sqrt#", "arg#", "#^(1/3)", "#^i", "#^z"]
const cut_beyond_one: List<Text> = ["asin#", "acos#"]
const cut_beyond_i: List<Text> = ["atan#"]

// Each cut, with the way that it points, typed plainly and in quarter turns.
table Ray  | direction: Str | quarters: Int | patterns: [Text] {
  negative | "(-1)"         | 2             | cut_below_zero
  right    | "(1)"          | 0             | cut_beyond_one
  up       | "(i)"          | 1             | cut_beyond_i
  left     | "(-1)"         | 2             | cut_beyond_one
  down     | "(-i)"         | 3             | cut_beyond_i
}

fn value_of(pattern: Str, constant: Str) -> Complex? {
  parser.parse(pattern.replace("#", "({constant})")).value_at(Complex(0.75, -0.5))
}

fn agree(first: Complex?, second: Complex?) -> Bool {
  first is some(a) and second is some(b) and (a - b).abs() <= 1e-6 * b.abs()
}

// Ways to write the ray's direction that leave some rounding behind.
fn Ray.spellings(self, turns: Int, n: Int) -> List<Text> {
  angle = "({@quarters + 4 * turns}pi/2)"
  [
    "e^(i{angle})",
    "exp(i{angle})",
    "(cos{angle} + i sin{angle})",
    "exp(i{angle}/{n})^({n})",
    "exp({n}i) exp(i({angle} - {n}))",
    "{@direction}(1 - sqrt(3)i)^3/(-8)",
    "{@direction}((1 + i)/sqrt(2))^8",
    "{@direction}sqrt({n} + i)^2/({n} + i)",
    "{@direction}gamma(2 + i/{n})/gamma(1 + i/{n})/(1 + i/{n})",
  ]
}

test "a constant on a cut has one value, however it's written" (far: u8, turns: i8, n: u8) {
  (ray, size) = (each(Ray.all), 1.1.powi(i32(far) + 1))
  for pattern in ray.patterns {
    plain = value_of(pattern, "{size}{ray.direction}")
    for spelling in ray.spellings(turns, Int(n) + 1) {
      expect agree(value_of(pattern, "{size}*{spelling}"), plain)
    }
  }
}

test "a negative constant has one value at any size" {
  (pattern, size) = (each(cut_below_zero), each("1e-280", "1e-20", "0.5", "1", "1e280"))
  for spelling in Ray.negative.spellings(-1, 3) {
    expect agree(value_of(pattern, "{size}*{spelling}"), value_of(pattern, "-{size}"))
  }
}

test "a constant just beside a cut has the value of its own side" (far: u8) {
  (ray, size) = (each(Ray.all), 1.1.powi(i32(far) + 1))
  on_cut = "{size}{ray.direction}"
  for pattern in ray.patterns {
    for (side, other_side) in [("+", "-"), ("-", "+")] {
      beside = value_of(pattern, "{on_cut}(1 {side} 1e-14i)")
      expect agree(beside, value_of(pattern, "{on_cut}(1 {side} 1e-8i)"))
      expect not agree(beside, value_of(pattern, "{on_cut}(1 {other_side} 1e-8i)"))
    }
  }
}

test "a constant that's nothing but rounding keeps its value and its doubt" (n: u8) {
  noise = "sin({Int(n) + 1}pi)"
  function = each(Function.log, :sqrt, :arg, :asin, :acos, :atan)
  for text in [noise, "i{noise}", "(i - 1){noise}", "1e17(i - 1){noise}"] {
    argument = parser.parse(text)
    unfolded = estimate.of(:call(function, argument), complex.zero, 0) else panic("it's defined")
    expect formula.call(function, argument)
      == :constant(Constant { estimate: unfolded, exact: none })
  }
}

test "a constant at ±1 or ±i is that very point, however it's written" (turns: i8, n: u8) {
  ray = each(Ray.right, :up, :left, :down)
  for pattern in ray.patterns {
    for spelling in ray.spellings(turns, Int(n) + 1) {
      expect value_of(pattern, spelling) == value_of(pattern, ray.direction)
    }
  }
}

test "a constant that has lost most of its digits gains no certainty at the end of a cut" {
  meant = each("0.9", "-0.9", "1.1", "1 + 0.1i")
  :constant(found) = parser.parse("acos({meant} + 1e14i sin(pi))") else panic("it has no z")
  Estimate { value, error } = found.estimate
  expect value_of("acos#", meant) is some(exact) and (value - exact).abs() <= error
}

fn estimate_of(pattern: Str, constant: Str) -> Estimate? {
  estimate.of(parser.parse(pattern.replace("#", "({constant})")), Complex(0.75, -0.5), 0)
}

// An undefined value, or an error that's NaN, claims nothing.
fn is_off(found: Estimate?, truth: Complex?) -> Bool {
  found is some(near) and truth is some(exact) and (near.value - exact).abs() > near.error
}

const powers: List<Text> = [
  "#^0.5", "#^2.5", "#^-2.5", "#^i", "#^3", "#^z", "0^#", "2^#", "z^#", "(z/9)^#", "exp(#z)",
]

test "the error covers the digits that a constant has lost, wherever it lands" (lost: i8) {
  left = each("0", "1", "-1", "2", "0.5", "1e-30", "-100.5", "100", "100i")
  for pattern in Function.all.map(function => "{function.name}#") + powers {
    found = estimate_of(pattern, "1e20 + {lost}.25 - 1e20 + {left}")
    expect not is_off(found, value_of(pattern, "{lost}.25 + {left}"))
  }
}

test "the error covers digits that are lost in reading a number, or that are small" {
  for (pattern, constant, truth) in [
    ("sqrt#", "1.0000000000000001 - 1", 1e-8),
    ("sqrt#", "9007199254740993 - 9007199254740992", 1.0),
    ("sqrt#", "2^53 + 1 - 2^53", 1.0),
    ("sqrt#", "94906267*94906267 - 94906266*94906268", 1.0),
    ("sqrt#", "2^(2 + 1e-16) - 4", 1.665e-8),
    ("sqrt#", "1e-400", 1e-200),
    ("#^1e-5", "sin(pi)", 0.0),
    ("acos#", "1 + 1e8(cos(1e-8) - 1)", 1e-4),
  ] {
    expect not is_off(estimate_of(pattern, constant), Complex(truth, 0))
  }
}

test "arithmetic on small whole numbers is as exact as its result" (a: u8, b: i8) {
  nothing = each(
    "{a}^2 - {a}*{a}",
    "({a} + {b}i)({a} - {b}i) - {a}^2 - ({b})^2",
    "{b}/7 - 2*{b}/14",
    "({a}/2)^2 - 0.25*{a}^2",
    "1e15 + {a} - 1e15 - {a}",
    "sqrt({a}^2) - {a}",
  )

  for pattern in ["sqrt#", "#^(1/3)", "sqrt(sqrt#)", "acos(# + 1)", "z^(# + {b})"] {
    expect estimate_of(pattern, nothing) == estimate_of(pattern, "0")
  }
}

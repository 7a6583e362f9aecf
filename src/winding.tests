import ./contour
import ./helpers { z_minus }
import ./parser

const box = Rect { left: -1, right: 1, bottom: -1, top: 1 }

fn turns(text: Str) -> Int { turns_around(parser.parse(text), box) }

test "a zero turns the hue forward, and a pole backward" {
  expect turns("z") == 1 and turns("1/z") == -1 and turns("z - 2") == 0 and turns("3") == 0
  expect turns("z^7") == 7 and turns("z^-40") == -40 and turns("conj(z)") == -1
  expect turns("sin(10z)") == 7 and turns("exp(100z)") == 0
}

test "a point just inside an edge counts, and one just outside doesn't" {
  expect turns("(z - 0.999999 - 0.3i)^2") == 2
  expect turns("(z - 1.000001 - 0.3i)^2") == 0
}

test "a hue that spins once in each half stride isn't taken to stand still" {
  // Along the bottom this spins twice, and is 1 at both ends and in the middle.
  expect turns("exp(2pi i (re(z) + 1) (1 - im(z))^2/4)") == 0
}

test "a jump is detected, even a small one" {
  expect turns(
    each("sqrt(z)", "log(2z)", "z^i", "arg(z) + i", "sqrt(z) + 500", "z^2.5")
  ) fails :jump
}

test "a cut that the formula closes again is no jump" {
  expect turns("sqrt(z)^2") == 1 and turns("cos(sqrt(z))") == 0 and turns("exp(log(z))") == 1
}

test "a steep slope or a crease is no jump" {
  expect turns("tanh(1e6 re(z)) + 2") == 0 and turns("abs(re(z) - 0.3) + 0.01") == 0
}

test "a walk that can't see the hue says why" {
  expect turns(each("1/(z - 1)", "exp(1000z^2)/0")) fails :undefined
  expect turns(each("z - 1 - 0.3i", "z - z", "(z + 1e20) - 1e20")) fails :rounding
  expect turns("exp(1e6 i re(z))") fails :crowded
}

data Factor { re: i8, im: i8, power: Power }
type Power = Int where -4 <= it <= 4

test "the count is the zeros inside less the poles inside" (factors: [Factor; 4]) {
  var text = "1", expected = 0
  for factor in factors {
    z = Complex(F64(factor.re) + 0.5, F64(factor.im) + 0.5) / 64
    text.add("{z_minus(z)}^{factor.power}")
    if z.re.abs() < 1 and z.im.abs() < 1 { expected += factor.power }
  }

  expect turns(text) == expected
}

fn turns_on(shape: Str, text: Str) -> Int {
  path = contour.parse(shape)
  turns_along(parser.parse(text), path.pieces, path.blur)
}

test "a walk along a contour follows its direction and its arcs" {
  expect turns_on("circle(0, 1)", "z^3") == 3 and turns_on("circle(0, 1)", "conj(z)") == -1
  expect turns_on("polygon(1, -i, -1+i)", "z exp(1/z)") == -1
  expect turns_on("semicircle(0, 1)", "(z - 0.999999e^i)/(z - 1.000001e^(2i))") == 1
}

test "a walk along a contour steps over a removable singularity" {
  shape = each("semicircle(0, 2)", "circle(i, 1)", "polygon(0, 1+2i, -1+2i)")
  removable = each("sin(z)/z", "(cos(z) - 1 + z^2/2)/z^4", "exp(100iz) z/z")
  expect turns_on(shape, "{removable}/(z - i)") == -1
}

test "a walk along a contour doesn't step over a jump, or a change of sign" {
  expect turns_on("circle(0, 1)", "sqrt(z)") fails :jump
  expect turns_on("semicircle(0, 1)", each("z", "z/abs(z)", "z - z")) fails Doubt(_)
}

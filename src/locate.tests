import ./helpers { z_minus }
import ./parser

const box = Rect { left: -1, right: 1, bottom: -1, top: 1 }

fn search(text: Str, smallest_side: F64 = 1e-9) -> List<Point> {
  match outcome_in(Target(parser.parse(text)), box, smallest_side) {
    :counted(points) => points
    :uncertain(doubt) => fail doubt
  }
}

fn Point.is_at(self, re: F64, im: F64, kind: Kind, turns: Int, within: F64 = 1e-9) -> Bool {
  is_inside = @box.left <= re <= @box.right and @box.bottom <= im <= @box.top
  is_inside and @box.longer_side() <= within and @kind == kind and @turns == turns
}

test "zeros and poles are told apart, each with its order" {
  found = search("(z - 0.3)^3 (z + 0.7i)/(z + 0.2 - 0.6i)^2")
  expect found.size == 3
  expect found.any(point => point.is_at(0.3, 0, :zero, 3))
  expect found.any(point => point.is_at(0, -0.7, :zero, 1))
  expect found.any(point => point.is_at(-0.2, 0.6, :pole, -2))
}

test "a point that's exactly where the box is first split is found once" {
  expect search("z^2") is [point] and point.is_at(0, 0, :zero, 2)
}

test "two zeros that are close together are two points" {
  expect search("(z - 0.1)(z - 0.10000001)").map(point => point.order()) == [1, 1]
}

test "a multiple zero that's blurred by rounding is one point" {
  expect search("z^3 - 1.5z^2 + 0.75z - 0.125") is [point] and point.is_at(0.5, 0, :zero, 3, 1e-3)
}

test "a high order is found, though it underflows or overflows close by" {
  expect search("z^60") is [zero] and zero.is_at(0, 0, :zero, 60, 1e-4)
  expect search("z^-60") is [pole] and pole.is_at(0, 0, :pole, -60, 1e-4)
}

test "a zero that winds backward is still a zero" {
  expect search("conj(z)") is [point] and point.is_at(0, 0, :zero, -1) and point.order() == 1
}

test "winding alone doesn't make a zero or a pole" {
  expect search(each("z exp(1/z)", "z/abs(z)", "conj(z)/z", "z^3 exp(-1/z^2)")) fails :singular
}

test "a jump that's wholly inside the box leaves it without points" {
  expect search("(z - 0.5) sqrt(z - 0.01) sqrt(z + 0.01)") fails :jump
}

test "too many points to count are given up" { expect search("sin(300z)") fails :crowded }

test "a zero and a pole that cancel are both found" {
  expect search("(z - 0.1234)/(z - 0.1234001)") is [zero, pole]
    and zero.is_at(0.1234, 0, :zero, 1)
    and pole.is_at(0.1234001, 0, :pole, -1)
  expect search("1 - 1e-20/z^5").map(point => point.turns).sorted() == [-5, 1, 1, 1, 1, 1]
  expect search("tan(z + 1.5) + 1000").map(point => point.kind) == [:pole, :zero]
  expect search("gamma(z/2) + 1000").map(point => point.kind) == [:zero, :pole]
}

test "a removable singularity is neither a point nor a doubt" {
  text = each("sin(z)/z", "(1 - cos(z))/z^2", "(z^2 - 0.25)/(z - 0.5) + 3", "sin(sqrt(z))/sqrt(z)")
  expect search(text).is_empty()
}

test "an essential singularity or a short cut is noticed, though nothing winds" {
  expect search(each("exp(1/z)", "exp(1e-6/z)")) fails :singular
  expect search("log((z - 1e-5)/(z + 1e-5)) + 1") fails :jump
}

test "a zero or a pole that doesn't wind has no order, and is in doubt" {
  expect search(each("abs(z)", "1/abs(z)", "z conj(z)")) fails :singular
  expect search("abs(z) + 1").is_empty()
}

test "a zero beside a stronger pole is still a zero" {
  expect search("(z^3 - 1.5z^2 + 0.75z - 0.125)/(z - 0.5001)^6") is [zero, pole]
    and zero.is_at(0.5, 0, :zero, 3, 1e-3)
    and pole.is_at(0.5001, 0, :pole, -6)
}

// (z - 0.5)^order multiplied out, so that rounding hides it for some way around 0.5.
fn blurred_zero(order: Int) -> Text {
  var text = "0", coefficient = 1.0
  for k in 0..=order {
    text.add(" + ({coefficient})z^{order - k}")
    coefficient *= -0.5 * F64(order - k) / F64(k + 1)
  }

  "({text})"
}

const near_half = Rect { left: 0.49, right: 0.52, bottom: -0.01, top: 0.02 }

type Order = Int where 2 <= it <= 5

// A mirror image has the same zeros and poles, and they wind the other way. The gaps go from
// several of the smallest boxes down to part of one.
test "a point has its own kind, however near a stronger one is" (order: Order, extra: Order) {
  (sign, mirror) = (each(1, -1), each("", "conj"))
  for step in 14..24 {
    neighbor = "(z - {0.5 + F64(0.7).powi(step)})^{order + extra}"
    function = parser.parse("{mirror}({blurred_zero(order)}/{neighbor})^{sign}")
    for point in outcome_in(Target(function), near_half, 1e-3).points() {
      expect (point.kind == :zero) == ((point.turns > 0) == mirror.is_empty())
    }
  }
}

data Spot { re: i8, im: i8 }

fn Spot.place(self) -> Complex { Complex(F64(@re), F64(@im)) / 129 }

// In each of these the two points' turns cancel, so the walk around the box counts nothing.
test "two points that cancel are both found, however they're written" (first: Spot, second: Spot) {
  (a, b) = (first.place(), second.place())
  if a == b { return }
  (to_a, to_b) = (z_minus(a), z_minus(b))
  to_b_mirrored = "(re(z) - ({b.re}) - i(im(z) - ({b.im})))"
  (text, at_a, at_b): (Text, Kind, Kind) = each(
    ("{to_a}sqrt(z - 2)/({to_b}sqrt(z - 2))", :zero, :pole),
    ("{to_a}/(2i + sqrt({to_b} - 4))/(2i - sqrt({to_b} - 4))", :zero, :pole),
    ("{to_a}{to_b_mirrored}", :zero, :zero),
    ("1/({to_a}{to_b_mirrored})", :pole, :pole),
  )

  found = search(text, 1e-4)
  expect found.size == 2
  for (z, kind) in [(a, at_a), (b, at_b)] {
    expect found.any(point => point.box.touches(Rect.square_around(z, 0)) and point.kind == kind)
  }
}

test "a zero or a pole that doesn't wind is noticed, wherever it is" (spot: Spot) {
  z = spot.place()
  text = "((re(z) - ({z.re}))^2 + 3(im(z) - ({z.im}))^2)^{each(1, -1)}"
  expect search(text, 0.01) fails :singular
}

type Stretch = Int where 1 <= it <= 100

// A linear function that's zero at a spot, and `stretch` times steeper one way than the other.
fn stretched(spot: Spot, stretch: Stretch, angle: u8) -> Text {
  turned = "{z_minus(spot.place())}exp({angle}i)"
  "(re({turned}) + {stretch}i im({turned}))"
}

test "a point is still a point when it's stretched" (spot: Spot, stretch: Stretch, angle: u8) {
  (power, kind) = each((1, Kind.zero), (-1, Kind.pole))
  expect search("{stretched(spot, stretch, angle)}^{power}", 0.01) is [point]
    and point.is_at(spot.place().re, spot.place().im, kind, power, 0.01)
}

test "stretching doesn't make a point of what only winds" (
  spot: Spot,
  stretch: Stretch,
  angle: u8,
) {
  (even, uneven) = (stretched(spot, 1, 0), stretched(spot, stretch, angle))
  text = each("{even}/abs({uneven})", "{uneven}/abs({even})")
  expect search(text, 0.01) fails :singular
}

test "a zero and a pole aren't dropped because their box can't be split" {
  // The branch point is on the box's edge.
  root = "sqrt(z + 0.01i - 1)"
  expect search("z/(i + {root})/(i - {root})") fails :singular
}

type Halvings = Int where 7 <= it <= 16

test "a box only looks empty if its zero and pole coincide" (order: Order, halvings: Halvings) {
  gap = each(F64(0.5).powi(halvings), 0.0)
  function = parser.parse("exp(z) ({blurred_zero(order)}/(z - 0.5 - {gap}i)^{order})^{each(1, -1)}")
  is_empty = outcome_in(Target(function), near_half, 1e-3) is :counted([])
  expect is_empty == (gap == 0)
}

type Whole = Int where 1 <= it <= 20

test "adding a constant that's zero on a blackboard moves no point" (n: Whole) {
  nothing = each(
    "sin({n}pi)",
    "e^(2pi i*{n}) - 1",
    "sqrt({n})^2 - {n}",
    "{n}000.1 - {n}000 - 0.1",
    "gamma({n} + 1)/gamma({n}) - {n}",
    "acos(-{n}/{n}) - pi",
    "sqrt({n} - {n})",
    "0^({n}/7)",
  )

  expect search("z^4 + ({nothing})", 1e-5) is [point] and point.is_at(0, 0, :zero, 4, 0.02)
}

// Each of these jumps by 1 to 7 where # crosses the negative axis between -0.25 and -1.1.
const jumpers: List<Text> = [
  "log#", "arg#", "sqrt#", "#^(1/3)", "asin(1 - #)", "acos(# - 1)", "atan(i - i#)",
]

// A factor that's nearly 1, with a cut from somewhere in the middle of the box to its edge.
fn faint_cut(jumper: Str, strength: F64, end: Spot, angle: u8) -> Text {
  z = end.place() / 2
  "(1 + {strength}{jumper.replace("#", "({z_minus(z)}exp({angle}i)/2)")})"
}

test "a box that a faint cut crosses has no points" (end: Spot, angle: u8, choice: u8) {
  points = each("z", "z^-3", "((z - 0.7)/(z + 0.7))")
  jumper = jumpers[choice % jumpers.size]
  expect search("{points}{faint_cut(jumper, 2e-9, end, angle)}", 1e-4) fails :jump
}

test "a faint cut is the reason that's given, though it also makes a point seem singular" {
  expect search("z^-3{faint_cut("log#", 2e-9, Spot { re: 1, im: 1 }, 2)}", 1e-4) fails :jump
  expect search("(z - 0.7)/(z + 0.7)*(1 + 2e-9 log(z))", 0.1) fails :jump
}

test "a jump of a billionth is the least that costs a box its points" (end: Spot, angle: u8) {
  expect search("z{faint_cut("log#/(2pi)", 1.01e-9, end, angle)}", 1e-4) fails :jump
  expect search("z{faint_cut("log#/(2pi)", 0.99e-9, end, angle)}", 1e-4).size == 1
  expect search(faint_cut("log#/(2pi)", 0.0009, end, angle), 1e-4).is_empty()
}

test "a faint jump on a smaller box only counts against points, and if the edge has none" {
  (points, doubt) = (Outcome.counted(search("z")), Outcome.uncertain(:singular))
  expect points.is_spoiled_by_faint_jump(0, 1e-9) and not doubt.is_spoiled_by_faint_jump(0, 1e-9)
  expect not points.is_spoiled_by_faint_jump(1e-12, 1e-4)
}

test "a faint cut is found, however far away it starts" {
  expect search("z^-3 (1 + 1e-9 log(z - 1e{each(1..=12)}))") fails :jump
}

test "a branch point is no pole, even if its faint cut is wholly inside the box" {
  expect search("(1 + 1e-6 log((z - 0.3)/z))/z^3", 1e-3) fails :jump
}

test "a point keeps its marker on a cut that the formula closes again" (spot: Spot, angle: u8) {
  z = spot.place()
  offset = z_minus(z)
  for closed in [
    "cos(sqrt#)",
    "exp(log#/2)/sqrt(3#)",
    "(log(7#) - log#)",
    "(asin(1 - #) + acos(1 - #))",
  ] {
    text = "{offset}{closed.replace("#", "({offset}exp({angle}i)/4 - 1)")}"
    expect search(text, 0.01) is [point] and point.is_at(z.re, z.im, :zero, 1, 0.01)
  }
}

test "the sliver that rounding leaves between two cuts is stepped over" (spot: Spot, angle: u8) {
  z = spot.place()
  w = "{z_minus(z)}exp({angle}i)/4 - 1"
  target = Target(parser.parse("sqrt({w} + 1000i - 1000i)/sqrt({w})"))
  for around in [box, Rect.square_around(z, 1e-5), Rect.square_around(z, 1e-12)] {
    expect Search { target, side: box.width(), smallest_side: 0 }.jump_around(around) == 0
  }
}

test "a value that only differs right on a cut is no jump, unless a walk lands there" {
  // The sum is log(7) on both sides, and 2 pi i more on the cut.
  expect search("(z - i/3)(log(z - i/3 - 4) + log(7/(z - i/3 - 4)))").size == 1
  expect search("z(log(z - 4) + log(7/(z - 4)))") fails :jump
}

type Doublings = Int where 0 <= it <= 8

test "two cuts a thousandth of a box apart or more are found" (
  spot: Spot,
  angle: u8,
  wider: Doublings,
) {
  // The cuts run right across the box, so it has no branch point to give them away.
  w = "({z_minus(spot.place() * 0.9)}exp({angle}i)/8 - 0.65)"
  gap = box.width() / 1000 * F64(2).powi(wider) / 8
  for jumper in jumpers {
    (first, second) = (jumper.replace("#", w), jumper.replace("#", "({w} + {gap}i)"))
    expect search("1 + 0.0011({first} - {second})") fails :jump
  }

  // One argument can cross its cut and come back, too.
  for height in [
    "im{w}(im{w} + {gap})",
    "1 - 2exp(-(im{w}/{gap})^2)",
    "cos(200*{gap}) - cos(400im{w} + 200*{gap})",
  ] {
    expect search("1 + 0.0011sqrt(i({height}) - 1)") fails :jump
  }
}

test "two cuts that meet at both ends, inside the box, are found" (angle: u8) {
  w = "(z - 0.8exp({angle}i))/(z + 0.8exp({angle}i))"
  expect search("log({w}*exp(0.005i)) - log({w}) + 1", 1e-3) fails :jump
}

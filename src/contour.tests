const square = Rect { left: -2, right: 2, bottom: -2, top: 2 }

fn corners_of(text: Str) -> List<(F64, F64)> {
  parse(text).pieces.map(part => (part.from.re, part.from.im))
}

fn mistake_in(text: Str) -> (Int, Text) {
  _ = parse(text) catch e { return (e.column, e.message) }
  panic("{text} was accepted")
}

test "each shape starts and runs as it's described" {
  expect corners_of("circle(i, 2)") == [(2.0, 1.0), (0.0, 3.0), (-2.0, 1.0), (0.0, -1.0)]
  expect corners_of(" semicircle ( 1 ,2 ) ") == [(-1.0, 0.0), (3.0, 0.0), (1.0, 2.0)]
  expect parse("semicircle(1, 2)").pieces.map(part => part.bend) == [0.0, pi / 2, pi / 2]
  expect corners_of("polygon(0, 2i, (1+i)^2, 1)")
    == [(0.0, 0.0), (0.0, 2.0), (0.0, 2.0), (1.0, 0.0)]
}

test "a part that's nothing but rounding counts as 0" {
  expect corners_of("circle(sin(pi), e^(2pi i))") == corners_of("circle(0, 1)")
  expect corners_of("polygon(0, e^(-i pi), e^(i pi/2))") == corners_of("polygon(0, -1, i)")
}

test "any other text is refused" {
  expect parse(
    each("", "circle", "Circle(0, 1)", "square(0, 1)", "circles(0, 1)", "circle()", "circle(1)")
  ) fails scan.ParseError { .. }
  expect parse(
    each("circle(0, 1", "circle(0, 1, 2)", "circle(0, 1)2", "polygon(0, 1, i,)", "circle(1/2i, 1)")
  ) fails scan.ParseError { .. }
}

test "a value has to be a constant that's defined" {
  expect mistake_in("circle({each("z", "z - z", "0z", "z^0")}, 1)")
    == (8, "this has to be a constant, with no z")
  expect mistake_in("polygon(0, 1, {each("1/0", "log(0)", "0/0", "exp(1000)", "1/sin(pi)")})")
    == (15, "this value is undefined")
}

test "a radius has to be real and positive" {
  radius = each("0", "-1", "i", "1 + 1e-12i", "sin(pi)", "sqrt(sin(pi))")
  expect mistake_in("circle(0, {radius})") == (11, "the radius has to be real and positive")
  expect mistake_in("semicircle(0, {radius})").0 == 15
}

test "a polygon has 3 to 100 corners" {
  expect corners_of("polygon(0{", 1".repeat(99)})").size == 100
  expect mistake_in("polygon(0{", 1".repeat(each(0, 1, 100))})").1.contains("3 to 100 corners")
}

test "a contour may touch the window's edge, but not leave it" {
  for text in ["circle(0, 2)", "circle(0, sqrt(2)^2)", "semicircle(-2i, 2)", "polygon(2, 2i, -2)"] {
    expect parse(text).fits(square)
  }

  expect parse("circle(0.1, 0.2)").fits(Rect { ..square, right: 0.3 })
  way = each("1", "i", "-1", "-i")
  expect not parse("circle({way} * 1e-12, 2)").fits(square)
  expect not parse("polygon(0, 1, {way} * 2.000001)").fits(square)
}

test "a value that has lost its digits doesn't pass for one in the window" {
  expect not parse("polygon(0, i, {each("tan(pi/2)", "3 + 1e16 sin(pi)")})").fits(square)
}

test "a round contour loops once around just the points inside it" (re: i8, im: i8) {
  // Some of these are on the line between an arc's ends.
  offset = Complex(F64(re % 12), F64(im % 12)) / 8
  z = offset + Complex(0.5, -1)
  (whole, half) = (parse("circle(0.5 - i, 1)"), parse("semicircle(0.5 - i, 1)"))
  expect whole.passes_within(0, z) == (offset.abs() == 1)
  if offset.abs() == 1 { return }
  expect whole.loops_around(z) == if offset.abs() < 1 { 1 } else { 0 }
  expect half.passes_within(0, z) == (offset.im == 0 and offset.abs() < 1)
  if half.passes_within(0, z) { return }
  expect half.loops_around(z) == if offset.abs() < 1 and offset.im > 0 { 1 } else { 0 }
}

test "a point that's a hair from a circle is on the right side of it" (degrees: u16) {
  way = Complex.polar(1, F64(degrees).to_radians())
  expect parse("circle(0, 1)").loops_around(way * (1 - 1e-12)) == 1
  expect parse("circle(0, 1)").loops_around(way * (1 + 1e-12)) == 0
}

test "a polygon's loops are its crossings of a ray, up less down" (places: [(i8, i8); 9]) {
  path = polygon(places.map(((re, im)) => Complex(F64(re), F64(im))))
  z = Complex(pi / 10, F64(0.5).sqrt())
  var crossings = 0
  for edge in path.pieces {
    share = (z.im - edge.from.im) / (edge.to.im - edge.from.im)
    if 0 < share < 1 and edge.at(share).re > z.re {
      crossings += if edge.to.im > edge.from.im { 1 } else { -1 }
    }
  }

  expect path.loops_around(z) == crossings
}

test "a polygon may go around twice, or go back the way it came" {
  expect parse("polygon(1, -i, -1+i, 1, -i, -1+i)").loops_around(complex.zero) == -2
  expect parse("polygon(1, i, -1-i, 1, -1-i, i)").loops_around(complex.zero) == 0
}

test "a contour meets a box that it touches or crosses, and not one that's inside it" {
  unit = parse("circle(0, 1)")
  expect unit.meets(Rect { left: 1, right: 2, bottom: -1, top: 1 })
  expect unit.meets(Rect { left: 0.6, right: 1, bottom: 0.8, top: 1 })
  expect unit.meets(Rect { left: -2, right: 2, bottom: 0.3, top: 0.3 }) and unit.meets(square)
  expect not unit.meets(Rect { left: 0.6 + 1e-12, right: 1, bottom: 0.8, top: 1 })
  expect not unit.meets(Rect.square_around(complex.zero, 0.7))
  expect parse("polygon(0, 0, 0)").meets(square)
  expect not parse("polygon(0, 1, i)").meets(Rect { ..square, top: -1e-12 })
}

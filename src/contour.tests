const square = Rect { left: -2, right: 2, bottom: -2, top: 2 }

fn corners_of(text: Str) -> List<(F64, F64)> {
  parse(text).pieces.map(part => (part.from.re, part.from.im))
}

fn mistake_in(text: Str) -> (Int, Text) {
  _ = parse(text) catch e { return (e.column, e.message) }
  panic("{text} was accepted")
}

test "each shape starts and runs as it's described" {
  expect corners_of("circle(i, 2)") == [(2.0, 1.0), (0.0, 3.0), (-2.0, 1.0), (0.0, -1.0)]
  expect corners_of(" semicircle ( 1 ,2 ) ") == [(-1.0, 0.0), (3.0, 0.0), (1.0, 2.0)]
  expect parse("semicircle(1, 2)").pieces.map(part => part.bend) == [0.0, pi / 2, pi / 2]
  expect corners_of("polygon(0, 2i, (1+i)^2, 1)")
    == [(0.0, 0.0), (0.0, 2.0), (0.0, 2.0), (1.0, 0.0)]
}

test "a part that's nothing but rounding counts as 0" {
  expect corners_of("circle(sin(pi), e^(2pi i))") == corners_of("circle(0, 1)")
  expect corners_of("polygon(0, e^(-i pi), e^(i pi/2))") == corners_of("polygon(0, -1, i)")
}

test "any other text is refused" {
  expect parse(
    each("", "circle", "Circle(0, 1)", "square(0, 1)", "circles(0, 1)", "circle()", "circle(1)")
  ) fails scan.ParseError { .. }
  expect parse(
    each("circle(0, 1", "circle(0, 1, 2)", "circle(0, 1)2", "polygon(0, 1, i,)", "circle(1/2i, 1)")
  ) fails scan.ParseError { .. }
}

test "a value has to be a constant that's defined" {
  expect mistake_in("circle({each("z", "z - z", "0z", "z^0")}, 1)")
    == (8, "this has to be a constant, with no z")
  expect mistake_in("polygon(0, 1, {each("1/0", "log(0)", "0/0", "exp(1000)", "1/sin(pi)")})")
    == (15, "this value is undefined")
}

test "a radius has to be real and positive" {
  radius = each("0", "-1", "i", "1 + 1e-12i", "sin(pi)", "sqrt(sin(pi))")
  expect mistake_in("circle(0, {radius})") == (11, "the radius has to be real and positive")
  expect mistake_in("semicircle(0, {radius})").0 == 15
}

test "a polygon has 3 to 100 corners" {
  expect corners_of("polygon(0{", 1".repeat(99)})").size == 100
  expect mistake_in("polygon(0{", 1".repeat(each(0, 1, 100))})").1.contains("3 to 100 corners")
}

test "a contour may touch the window's edge, but not leave it" {
  for text in ["circle(0, 2)", "circle(0, sqrt(2)^2)", "semicircle(-2i, 2)", "polygon(2, 2i, -2)"] {
    expect parse(text).fits(square)
  }

  expect parse("circle(0.1, 0.2)").fits(Rect { ..square, right: 0.3 })
  way = each("1", "i", "-1", "-i")
  expect not parse("circle({way} * 1e-12, 2)").fits(square)
  expect not parse("polygon(0, 1, {way} * 2.000001)").fits(square)
}

test "a value that has lost its digits doesn't pass for one in the window" {
  expect not parse("polygon(0, i, {each("tan(pi/2)", "3 + 1e16 sin(pi)")})").fits(square)
}

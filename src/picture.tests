import ./parser

const square = Rect { left: -1.5, right: 1.5, bottom: -1.5, top: 1.5 }

test "the picture has the window's shape" {
  wide = View(Rect { left: 0, right: 4, bottom: 0, top: 1 }, 100)
  expect (wide.width, wide.height) == (100, 25)
  sliver = View(Rect { left: 0, right: 1e-6, bottom: 0, top: 1 }, 100)
  expect (sliver.width, sliver.height) == (1, 100)
}

test "the real axis points right, and the imaginary axis up" {
  expect View(square, 3).pixel_center(2, 0).re > 0.99
  expect View(square, 3).pixel_center(2, 0).im > 0.99
  expect View(square, 3).pixel_center(1, 1) == complex.zero
}

test "an undefined pixel leaves its neighbors as they'd be without it" {
  var expected = paint(parser.parse("z + 2"), View(square, 3), :grid).pixels
  expected[4] = color.undefined
  expect paint(parser.parse("z + 2 + 0/z"), View(square, 3), :grid).pixels == expected
}

test "a PPM has its header, and then red, green and blue for each pixel" {
  view = View(Rect { ..square, top: 0 }, 2)
  pixels: List<Color> = [Color { red: 1, green: 2, blue: 3 }, Color { red: 4, green: 5, blue: 6 }]
  expect Picture { view, pixels }.ppm() == concat(["P6\n2 1\n255\n", [1, 2, 3, 4, 5, 6]])
}

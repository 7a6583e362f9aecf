import ./contour
import ./plane { Rect }

const square = Rect { left: -2, right: 2, bottom: -2, top: 2 }

test "a circle is white with black edges, and changes no pixel away from itself" {
  view = View(Rect { left: -1, right: 3, bottom: -1, top: 2 }, 120)
  var drawn = Picture { view, pixels: List.filled(120 * 90, color.undefined) }
  path = contour.parse("circle(0.5 + 0.25i, 1.25)")
  draw(edit drawn, path)
  tips = strokes(view, path)[1..].map(head => head[1])
  for at, pixel in drawn.pixels {
    center = Complex(F64(at % 120) + 0.5, F64(at / 120) + 0.5)
    away = ((center - Complex(45, 52.5)).abs() - 37.5).abs()
    if away < 0.55 { expect pixel == color.white }
    if tips.any(tip => (tip - center).abs() < 7) and away < 4.5 { continue }
    if 0.65 < away < 1.55 { expect pixel == color.black }
    if away > 1.65 { expect pixel == color.undefined }
  }
}

test "each arrowhead is on the contour, and points the way that it runs" {
  (text, is_counterclockwise) = each(
    ("circle(0, 1)", true),
    ("semicircle(-0.5i, 1.5)", true),
    ("polygon(1, i, -1-i)", true),
    ("polygon(1, -1-i, i)", false),
  )

  path = contour.parse(text)
  heads = strokes(View(square, 400), path)[1..]
  expect heads.size >= 3
  for head in heads {
    [left, tip, right] = head.map(at => Complex(at.re / 100 - 2, 2 - at.im / 100))
      else panic("an arrowhead has three places")
    expect path.pieces.any(part => part.distance_to(tip) < 1e-12)
    expect ((tip / (left + right)).im > 0) == is_counterclockwise
  }
}

test "many short edges share their arrowheads" {
  path = contour.polygon(List.filled_by(100, at => Complex.polar(1, F64(at) * 0.0628)))
  expect 5 <= strokes(View(square, 800), path).size - 1 <= 15
}

test "a contour with no length is a dot, in a picture of any size" {
  side = each(1, 9)
  var drawn = Picture {
    view: View(square, side),
    pixels: List.filled(side * side, color.undefined),
  }

  draw(edit drawn, contour.parse(each("polygon(0, 0, 0)", "circle(0, 1e-300)")))
  expect drawn.pixels[side * side / 2] == color.white
}

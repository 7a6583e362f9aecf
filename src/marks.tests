import ./parser
import ./picture
import ./plane { Rect }
import ./survey

const square = Rect { left: -2, right: 2, bottom: -2, top: 2 }
const red = Color { red: 255, green: 0, blue: 0 }

fn points_of(text: Str) -> List<Point> { survey.search(parser.parse(text), square).points }

fn blank(side: Side) -> Picture {
  Picture { view: View(square, side), pixels: List.filled(side * side, red) }
}

// Draws five rows of seven pixels around one, with # for black and . for white.
fn Picture.around(self, column: Int, row: Int) -> List<Text> {
  List.filled_by(
    5,
    y => List
      .filled_by(7, x => {
        pixel = @pixels[(row + y - 2) * @view.width + column + x - 3]
        if pixel == color.black { "#" } else if pixel == color.white { "." } else { "?" }
      })
      .join(""),
  )
}

test "each marker stands on its point, and shows its kind and order" {
  var marked = blank(100)
  draw_markers(edit marked, points_of("(z - 1.02 - 0.98i)^12/(z + 0.98 + 1.02i)^3"))
  expect marked.around(75, 25) == [".#..###", "##....#", ".#..###", ".#..#..", "###.###"]
  expect marked.around(25, 75) == ["##...##", "####.##", "##...##", "####.##", "##...##"]
  expect marked.pixels.count(pixel => pixel != red) < 400
}

test "a marker on the edge is cut off there" {
  var marked = blank(each(1, 100))
  draw_markers(edit marked, points_of("(z + 2 - 2i)/(z - 2 + 2i)"))
  expect marked.pixels[0] != red and marked.pixels[marked.pixels.size - 1] != red
}

test "markers that crowd each other shrink, and lose their labels" {
  shown = markers(View(square, 720), points_of("(z + 1) z (z - 0.001)"))
  expect shown.map(marker => (marker.radius, marker.label)) == [(10.0, "1"), (2.5, ""), (2.5, "")]
}

test "stripes cover an uncertain area, and nothing else" {
  var marked = blank(40)
  rect = Rect { left: 0, right: 2, bottom: 1, top: 2 }
  hatch(edit marked, [Area { rect, boxes: 1, doubt: :jump }])
  for at, pixel in marked.pixels {
    (column, row) = (at % 40, at / 40)
    expect (pixel != red) == (column >= 20 and row < 10 and (column + row) % 2 == 0)
  }
}

test "undefined values put no stripes on their neighbors" {
  var marked = blank(8)
  hatch(edit marked, [Area { rect: square, boxes: 1, doubt: :undefined }])
  expect marked == blank(8)
}

test "a marker's edge is never the undefined gray, wherever in a pixel it stands" {
  kind = each(Kind.all)
  for step in 0..200 {
    var marked = blank(20)
    draw(edit marked, Marker { x: 10 + F64(step) / 200, y: 10, radius: 7, kind, label: "1" })
    expect not marked.pixels.has(color.undefined)
  }
}

test "every digit of an order is drawn as itself" {
  var rows: List<Text> = List.filled(5, "")
  for label in ["01", "23", "45", "67", "89"] {
    var marked = blank(20)
    draw(edit marked, Marker { x: 10.5, y: 10.5, radius: 7, kind: :zero, label })
    for y, row in marked.around(10, 10) { rows[y] += "{row} " }
  }

  expect rows == [
    "###..#. ###.### #.#.### ###.### ###.### ",
    "#.#.##. ..#...# #.#.#.. #.....# #.#.#.# ",
    "#.#..#. ###.### ###.### ###...# ###.### ",
    "#.#..#. #.....# ..#...# #.#...# #.#...# ",
    "###.### ###.### ..#.### ###...# ###.### ",
  ]
}

test "a marker is centered on its point, and leaves the undefined pixels around it gray" {
  view = View(Rect { left: -1, right: 3, bottom: -0.5, top: 1.5 }, 80)
  var marked = Picture { view, pixels: List.filled(80 * 40, color.undefined) }
  draw_markers(edit marked, points_of(each("z - 1.5 - i", "1/(z - 1.5 - i)")))
  for at, pixel in marked.pixels {
    away = (F64(at % 80) - 49.5).hypot(F64(at / 80) - 9.5)
    if away < 5 { expect pixel != color.undefined }
    if away > 9.5 { expect pixel == color.undefined }
  }
}

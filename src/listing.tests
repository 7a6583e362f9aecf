import ./complex { Complex }
import ./helpers { z_minus }
import ./parser
import ./survey

type Scale = Int where -90 <= it <= 90
type Distance = Int where 0 <= it <= 6
type Power = Int where -5 <= it <= 5 and it != 0

// The window's size is about 10^scale, and it's about 10^distance times that far from 0.
test "a point is listed truly, in a window of any size and place" (
  scale: Scale,
  distance: Distance,
  re: i8,
  im: i8,
  power: Power,
) {
  unit = F64.from_decimal(1, scale)
  middle = F64.from_decimal(1, scale + distance)
  window = plane.window(middle - unit, middle + unit, -middle - unit / 100, -middle + unit / 100)
  z = Complex(middle, -middle) + Complex(F64(re), F64(im) / 100) * (unit / 129)
  function = parser.parse("({z_minus(z)}/{unit})^{power}")

  list = text(survey.search(function, window), window)
  [_, _, _, row] = list.lines() else panic("expected one point in {list}")
  [kind, order, turns, x, y, within] = row.words().list() else panic("expected six columns")
  expect kind == if power > 0 { "zero" } else { "pole" }
  expect order.to_int() == power.abs() and turns.to_int() == power
  expect (Complex(number(x), number(y)) - z).abs() <= number(within) <= unit * 1e-5
}

fn number(cell: Str) -> F64 { cell.to_float() else panic("{cell} isn't a number") }

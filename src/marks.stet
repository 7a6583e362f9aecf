// Draws the findings into a picture's pixels: stripes over uncertain boxes, and a marker on each
// point. A zero is a white disc and a pole is a black diamond, each with its order inside.
import ./color { Color }
import ./complex { Complex }
import ./locate { Kind, Point }
import ./picture { Picture, Side, View }
import ./survey { Area }

pub fn hatch(edit picture: Picture, areas: [Area]) {
  // An undefined pixel keeps its color, and no other pixel takes it on.
  claim every at, pixel in picture.pixels {
    (pixel == color.undefined) == ((old picture.pixels)[at] == color.undefined)
  }

  view = picture.view
  period = max(max(view.width, view.height) / 130, 4)
  for area in areas {
    // Undefined values show by their own color, and stripes would spoil the pixels beside them.
    if area.doubt == :undefined { continue }
    (x0, y0) = view.position(Complex(area.rect.left, area.rect.top))
    (x1, y1) = view.position(Complex(area.rect.right, area.rect.bottom))
    (left, right) = touched(x0, x1, view.width)
    (top, bottom) = touched(y0, y1, view.height)
    for row in top..bottom {
      for column in left..right {
        at = row * view.width + column
        picture.pixels[at] = striped(picture.pixels[at], (column + row) % period * 4 / period)
      }
    }
  }
}

// Stripes of black and white show on any color.
fn striped(pixel: Color, stripe: Int) -> Color {
  if pixel == color.undefined { return pixel }
  match stripe {
    0 => color.black
    2 => color.white
    else => pixel
  }
}

pub data Marker { x: F64, y: F64, radius: F64, kind: Kind, label: Text }

// Markers shrink where they crowd each other, down to dots that are too small for a label.
pub fn markers(view: View, points: [Point]) -> List<Marker> {
  claim result.size == points.size
  claim every at, marker in result { marker.kind == points[at].kind }
  claim every at, marker in result {
    identical((marker.x, marker.y), view.position(points[at].place))
  }

  // A label is its own point's order, and is only left out if another point is close by.
  claim every at, marker in result {
    marker.label == "{points[at].order()}"
      or (marker.label.is_empty() and is_crowded(view, points, at))
  }

  full_radius = full_radius_in(view)
  centers = points.map(point => view.position(point.place))
  List.filled_by(points.size, at => {
    (x, y) = centers[at]
    var radius = full_radius
    for other, center in centers {
      invariant radius >= 0.6 * full_radius or is_crowded(view, points, at)

      if other != at { radius = min(radius, distance(centers[at], center) / 2) }
    }

    label = if radius >= 0.6 * full_radius { "{points[at].order()}" } else { "" }
    Marker { x, y, radius: max(radius, full_radius / 4), kind: points[at].kind, label }
  })
}

fn full_radius_in(view: View) -> F64 { max(F64(max(view.width, view.height)) / 72, 7) }

fn distance(from: (F64, F64), to: (F64, F64)) -> F64 { Complex(from.0 - to.0, from.1 - to.1).abs() }

// Whether another point leaves too little room for a marker that a label fits in.
spec fn is_crowded(view: View, points: [Point], at: Int) -> Bool {
  0 <= at < points.size and any other, point in points {
    other != at
      and not (distance(view.position(points[at].place), view.position(point.place)) / 2
        >= 0.6 * full_radius_in(view))
  }
}

// How far a diamond's corners reach, in radii, for it to look as large as a disc.
pub const diamond_reach = 1.25

pub fn draw_markers(edit picture: Picture, points: [Point]) {
  // A marker may cover an undefined pixel, but makes no other look like one.
  claim every at, pixel in picture.pixels {
    if pixel == color.undefined { (old picture.pixels)[at] == color.undefined }
  }

  for marker in markers(picture.view, points) { draw(edit picture, marker) }
}

fn draw(edit picture: Picture, marker: Marker) {
  view = picture.view
  reach = marker.radius * diamond_reach + 1
  (left, right) = touched(marker.x - reach, marker.x + reach, view.width)
  (top, bottom) = touched(marker.y - reach, marker.y + reach, view.height)
  for row in top..bottom {
    for column in left..right {
      at = row * view.width + column
      picture.pixels[at] = marker.over(picture.pixels[at], column, row)
    }
  }
}

// The color of a pixel, once the marker has been laid over it.
fn Marker.over(self, pixel: Color, column: Int, row: Int) -> Color {
  (x, y) = (F64(column) + 0.5 - @x, F64(row) + 0.5 - @y)
  (fill, ink, depth) = match @kind {
    :zero => (color.white, color.black, @radius - x.hypot(y))
    :pole =>
      (color.black, color.white, (@radius * diamond_reach - x.abs() - y.abs()) / F64(2).sqrt())
  }

  if @has_label_at(column, row) { return ink }
  outline = max(@radius / 7, 0.7)
  pixel.mix(ink, (depth + 0.5).clamp(0, 1)).mix(fill, (depth - outline + 0.5).clamp(0, 1))
}

// Each digit is five rows of three dots, with a row in each octal digit.
const digit_shapes: [Int; 10] = [
  0o75557, 0o26227, 0o71747, 0o71717, 0o55711, 0o74717, 0o74757, 0o71111, 0o75757, 0o75717,
]

fn Marker.has_label_at(self, column: Int, row: Int) -> Bool {
  if @label.is_empty() { return false }
  dots_across = 4 * @label.size - 1
  dot = max((@radius * 1.35 / F64(max(dots_across, 7))).round(), 1)
  across = ((F64(column) - (@x - dot * F64(dots_across) / 2).round()) / dot).floor()
  down = ((F64(row) - (@y - dot * 2.5).round()) / dot).floor()
  x = across.to_int(0, dots_across - 1) else return false
  y = down.to_int(0, 4) else return false
  shape = digit_shapes[Int(@label[x / 4] - '0')]
  x % 4 < 3 and ((shape >> (14 - 3 * y - x % 4)) & 1) == 1
}

// The first pixel that a stretch touches and the one after its last, out of `count`.
pub fn touched(from: F64, to: F64, count: Side) -> (Int, Int) {
  (from.floor().to_int_clamped(0, count), to.ceil().to_int_clamped(0, count))
}

// The list of what was found, as text.
import unicode
import ./complex { Complex }
import ./locate { Kind, Point }
import ./plane { Rect }
import ./survey { Area, Findings }

pub fn text(findings: Findings, window: Rect) -> Text {
  var list = "{summary(findings)}\n"
  if not findings.points.is_empty() {
    rows = findings.points.map(point => point_row(point, window))
    list.add(section("kind order turns re im within", rows))
  }

  if not findings.uncertain.is_empty() {
    list.add(section("uncertain left right bottom top why", findings.uncertain.map(area_row)))
  }

  list
}

pub fn summary(findings: Findings) -> Text {
  boxes = findings.uncertain.sum(area => area.boxes)
  uncertain = boxes.with_noun("uncertain box", "uncertain boxes")
  "{tally(findings.points, :zero)}, {tally(findings.points, :pole)}, {uncertain}"
}

fn tally(points: [Point], kind: Kind) -> Text {
  orders = points.filter(point => point.kind == kind).map(point => point.order())
  count = orders.size.with_noun(kind.name)
  if orders.sum() == orders.size {
    count
  } else {
    "{count} ({orders.sum().with_commas()} by order)"
  }
}

pub fn section(headings: Str, rows: [List<Text>]) -> Text {
  heading: List<Text> = headings.words().map(word => "{word}")
  "\n{unicode.format_table([heading] + rows, [])}"
}

// A place is rounded to eight digits of the window. Its box is usually much smaller than that, so
// points that mirror each other get the same digits.
pub fn place_and_within(point: Point, window: Rect) -> (Complex, F64) {
  exponent = plane.leading_exponent(window.longer_side()) - 8
  error = point.box.diagonal() + 0.75 * F64.from_decimal(1, exponent)
  (re, im) = (plane.round_at(point.place.re, exponent), plane.round_at(point.place.im, exponent))
  (Complex(re, im), plane.simplest_between(error, 2 * error))
}

fn point_row(point: Point, window: Rect) -> List<Text> {
  (place, within) = place_and_within(point, window)
  [point.kind.name, "{point.order()}", signed(point.turns), "{place.re}", "{place.im}", "{within}"]
}

pub fn signed(count: Int) -> Text {
  if count > 0 { "+{count}" } else { "{count}" }
}

// The edges are rounded inward, so that they can't take in a point that's listed.
fn area_row(area: Area) -> List<Text> {
  rect = area.rect
  slack = min(rect.width(), rect.height()) / 100
  [
    area.boxes.with_noun("box", "boxes"),
    "{plane.simplest_between(rect.left, rect.left + slack)}",
    "{plane.simplest_between(rect.right - slack, rect.right)}",
    "{plane.simplest_between(rect.bottom, rect.bottom + slack)}",
    "{plane.simplest_between(rect.top - slack, rect.top)}",
    area.doubt.explanation,
  ]
}

pub fn times_i(number: Str) -> Text {
  match number {
    "1" => "i"
    "-1" => "-i"
    else => "{number}i"
  }
}

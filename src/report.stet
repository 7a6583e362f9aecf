// The report on a contour, as text.
import ./complex { Complex }
import ./estimate { Estimate }
import ./listing
import ./plane { Rect }
import ./theorems { Inside, Measures, Reading }

const finest_exponent = -8

pub fn text(measures: Measures, window: Rect) -> Text {
  var report = "{turns_line(measures)}\n{inside_line(measures)}\n{integral_line(measures)}\n"
  rows = List.filled_by(measures.inside.size, at => {
    inside_row(measures.inside[at], measures.residues[at], window)
  })

  if not rows.is_empty() {
    report.add(listing.section("inside order loops re im residue within", rows))
  }

  report
}

pub fn turns_line(measures: Measures) -> Text {
  "turns along the contour: {reading_text(measures.turns, turns => listing.signed(turns))}"
}

fn inside_line(measures: Measures) -> Text {
  warning = if measures.may_miss_points { " (some may be missing)" } else { "" }
  "turns of the points inside: {listing.signed(theorems.turns_of(measures.inside))}{warning}"
}

pub fn integral_line(measures: Measures) -> Text {
  "integral: {reading_text(measures.integral, sum => digits_and_within(sum).join(" within "))}"
}

fn reading_text<T>(reading: Reading<T>, number_text: fn(T) -> Text) -> Text {
  match reading {
    :number(number) => number_text(number)
    :meets(obstacle) => "uncertain (it meets {obstacle.description})"
    :uncertain => "uncertain"
  }
}

fn inside_row(inside: Inside, residue: Reading<Estimate>?, window: Rect) -> List<Text> {
  Inside { point, loops } = inside
  (place, _) = listing.place_and_within(point, window)
  row: List<Text> = [
    point.kind.name,
    "{point.order()}",
    listing.signed(loops),
    "{place.re}",
    "{place.im}",
  ]
  row + residue_cells(residue)
}

fn residue_cells(residue: Reading<Estimate>?) -> List<Text> {
  match residue {
    none => ["-", "-"]
    some(:number(found)) => digits_and_within(found)
    some(_) => ["uncertain", "-"]
  }
}

// Keeps as many digits as it can, while the error and the rounding add up to one in the last.
fn digits_and_within(found: Estimate) -> List<Text> {
  require found.value.is_finite(), found.error.is_finite()

  var exponent = finest_exponent
  loop {
    within = F64.from_decimal(1, exponent)
    rounded =
      Complex(plane.round_at(found.value.re, exponent), plane.round_at(found.value.im, exponent))
    if (rounded - found.value).abs() + found.error <= within {
      return [complex_text(rounded), "{within}"]
    }

    exponent += 1
  }
}

fn complex_text(number: Complex) -> Text {
  (re, im) = (decimal(number.re), listing.times_i(decimal(number.im)))
  if number.im == 0 { return re }
  if number.re == 0 { return im }
  if number.im > 0 { "{re}+{im}" } else { "{re}{im}" }
}

// A negative exponent's sign would be hard to tell from the one between the parts.
fn decimal(number: F64) -> Text {
  if number.abs() < 1 { number.without_exponent() } else { "{number}" }
}

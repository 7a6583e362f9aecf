// The report on a contour, as text.
import ./complex { Complex }
import ./estimate { Estimate }
import ./listing
import ./pi_multiple { Multiple }
import ./plane { Rect }
import ./theorems { Inside, Measures, Reading }

const finest_exponent = -8

// How the integral and the residues are written.
pub type Notation = decimals | multiples_of_pi

type Part = decimal(F64) | multiple(Multiple)
data Written { re: Part, im: Part, within: F64 }

pub fn text(measures: Measures, window: Rect, notation: Notation) -> Text {
  var report = "{turns_line(measures)}\n{inside_line(measures)}\n"
  report.add("{integral_line(measures, notation)}\n")
  rows = measures.inside.map(inside => inside_row(inside, window, notation))
  if not rows.is_empty() {
    report.add(listing.section("inside order loops re im residue within", rows))
  }

  report
}

pub fn turns_line(measures: Measures) -> Text {
  "turns along the contour: {reading_text(measures.turns, turns => listing.signed(turns))}"
}

fn inside_line(measures: Measures) -> Text {
  warning = if measures.may_miss_points { " (some may be missing)" } else { "" }
  "turns of the points inside: {listing.signed(theorems.turns_of(measures.inside))}{warning}"
}

pub fn integral_line(measures: Measures, notation: Notation) -> Text {
  total = reading_text(measures.integral, sum => digits_and_within(sum, notation).join(" within "))
  "integral: {total}"
}

fn reading_text<T>(reading: Reading<T>, number_text: fn(T) -> Text) -> Text {
  match reading {
    :number(number) => number_text(number)
    :meets(obstacle) => "uncertain (it meets {obstacle.description})"
    :uncertain => "uncertain"
  }
}

fn inside_row(inside: Inside, window: Rect, notation: Notation) -> List<Text> {
  Inside { point, loops, residue } = inside
  (place, _) = listing.place_and_within(point, window)
  row: List<Text> = [
    point.kind.name,
    "{point.order()}",
    listing.signed(loops),
    "{place.re}",
    "{place.im}",
  ]
  row + residue_cells(residue, notation)
}

fn residue_cells(residue: Reading<Estimate>?, notation: Notation) -> List<Text> {
  match residue {
    none => ["-", "-"]
    some(:number(found)) => digits_and_within(found, notation)
    some(_) => ["uncertain", "-"]
  }
}

fn digits_and_within(found: Estimate, notation: Notation) -> List<Text> {
  number = match notation {
    :decimals => in_decimals(found)
    :multiples_of_pi => in_multiples(found)
  }

  [complex_text(number), "{number.within}"]
}

// Keeps as many digits as it can, while the error and the rounding add up to one in the last.
fn in_decimals(found: Estimate) -> Written {
  require found.value.is_finite(), found.error.is_finite()
  claim result.re is :decimal(_) and result.im is :decimal(_)

  var exponent = finest_exponent
  loop {
    rounded = Written {
      re: :decimal(plane.round_at(found.value.re, exponent)),
      im: :decimal(plane.round_at(found.value.im, exponent)),
      within: F64.from_decimal(1, exponent),
    }

    if rounded.covers(found) { return rounded }
    exponent += 1
  }
}

// A multiple can be near the decimals and yet make `within` false, as pi would for 3.141593.
// The two parts share that bound, so they are tried together first, and then one at a time.
fn in_multiples(found: Estimate) -> Written {
  // The bound is the usual one, and it still takes in the error and all that the writing moved.
  claim identical(result.within, in_decimals(found).within)
  claim (Complex(result.re.value(), result.im.value()) - found.value).abs() + found.error
    <= result.within

  // Each part is its usual decimals, or a multiple that's near them.
  claim may_stand_for(result.re, in_decimals(found).re)
  claim may_stand_for(result.im, in_decimals(found).im)

  usual = in_decimals(found)
  (re, im) = (usual.re.multiple_if_near(), usual.im.multiple_if_near())
  choices = [Written { ..usual, re, im }, Written { ..usual, re }, Written { ..usual, im }]
  choices.first_where(choice => choice.covers(found)) else usual
}

spec fn may_stand_for(part: Part, usual: Part) -> Bool {
  identical(part, usual)
    or (part is :multiple(multiple) and (multiple.value() - usual.value()).abs() <= 0.000001)
}

fn Written.covers(self, found: Estimate) -> Bool {
  (Complex(@re.value(), @im.value()) - found.value).abs() + found.error <= @within
}

fn Part.multiple_if_near(self) -> Part {
  if pi_multiple.near(@value()) is some(multiple) { :multiple(multiple) } else { self }
}

fn Part.value(self) -> F64 {
  match self {
    :decimal(number) => number
    :multiple(multiple) => multiple.value()
  }
}

fn complex_text(number: Written) -> Text {
  re = match number.re {
    :decimal(digits) => decimal(digits)
    :multiple(multiple) => multiple.real_text()
  }

  im = match number.im {
    :decimal(digits) => listing.times_i(decimal(digits))
    :multiple(multiple) => multiple.imaginary_text()
  }

  if number.im.value() == 0 { return re }
  if number.re.value() == 0 { return im }
  if number.im.value() > 0 { "{re}+{im}" } else { "{re}{im}" }
}

// A negative exponent's sign would be hard to tell from the one between the parts.
fn decimal(number: F64) -> Text {
  if number.abs() < 1 { number.without_exponent() } else { "{number}" }
}

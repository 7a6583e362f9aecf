// Rectangles in the complex plane.
import ./complex { Complex }

pub data Rect { left: F64, right: F64, bottom: F64, top: F64 }

pub fn Rect.square_around(center: Complex, radius: F64) -> Rect {
  Rect {
    left: center.re - radius,
    right: center.re + radius,
    bottom: center.im - radius,
    top: center.im + radius,
  }
}

pub fn Rect.width(self) -> F64 { @right - @left }

pub fn Rect.height(self) -> F64 { @top - @bottom }

pub fn Rect.longer_side(self) -> F64 { max(@width(), @height()) }

pub fn Rect.diagonal(self) -> F64 { @width().hypot(@height()) }

pub fn Rect.center(self) -> Complex { Complex((@left + @right) / 2, (@bottom + @top) / 2) }

// Counterclockwise, from the bottom left.
pub fn Rect.corners(self) -> [Complex; 4] {
  [Complex(@left, @bottom), Complex(@right, @bottom), Complex(@right, @top), Complex(@left, @top)]
}

// The size of its largest coordinate, which sets how finely floats can divide it.
pub fn Rect.reach(self) -> F64 {
  max(max(@left.abs(), @right.abs()), max(@bottom.abs(), @top.abs()))
}

// A length that rounding could hide, anywhere in it.
pub fn Rect.blur(self) -> F64 { @reach() * 4 * F64.epsilon() }

pub fn Rect.widened(self, margin: F64) -> Rect {
  Rect {
    left: @left - margin,
    right: @right + margin,
    bottom: @bottom - margin,
    top: @top + margin,
  }
}

// Splits it in four, at this share of its width and of its height. Returns none if it's too small
// for floats to split there.
pub fn Rect.quarters(self, across: F64, up: F64) -> [Rect; 4]? {
  (re, im) = (@left + @width() * across, @bottom + @height() * up)
  if not (@left < re < @right and @bottom < im < @top) { return none }
  [
    Rect { ..self, right: re, top: im },
    Rect { ..self, left: re, top: im },
    Rect { ..self, right: re, bottom: im },
    Rect { ..self, left: re, bottom: im },
  ]
}

// A point on the line between two neighbors belongs to just one of them.
pub fn Rect.has(self, z: Complex) -> Bool { @left <= z.re < @right and @bottom <= z.im < @top }

pub fn Rect.has_area(self) -> Bool { @left < @right and @bottom < @top }

pub fn Rect.is_within(self, outer: Rect) -> Bool {
  outer.left <= @left and @right <= outer.right and outer.bottom <= @bottom and @top <= outer.top
}

pub fn Rect.touches(self, other: Rect) -> Bool {
  @left <= other.right and other.left <= @right and @bottom <= other.top and other.bottom <= @top
}

// Returns the part that both have, which may be only an edge.
pub fn Rect.overlap(self, other: Rect) -> Rect? {
  part = Rect {
    left: max(@left, other.left),
    right: min(@right, other.right),
    bottom: max(@bottom, other.bottom),
    top: min(@top, other.top),
  }

  if part.left <= part.right and part.bottom <= part.top { part } else { none }
}

// The search's claims are stated with these.
test "a neighbor touches a rectangle, but has none of its points" {
  unit = Rect { left: 0, right: 1, bottom: 0, top: 1 }
  (x, y) = (F64(each(-2..=2)), F64(each(-2..=2)))
  other = Rect { left: x, right: x + 1, bottom: y, top: y + 1 }
  expect other.touches(unit) == (x.abs() <= 1 and y.abs() <= 1)
  expect other.is_within(unit) == (other == unit)
  expect other.has(each(complex.zero, Complex(0.999, 0.999))) == (other == unit)
}

// The point inside it that takes the fewest digits to write.
pub fn Rect.simplest_point(self) -> Complex {
  claim if @has_area() { @has(result) }

  // The right and top edges belong to its neighbors.
  Complex(
    simplest_between(@left, @right.nextafter(@left)),
    simplest_between(@bottom, @top.nextafter(@bottom)),
  )
}

// The number in a range that takes the fewest digits to write.
pub fn simplest_between(low: F64, high: F64) -> F64 {
  claim if low <= high { low <= result <= high }

  if low <= 0 <= high { return 0 }
  middle = ((low + high) / 2).clamp(low, high)
  leading = leading_exponent(middle)
  for exponent in reverse leading - 15..=leading + 1 {
    rounded = round_at(middle, exponent)
    if low <= rounded <= high { return rounded }
  }

  middle
}

// The power of ten that the first digit stands for, as 2 is for 512.
pub fn leading_exponent(number: F64) -> Int {
  number.abs().log10().floor().to_int() else panic("the number is finite, and isn't zero")
}

// Rounds to a multiple of a power of ten, so that the result prints without stray digits.
pub fn round_at(number: F64, exponent: Int) -> F64 {
  digits = (number / F64.from_decimal(1, exponent)).round().to_int() else return number
  F64.from_decimal(digits, exponent)
}

expect simplest_between(-1e-9, 2e-9) == 0 and simplest_between(0.2999, 0.3002) == 0.3
expect simplest_between(-1.41431, -1.41412) == -1.4142 and simplest_between(80, 120) == 100

pub table WindowError | message: LogLine {
  backward            | "each minimum has to be below its maximum"
  too_large           | "its numbers have to be between -1e100 and 1e100"
  too_small           | "it's too small for the arithmetic to tell its points apart"
}

// Returns the part of the plane to look at, if floats can resolve it.
pub fn window(left: F64, right: F64, bottom: F64, top: F64) -> Rect {
  if not (left < right and bottom < top) { fail WindowError.backward }
  rect = Rect { left, right, bottom, top }
  if rect.reach() > 1e100 { fail WindowError.too_large }
  smallest = max(rect.reach() * 1e-9, 1e-100)
  if rect.width() < smallest or rect.height() < smallest { fail WindowError.too_small }
  rect
}

expect window(0, 2, -1, 1) == Rect { left: 0, right: 2, bottom: -1, top: 1 }
expect window(1, 1, 0, 1) fails :backward
expect window(0, 1, F64.nan(), 1) fails :backward
expect window(0, F64.infinity(), 0, 1) fails :too_large
expect window(1, 1 + 1e-12, 0, 1) fails :too_small

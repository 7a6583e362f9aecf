// Rectangles in the complex plane.
import ./complex { Complex }

pub data Rect { left: F64, right: F64, bottom: F64, top: F64 }

pub fn Rect.width(self) -> F64 { @right - @left }

pub fn Rect.height(self) -> F64 { @top - @bottom }

pub fn Rect.longer_side(self) -> F64 { max(@width(), @height()) }

pub fn Rect.center(self) -> Complex { Complex((@left + @right) / 2, (@bottom + @top) / 2) }

pub table WindowError | message: LogLine {
  backward            | "each minimum has to be below its maximum"
  too_large           | "its numbers have to be between -1e100 and 1e100"
  too_small           | "it's too small for the arithmetic to tell its points apart"
}

// Returns the part of the plane to look at, if floats can resolve it.
pub fn window(left: F64, right: F64, bottom: F64, top: F64) -> Rect {
  if not (left < right and bottom < top) { fail WindowError.backward }
  reach = max(max(left.abs(), right.abs()), max(bottom.abs(), top.abs()))
  if reach > 1e100 { fail WindowError.too_large }
  rect = Rect { left, right, bottom, top }
  if min(rect.width(), rect.height()) < max(reach * 1e-9, 1e-100) { fail WindowError.too_small }
  rect
}

expect window(0, 2, -1, 1) == Rect { left: 0, right: 2, bottom: -1, top: 1 }
expect window(1, 1, 0, 1) fails :backward
expect window(0, 1, F64.nan(), 1) fails :backward
expect window(0, F64.infinity(), 0, 1) fails :too_large
expect window(1, 1 + 1e-12, 0, 1) fails :too_small

// A piece of a path, which is a straight line or an arc.
import math { tau }
import ./complex { Complex }
import ./plane { Rect }

// `bend` is the angle that it turns left by, which is 0 for a line. It's held by its ends, and not
// by a center, so that its parts join exactly, and a short one has all the digits of its place.
pub data Piece { from: Complex, to: Complex, bend: F64 = 0 }

// The point at this share of the way along it.
pub fn Piece.at(self, share: F64) -> Complex {
  if @bend == 0 { return @from + (@to - @from) * share }
  size = (@bend * share / 2).sin() / (@bend / 2).sin()
  @from + (@to - @from) * Complex.polar(size, @bend * (share - 1) / 2)
}

// The derivative of `at`.
pub fn Piece.velocity(self, share: F64) -> Complex {
  if @bend == 0 { return @to - @from }
  (@to - @from) * Complex.polar(@bend / 2 / (@bend / 2).sin(), @bend * (share - 0.5))
}

pub fn Piece.length(self) -> F64 { @velocity(0.5).abs() }

// A contour's arcs each stay in one quarter of their circle, so their ends are their extremes.
pub fn Piece.bounds(self) -> Rect {
  Rect {
    left: min(@from.re, @to.re),
    right: max(@from.re, @to.re),
    bottom: min(@from.im, @to.im),
    top: max(@from.im, @to.im),
  }
}

pub fn Piece.split_at(self, share: F64) -> [Piece; 2] {
  joint = @at(share)
  [
    Piece { from: @from, to: joint, bend: @bend * share },
    Piece { from: joint, to: @to, bend: @bend * (1 - share) },
  ]
}

// This is off center, where a person is unlikely to have put a removable singularity.
pub fn Piece.split(self) -> [Piece; 2] { @split_at(0.41421356237309515) }

pub fn Piece.split_shorter_than(self, longest: F64) -> List<Piece> {
  if @length() <= longest { return [self] }
  @split().flat_map(part => part.split_shorter_than(longest))
}

// Splits it until no part is longer than its distance from any of these places.
pub fn Piece.split_near(self, places: [Complex], blur: F64) -> List<Piece> {
  near = places.filter(place => @distance_to(place) < @length())
  if near.is_empty() or @length() <= blur { return [self] }
  @split().flat_map(part => part.split_near(near, blur))
}

pub fn Piece.distance_to(self, z: Complex) -> F64 {
  if @bend == 0 {
    along = (z - @from) / (@to - @from)
    if 0 < along.re < 1 { return along.im.abs() * @length() }
  } else {
    (toward, spoke) = (z - @center(), @from - @center())
    if 0 < (toward / spoke).arg() < @bend { return (toward.abs() - spoke.abs()).abs() }
  }

  min((z - @from).abs(), (z - @to).abs())
}

pub fn Piece.meets(self, rect: Rect, blur: F64) -> Bool {
  if not @bounds().touches(rect.widened(blur)) { return false }
  @length() <= blur or @split().any(part => part.meets(rect, blur))
}

// The angle that it sweeps out as seen from z, which isn't on it.
pub fn Piece.angle_around(self, z: Complex) -> F64 {
  angle = ((@to - z) / (@from - z)).arg()

  // From inside its circle, an arc only ever goes counterclockwise.
  is_inside = @bend != 0 and (z - @center()).abs() < (@from - @center()).abs()
  if is_inside and angle < 0 { angle + tau } else { angle }
}

// The center of an arc's circle.
fn Piece.center(self) -> Complex {
  @from + (@to - @from) * Complex(0.5, 0.5 / (@bend / 2).tan())
}

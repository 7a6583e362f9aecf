// Where the many-valued functions jump. Rounding leaves e^(-i pi) a hair below the negative axis,
// and that mustn't choose its logarithm.
import ./complex { Complex }

// Each runs along an axis: leftward from 0, outward from ±1, or outward from ±i.
pub type Cut = below_zero | beyond_one | beyond_i

// asin and acos are taken to be exact at ±1, so a constant that has lost most of its digits would
// gain a false certainty if it were moved there from any farther away than this.
const farthest_from_end = 1e-12

// Whether a constant is just ±1. One that only came out there by losing digits isn't.
pub fn counts_as_end(z: Complex, error: F64) -> Bool {
  (z == complex.one or z == -complex.one) and error <= 1e-9
}

// How far z is from the cut's axis, with a sign for its side.
pub fn Cut.height_of(self, z: Complex) -> F64 {
  if self == :beyond_i { z.re } else { z.im }
}

// Whether the nearest point of that axis is on the cut.
pub fn Cut.is_beside(self, z: Complex) -> Bool {
  match self {
    :below_zero => z.re < 0
    :beyond_one => z.re.abs() > 1
    :beyond_i => z.im.abs() > 1
  }
}

pub fn Cut.separates(self, first: Complex, second: Complex) -> Bool {
  @is_beside(first) and @is_beside(second) and (@height_of(first) < 0) != (@height_of(second) < 0)
}

pub fn Cut.distance_from_end(self, z: Complex) -> F64 {
  match self {
    :below_zero => z.abs()
    :beyond_one => (z.re.abs() - 1).hypot(z.im)
    :beyond_i => (z.im.abs() - 1).hypot(z.re)
  }
}

pub fn Cut.distance_to(self, z: Complex) -> F64 {
  if @is_beside(z) { @height_of(z).abs() } else { @distance_from_end(z) }
}

// Moves z onto the cut if it's within `error` of it.
pub fn Cut.snap(self, z: Complex, error: F64) -> Complex {
  // What's nothing but rounding could be anywhere, so it's no more on the cut than off it.
  if not (error < z.abs()) { return z }

  match self {
    :below_zero => if z.re < 0 { snap_to_real_axis(z, error) } else { z }
    :beyond_one => snap_beyond_one(z, error)
    :beyond_i => complex.i * snap_beyond_one(-complex.i * z, error)
  }
}

fn snap_beyond_one(z: Complex, error: F64) -> Complex {
  end = Complex(z.re.sign(), 0)
  if (z - end).abs() <= min(error, farthest_from_end) { return end }
  if z.re.abs() > 1 { snap_to_real_axis(z, error) } else { z }
}

fn snap_to_real_axis(z: Complex, error: F64) -> Complex {
  if z.im.abs() <= error { Complex(z.re, 0) } else { z }
}

// Branch cuts, which are where the many-valued functions jump.
import ./complex { Complex }
import ./formula { Function }

// Each runs along an axis: leftward from 0, outward from ±1, or outward from ±i.
pub type Cut = below_zero | beyond_one | beyond_i

pub table of(function: Function) -> Cut? {
  :log or :sqrt or :arg                 => :below_zero
  :asin or :acos                        => :beyond_one
  :atan                                 => :beyond_i
  :exp or :sin or :cos or :tan          => none
  :sinh or :cosh or :tanh               => none
  :gamma or :conj or :re or :im or :abs => none
}

pub const of_power = Cut.below_zero  // The base has it, unless the exponent is whole.

// How far z is from the cut's axis, with a sign for its side.
pub fn Cut.height_of(self, z: Complex) -> F64 {
  if self == :beyond_i { z.re } else { z.im }
}

// Whether the nearest point of that axis is on the cut.
pub fn Cut.is_beside(self, z: Complex) -> Bool {
  match self {
    :below_zero => z.re < 0
    :beyond_one => z.re.abs() > 1
    :beyond_i => z.im.abs() > 1
  }
}

pub fn Cut.separates(self, first: Complex, second: Complex) -> Bool {
  @is_beside(first) and @is_beside(second) and (@height_of(first) < 0) != (@height_of(second) < 0)
}

pub fn Cut.distance_from_end(self, z: Complex) -> F64 {
  match self {
    :below_zero => z.abs()
    :beyond_one => (z.re.abs() - 1).hypot(z.im)
    :beyond_i => (z.im.abs() - 1).hypot(z.re)
  }
}

pub fn Cut.distance_to(self, z: Complex) -> F64 {
  if @is_beside(z) { @height_of(z).abs() } else { @distance_from_end(z) }
}

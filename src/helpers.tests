// What the tests of several modules share.
import ./complex { Complex }
import ./estimate { Estimate }

// The formula that's zero at this point, in parentheses.
pub fn z_minus(point: Complex) -> Text { "(z - ({point.re} + {point.im}i))" }

// Whether the error covers the truth, and is no more than `most_error`.
pub fn is_true(found: Estimate?, re: F64, im: F64, most_error: F64 = 1e-10) -> Bool {
  found is some(sum) and (sum.value - Complex(re, im)).abs() <= sum.error <= most_error
}

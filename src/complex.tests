// The expected values come from mpmath.
fn is_close(found: Complex, expected: Complex) -> Bool {
  (found - expected).abs() <= 1e-12 * expected.abs()
}

test "each function, at an ordinary point" {
  z = Complex(-1.25, 0.75)
  expect is_close(z.exp(), Complex(0.209632370741556, 0.195292774472517))
  expect is_close(z.ln(), Complex(0.37688590118819, 2.60117315331921))
  expect is_close(z.sqrt(), Complex(0.322287118662323, 1.16355875951997))
  expect is_close(z.sin(), Complex(-1.2286345240951, 0.259294854551163))
  expect is_close(z.cos(), Complex(0.408242591877969, 0.780365930845853))
  expect is_close(z.tan(), Complex(-0.385795952609751, 1.37260757053378))
  expect is_close(z.sinh(), Complex(-1.1721063598927, 1.28722291002649))
  expect is_close(z.cosh(), Complex(1.38173873063426, -1.09193013555397))
  expect is_close(z.tanh(), Complex(-0.975363285031236, 0.160807785916206))
  expect is_close(z.asin(), Complex(-0.911738290968488, 1.03171853444778))
  expect is_close(z.acos(), Complex(2.48253461776338, -1.03171853444778))
  expect is_close(z.atan(), Complex(-0.996825126463919, 0.261492138795672))
  expect is_close(z.gamma(), Complex(0.20682725265479, 0.576320991863061))
  expect is_close(z.power(z), Complex(-0.0874235636811587, -0.0152581284129012))
  expect is_close(z.whole_power(-5), Complex(0.137478633411675, -0.0646374951843742))
}

test "a point on a cut has the usual principal value" {
  expect is_close(Complex(-4, 0).sqrt(), Complex(0, 2))
  expect is_close(Complex(-1, 0).ln(), Complex(0, 3.14159265358979))
  expect is_close(Complex(2, 0).asin(), Complex(1.5707963267949, -1.31695789692482))
  expect is_close(Complex(-2, 0).asin(), Complex(-1.5707963267949, 1.31695789692482))
  expect is_close(Complex(2, 0).acos(), Complex(0, 1.31695789692482))
  expect is_close(Complex(-2, 0).acos(), Complex(3.14159265358979, -1.31695789692482))
  expect is_close(Complex(0, 2).atan(), Complex(1.5707963267949, 0.549306144334055))
  expect is_close(Complex(0, -2).atan(), Complex(-1.5707963267949, -0.549306144334055))
}

test "very small and very large arguments keep their digits" {
  expect is_close(Complex(1e-20, -2e-20).asin(), Complex(1e-20, -2e-20))
  expect is_close(Complex(1e-20, -2e-20).atan(), Complex(1e-20, -2e-20))
  expect is_close(Complex(1, 800).tan(), Complex(0, 1))
  expect is_close(
    Complex(-1e+300, -1e+300).sqrt(),
    Complex(4.55089860562227e+149, -1.09868411346781e+150),
  )
  expect is_close(Complex(30, -40).gamma(), Complex(1.87419976730378e+21, 1.51084450333287e+21))
  expect is_close(
    Complex(-20.5, 0.25).gamma(),
    Complex(-1.55174083318024e-19, -1.47828456729234e-19),
  )
}

expect (-one).sqrt() == i
expect is_close(Complex(1e300, 1e300) / Complex(0, 1e300), Complex(1, -1))
expect is_close(Complex(1e-300, 1e-300) / Complex(1e-300, 0), Complex(1, 1))
expect zero.whole_power(0) == one and zero.power(Complex(0.5, 0)) == zero

test "a value that doesn't exist isn't finite" {
  expect not each(one / zero, zero / zero, zero.ln(), zero.power(-one), i.atan()).is_finite()
  expect not Complex(F64(each(-3..=0)), 0).gamma().is_finite()
}

test "an inverse function undoes its function" (re: i8, im: i8) {
  z = Complex(F64(re) / 16 + 0.01, F64(im) / 16)
  expect is_close(z.sqrt() * z.sqrt(), z) and is_close(z.ln().exp(), z)
  expect is_close(z.asin().sin(), z) and is_close(z.acos().cos(), z) and is_close(z.atan().tan(), z)
}

test "both kinds of power agree on a whole exponent" {
  (base, exponent) = (Complex(F64(each(-2..=2)), F64(each(-1..=1))), each(-3..=3))
  (general, whole) = (base.power(Complex(F64(exponent), 0)), base.whole_power(i32(exponent)))
  expect general.is_finite() == whole.is_finite()
  if whole.is_finite() { expect is_close(general, whole) }
}

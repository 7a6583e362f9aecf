fn brightness(size: F64, bands: Bands) -> Int {
  color = of_value(Complex.polar(size, 1), bands)
  Int(color.red) + Int(color.green) + Int(color.blue)
}

test "hue goes from red through green to blue, counterclockwise" {
  at = [0.0, 1.0, 2.0].map(third => of_value(Complex.polar(1, third * tau / 3), :off))
  expect at[0] == Color { red: 240, green: 42, blue: 42 }
  expect at[1] == Color { red: 42, green: 240, blue: 42 }
  expect at[2] == Color { red: 42, green: 42, blue: 240 }
}

test "the wheel has no seam" {
  for degree in 0..360 {
    a = of_value(Complex.polar(1, F64(degree).to_radians()), :off)
    b = of_value(Complex.polar(1, F64(degree + 1).to_radians()), :off)
    for (x, y) in [(a.red, b.red), (a.green, b.green), (a.blue, b.blue)] {
      expect (Int(x) - Int(y)).abs() <= 6
    }
  }
}

test "a larger value is brighter, from nearly black to white" {
  for power in -10..10 {
    expect brightness(F64(2).powi(power), :off) < brightness(F64(2).powi(power + 1), :off)
  }

  expect brightness(0, :off) == 0 and brightness(1e-30, :off) < 40
  expect brightness(1e300, :off) == 3 * 255
}

test "a band ends at each doubling" {
  edge = F64(2).powi(each(-3..=3))
  expect brightness(edge * 0.96, :size) > brightness(edge * 1.01, :size) + 20
}

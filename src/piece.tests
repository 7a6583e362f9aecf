import math { pi }

// A quarter of the circle of radius 2 around 1 + i.
const arc = Piece { from: Complex(3, 1), to: Complex(1, 3), bend: pi / 2 }
const line = Piece { from: Complex(1, 1), to: Complex(4, 5) }

test "a piece goes from one end to the other at a steady pace" (steps: u8) {
  share = F64(steps) / 255
  spoke = Complex.polar(2, share * pi / 2)
  expect (arc.at(share) - Complex(1, 1) - spoke).abs() < 1e-14
  expect (arc.velocity(share) - complex.i * spoke * (pi / 2)).abs() < 1e-14
  expect line.at(share) == Complex(1 + 3 * share, 1 + 4 * share)
  expect line.length() == 5 and arc.length().is_near(pi, 1e-14)
}

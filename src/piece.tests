import math { pi }

// A quarter of the circle of radius 2 around 1 + i.
const arc = Piece { from: Complex(3, 1), to: Complex(1, 3), bend: pi / 2 }
const line = Piece { from: Complex(1, 1), to: Complex(4, 5) }

test "a piece goes from one end to the other at a steady pace" (steps: u8) {
  share = F64(steps) / 255
  spoke = Complex.polar(2, share * pi / 2)
  expect (arc.at(share) - Complex(1, 1) - spoke).abs() < 1e-14
  expect (arc.velocity(share) - complex.i * spoke * (pi / 2)).abs() < 1e-14
  expect line.at(share) == Complex(1 + 3 * share, 1 + 4 * share)
  expect line.length() == 5 and arc.length().is_near(pi, 1e-14)
}

test "a piece's parts join up, and stay on it" {
  whole = each(arc, line)
  parts = whole.split_shorter_than(0.1)
  expect parts[0].from == whole.from and parts.last()?.to == whole.to
  for at, part in parts {
    expect part.length() <= 0.1 and whole.distance_to(part.at(0.3)) < 1e-14
    if at > 0 { expect part.from == parts[at - 1].to }
  }
}

test "the distance to a piece is to the nearest of its points" (re: i8, im: i8) {
  z = Complex(F64(re), F64(im)) / 20
  for whole in [arc, line, Piece { ..line, to: line.from }, Piece { ..arc, to: arc.from }] {
    nearest = List.filled_by(501, step => (whole.at(F64(step) / 500) - z).abs()).min()
    expect nearest is some(sampled) and -1e-12 < sampled - whole.distance_to(z) < 0.0051
  }
}

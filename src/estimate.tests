import ./parser

fn at(text: Str, z: Complex, blur: F64 = 0) -> Estimate {
  of(parser.parse(text), z, blur) else panic("{text} is undefined")
}

test "cancellation shows as an error as large as the value" {
  near_one = Complex(1.000001, 0.000001)
  expanded = at("z^3 - 3z^2 + 3z - 1", near_one)
  factored = at("(z - 1)^3", near_one)
  expect expanded.error > expanded.value.abs()
  expect expanded.error >= (expanded.value - factored.value).abs()
  expect factored.error < 1e-8 * factored.value.abs()
}

test "a value that underflowed on the way isn't trusted" {
  found = at("exp(z) * 1e300", Complex(-740, 0))
  expect found.error > found.value.abs()
}

test "the error covers a small move of z, without being far too large" (re: i8, im: i8) {
  z = Complex(F64(re) / 32 + 0.013, F64(im) / 32 + 0.017)
  others: List<Text> = ["z^5", "z^-3", "z^z", "1/z", "z*z + z", "2 - z"]
  for text in Function.all.map(function => "{function.name}(z)") + others {
    here = at(text, z, 1e-7)
    moves = [complex.one, complex.i].map(way => (at(text, z + way * 1e-7).value - here.value).abs())
    moved = moves[0].hypot(moves[1])
    expect max(moves[0], moves[1]) <= 1.01 * here.error
    expect here.error <= 1000 * moved
  }
}

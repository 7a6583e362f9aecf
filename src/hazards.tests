import ./parser { parse }

test "a polynomial has no hazards, nor has any other entire function" {
  expect of(parse("z^3/2 - 2^z + sin(exp(z))")).is_empty()
}

test "each divisor and branch point is a hazard, once" {
  expect of(parse("1/(z + 1/z) + z^-2 + sqrt(z - 1) + tan(2z)"))
    == ["z + 1/z", "z", "z - 1", "cos(2z)"].map(text => parse(text))
}

import ./formula { Operator }

const somewhere = Complex { re: 0.75, im: -1.5 }
const unclear_exponent = "is this in the exponent or after it? Write a^(b c) or a^b*c"

fn value_of(text: Str) -> Complex? { parse(text).value_at(somewhere) }

// Returns the column of the mistake and the message.
fn mistake_in(text: Str) -> Text {
  _ = parse(text) catch e { return "{e.column}: {e.message}" }
  "accepted"
}

test "operators bind as they do on a blackboard" {
  expect value_of("1 + 2*3 - 4/8") == Complex(6.5, 0)
  expect value_of("8 - 4 - 2") == Complex(2, 0) and value_of("8/4/2") == Complex(1, 0)
  expect value_of("2^3^2") == Complex(512, 0) and value_of("-2^2") == Complex(-4, 0)
  expect value_of("2^-2") == Complex(0.25, 0) and value_of("+2*-3") == Complex(-6, 0)
  expect value_of("z^2 + i") == Complex(-1.6875, -1.25)
}

test "factors side by side are multiplied" {
  expect parse("2z^2") == parse("2*(z^2)")
  expect parse("z^2(z-1)(z+i)") == parse("((z^2)*(z-1))*(z+i)")
  expect parse("exp(2piiz)") == parse("exp(2*pi*i*z)")
  expect parse("zsinh(z) ln(z)") == parse("z*sinh(z)*log(z)")
  expect parse("1/2*3z") == parse("((1/2)*3)*z")
}

test "a factor right after a power multiplies it, unless it could belong to the exponent" {
  atoms = ["z", "e", "pi", "2", "1e-3", "(1+i)", "(e^2)", "(z-z)", "sqrt(2)", "sin(z)"]
  before = each("", "-", "z+", "z*", "z^", "e^-", "exp(")
  after = if before.ends_with("(") { ")" } else { "" }
  (sign, gap) = (each("", "-"), each("", " \t"))
  for base in atoms {
    for exponent in atoms {
      power = [base, "^", sign, exponent].join(gap)
      head = "{before}{power}{gap}"
      for factor in ["z", "i", "(z-1)", "cos(z)"] {
        text = "{head}{factor}{after}"
        if power.contains("z") or power.ends_with(")") {
          expect value_of(text) == value_of("{head}*{factor}{after}")
        } else {
          expect mistake_in(text) == "{head.size + 1}: {unclear_exponent}"
        }
      }
    }
  }
}

test "everyday exponents are read as on a blackboard, or refused" {
  for (text, column) in [
    ("e^iz", 4),
    ("e^2z", 4),
    ("e^-2 z", 6),
    ("2^i(z-1)", 4),
    ("ze^iz", 5),
    ("1/e^iz", 6),
  ] {
    expect mistake_in(text) == "{column}: {unclear_exponent}"
  }

  expect parse("e^(iz)") == parse("e^(i*z)") and parse("e^2*z") == parse("(e^2)*z")
  expect parse("e^(i pi/2)z") == parse("(e^(i*pi/2))*z")
  expect parse("e^z sin(z)") == parse("(e^z)*sin(z)")
  expect parse("z^2i") == parse("(z^2)*i") and parse("(e^2)z") == parse("(e^2)*z")
}

test "an e is part of a number only if digits follow it" {
  expect value_of("2e-3") == Complex(0.002, 0) and value_of(".5E+1i") == Complex(0, 5)
  expect parse("2e-z") == parse("2*e - z") and parse("2e^z") == parse("2*(e^z)")
}

test "each name calls its own function" {
  z = somewhere
  for (name, expected) in [
    ("exp", z.exp()),
    ("log", z.ln()),
    ("ln", z.ln()),
    ("sqrt", z.sqrt()),
    ("sin", z.sin()),
    ("cos", z.cos()),
    ("tan", z.tan()),
    ("sinh", z.sinh()),
    ("cosh", z.cosh()),
    ("tanh", z.tanh()),
    ("asin", z.asin()),
    ("acos", z.acos()),
    ("atan", z.atan()),
    ("gamma", z.gamma()),
    ("conj", Complex(0.75, 1.5)),
    ("re", Complex(0.75, 0)),
    ("im", Complex(-1.5, 0)),
    ("abs", Complex(z.abs(), 0)),
    ("arg", Complex(z.arg(), 0)),
  ] {
    expect value_of("{name}(z)") == expected
  }
}

test "an undefined step makes the whole value undefined" {
  text = each("1/z", "z/z", "0*log(z)", "exp(-1/z)", "(1/z)^0", "arg(z)", "z + 1/0", "1/exp(z+999)")
  expect parse(text).value_at(complex.zero) is none
}

test "a mistake is refused, with its place" {
  expect mistake_in("") == "1: expected a number, z, a function or ("
  expect mistake_in("z + * 2") == "5: expected a number, z, a function or ("
  expect mistake_in("(z + 1") == "7: expected an operator or )"
  expect mistake_in("z + 1)") == "6: expected an operator"
  expect mistake_in("z2") == "2: expected an operator"
  expect mistake_in("sin z") == "5: expected (, as in sin(z)"
  expect mistake_in("1.2.3") == "1: this isn't a number, or it's too large"
  expect mistake_in("1e999") == "1: this isn't a number, or it's too large"
  expect mistake_in("2x").starts_with("2: unknown name. The names are z, i, pi, e, ln, exp, log")
  expect mistake_in("1/2z").starts_with("4: is this above or below the line?")
  expect mistake_in("(".repeat(5000)).ends_with("the formula is nested too deeply")
}

test "every kind of nesting counts toward the limit" {
  opening = each("(", "z(", "2 (", "z*(", "z/(", "z+(", "sin(", "zsin(", "z ln(", "z^", "-", "+")
  closing = if opening.ends_with("(") { ")" } else { "" }

  // The z in the middle is a level too.
  expect mistake_in("{opening.repeat(999)}z{closing.repeat(999)}") == "accepted"
  expect mistake_in("{opening.repeat(1000)}z{closing.repeat(1000)}")
    == "{1000 * opening.size + 1}: the formula is nested too deeply"
}

test "any text is read or refused" (text: Text) { _ = mistake_in(text) }

type Tree = z | number(u8) | call(Function, Tree) | binary(Operator, Tree, Tree)

// Writes a tree with only the parentheses that it needs, where `binding` is the weakest operator
// that may stand bare.
fn Tree.written(self, binding: Int) -> Text {
  match self {
    :z => "z"
    :number(n) => "{n}"
    :call(function, argument) => "{function.name}({argument.written(1)})"
    :binary(operator, left, right) => {
      (symbol, own, on_left, on_right) = match operator {
        :plus => ("+", 1, 1, 2)
        :minus => ("-", 1, 1, 2)
        :times => ("*", 2, 2, 3)
        :over => ("/", 2, 2, 3)
        :power => ("^", 3, 4, 3)
      }

      bare = "{left.written(on_left)}{symbol}{right.written(on_right)}"
      if own < binding { "({bare})" } else { bare }
    }
  }
}

fn Tree.built(self) -> Formula {
  match self {
    :z => :z
    :number(n) => formula.number(Complex(F64(n), 0))
    :call(function, argument) => formula.call(function, argument.built())
    :binary(operator, left, right) => formula.combine(operator, left.built(), right.built())
  }
}

test "a formula that's written out reads back with the same value" (tree: Tree) {
  expect value_of(tree.written(1)) == tree.built().value_at(somewhere)
}

test "0^0 is 1, even if the exponent has a z in it" {
  expect parse(each("0^0", "z^0", "z^z", "0^z")).value_at(complex.zero) == complex.one
}

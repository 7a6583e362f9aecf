// Reads a formula as it would be written on a blackboard.
//
//   sum     = product, then any number of (+ or -) product
//   product = signed, then any number of (* or /) signed, or of power with no operator
//   signed  = (+ or -) signed, or power
//   power   = atom, and perhaps ^ signed
//   atom    = number, z, i, pi, e, (sum) or function(sum)
import math
import scan { Scanner }
import ./complex { Complex }
import ./constants
import ./formula { Formula, Function }

const digits = ascii_set("0123456789")
const digits_and_point = ascii_set("0123456789.")
pub const letters = ascii_set_where(c => c is 'a'..='z' | 'A'..='Z')

// Fails with a scan.ParseError, which says where the mistake is.
pub fn parse(text: Str) -> Formula {
  // Reading comes to an end, whatever the text is.
  claim terminates

  var input = scan.new(text)
  whole = parse_next(edit input)
  if input.skip_to_token() is not none { fail input.error("expected an operator") }
  whole
}

// Reads a formula, and leaves whatever follows it.
pub fn parse_next(edit input: Scanner) -> Formula {
  parse_sum(edit input) catch TooDeep(_) { fail input.error("the formula is nested too deeply") }
}

fn parse_sum(edit input: Scanner) -> Formula {
  claim if succeeds { input.remaining() < (old input).remaining() }

  // allow(deep-input): NOTES.md sets the limit, and test/run.py runs the deepest formulas.
  var sum = parse_product(edit input)
  loop {
    if input.eat_token("+") {
      sum = formula.combine(:plus, sum, parse_product(edit input))
    } else if input.eat_token("-") {
      sum = formula.combine(:minus, sum, parse_product(edit input))
    } else {
      return sum
    }
  }
}

fn parse_product(edit input: Scanner) -> Formula {
  claim if succeeds { input.remaining() < (old input).remaining() }

  var product = parse_signed(edit input), follows_divisor = false
  loop {
    if input.eat_token("*") {
      product = formula.combine(:times, product, parse_signed(edit input))
      follows_divisor = false
    } else if input.eat_token("/") {
      product = formula.combine(:over, product, parse_signed(edit input))
      follows_divisor = true
    } else if is_factor_next(edit input) {
      // People read 1/2z both ways, and a guess would paint the wrong function.
      if follows_divisor {
        fail input.error("is this above or below the line? Write a/(b c) or a/b*c")
      }

      // It has no sign, but parse_signed is what counts the nesting.
      product = formula.combine(:times, product, parse_signed(edit input))
    } else {
      return product
    }
  }
}

// Returns whether what comes next is a factor with no operator before it.
fn is_factor_next(edit input: Scanner) -> Bool {
  input.skip_to_token() is some(next) and (next == '(' or letters.has(next))
}

fn parse_signed(edit input: Scanner) -> Formula {
  max_depth 1000
  claim if succeeds { input.remaining() < (old input).remaining() }

  if input.eat_token("+") { return parse_signed(edit input) }
  if input.eat_token("-") {
    return formula.combine(:minus, formula.number(complex.zero), parse_signed(edit input))
  }

  parse_power(edit input)
}

fn parse_power(edit input: Scanner) -> Formula {
  claim if succeeds { input.remaining() < (old input).remaining() }

  base = parse_atom(edit input)
  if not input.eat_token("^") { return base }
  start = input.offset()
  power = formula.combine(:power, base, parse_signed(edit input))
  is_closed = input.text_since(start).trim_end().ends_with(")")

  // People read e^2z both ways. A power is a constant here exactly when it has no z in it.
  if power is :constant(_) and not is_closed and is_factor_next(edit input) {
    fail input.error("is this in the exponent or after it? Write a^(b c) or a^b*c")
  }

  power
}

fn parse_atom(edit input: Scanner) -> Formula {
  claim if succeeds { input.remaining() < (old input).remaining() }

  match input.skip_to_token() {
    some('(') => parse_parentheses(edit input)
    some(next) if digits_and_point.has(next) => parse_number(edit input)
    some(next) if letters.has(next) => parse_name(edit input)
    else => fail input.error("expected a number, z, a function or (")
  }
}

fn parse_parentheses(edit input: Scanner) -> Formula {
  claim if succeeds { input.remaining() < (old input).remaining() }

  if not input.eat_token("(") { fail input.error("expected (, as in sin(z)") }
  inside = parse_sum(edit input)
  if not input.eat_token(")") { fail input.error("expected an operator or )") }
  inside
}

fn parse_number(edit input: Scanner) -> Formula {
  claim if succeeds { input.remaining() < (old input).remaining() }

  start = input.offset()
  input.skip_while(digits_and_point)

  // The e in 2e-3 belongs to the number, but the one in 2e-z is Euler's.
  var ahead = input
  if ahead.eat("e") or ahead.eat("E") {
    _ = ahead.eat("-") or ahead.eat("+")
    if not ahead.eat_while(digits).is_empty() { input = ahead }
  }

  number = constants.from_decimal(input.text_since(start))
    else fail input.error_at(start, "this isn't a number, or it's too large")

  :constant(number)
}

// Names may run together, as in 2piiz, so this takes the longest one that comes next.
fn parse_name(edit input: Scanner) -> Formula {
  claim if succeeds { input.remaining() < (old input).remaining() }

  candidates = Function.all.filter(function => input.rest.starts_with(function.name))
  if candidates.max_by(function => function.name.size) is some(function) {
    _ = input.eat(function.name)
    return formula.call(function, parse_parentheses(edit input))
  }

  if input.eat("ln") { return formula.call(:log, parse_parentheses(edit input)) }
  if input.eat("pi") { return formula.number(Complex(math.pi, 0)) }
  if input.eat("e") { return formula.number(complex.one.exp()) }
  if input.eat("i") { return formula.number(complex.i) }
  if input.eat("z") { return :z }
  functions = Function.all.map(function => function.name).join(", ")
  fail input.error("unknown name. The names are z, i, pi, e, ln, {functions}")
}

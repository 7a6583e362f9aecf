// Reads the command line.
//
// A formula may start with a minus sign and come anywhere, so it can look like an option, both to
// std/cli and to the built program's limits. That's the cause of three workarounds:
// - -pi is refused as a mistyped --pi. So it's declared as an option, which `formula_text` turns
//   back into a formula. A second reading won't do, as the limits would then deny the picture.
// - -sin(z) is refused, as it could be -s with a size joined to it. But no size starts with a
//   letter, so `read_options` reads the words again, with a plain z in its place.
// - The limit $--out denies the picture if a formula such as -z comes before -o. So package.stet
//   allows every file that the command line names, and main asks `is_typed_for_out` before it
//   saves.
import cli
import system { Setting }
import ./color
import ./picture

// Paints a function of z, with hue for direction and brightness for size, and lists its zeros and
// poles.
pub data Options {
  formula: cli.AnyText?,          // such as "(z^2 - 1)/(z^2 + i)" (required)
  window: (F64, F64, F64, F64)?,  // the ranges of re and im, or else -2 2 -2 2
  out: cli.File,                  // the picture to write, ending in .svg or .ppm
  size: picture.Side = 800,       // pixels along the longer side
  bands: color.Bands = :size,     // contour bands
  contour: Text?,                 // circle(c, r), semicircle(c, r) or polygon(a, b, c, ...)
  pi: Bool,                       // write residues and the integral as multiples of pi, like 3pi/8
  minus_pi: Bool,                 // the formula -pi, and not short for --pi
}

pub Options is cli.Cli {
  formula as "FORMULA",
  window as "-w --window LEFT RIGHT BOTTOM TOP",
  out as "-o --out FILE",
  size as "-s --size PIXELS",
  bands as "--bands",
  contour as "--contour SHAPE",
  minus_pi as "-pi"
}

// Fails with a cli.Error unless there's just one formula.
pub fn Options.formula_text(self) -> Text {
  match (@formula, @minus_pi) {
    (some(formula), false) => formula.text()
    (none, true) => "-pi"
    (none, false) => fail not_one_formula("few")
    (some(_), true) => fail not_one_formula("many")
  }
}

// std/cli's own message would say that the formula may be left out.
fn not_one_formula(amount: Literal) -> cli.Error {
  cli.invalid("colorwheel", "too {amount} arguments for FORMULA: expected 1")
}

// A command line for std/cli to read in place of the real one.
type CommandLine { words: List<Setting> }

CommandLine is Env {
  fn args(self) -> List<Setting> { @words }
  forward get, get_hidden, get_any, names
}

// Fails with a cli.Error, which may be a request for help.
pub fn read_options(typed: [Setting]) -> Options {
  // Each reading gets every name that was typed for -o, in its place, and no other.
  claim before read_words(words) {
    words.size == typed.size
      and every at in 0..typed.size { out_name_at(words, at) == out_name_at(typed, at) }
  }

  read_words(typed) catch e {
    (:ambiguous, some(at)) = (e.reason, e.position) else fail e
    if out_name_at(typed, at) is not none { fail e }
    var words = copy typed
    formula = replace(edit words[at], "z")
    if formula.bytes is not ['-', 's', 'a'..='z', ..] { fail e }
    Options { ..read_words(words), formula: cli.AnyText("{formula}") }
  }
}

fn read_words(take words: List<Setting>) -> Options {
  with Env = CommandLine { words } {
    cli.read<Options>("colorwheel") catch e {
      fail if e.reason is :too_many { not_one_formula("many") } else { e }
    }
  }
}

// This has a name so that claims can tell it from a CommandLine's words.
pub fn typed_words() -> List<Setting> { Env.args() }

// The picture's name, if this word of a command line gives it.
fn out_name_at(words: [Setting], at: Int) -> Str? {
  if at > 0 and words[at - 1][..] is "-o" | "--out" { return words[at][..] }
  words[at].strip_prefix("--out=")
}

pub fn is_typed_for_out(name: Str, words: [Setting]) -> Bool {
  any at in 0..words.size { out_name_at(words, at) == name }
}

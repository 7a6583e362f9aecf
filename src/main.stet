import cli
import io
import scan
import system { Setting }
import ./color
import ./contour { Contour }
import ./listing
import ./marks
import ./outline
import ./parser
import ./picture { Picture }
import ./plane
import ./report { Notation }
import ./survey { Findings }
import ./svg
import ./theorems { Measures }

// Paints a function of z, with hue for direction and brightness for size, and lists its zeros and
// poles.
data Options {
  formula: cli.AnyText?,          // such as "(z^2 - 1)/(z^2 + i)" (required)
  window: (F64, F64, F64, F64)?,  // the ranges of re and im, or else -2 2 -2 2
  out: cli.File,                  // the picture to write, ending in .svg or .ppm
  size: picture.Side = 800,       // pixels along the longer side
  bands: color.Bands = :size,     // contour bands
  contour: Text?,                 // circle(c, r), semicircle(c, r) or polygon(a, b, c, ...)
  pi: Bool,                       // write residues and the integral as multiples of pi, like 3pi/8
  minus_pi: Bool,                 // the formula -pi, and not short for --pi
}

Options is cli.Cli {
  formula as "FORMULA",
  window as "-w --window LEFT RIGHT BOTTOM TOP",
  out as "-o --out FILE",
  size as "-s --size PIXELS",
  bands as "--bands",
  contour as "--contour SHAPE",
  minus_pi as "-pi"
}

// The formula -pi is spelled like the option --pi. Reading again, as for -sin(z), won't do for it:
// the built program's limits deny the picture unless Options accepts the words as they were typed.
fn Options.formula_text(self) -> Text {
  match (@formula, @minus_pi) {
    (some(formula), false) => formula.text()
    (none, true) => "-pi"
    (none, false) => fail not_one_formula("few")
    (some(_), true) => fail not_one_formula("many")
  }
}

// std/cli's own message would say that the formula may be left out.
fn not_one_formula(amount: Literal) -> cli.Error {
  cli.invalid("colorwheel", "too {amount} arguments for FORMULA: expected 1")
}

// A command line for std/cli to read in place of the real one.
type CommandLine { words: List<Setting> }

CommandLine is Env {
  fn args(self) -> List<Setting> { @words }
  forward get, get_hidden, get_any, names
}

// std/cli refuses -sin(z), which could be -s with a size joined to it. But no size starts with a
// letter, so that's the formula, and the options are read again with a plain z in its place.
fn read_options(typed: [Setting]) -> Options {
  // Each reading gets every name that was typed for -o, in its place, and no other.
  claim before read_words(words) {
    words.size == typed.size
      and every at in 0..typed.size { out_name_at(words, at) == out_name_at(typed, at) }
  }

  read_words(typed) catch e {
    (:ambiguous, some(at)) = (e.reason, e.position) else fail e
    if out_name_at(typed, at) is not none { fail e }
    var words = copy typed
    formula = replace(edit words[at], "z")
    if formula.bytes is not ['-', 's', 'a'..='z', ..] { fail e }
    Options { ..read_words(words), formula: cli.AnyText("{formula}") }
  }
}

fn read_words(take words: List<Setting>) -> Options {
  with Env = CommandLine { words } {
    cli.read<Options>("colorwheel") catch e {
      fail if e.reason is :too_many { not_one_formula("many") } else { e }
    }
  }
}

// This has a name so that claims can tell it from a CommandLine's words.
fn typed_words() -> List<Setting> { Env.args() }

// The picture's name, if this word of a command line gives it.
fn out_name_at(words: [Setting], at: Int) -> Str? {
  if at > 0 and words[at - 1][..] is "-o" | "--out" { return words[at][..] }
  words[at].strip_prefix("--out=")
}

fn is_typed_for_out(name: Str, words: [Setting]) -> Bool {
  any at in 0..words.size { out_name_at(words, at) == name }
}

type Format = svg | ppm

fn format_of(file_name: Str) -> Format? {
  Format.from_name((try file_name.cut_last('.').1).lower_ascii())
}

fn render(
  format: Format,
  formula: Str,
  take painted: Picture,
  findings: Findings,
  measures: Measures?,
  notation: Notation,
) -> List<u8> {
  marks.hatch(edit painted, findings.uncertain)
  match format {
    :svg => svg.page(formula, painted, findings, measures, notation).into_bytes()
    :ppm => {
      if measures is some(measured) { outline.draw(edit painted, measured.path) }
      marks.draw_markers(edit painted, findings.points)
      painted.ppm()
    }
  }
}

fn report_mistake(text: Str, mistake: scan.ParseError, prefix: Str = "") -> u8 {
  line = text.lines().get(mistake.line - 1) else ""
  caret = "^".pad_start(mistake.column)
  io.print_error("colorwheel: {prefix}{mistake.message}\n  {line}\n  {caret}")
  2
}

fn main() -> u8 {
  // A run changes no file but the picture that --out names.
  claim never uses files except [io.save]
  claim before io.save(path) {
    last cli.read<Options> returned given
      and path == given.out.path()
      and last typed_words returned typed
      and is_typed_for_out(given.out.text(), typed)
  }

  // A run with no formula changes no file, whatever its options are.
  claim before io.save {
    last read_options returned given and (given.formula is not none or given.minus_pi)
  }

  // With its stripes and markers on, the picture is still gray only where there's no value.
  claim before Picture.ppm(shown) {
    last parser.parse returned parsed and shown.is_gray_only_where_undefined(parsed)
  }

  claim before svg.page(_, shown) {
    last parser.parse returned parsed and shown.is_gray_only_where_undefined(parsed)
  }

  // The markers, the stripes and the list all come from one search of the painted window.
  claim survey.search.calls.size <= 1
  claim before io.save { marks.markers called and marks.hatch called }
  claim before marks.markers(view, points) {
    last survey.search(_, searched) returned found
      and identical(view.window, searched)
      and identical(points, found.points)
  }

  claim before marks.hatch(shown, areas) {
    last survey.search(_, searched) returned found
      and identical(shown.view.window, searched)
      and identical(areas, found.uncertain)
  }

  claim before listing.text(listed) {
    last survey.search returned found and identical(listed, found)
  }

  // The contour that was read is the one that's measured, drawn and reported on.
  claim theorems.measure.calls.size <= 1
  claim before theorems.measure(measured, along, listed, shown) {
    last parser.parse returned parsed
      and identical(measured, parsed)
      and last contour.parse returned asked
      and identical(along, asked)
      and last survey.search(_, searched) returned found
      and identical(listed, found)
      and identical(shown, searched)
  }

  claim before outline.strokes(view, drawn) {
    last theorems.measure(_, along, _, shown) returned _
      and identical(drawn, along)
      and identical(view.window, shown)
  }

  claim before report.text { outline.strokes called }
  claim before report.turns_line(reported) {
    last theorems.measure returned found and identical(reported, found)
  }

  // The report and an SVG write the same integral, in decimals unless --pi was read.
  claim before report.integral_line(reported, notation) {
    last theorems.measure returned found
      and identical(reported, found)
      and last read_options returned given
      and (notation is :multiples_of_pi) == given.pi
  }

  words = typed_words()
  options = read_options(words) catch e { return cli.report(e) }

  // The limits allow any file that the command line names, so this stands in for $--out.
  if not is_typed_for_out(options.out.text(), words) {
    panic("the picture's name is one that was typed for -o")
  }

  formula = options.formula_text() catch e { return cli.report(e) }
  function = parser.parse(formula) catch e { return report_mistake(formula, e) }
  (left, right, bottom, top) = options.window else (-2.0, 2.0, -2.0, 2.0)
  window = plane.window(left, right, bottom, top) catch e {
    return io.report(2, "colorwheel: --window: {e.message}")
  }

  format = format_of(options.out.text())
    else return io.report(2, "colorwheel: --out: the name has to end in .svg or .ppm")

  var path: Contour? = none
  if options.contour is some(shape) {
    typed = contour.parse(shape) catch e { return report_mistake(shape, e, "--contour: ") }
    if not typed.fits(window) {
      return io.report(2, "colorwheel: --contour: it leaves the window")
    }

    path = typed
  }

  findings = survey.search(function, window)
  var measures: Measures? = none
  if path is some(given) {
    measures = theorems.measure(function, given, findings, window)
  }

  painted = picture.paint(function, picture.View(window, options.size), options.bands)
  notation: Notation = if options.pi { :multiples_of_pi } else { :decimals }
  contents = render(format, formula, painted, findings, measures, notation)
  io.save(options.out.path(), contents) catch e { return io.report(1, "colorwheel: {e}") }
  var output = listing.text(findings, window)
  if measures is some(measured) { output.add("\n{report.text(measured, window, notation)}") }
  io.write_stdout(output) catch e { return io.report(1, "colorwheel: {e}") }
  0
}

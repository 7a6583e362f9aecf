// A run reads the options, the formula, the window and any contour, and stops at the first mistake.
// Then it searches the window, measures the contour, saves the picture and prints what it found.
import cli
import io
import scan
import ./command_line { Options, is_typed_for_out, read_options, typed_words }
import ./contour { Contour }
import ./listing
import ./marks
import ./outline
import ./parser
import ./picture { Picture }
import ./plane
import ./render
import ./report { Notation }
import ./survey
import ./svg
import ./theorems { Measures }

fn main() -> u8 {
  // A run changes no file but the picture that --out names.
  claim never uses files except [io.save]
  claim before io.save(path) {
    last cli.read<Options> returned given
      and path == given.out.path()
      and last typed_words returned typed
      and is_typed_for_out(given.out.text(), typed)
  }

  // A run with no formula changes no file, whatever its options are.
  claim before io.save {
    last read_options returned given and (given.formula is not none or given.minus_pi)
  }

  // With its stripes and markers on, the picture is still gray only where there's no value.
  claim before Picture.ppm(shown) {
    last parser.parse returned parsed and shown.is_gray_only_where_undefined(parsed)
  }

  claim before svg.page(_, shown) {
    last parser.parse returned parsed and shown.is_gray_only_where_undefined(parsed)
  }

  // The markers, the stripes and the list all come from one search of the painted window.
  claim survey.search.calls.size <= 1
  claim before io.save { marks.markers called and marks.hatch called }
  claim before marks.markers(view, points) {
    last survey.search(_, searched) returned found
      and identical(view.window, searched)
      and identical(points, found.points)
  }

  claim before marks.hatch(shown, areas) {
    last survey.search(_, searched) returned found
      and identical(shown.view.window, searched)
      and identical(areas, found.uncertain)
  }

  claim before listing.text(listed) {
    last survey.search returned found and identical(listed, found)
  }

  // The contour that was read is the one that's measured, drawn and reported on.
  claim theorems.measure.calls.size <= 1
  claim before theorems.measure(measured, along, listed, shown) {
    last parser.parse returned parsed
      and identical(measured, parsed)
      and last contour.parse returned asked
      and identical(along, asked)
      and last survey.search(_, searched) returned found
      and identical(listed, found)
      and identical(shown, searched)
  }

  claim before outline.strokes(view, drawn) {
    last theorems.measure(_, along, _, shown) returned _
      and identical(drawn, along)
      and identical(view.window, shown)
  }

  claim before report.text { outline.strokes called }
  claim before report.turns_line(reported) {
    last theorems.measure returned found and identical(reported, found)
  }

  // The report and an SVG write the same integral, in decimals unless --pi was read.
  claim before report.integral_line(reported, notation) {
    last theorems.measure returned found
      and identical(reported, found)
      and last read_options returned given
      and (notation is :multiples_of_pi) == given.pi
  }

  words = typed_words()
  options = read_options(words) catch e { return cli.report(e) }

  // The limits allow any file that the command line names, so this stands in for $--out.
  if not is_typed_for_out(options.out.text(), words) {
    panic("the picture's name is one that was typed for -o")
  }

  formula = options.formula_text() catch e { return cli.report(e) }
  function = parser.parse(formula) catch e { return report_mistake(formula, e) }
  (left, right, bottom, top) = options.window else (-2.0, 2.0, -2.0, 2.0)
  window = plane.window(left, right, bottom, top) catch e {
    return io.report(2, "colorwheel: --window: {e.message}")
  }

  format = render.format_of(options.out.text())
    else return io.report(2, "colorwheel: --out: the name has to end in .svg or .ppm")

  var path: Contour? = none
  if options.contour is some(shape) {
    typed = contour.parse(shape) catch e { return report_mistake(shape, e, "--contour: ") }
    if not typed.fits(window) {
      return io.report(2, "colorwheel: --contour: it leaves the window")
    }

    path = typed
  }

  findings = survey.search(function, window)
  var measures: Measures? = none
  if path is some(given) {
    measures = theorems.measure(function, given, findings, window)
  }

  painted = picture.paint(function, picture.View(window, options.size), options.bands)
  notation: Notation = if options.pi { :multiples_of_pi } else { :decimals }
  contents = render.file(format, formula, painted, findings, measures, notation)
  io.save(options.out.path(), contents) catch e { return io.report(1, "colorwheel: {e}") }
  var output = listing.text(findings, window)
  if measures is some(measured) { output.add("\n{report.text(measured, window, notation)}") }
  io.write_stdout(output) catch e { return io.report(1, "colorwheel: {e}") }
  0
}

fn report_mistake(text: Str, mistake: scan.ParseError, prefix: Str = "") -> u8 {
  line = text.lines().get(mistake.line - 1) else ""
  caret = "^".pad_start(mistake.column)
  io.print_error("colorwheel: {prefix}{mistake.message}\n  {line}\n  {caret}")
  2
}

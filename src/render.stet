// Puts the stripes, the contour and the markers on a painted picture, and makes a file of it.
import ./marks
import ./outline
import ./picture { Picture }
import ./report { Notation }
import ./survey { Findings }
import ./svg
import ./theorems { Measures }

pub type Format = svg | ppm

pub fn format_of(file_name: Str) -> Format? {
  Format.from_name((try file_name.cut_last('.').1).lower_ascii())
}

pub fn file(
  format: Format,
  formula: Str,
  take painted: Picture,
  findings: Findings,
  measures: Measures?,
  notation: Notation,
) -> List<u8> {
  marks.hatch(edit painted, findings.uncertain)
  match format {
    :svg => svg.page(formula, painted, findings, measures, notation).into_bytes()
    :ppm => {
      if measures is some(measured) { outline.draw(edit painted, measured.path) }
      marks.draw_markers(edit painted, findings.points)
      painted.ppm()
    }
  }
}

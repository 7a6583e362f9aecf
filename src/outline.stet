// Draws a contour as a white line with black edges, and with arrowheads that show its direction.
import ./color { Color }
import ./complex { Complex }
import ./contour { Contour }
import ./marks
import ./picture { Picture, View }
import ./piece { Piece }

// A line through these places, in pixels. `re` is across, and `im` is down.
pub type Stroke = List<Complex>

const arc_steps = 64  // This is true to a third of a pixel in the largest picture.

// The first stroke is the whole contour, in order, and each of the others is an arrowhead.
pub fn strokes(view: View, path: Contour) -> List<Stroke> {
  var line: Stroke = [place(view, path.pieces[0].from)]
  for part in path.pieces {
    steps = if part.bend == 0 { 1 } else { arc_steps }
    for step in 1..=steps { line.push(place(view, part.at(F64(step) / F64(steps)))) }
  }

  [line] + arrowheads(view, path)
}

fn place(view: View, z: Complex) -> Complex {
  (across, down) = view.position(z)
  Complex(across, down)
}

// Each long piece gets one, and short pieces share.
fn arrowheads(view: View, path: Contour) -> List<Stroke> {
  lengths = path.pieces.map(part => (place(view, part.to) - place(view, part.from)).abs())
  size = min(max(F64(max(view.width, view.height)) / 64, 4), lengths.sum() / 12)
  spacing = min(8 * size, lengths.sum() / 5)
  var heads = List<Stroke>(), unmarked = 0.0
  for at, part in path.pieces {
    unmarked += lengths[at]

    // It's past the middle, so that the two on a retraced edge don't make a cross.
    tip = place(view, part.at(0.6))
    way = place(view, part.at(0.6) + part.velocity(0.6)) - tip
    if unmarked >= spacing and way != complex.zero {
      heads.push(arrowhead(tip, way / way.abs() * size))
      unmarked = 0
    }
  }

  heads
}

pub fn arrowhead(tip: Complex, way: Complex) -> Stroke {
  [tip - way * Complex(1, 0.6), tip, tip - way * Complex(1, -0.6)]
}

pub fn draw(edit picture: Picture, path: Contour) {
  // Nothing is blended, since black and white would make a gray like the undefined one.
  claim every at, pixel in picture.pixels {
    pixel == (old picture.pixels)[at] or pixel == color.black or pixel == color.white
  }

  radius = max(F64(max(picture.view.width, picture.view.height)) / 800, 0.6)
  lines = strokes(picture.view, path).flat_map(stroke => {
    List.filled_by(stroke.size - 1, at => Piece { from: stroke[at], to: stroke[at + 1] })
  })

  for line in lines {
    draw_line(edit picture, line, radius + max(radius, 1), color.black)
  }

  for line in lines { draw_line(edit picture, line, radius, color.white) }
}

fn draw_line(edit picture: Picture, line: Piece, radius: F64, ink: Color) {
  view = picture.view

  // The box around a long diagonal would be most of the picture.
  for part in line.split_shorter_than(8 * radius) {
    box = part.bounds().widened(radius)
    (left, right) = marks.touched(box.left, box.right, view.width)
    (first_row, end_row) = marks.touched(box.bottom, box.top, view.height)
    for row in first_row..end_row {
      for column in left..right {
        if part.distance_to(Complex(F64(column) + 0.5, F64(row) + 0.5)) <= radius {
          picture.pixels[row * view.width + column] = ink
        }
      }
    }
  }
}

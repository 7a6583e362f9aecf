// The picture as an SVG, with a title, numbered edges and a key.
import codec
import markup
import ./color
import ./complex { Complex }
import ./listing
import ./locate { Kind }
import ./marks { Marker }
import ./outline { Stroke }
import ./picture { Picture, View }
import ./plane { Rect }
import ./png
import ./report { Notation }
import ./survey { Findings }
import ./theorems { Measures }

// The page is laid out around a plot of this size, and then scaled to the picture's own.
const plot_size = 800
const top_margin = 76
const bottom_margin = 44
const key_width = 190
const key_height = 360
const contour_height = 44  // For its two lines below the plot, or its row in the key.
const digit_width = 8      // Roughly, in a tick's label.

// The picture should have its stripes already, but no contour or markers.
pub fn page(
  formula: Str,
  painted: Picture,
  findings: Findings,
  measures: Measures?,
  notation: Notation,
) -> Text {
  plot = View(painted.view.window, plot_size)
  window = plot.window
  im_ticks = ticks(window.bottom, window.top, plot.height / 48)
  left_margin = 36 + digit_width * widest(im_ticks)
  re_room = max(80, 24 + digit_width * widest(ticks(window.left, window.right, 10)))
  re_ticks = ticks(window.left, window.right, plot.width / re_room)

  width = left_margin + max(plot.width + key_width, 520)
  contour_room = if measures is none { 0 } else { contour_height }
  height = top_margin + max(plot.height, key_height) + bottom_margin + contour_room
  scale = F64(max(painted.view.width, painted.view.height)) / plot_size
  title = "f(z) = {formula}"
  title_size = min(22.0, 1.6 * F64(width - left_margin) / F64(title.size))
  markers = marks.markers(plot, findings.points).map(marker => marker_shape(marker))
  contour: Html = if measures is some(measured) {
    contour_parts(plot, measured, notation)
  } else {
    ""
  }

  document: Html = """
    <svg xmlns="http://www.w3.org/2000/svg" viewBox="0 0 {width} {height}" width="{short(F64(width) * scale)}" height="{short(F64(height) * scale)}" font-family="sans-serif" font-size="13" fill="#222">
    <title>{title}</title>
    <rect width="{width}" height="{height}" fill="#fff"/>
    <text x="{left_margin}" y="36" font-size="{short(title_size)}">{title}</text>
    <text x="{left_margin}" y="58" fill="#666">{listing.summary(findings)}</text>
    <g transform="translate({left_margin} {top_margin})">
    {image(painted, plot.width, plot.height)}
    {re_ticks.map(re => re_tick(plot, re))}
    {im_ticks.map(im => im_tick(plot, im))}
    {contour}<g id="markers">{markers}</g>
    <g transform="translate({plot.width + 30} 0)">{key()}</g>
    </g>
    </svg>

    """

  document.xml()
}

fn short(length: F64) -> F64 { length.round_to(2) }

// A viewer that smoothed the pixels would smear an undefined one over its neighbors.
fn image(painted: Picture, width: Int, height: Int) -> Html {
  address = Url.picture("data:image/png;base64,{codec.base64(png.encode(painted))}")
    else panic("a PNG is a picture")
  """
    <image width="{width}" height="{height}" preserveAspectRatio="none" image-rendering="optimizeSpeed" style="image-rendering: pixelated" href="{address}"/>
    """
}

// Round numbers in a range, which split it into no more than about `parts` parts.
fn ticks(low: F64, high: F64, parts: Int) -> List<F64> {
  least_step = (high - low) / F64(max(parts, 1))
  exponent = plane.leading_exponent(least_step)
  unit = F64.from_decimal(1, exponent)
  multiple = [1, 2, 5].first_where(multiple => F64(multiple) * unit >= least_step) else 10
  first = (low / (F64(multiple) * unit)).floor().to_int() else panic("a window has few digits")
  near = List.filled_by(parts + 3, k => F64.from_decimal((first + k) * multiple, exponent))
  near.filter(tick => low <= tick <= high)
}

fn widest(numbers: [F64]) -> Int { numbers.map(number => "{number}".size).max() else 0 }

fn re_tick(plot: View, re: F64) -> Html {
  x = short(plot.position(Complex(re, 0)).0)
  """
    <line x1="{x}" x2="{x}" y1="{plot.height}" y2="{plot.height + 6}" stroke="#222"/><text x="{x}" y="{plot.height + 22}" text-anchor="middle">{re}</text>
    """
}

fn im_tick(plot: View, im: F64) -> Html {
  y = short(plot.position(Complex(0, im)).1)
  label = if im == 0 { "0" } else { listing.times_i("{im}") }
  """
    <line x1="-6" x2="0" y1="{y}" y2="{y}" stroke="#222"/><text x="-14" y="{y}" dy="0.35em" text-anchor="end">{label}</text>
    """
}

fn marker_shape(marker: Marker) -> Html {
  radius = short(marker.radius)
  reach = short(marker.radius * marks.diamond_reach)
  outline = short(marker.radius / 7)
  shape: Html = match marker.kind {
    :zero => """
      <circle r="{radius}" fill="#fff" stroke="#000" stroke-width="{outline}"/>
      """
    :pole => """
      <polygon points="0,-{reach} {reach},0 0,{reach} -{reach},0" fill="#000" stroke="#fff" stroke-width="{outline}"/>
      """
  }

  ink = if marker.kind == :zero { "#000" } else { "#fff" }
  size = short(marker.radius * 3.6 / F64(marker.label.size + 2))
  """
    <g class="{marker.kind.name}" transform="translate({short(marker.x)} {short(marker.y)})">{shape}<text dy="0.36em" text-anchor="middle" font-weight="bold" font-size="{size}" fill="{ink}">{marker.label}</text></g>
    """
}

// The contour, its turns and integral, and its row at the foot of the key.
fn contour_parts(plot: View, measures: Measures, notation: Notation) -> Html {
  tip = Complex(17, 0)
  sample: List<Stroke> = [[Complex(2, 0), Complex(24, 0)], outline.arrowhead(tip, Complex(9, 0))]
  """
    <g id="contour">{contour_shape(outline.strokes(plot, measures.path))}</g>
    <text y="{plot.height + 50}">{report.turns_line(measures)}</text>
    <text y="{plot.height + 70}">{report.integral_line(measures, notation)}</text>
    <g transform="translate({plot.width + 30} 364)">{contour_shape(sample)}<text x="34" y="5">contour</text></g>

    """
}

fn contour_shape(strokes: [Stroke]) -> Html {
  lines = strokes.map(stroke => stroke.map(at => "{short(at.re)} {short(at.im)}").join("L"))
  steps = "M{lines.join("M")}"
  """
    <g fill="none" stroke-linecap="round" stroke-linejoin="round"><path d="{steps}" stroke="#000" stroke-width="4"/><path d="{steps}" stroke="#fff" stroke-width="2"/></g>
    """
}

// The wheel is the picture of f(z) = z, so it shows which value each color stands for.
fn key() -> Html {
  wheel = picture.paint(:z, View(Rect { left: -4, right: 4, bottom: -4, top: 4 }, 120), :size)
  """
    <clipPath id="wheel"><circle cx="60" cy="60" r="54"/></clipPath>
    <g transform="translate(12 14)">
    <g clip-path="url(#wheel)">{image(wheel, 120, 120)}</g>
    <g text-anchor="middle"><text x="126" y="65">+</text><text x="-6" y="65">−</text><text x="60" y="-2">+i</text><text x="60" y="131">−i</text></g>
    </g>
    <text y="174">hue is direction</text>
    <text y="192">brighter is larger</text>
    {key_marker(:zero, 228)}<text x="34" y="233">zero of order n</text>
    {key_marker(:pole, 262)}<text x="34" y="267">pole of order n</text>
    <path d="M2 292l6-6M2 299l13-13M2 306l20-20M9 306l13-13M16 306l6-6" stroke="#000" stroke-width="1.5"/>
    <text x="34" y="301">uncertain</text>
    <rect x="2" y="320" width="20" height="20" fill="{css(color.undefined)}"/>
    <text x="34" y="335">undefined</text>
    """
}

fn key_marker(kind: Kind, y: F64) -> Html {
  marker_shape(Marker { x: 12, y, radius: 11, kind, label: "n" })
}

fn css(shade: color.Color) -> Text { "#{codec.hex([shade.red, shade.green, shade.blue])}" }

expect ticks(-2, 2, 10) == [-2, -1.5, -1, -0.5, 0, 0.5, 1, 1.5, 2]
expect ticks(0.05, 0.31, 3) == [0.1, 0.2, 0.3] and ticks(0.9, 1.1, 0) == [1.0]

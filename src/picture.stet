// The painted window, as pixels.
import parallel
import ./color { Bands, Color }
import ./complex { Complex }
import ./formula { Formula }
import ./plane { Rect }

pub type Side = Int where 1 <= it <= 8192

// A window laid over pixels. Rows count down from the top.
pub data View { window: Rect, width: Side, height: Side }

// Pixels are as near to square as whole numbers allow.
pub fn View.new(window: Rect, longer_side: Side) -> View {
  scale = F64(longer_side) / window.longer_side()
  View {
    window,
    width: (window.width() * scale).round().to_int_clamped(1, longer_side),
    height: (window.height() * scale).round().to_int_clamped(1, longer_side),
  }
}

// Measures from the middle, so that a middle pixel is exactly on the axis of a centered window.
pub fn View.pixel_center(self, column: Int, row: Int) -> Complex {
  across = (F64(column) + 0.5) / F64(@width) - 0.5
  down = (F64(row) + 0.5) / F64(@height) - 0.5
  @window.center() + Complex(across * @window.width(), -down * @window.height())
}

// How far across and down a point is, in pixels from the top left corner.
pub fn View.position(self, z: Complex) -> (F64, F64) {
  across = (z.re - @window.left) / @window.width()
  down = (@window.top - z.im) / @window.height()
  (across * F64(@width), down * F64(@height))
}

pub data Picture { view: View, pixels: List<Color> } where pixels.size == view.width * view.height

// Whether every pixel in the undefined gray is at a place where the function has no value.
pub spec fn Picture.is_gray_only_where_undefined(self, function: Formula) -> Bool {
  every at, pixel in @pixels {
    if pixel == color.undefined {
      function.value_at(@view.pixel_center(at % @view.width, at / @view.width)) is none
    }
  }
}

pub fn paint(function: Formula, view: View, bands: Bands) -> Picture {
  // A pixel depends on the value at its own center, and on nothing else.
  claim every at, pixel in result.pixels {
    pixel == color.of_value(
      function.value_at(view.pixel_center(at % view.width, at / view.width)),
      bands,
    )
  }

  pixels = parallel.filled_by(view.width * view.height, at => {
    color.of_value(function.value_at(view.pixel_center(at % view.width, at / view.width)), bands)
  })

  Picture { view, pixels }
}

pub fn Picture.ppm(self) -> List<u8> {
  var bytes = "P6\n{@view.width} {@view.height}\n255\n".into_bytes()
  bytes.reserve(3 * @pixels.size)
  for pixel in @pixels { bytes.extend([pixel.red, pixel.green, pixel.blue]) }
  bytes
}

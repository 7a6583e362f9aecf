// The small square boxes that cover a window. Columns count from the left, and rows from the
// bottom.
import ./plane { Rect }

const boxes_along = 128  // Along the window's longer side.

// The grid starts this share of a box outside the window. The shares are irrational, so that no
// number that a person would type falls on a line, and a point on the window's edge is inside a
// box.
const left_margin = 0.41421356237309515
const bottom_margin = 0.36602540378443865

type Count = Int where 1 <= it <= boxes_along + 1

pub data Grid { window: Rect, side: F64, columns: Count, rows: Count }

// A rectangle of boxes. As in a range, `right` and `top` are just past its end.
pub data Block { left: Int, right: Int, bottom: Int, top: Int }

// The smallest block that has both.
pub fn Block.join(self, other: Block) -> Block {
  Block {
    left: min(@left, other.left),
    right: max(@right, other.right),
    bottom: min(@bottom, other.bottom),
    top: max(@top, other.top),
  }
}

pub fn Grid.new(window: Rect) -> Grid {
  side = window.longer_side() / boxes_along
  Grid {
    window,
    side,
    columns: boxes_to_cover(window.width() / side + left_margin),
    rows: boxes_to_cover(window.height() / side + bottom_margin),
  }
}

fn boxes_to_cover(length: F64) -> Count {
  length.ceil().to_int(1, boxes_along + 1) else panic("a window is at most boxes_along long")
}

pub fn Grid.size(self) -> Int { @columns * @rows }

pub fn Grid.index(self, column: Int, row: Int) -> Int { row * @columns + column }

pub fn Grid.indexes(self, block: Block) -> List<Int> {
  var indexes = List<Int>()
  for row in block.bottom..block.top {
    for column in block.left..block.right { indexes.push(@index(column, row)) }
  }

  indexes
}

// The block that has only the box with this index.
pub fn Grid.block_at(self, index: Int) -> Block {
  (column, row) = (index % @columns, index / @columns)
  Block { left: column, right: column + 1, bottom: row, top: row + 1 }
}

// The block with one more box on each side, where the grid has one.
pub fn Grid.around(self, block: Block) -> Block {
  Block {
    left: max(block.left - 1, 0),
    right: min(block.right + 1, @columns),
    bottom: max(block.bottom - 1, 0),
    top: min(block.top + 1, @rows),
  }
}

pub fn Grid.box(self, index: Int) -> Rect { @rect(@block_at(index)) }

pub fn Grid.rect(self, block: Block) -> Rect {
  Rect {
    left: @window.left + (F64(block.left) - left_margin) * @side,
    right: @window.left + (F64(block.right) - left_margin) * @side,
    bottom: @window.bottom + (F64(block.bottom) - bottom_margin) * @side,
    top: @window.bottom + (F64(block.top) - bottom_margin) * @side,
  }
}

test "the boxes cover the window and a little more, with no gaps" (width: u8, height: u8) {
  window = Rect { left: -3, right: F64(width) - 2, bottom: 5, top: F64(height) + 6 }
  grid = Grid(window)
  (first, last) = (grid.box(0), grid.box(grid.size() - 1))
  expect first.left < window.left < first.right and first.bottom < window.bottom < first.top
  expect last.left < window.right < last.right and last.bottom < window.top < last.top
  if grid.columns > 1 { expect grid.box(grid.index(1, 0)).left == first.right }
  if grid.rows > 1 { expect grid.box(grid.index(0, 1)).bottom == first.top }
}

// The small square boxes that cover a window. Columns count from the left, and rows from the
// bottom.
import ./complex { Complex }
import ./plane { Rect }

const boxes_along = 128  // Along the window's longer side.

// The grid starts this share of a box outside the window. The shares are irrational, so that no
// number that a person would type falls on a line, and a point on the window's edge is inside a
// box.
const left_margin = 0.41421356237309515
const bottom_margin = 0.36602540378443865

type Count = Int where 1 <= it <= boxes_along + 1

pub data Grid { window: Rect, side: F64, columns: Count, rows: Count }
  where window.left.is_finite(), window.bottom.is_finite(), side.is_finite(), side > 0

// A rectangle of boxes. As in a range, `right` and `top` are just past its end.
pub data Block { left: Int, right: Int, bottom: Int, top: Int }

// The smallest block that has both.
pub fn Block.join(self, other: Block) -> Block {
  Block {
    left: min(@left, other.left),
    right: max(@right, other.right),
    bottom: min(@bottom, other.bottom),
    top: max(@top, other.top),
  }
}

pub fn Grid.new(window: Rect) -> Grid {
  side = window.longer_side() / boxes_along
  Grid {
    window,
    side,
    columns: boxes_to_cover(window.left, window.right, left_margin, side),
    rows: boxes_to_cover(window.bottom, window.top, bottom_margin, side),
  }
}

// This goes by the lines themselves, since dividing the length by the side can round the other way.
fn boxes_to_cover(low: F64, high: F64, margin: F64, side: F64) -> Count {
  for count in 1..=boxes_along + 1 {
    if line_at(count, low, margin, side) > high { return count }
  }

  panic("a window is at most boxes_along long")
}

fn line_at(index: Int, low: F64, margin: F64, side: F64) -> F64 {
  low + (F64(index) - margin) * side
}

pub fn Grid.size(self) -> Int { @columns * @rows }

pub fn Grid.index(self, column: Int, row: Int) -> Int { row * @columns + column }

// Whether the block has at least one box, and none that the grid lacks.
pub spec fn Grid.has_block(self, block: Block) -> Bool {
  0 <= block.left < block.right <= @columns and 0 <= block.bottom < block.top <= @rows
}

pub spec fn Grid.is_in_block(self, block: Block, index: Int) -> Bool {
  0 <= index < @columns * @rows
    and block.left <= index % @columns < block.right
    and block.bottom <= index / @columns < block.top
}

pub fn Grid.indexes(self, block: Block) -> List<Int> {
  proved require @has_block(block)
  claim every index in result { @is_in_block(block, index) }
  claim every index in 0..@size() {
    if @is_in_block(block, index) { result.has(index) }
  }

  var indexes = List<Int>()
  for row in block.bottom..block.top {
    for column in block.left..block.right { indexes.push(@index(column, row)) }
  }

  indexes
}

// The block that has only the box with this index.
pub fn Grid.block_at(self, index: Int) -> Block {
  require 0 <= index < @size()
  claim @has_block(result)

  (column, row) = (index % @columns, index / @columns)
  Block { left: column, right: column + 1, bottom: row, top: row + 1 }
}

// The block with one more box on each side, where the grid has one.
pub fn Grid.around(self, block: Block) -> Block {
  Block {
    left: max(block.left - 1, 0),
    right: min(block.right + 1, @columns),
    bottom: max(block.bottom - 1, 0),
    top: min(block.top + 1, @rows),
  }
}

pub fn Grid.box(self, index: Int) -> Rect {
  require 0 <= index < @size()
  claim never panics

  @rect(@block_at(index))
}

pub fn Grid.rect(self, block: Block) -> Rect {
  Rect {
    left: @left_of(block.left),
    right: @left_of(block.right),
    bottom: @bottom_of(block.bottom),
    top: @bottom_of(block.top),
  }
}

fn Grid.left_of(self, column: Int) -> F64 { line_at(column, @window.left, left_margin, @side) }

fn Grid.bottom_of(self, row: Int) -> F64 { line_at(row, @window.bottom, bottom_margin, @side) }

// Rounding leaves no gap between a block's boxes.
pub proof fn Grid.some_box_has(self, block: Block, z: Complex) {
  require @has_block(block), @rect(block).has(z)
  claim any at in 0..@size() { @is_in_block(block, at) and @box(at).has(z) }
  decreases block.right + block.top

  narrower = Block { ..block, right: block.right - 1 }
  lower = Block { ..block, top: block.top - 1 }
  if @rect(narrower).has(z) {
    @some_box_has(narrower, z)
  } else if @rect(lower).has(z) {
    @some_box_has(lower, z)
  } else {
    @lines_are_in_order(block.left, block.right - 1)
    @lines_are_in_order(block.bottom, block.top - 1)
    last = @index(block.right - 1, block.top - 1)
    prove @block_at(last) == Block { ..block, left: block.right - 1, bottom: block.top - 1 }
  }
}

// A block has the whole of each of its boxes, and no part of any other.
pub proof fn Grid.block_has_just_its_boxes(self, block: Block, at: Int, z: Complex) {
  require @has_block(block), 0 <= at < @size()
  claim if @box(at).has(z) { @rect(block).has(z) == @is_in_block(block, at) }

  own = @block_at(at)
  @lines_are_in_order(block.left, own.left)
  @lines_are_in_order(own.right, block.right)
  @lines_are_in_order(block.bottom, own.bottom)
  @lines_are_in_order(own.top, block.top)
  @lines_are_in_order(own.right, block.left)
  @lines_are_in_order(block.right, own.left)
  @lines_are_in_order(own.top, block.bottom)
  @lines_are_in_order(block.top, own.bottom)
}

pub proof fn Grid.boxes_are_apart(self, at: Int, other: Int, z: Complex) {
  require 0 <= at < @size(), 0 <= other < @size()
  claim if @box(at).has(z) and @box(other).has(z) { at == other }

  @block_has_just_its_boxes(@block_at(other), at, z)
}

proof fn Grid.lines_are_in_order(self, first: Int, second: Int) {
  require 0 <= first <= boxes_along + 1, 0 <= second <= boxes_along + 1
  claim if first <= second { @left_of(first) <= @left_of(second) }
  claim if first <= second { @bottom_of(first) <= @bottom_of(second) }
}

test "the boxes cover the window and a little more, with no gaps" (width: u8, height: u8) {
  window = Rect { left: -3, right: F64(width) - 2, bottom: 5, top: F64(height) + 6 }
  grid = Grid(window)
  (first, last) = (grid.box(0), grid.box(grid.size() - 1))
  expect first.left < window.left < first.right and first.bottom < window.bottom < first.top
  expect last.left < window.right < last.right and last.bottom < window.top < last.top
  if grid.columns > 1 { expect grid.box(grid.index(1, 0)).left == first.right }
  if grid.rows > 1 { expect grid.box(grid.index(0, 1)).bottom == first.top }
}

type Line = Int where 1 <= it < boxes_along

test "the last box has the window's corner, even beside a line" (start: i8, size: u8, line: Line) {
  (low, length) = (F64(start) / 10, (F64(size) + 1) / 10)
  square = Rect { left: low, right: low + length, bottom: low, top: low + length }
  lines = Grid(square).rect(Block { left: 0, right: line, bottom: 0, top: line })
  toward = each(-1000.0, 1000.0)
  for window in [
    Rect { ..square, right: lines.right },
    Rect { ..square, right: lines.right.nextafter(toward) },
    Rect { ..square, top: lines.top },
    Rect { ..square, top: lines.top.nextafter(toward) },
  ] {
    grid = Grid(window)
    expect grid.box(grid.size() - 1).has(Complex(window.right, window.top))
  }
}

// Searches every box of a window, and gathers what it finds.
import parallel
import ./formula { Formula }
import ./grid { Block, Grid }
import ./locate { Point, Target }
import ./plane { Rect }
import ./winding { Doubt }

// A box has points or a doubt, and never both.
type Outcome = counted(List<Point>) | uncertain(Doubt)

// Neighboring boxes that are uncertain for the same reason, cut off at the window's edge.
pub data Area { rect: Rect, boxes: Int, doubt: Doubt }

pub data Findings { points: List<Point>, uncertain: List<Area> }

pub fn search(function: Formula, window: Rect) -> Findings {
  grid = Grid(window)
  outcomes = search_boxes(Target(function), grid)
  var points = List<Point>()
  for outcome in outcomes {
    if outcome is :counted(found) {
      points.append(found.filter(point => point.box.overlap(window) is not none))
    }
  }

  points.sort_by(point => (point.kind == :pole, point.place().re, point.place().im))
  Findings { points, uncertain: uncertain_areas(grid, outcomes) }
}

fn search_boxes(target: Target, grid: Grid) -> List<Outcome> {
  claim result.size == grid.size()
  claim every at, outcome in result {
    if is_crossed_by_jump(target.function, grid.box(at)) { outcome is :uncertain(:jump) }
  }

  parallel.filled_by(grid.size(), at => search_box(target, grid, grid.box(at)))
}

spec fn is_crossed_by_jump(function: Formula, box: Rect) -> Bool {
  winding.turns_around(function, box) fails Doubt.jump
}

fn search_box(target: Target, grid: Grid, box: Rect) -> Outcome {
  finest = grid.window.longer_side() * 1e-10
  :counted(locate.points_in(target, box, finest) catch doubt { return :uncertain(doubt) })
}

// Joins uncertain boxes into rectangles, so that a cut along an axis takes one line of the list.
fn uncertain_areas(grid: Grid, outcomes: [Outcome]) -> List<Area> {
  var unlisted: List<Doubt?> = outcomes.map(outcome => outcome.doubt())
  var areas = List<Area>()
  for at in 0..grid.size() {
    doubt = unlisted[at] else continue
    block = largest_block(grid, unlisted, at)
    for index in grid.indexes(block) { unlisted[index] = none }
    rect = grid.rect(block).overlap(grid.window) else panic("every box touches the window")
    areas.push(Area { rect, boxes: grid.indexes(block).size, doubt })
  }

  areas
}

fn Outcome.doubt(self) -> Doubt? {
  if self is :uncertain(doubt) { doubt } else { none }
}

// Grows a block from one box, to the right and then upward, over boxes with the same doubt.
fn largest_block(grid: Grid, doubts: [Doubt?], at: Int) -> Block {
  var block = grid.block_at(at)
  while block.right < grid.columns and doubts[grid.index(block.right, block.bottom)] == doubts[at] {
    block.right += 1
  }

  while block.top < grid.rows {
    next_row = Block { ..block, bottom: block.top, top: block.top + 1 }
    if grid.indexes(next_row).any(index => doubts[index] != doubts[at]) { break }
    block.top += 1
  }

  block
}

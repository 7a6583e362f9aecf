// Gathers the uncertain boxes into the areas that are listed and striped.
part of survey

// Joins uncertain boxes into rectangles, so that a cut along an axis takes one line of the list.
fn uncertain_areas(grid: Grid, outcomes: [Outcome]) -> List<Area> {
  proved require outcomes.size == grid.size()

  // An area covers all that the window shows of each uncertain box, and gives its reason.
  claim every at, outcome in outcomes {
    if outcome is :uncertain(doubt) {
      any area in result { area.doubt == doubt and area.covers(grid, at) }
    }
  }

  // No area reaches into a box that doesn't share its doubt.
  claim every area in result { area.is_justified(grid, outcomes) }

  var unlisted: List<Doubt?> = outcomes.map(outcome => outcome.doubt())
  var areas = List<Area>()
  for at in 0..grid.size() {
    invariant every index, outcome in outcomes {
      if unlisted[index] is some(doubt) { index >= at and outcome.doubt() == doubt }
    }

    invariant every index, outcome in outcomes {
      if outcome is :uncertain(doubt) and unlisted[index] is none {
        any area in areas { area.doubt == doubt and area.covers(grid, index) }
      }
    }

    doubt = unlisted[at] else continue
    block = largest_block(grid, unlisted, at)
    strike_out(grid, block, edit unlisted)
    rect = grid.rect(block).overlap(grid.window) else panic("every box touches the window")
    area = Area { rect, boxes: grid.indexes(block).size, doubt }
    prove every index in 0..grid.size() {
      if grid.is_in_block(block, index) {
        area.covers(grid, index)
      } else {
        area.avoids(grid, index)
      }
    } by {
      area.matches_block(grid, block, index)
    }

    areas.push(area)
  }

  areas
}

fn strike_out(grid: Grid, block: Block, edit doubts: [Doubt?]) {
  proved require grid.has_block(block) and doubts.size == grid.size()
  claim every at, doubt in doubts {
    if grid.is_in_block(block, at) { doubt is none } else { doubt == (old doubts)[at] }
  }

  for at in grid.indexes(block) { doubts[at] = none }
}

spec fn Area.covers(self, grid: Grid, at: Int) -> Bool {
  0 <= at < grid.size() and every z: Complex {
    if grid.box(at).has(z) and grid.window.has(z) { @rect.has(z) }
  }
}

spec fn Area.avoids(self, grid: Grid, at: Int) -> Bool {
  0 <= at < grid.size() and every z: Complex { not (grid.box(at).has(z) and @rect.has(z)) }
}

spec fn Area.is_justified(self, grid: Grid, outcomes: [Outcome]) -> Bool {
  every at, outcome in outcomes { outcome.doubt() == @doubt or @avoids(grid, at) }
}

proof fn Area.matches_block(self, grid: Grid, block: Block, at: Int) {
  require grid.has_block(block), 0 <= at < grid.size()
  require grid.rect(block).overlap(grid.window) is some(rect) and identical(rect, @rect)
  claim if grid.is_in_block(block, at) { @covers(grid, at) } else { @avoids(grid, at) }

  prove every z: Complex {
    if grid.box(at).has(z) { grid.rect(block).has(z) == grid.is_in_block(block, at) }
  } by {
    grid.block_has_just_its_boxes(block, at, z)
  }
}

// Grows a block from one box, to the right and then upward, over boxes with the same doubt.
fn largest_block(grid: Grid, doubts: [Doubt?], at: Int) -> Block {
  proved require 0 <= at < grid.size() and doubts.size == grid.size()
  claim grid.has_block(result) and grid.is_in_block(result, at)
  claim every index, doubt in doubts {
    if grid.is_in_block(result, index) { doubt == doubts[at] }
  }

  var block = grid.block_at(at)
  while block.right < grid.columns and doubts[grid.index(block.right, block.bottom)] == doubts[at] {
    block.right += 1
  }

  while block.top < grid.rows {
    next_row = Block { ..block, bottom: block.top, top: block.top + 1 }
    if grid.indexes(next_row).any(index => doubts[index] != doubts[at]) { break }
    block.top += 1
  }

  block
}

// Searches again around the patches where the walks couldn't see the hue.
part of survey

const widest_blind_spot = 4  // In boxes.

// Close to a zero of high order, the hue may be lost over a patch that spans several boxes. Returns
// the block that takes in such a patch, unless it's too wide to be called a point.
fn blind_spot_at(grid: Grid, outcomes: [Outcome], at: Int) -> Block? {
  proved require 0 <= at < grid.size()
  claim if result is some(block) { grid.has_block(block) }

  if not outcomes[at].is_blind_spot() { return none }
  var block = grid.block_at(at)
  while max(block.right - block.left, block.top - block.bottom) <= widest_blind_spot {
    var grown = block
    for index in grid.indexes(grid.around(block)) {
      if outcomes[index].is_blind_spot() { grown = grown.join(grid.block_at(index)) }
    }

    if grown == block { return block }
    block = grown
  }

  none
}

// Searches a block as one large box. If that works, each of its boxes gets the points that it has.
fn go_around(target: Target, grid: Grid, block: Block, edit outcomes: [Outcome]) {
  proved require grid.has_block(block) and fits(target, grid, outcomes)
  claim fits(target, grid, outcomes)
  claim every at, earlier in old outcomes {
    if earlier is :uncertain(:jump) { outcomes[at] is :uncertain(:jump) }
  }

  // A jump that it meets could be in any of the block's boxes.
  claim if search_box returned :uncertain(:jump) {
    every at, outcome in outcomes {
      if grid.is_in_block(block, at) { outcome is :uncertain(:jump) }
    }
  }

  // It only clears a blind spot, and only by counting a block that has it.
  claim every at, earlier in old outcomes {
    if earlier is :uncertain(doubt) and outcomes[at] is :counted(_) {
      doubt.is_blind_spot() and grid.is_in_block(block, at) and search_box returned :counted(_)
    }
  }

  // If it changes anything, every point in the block has gone to a box.
  claim identical(outcomes, old outcomes)
    or every point in search_box(target, grid, grid.rect(block)).points() {
      any outcome in outcomes { outcome.has(point) }
    }

  // Only a jump takes away a point that had been found, though it may now be counted with others.
  claim search_box returned :uncertain(:jump) or every earlier in old outcomes {
    every point in earlier.points() {
      any outcome in outcomes { is_among(point, outcome.points()) }
    }
  }

  indexes = grid.indexes(block)
  if indexes.any(at => outcomes[at].doubt() is some(doubt) and not doubt.is_blind_spot()) { return }
  whole = search_box(target, grid, grid.rect(block))
  if whole is :uncertain(:jump) {
    for done, at in indexes {
      invariant every index in indexes[..done] { outcomes[index] is :uncertain(:jump) }

      outcomes[at] = :uncertain(:jump)
    }
  }

  :counted(points) = whole else return

  // The walk around the block can miss points that wind opposite ways.
  if indexes.all(at => outcomes[at].points().all(point => is_among(point, points))) {
    prove every point in points { point.is_counted_from(target.function) }
    share(grid, block, points, edit outcomes)
    prove every at, outcome in outcomes {
      every point in outcome.points() { point.is_counted_from(target.function) }
    } by {
      cases grid.is_in_block(block, at)
    }

    prove every at, earlier in old outcomes {
      every point in earlier.points() {
        if grid.is_in_block(block, at) {
          is_among(point, points)
        } else {
          is_among(point, outcomes[at].points())
        }
      }
    }

    prove every point: Point {
      if is_among(point, points) {
        any outcome in outcomes { is_among(point, outcome.points()) }
      }
    }
  }
}

// Two searches put different boxes around the same point, but those have to touch.
fn is_among(point: Point, others: [Point]) -> Bool {
  others.any(other => other.box.touches(point.box))
}

fn share(grid: Grid, block: Block, points: [Point], edit outcomes: [Outcome]) {
  proved require grid.has_block(block) and outcomes.size == grid.size()
  proved require every point in points { grid.rect(block).has(point.place) }
  claim every point in points {
    any outcome in outcomes { outcome.has(point) }
  }

  claim every at, outcome in outcomes {
    if grid.is_in_block(block, at) {
      outcome is :counted(own) and identical(own, placed_in(grid.box(at), points))
    } else {
      identical(outcome, (old outcomes)[at])
    }
  }

  indexes = grid.indexes(block)
  for done, at in indexes {
    invariant every index in indexes[..done] {
      outcomes[index] is :counted(own) and identical(own, placed_in(grid.box(index), points))
    }

    outcomes[at] = :counted(placed_in(grid.box(at), points))
  }

  prove every point in points {
    any at in 0..grid.size() {
      grid.is_in_block(block, at) and grid.box(at).has(point.place)
    }
  } by {
    grid.some_box_has(block, point.place)
  }

  prove every point in points {
    every at in 0..grid.size() {
      if grid.is_in_block(block, at) and grid.box(at).has(point.place) { outcomes[at].has(point) }
    }
  }
}

fn placed_in(box: Rect, points: [Point]) -> List<Point> {
  claim every point in points {
    if box.has(point.place) {
      any own in result { identical(own, point) }
    }
  }

  points.filter(point => box.has(point.place))
}

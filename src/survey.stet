// Searches every box of a window, and gathers what it finds.
import parallel
import ./complex { Complex }
import ./formula { Formula }
import ./grid { Block, Grid }
import ./locate { Point, Target }
import ./plane { Rect }
import ./winding { Doubt }

const widest_blind_spot = 4  // In boxes.

// A box has points or a doubt, and never both.
type Outcome = counted(List<Point>) | uncertain(Doubt)

fn Outcome.doubt(self) -> Doubt? {
  if self is :uncertain(doubt) { doubt } else { none }
}

fn Outcome.points(self) -> [Point] {
  if self is :counted(points) { points } else { [] }
}

spec fn Outcome.has(self, point: Point) -> Bool {
  self is :counted(points) and any own in points { identical(own, point) }
}

fn Outcome.is_blind_spot(self) -> Bool { self is :uncertain(doubt) and doubt.is_blind_spot() }

// Neighboring boxes that are uncertain for the same reason, cut off at the window's edge.
pub data Area { rect: Rect, boxes: Int, doubt: Doubt }

pub data Findings { points: List<Point>, uncertain: List<Area> }

// Whether z is in an area that's uncertain for this reason.
pub spec fn Findings.doubts(self, z: Complex, doubt: Doubt) -> Bool {
  any area in @uncertain { area.doubt == doubt and area.rect.has(z) }
}

pub fn search(function: Formula, window: Rect) -> Findings {
  // If the search of a box detects a jump, all that the window shows of that box is reported as
  // uncertain, and no point is placed in it.
  claim every at in 0..Grid(window).size() {
    if search_box(Target(function), Grid(window), Grid(window).box(at)) returns :uncertain(:jump) {
      (every z: Complex {
        if Grid(window).box(at).has(z) and window.has(z) { result.doubts(z, :jump) }
      }) and every point in result.points { not Grid(window).box(at).has(point.place) }
    }
  }

  // Every box that ends up uncertain is reported, with its own reason.
  claim every at, outcome in search_boxes(Target(function), Grid(window)) {
    if outcome is :uncertain(doubt) {
      any area in result.uncertain { area.doubt == doubt and area.covers(Grid(window), at) }
    }
  }

  // The points are all those that the boxes end up with and that may be in the window, once each.
  claim is_permutation(
    result.points,
    search_boxes(Target(function), Grid(window))
      .flat_map(outcome => outcome.points())
      .filter(point => point.box.touches(window)),
  )

  // Each point's turns are the ones that the function makes around it.
  claim every point in result.points { point.is_counted_from(function) }

  // No point is placed in an area that's uncertain, for whatever reason.
  claim every point in result.points {
    every area in result.uncertain { not area.rect.has(point.place) }
  }

  grid = Grid(window)
  outcomes = search_boxes(Target(function), grid)
  points = listed_points(window, outcomes)
  prove every point in points {
    every at, outcome in outcomes {
      if outcome is :uncertain(_) { not grid.box(at).has(point.place) }
    }
  } by {
    prove every other in 0..grid.size() {
      if grid.box(at).has(point.place) and grid.box(other).has(point.place) { at == other }
    } by {
      grid.boxes_are_apart(at, other, point.place)
    }
  }

  Findings { points, uncertain: uncertain_areas(grid, outcomes) }
}

// Zeros come before poles, and then they go from left to right.
fn listed_points(window: Rect, outcomes: [Outcome]) -> List<Point> {
  claim is_permutation(
    result,
    outcomes.flat_map(outcome => outcome.points()).filter(point => point.box.touches(window)),
  )
  claim every point in result {
    any outcome in outcomes { outcome.has(point) }
  }

  var points =
    outcomes.flat_map(outcome => outcome.points()).filter(point => point.box.touches(window))
  points.sort_by(point => (point.kind == :pole, point.place.re, point.place.im))
  points
}

// Whether there's an outcome for each box, whose points are the target's, and are placed in that
// box.
spec fn fits(target: Target, grid: Grid, outcomes: [Outcome]) -> Bool {
  outcomes.size == grid.size() and every at, outcome in outcomes {
    every point in outcome.points() {
      grid.box(at).has(point.place) and point.is_counted_from(target.function)
    }
  }
}

fn search_boxes(target: Target, grid: Grid) -> List<Outcome> {
  claim fits(target, grid, result)
  claim every at, outcome in result {
    if is_crossed_by_jump(target.function, grid.box(at)) { outcome is :uncertain(:jump) }
  }

  claim every at, outcome in result {
    if search_box(target, grid, grid.box(at)) is :uncertain(:jump) { outcome is :uncertain(:jump) }
  }

  var outcomes = parallel.filled_by(grid.size(), at => search_box(target, grid, grid.box(at)))
  for at in 0..grid.size() {
    if blind_spot_at(grid, outcomes, at) is some(block) {
      go_around(target, grid, block, edit outcomes)
    }
  }

  outcomes
}

spec fn is_crossed_by_jump(function: Formula, box: Rect) -> Bool {
  winding.turns_around(function, box) fails Doubt.jump
}

fn search_box(target: Target, grid: Grid, box: Rect) -> Outcome {
  claim if locate.Search.turns_around failed :jump { result is :uncertain(:jump) }

  finest = grid.window.longer_side() * 1e-10
  :counted(locate.points_in(target, box, finest) catch doubt { return :uncertain(doubt) })
}

// Close to a zero of high order, the hue may be lost over a patch that spans several boxes. Returns
// the block that takes in such a patch, unless it's too wide to be called a point.
fn blind_spot_at(grid: Grid, outcomes: [Outcome], at: Int) -> Block? {
  proved require 0 <= at < grid.size()
  claim if result is some(block) { grid.has_block(block) }

  if not outcomes[at].is_blind_spot() { return none }
  var block = grid.block_at(at)
  while max(block.right - block.left, block.top - block.bottom) <= widest_blind_spot {
    var grown = block
    for index in grid.indexes(grid.around(block)) {
      if outcomes[index].is_blind_spot() { grown = grown.join(grid.block_at(index)) }
    }

    if grown == block { return block }
    block = grown
  }

  none
}

// Searches a block as one large box. If that works, each of its boxes gets the points that it has.
fn go_around(target: Target, grid: Grid, block: Block, edit outcomes: [Outcome]) {
  proved require grid.has_block(block) and fits(target, grid, outcomes)
  claim fits(target, grid, outcomes)
  claim every at, earlier in old outcomes {
    if earlier is :uncertain(:jump) { outcomes[at] is :uncertain(:jump) }
  }

  // A jump that it meets could be in any of the block's boxes.
  claim if search_box returned :uncertain(:jump) {
    every at, outcome in outcomes {
      if grid.is_in_block(block, at) { outcome is :uncertain(:jump) }
    }
  }

  // It only clears a blind spot, and only by counting a block that has it.
  claim every at, earlier in old outcomes {
    if earlier is :uncertain(doubt) and outcomes[at] is :counted(_) {
      doubt.is_blind_spot() and grid.is_in_block(block, at) and search_box returned :counted(_)
    }
  }

  // If it changes anything, every point in the block has gone to a box.
  claim identical(outcomes, old outcomes)
    or every point in search_box(target, grid, grid.rect(block)).points() {
      any outcome in outcomes { outcome.has(point) }
    }

  // Only a jump takes away a point that had been found, though it may now be counted with others.
  claim search_box returned :uncertain(:jump) or every earlier in old outcomes {
    every point in earlier.points() {
      any outcome in outcomes { is_among(point, outcome.points()) }
    }
  }

  indexes = grid.indexes(block)
  if indexes.any(at => outcomes[at].doubt() is some(doubt) and not doubt.is_blind_spot()) { return }
  whole = search_box(target, grid, grid.rect(block))
  if whole is :uncertain(:jump) {
    for at in indexes { outcomes[at] = :uncertain(:jump) }
  }

  :counted(points) = whole else return

  // The walk around the block can miss points that wind opposite ways.
  if indexes.all(at => outcomes[at].points().all(point => is_among(point, points))) {
    prove every point in points { point.is_counted_from(target.function) }
    share(grid, block, points, edit outcomes)
    prove every at, outcome in outcomes {
      every point in outcome.points() { point.is_counted_from(target.function) }
    } by {
      cases grid.is_in_block(block, at)
    }

    prove every at, earlier in old outcomes {
      every point in earlier.points() {
        if grid.is_in_block(block, at) {
          is_among(point, points)
        } else {
          is_among(point, outcomes[at].points())
        }
      }
    }

    prove every point: Point {
      if is_among(point, points) {
        any outcome in outcomes { is_among(point, outcome.points()) }
      }
    }
  }
}

// Two searches put different boxes around the same point, but those have to touch.
fn is_among(point: Point, others: [Point]) -> Bool {
  others.any(other => other.box.touches(point.box))
}

fn share(grid: Grid, block: Block, points: [Point], edit outcomes: [Outcome]) {
  proved require grid.has_block(block) and outcomes.size == grid.size()
  proved require every point in points { grid.rect(block).has(point.place) }
  claim every point in points {
    any outcome in outcomes { outcome.has(point) }
  }

  claim every at, outcome in outcomes {
    if grid.is_in_block(block, at) {
      outcome is :counted(own) and identical(own, placed_in(grid.box(at), points))
    } else {
      identical(outcome, (old outcomes)[at])
    }
  }

  indexes = grid.indexes(block)
  for done, at in indexes {
    invariant every index in indexes[..done] {
      outcomes[index] is :counted(own) and identical(own, placed_in(grid.box(index), points))
    }

    outcomes[at] = :counted(placed_in(grid.box(at), points))
  }

  prove every point in points {
    any at in 0..grid.size() {
      grid.is_in_block(block, at) and grid.box(at).has(point.place)
    }
  } by {
    grid.some_box_has(block, point.place)
  }

  prove every point in points {
    every at in 0..grid.size() {
      if grid.is_in_block(block, at) and grid.box(at).has(point.place) { outcomes[at].has(point) }
    }
  }
}

fn placed_in(box: Rect, points: [Point]) -> List<Point> {
  claim every point in points {
    if box.has(point.place) {
      any own in result { identical(own, point) }
    }
  }

  points.filter(point => box.has(point.place))
}

// Joins uncertain boxes into rectangles, so that a cut along an axis takes one line of the list.
fn uncertain_areas(grid: Grid, outcomes: [Outcome]) -> List<Area> {
  proved require outcomes.size == grid.size()

  // An area covers all that the window shows of each uncertain box, and gives its reason.
  claim every at, outcome in outcomes {
    if outcome is :uncertain(doubt) {
      any area in result { area.doubt == doubt and area.covers(grid, at) }
    }
  }

  // No area reaches into a box that doesn't share its doubt.
  claim every area in result { area.is_justified(grid, outcomes) }

  var unlisted: List<Doubt?> = outcomes.map(outcome => outcome.doubt())
  var areas = List<Area>()
  for at in 0..grid.size() {
    invariant every index, outcome in outcomes {
      if unlisted[index] is some(doubt) { index >= at and outcome.doubt() == doubt }
    }

    invariant every index, outcome in outcomes {
      if outcome is :uncertain(doubt) and unlisted[index] is none {
        any area in areas { area.doubt == doubt and area.covers(grid, index) }
      }
    }

    doubt = unlisted[at] else continue
    block = largest_block(grid, unlisted, at)
    strike_out(grid, block, edit unlisted)
    rect = grid.rect(block).overlap(grid.window) else panic("every box touches the window")
    area = Area { rect, boxes: grid.indexes(block).size, doubt }
    prove every index in 0..grid.size() {
      if grid.is_in_block(block, index) {
        area.covers(grid, index)
      } else {
        area.avoids(grid, index)
      }
    } by {
      area.matches_block(grid, block, index)
    }

    areas.push(area)
  }

  areas
}

fn strike_out(grid: Grid, block: Block, edit doubts: [Doubt?]) {
  proved require grid.has_block(block) and doubts.size == grid.size()
  claim every at, doubt in doubts {
    if grid.is_in_block(block, at) { doubt is none } else { doubt == (old doubts)[at] }
  }

  for at in grid.indexes(block) { doubts[at] = none }
}

spec fn Area.covers(self, grid: Grid, at: Int) -> Bool {
  0 <= at < grid.size() and every z: Complex {
    if grid.box(at).has(z) and grid.window.has(z) { @rect.has(z) }
  }
}

spec fn Area.avoids(self, grid: Grid, at: Int) -> Bool {
  0 <= at < grid.size() and every z: Complex { not (grid.box(at).has(z) and @rect.has(z)) }
}

spec fn Area.is_justified(self, grid: Grid, outcomes: [Outcome]) -> Bool {
  every at, outcome in outcomes { outcome.doubt() == @doubt or @avoids(grid, at) }
}

proof fn Area.matches_block(self, grid: Grid, block: Block, at: Int) {
  require grid.has_block(block), 0 <= at < grid.size()
  require grid.rect(block).overlap(grid.window) is some(rect) and identical(rect, @rect)
  claim if grid.is_in_block(block, at) { @covers(grid, at) } else { @avoids(grid, at) }

  prove every z: Complex {
    if grid.box(at).has(z) { grid.rect(block).has(z) == grid.is_in_block(block, at) }
  } by {
    grid.block_has_just_its_boxes(block, at, z)
  }
}

// Grows a block from one box, to the right and then upward, over boxes with the same doubt.
fn largest_block(grid: Grid, doubts: [Doubt?], at: Int) -> Block {
  proved require 0 <= at < grid.size() and doubts.size == grid.size()
  claim grid.has_block(result) and grid.is_in_block(result, at)
  claim every index, doubt in doubts {
    if grid.is_in_block(result, index) { doubt == doubts[at] }
  }

  var block = grid.block_at(at)
  while block.right < grid.columns and doubts[grid.index(block.right, block.bottom)] == doubts[at] {
    block.right += 1
  }

  while block.top < grid.rows {
    next_row = Block { ..block, bottom: block.top, top: block.top + 1 }
    if grid.indexes(next_row).any(index => doubts[index] != doubts[at]) { break }
    block.top += 1
  }

  block
}

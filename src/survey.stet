// Searches every box of a window, and gathers what it finds.
part areas, blind_spots

import parallel
import ./complex { Complex }
import ./formula { Formula }
import ./grid { Block, Grid }
import ./locate { Outcome, Point, Target }
import ./plane { Rect }
import ./winding { Doubt }

// Neighboring boxes that are uncertain for the same reason, clipped at the window's edge.
pub data Area { rect: Rect, boxes: Int, doubt: Doubt }

pub data Findings { points: List<Point>, uncertain: List<Area> }

// Whether z is in an area that's uncertain for this reason.
pub spec fn Findings.doubts(self, z: Complex, doubt: Doubt) -> Bool {
  any area in @uncertain { area.doubt == doubt and area.rect.has(z) }
}

pub fn search(function: Formula, window: Rect) -> Findings {
  // If the search of a box detects a jump, all that the window shows of that box is reported as
  // uncertain, and no point is placed in it.
  claim every at in 0..Grid(window).size() {
    if search_box(Target(function), Grid(window), Grid(window).box(at)) returns :uncertain(:jump) {
      (every z: Complex {
        if Grid(window).box(at).has(z) and window.has(z) { result.doubts(z, :jump) }
      }) and every point in result.points { not Grid(window).box(at).has(point.place) }
    }
  }

  // Every box that ends up uncertain is reported, with its own reason.
  claim every at, outcome in search_boxes(Target(function), Grid(window)) {
    if outcome is :uncertain(doubt) {
      any area in result.uncertain { area.doubt == doubt and area.covers(Grid(window), at) }
    }
  }

  // The points are all those that the boxes end up with and that may be in the window, once each.
  claim is_permutation(
    result.points,
    search_boxes(Target(function), Grid(window))
      .flat_map(outcome => outcome.points())
      .filter(point => point.box.touches(window)),
  )

  // Each point's turns are the ones that the function makes around it.
  claim every point in result.points { point.is_counted_from(function) }

  // No point is placed in an area that's uncertain, for whatever reason.
  claim every point in result.points {
    every area in result.uncertain { not area.rect.has(point.place) }
  }

  grid = Grid(window)
  outcomes = search_boxes(Target(function), grid)
  points = listed_points(window, outcomes)
  prove every point in points {
    every at, outcome in outcomes {
      if outcome is :uncertain(_) { not grid.box(at).has(point.place) }
    }
  } by {
    prove every other in 0..grid.size() {
      if grid.box(at).has(point.place) and grid.box(other).has(point.place) { at == other }
    } by {
      grid.boxes_are_apart(at, other, point.place)
    }
  }

  Findings { points, uncertain: uncertain_areas(grid, outcomes) }
}

// Zeros come before poles, and then they go from left to right.
fn listed_points(window: Rect, outcomes: [Outcome]) -> List<Point> {
  claim is_permutation(
    result,
    outcomes.flat_map(outcome => outcome.points()).filter(point => point.box.touches(window)),
  )
  claim every point in result {
    any outcome in outcomes { outcome.has(point) }
  }

  var points =
    outcomes.flat_map(outcome => outcome.points()).filter(point => point.box.touches(window))
  points.sort_by(point => (point.kind == :pole, point.place.re, point.place.im))
  points
}

// Whether there's an outcome for each box, whose points are the target's, and are placed in that
// box.
spec fn fits(target: Target, grid: Grid, outcomes: [Outcome]) -> Bool {
  outcomes.size == grid.size() and every at, outcome in outcomes {
    every point in outcome.points() {
      grid.box(at).has(point.place) and point.is_counted_from(target.function)
    }
  }
}

fn search_boxes(target: Target, grid: Grid) -> List<Outcome> {
  claim fits(target, grid, result)
  claim every at, outcome in result {
    if walk_meets_jump(target.function, grid.box(at)) { outcome is :uncertain(:jump) }
  }

  claim every at, outcome in result {
    if search_box(target, grid, grid.box(at)) is :uncertain(:jump) { outcome is :uncertain(:jump) }
  }

  var outcomes = parallel.filled_by(grid.size(), at => search_box(target, grid, grid.box(at)))
  for at in 0..grid.size() {
    if blind_spot_at(grid, outcomes, at) is some(block) {
      go_around(target, grid, block, edit outcomes)
    }
  }

  outcomes
}

// This leaves out the jumps that only the seams show, and those inside the box.
spec fn walk_meets_jump(function: Formula, box: Rect) -> Bool {
  winding.turns_around(function, box) fails Doubt.jump
}

fn search_box(target: Target, grid: Grid, box: Rect) -> Outcome {
  claim if locate.Search.turns_around failed :jump { result is :uncertain(:jump) }
  claim if locate.Search.jump_around failed :jump { result is :uncertain(:jump) }

  locate.outcome_in(target, box, smallest_side: grid.window.longer_side() * 1e-10)
}

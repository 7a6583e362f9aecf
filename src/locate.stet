// Finds the zeros and poles in a box, by splitting it into ever smaller ones.
import ./complex { Complex }
import ./contour
import ./formula { Formula }
import ./hazards
import ./jumps
import ./plane { Rect }
import ./seams { Seam }
import ./trend
import ./winding { Doubt }

pub type Kind = zero | pole

// A zero or a pole somewhere in `box`, with the turns that were counted around that box. It's
// listed and marked at `place`, which has no more digits than the size of the box can justify.
pub type Point {
  pub readonly kind: Kind,
  pub readonly box: Rect,
  pub readonly place: Complex,
  pub readonly turns: Int,
}
  claim @turns != 0
  claim @box.has(@place)

pub fn Point.order(self) -> Int {
  claim result >= 1 and (result == @turns or result == -@turns)

  @turns.abs()
}

// Whether its turns are the ones that this function makes around its box.
pub spec fn Point.is_counted_from(self, function: Formula) -> Bool {
  opaque

  winding.turns_around(function, @box) returns turns and turns == @turns
}

// A box has points or a doubt, and never both.
pub type Outcome = counted(List<Point>) | uncertain(Doubt)

pub fn Outcome.doubt(self) -> Doubt? {
  if self is :uncertain(doubt) { doubt } else { none }
}

pub fn Outcome.points(self) -> [Point] {
  if self is :counted(points) { points } else { [] }
}

pub spec fn Outcome.has(self, point: Point) -> Bool {
  self is :counted(points) and any own in points { identical(own, point) }
}

pub fn Outcome.is_blind_spot(self) -> Bool { self is :uncertain(doubt) and doubt.is_blind_spot() }

const most_splits = 1000  // Enough for some 50 points, in a box that's a few pixels wide.

// Where to try splitting a box. The later ones steer around a point that's on or near a new edge.
const split_places = [
  (0.5, 0.5),
  (0.3, 0.3),
  (0.7, 0.7),
  (0.3, 0.7),
  (0.7, 0.3),
  (0.5, 0.3),
  (0.5, 0.7),
  (0.3, 0.5),
  (0.7, 0.5),
]

// A function to search, with the hazards and seams that are worked out once for all of its boxes.
pub type Target {
  pub readonly function: Formula,
  pub readonly hazards: List<Formula>,
  pub readonly seams: List<Seam>,
}

pub fn Target.new(function: Formula) -> Target {
  Target { function, hazards: hazards.of(function), seams: seams.of(function) }
}

// A box that has been walked around. It's empty if the function doesn't wind and no hazard
// vanishes.
type Counted { box: Rect, turns: Int, is_empty: Bool } where not is_empty or turns == 0

type Search {
  target: read Target,
  side: F64,  // That of the whole box.
  smallest_side: F64,
  splits: Int = 0,
  largest_jump: F64 = 0,  // On the edges that have been counted. A plain one would have failed.
}

// Narrows each point down to a box of side `smallest_side`, or as far as rounding lets it. If
// anything in the box is in doubt, the whole box is uncertain.
pub fn outcome_in(target: Target, box: Rect, smallest_side: F64) -> Outcome {
  require box.has_area()
  claim if result is :counted(points) {
    points.sum(point => point.turns) == winding.turns_around(target.function, box)
  }

  claim if result is :counted(points) {
    every point in points {
      point.box.is_within(box) and point.is_counted_from(target.function)
    }
  }

  // A jump that any of its walks meets, however small the box has become, is the whole box's doubt.
  claim if Search.turns_around failed :jump { result is :uncertain(:jump) }
  claim if Search.jump_around failed :jump { result is :uncertain(:jump) }
  claim never uses winding.turns_around except [Search.turns_around, Search.has_hazard]

  // A box has no points if a jump of a billionth of the value is found on its edge.
  claim if result is :counted(points) and not points.is_empty() {
    Search { target, side: box.longer_side(), smallest_side }.jump_around(box) returns jump
      and not (jump >= 1e-9)
  }

  var search = Search { target, side: box.longer_side(), smallest_side }
  whole = search.count(box) catch doubt { return :uncertain(doubt) }
  on_edge = search.largest_jump
  outcome = Outcome.counted(search.narrow(whole)) catch doubt { Outcome.uncertain(doubt) }
  if outcome.is_spoiled_by_faint_jump(on_edge, search.largest_jump) {
    :uncertain(:jump)
  } else {
    outcome
  }
}

// A faint jump takes the place of a box's points or of its doubt, but an empty box stays empty. The
// jumps are the largest on the box's own edge, and on any edge that the search counted.
fn Outcome.is_spoiled_by_faint_jump(self, on_edge: F64, anywhere: F64) -> Bool {
  match self {
    :counted([]) => false
    // A cut that's wholly inside the box only shows on the edges of smaller ones.
    :counted(_) => (if on_edge > 0 { on_edge } else { anywhere }) >= jumps.least_faint
    :uncertain(_) => on_edge >= jumps.least_faint
  }
}

fn Search.count(edit self, box: Rect) -> Counted {
  turns = @turns_around(box)
  @largest_jump = max(@largest_jump, @jump_around(box))
  Counted { box, turns, is_empty: turns == 0 and not @has_hazard(box) }
}

fn Search.turns_around(self, box: Rect) -> Int { winding.turns_around(@target.function, box) }

// Returns the largest jump on a box's edge, and fails if it's plain. The walk should have failed
// too, but it can stride over two jumps that undo each other.
fn Search.jump_around(self, box: Rect) -> F64 {
  if @target.seams.is_empty() { return 0 }
  edge = contour.polygon(box.corners())
  crossings = seams.crossings(@target.function, @target.seams, edge, jumps.resolution_in_box(@side))
  jump = crossings.map(sides => sides.jump()).max() else 0
  if jump >= jumps.least_plain { fail Doubt.jump }
  jump
}

fn Search.has_hazard(self, box: Rect) -> Bool {
  @target.hazards.any(hazard => hazards.vanishes_in(hazard, box))
    or hazards.hides_zeros(@target.function, box)
}

fn Search.narrow(edit self, counted: Counted) -> List<Point> {
  proved require counted.box.has_area()
  proved require winding.turns_around(@target.function, counted.box) returns turns
    and turns == counted.turns
  claim if succeeds { result.sum(point => point.turns) == counted.turns }
  claim if succeeds {
    every point in result {
      point.box.is_within(counted.box) and point.is_counted_from(@target.function)
    }
  }

  claim if Search.turns_around failed :jump { fails :jump }
  claim if Search.jump_around failed :jump { fails :jump }

  if counted.is_empty { return [] }
  if counted.box.longer_side() <= @smallest_side { return @settle(counted) }
  if @splits >= most_splits { fail Doubt.crowded }
  @splits += 1
  [a, b, c, d] = @split(counted.box) else return @settle(counted)

  // If they don't add up, one of the walks stepped over something.
  if a.turns + b.turns + c.turns + d.turns != counted.turns { fail Doubt.crowded }
  @narrow(a) + @narrow(b) + @narrow(c) + @narrow(d)
}

// Counts the four quarters of a box. Returns none if the hue can't be seen, however it's split.
fn Search.split(edit self, box: Rect) -> [Counted; 4]? {
  jump_so_far = @largest_jump
  for (across, up) in split_places {
    [a, b, c, d] = box.quarters(across, up) else continue
    counted = [@count(a), @count(b), @count(c), @count(d)] catch doubt {
      if not doubt.is_blind_spot() { fail doubt }
      @largest_jump = jump_so_far  // These quarters won't be searched, so their edges don't count.
      continue
    }

    return counted
  }

  none
}

// Decides what's in a box that can't be made any smaller.
fn Search.settle(self, counted: Counted) -> List<Point> {
  proved require counted.box.has_area()

  Counted { box, turns, .. } = counted
  seeming: Kind = match trend.toward(@target.function, box) {
    :vanishes if turns != 0 => :zero
    :blows_up if turns != 0 => :pole
    :levels_off if turns == 0 => return []  // The hazard came to nothing, as in sin(z)/z.
    else => fail Doubt.singular
  }

  [Point { kind: @kind_in(counted, seeming), box, place: box.simplest_point(), turns }]
}

// The trend is seen from outside the box, so what a point seems to be may be a stronger neighbor's
// doing.
fn Search.kind_in(self, counted: Counted, seeming: Kind) -> Kind {
  if @target.function.is_analytic() {
    return if counted.turns > 0 { :zero } else { :pole }
  }

  seen = Rect.square_around(counted.box.center(), 2 * counted.box.diagonal())
  if @turns_around(seen) != counted.turns { fail Doubt.crowded }
  seeming
}

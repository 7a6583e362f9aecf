// Measures along a contour and inside it, for the argument principle and the residue theorem.
import parallel
import ./contour { Contour }
import ./estimate { Estimate }
import ./formula { Formula }
import ./integral
import ./listing
import ./locate { Kind, Point, Target }
import ./piece { Piece }
import ./plane { Rect }
import ./residue
import ./survey { Findings }
import ./winding

// What a contour may run into.
pub table Obstacle | description: Str {
  pole             | "a pole"
  uncertain_box    | "an uncertain box"
  zero             | "a zero"
}

pub type Reading<T> = number(T) | meets(Obstacle) | uncertain

// Only an analytic function's pole has a residue.
pub data Inside { point: Point, loops: Int, residue: Reading<Estimate>? }

pub type Measures {
  pub readonly path: Contour,
  pub readonly turns: Reading<Int>,
  pub readonly integral: Reading<Estimate>,
  pub readonly inside: List<Inside>,
  pub readonly may_miss_points: Bool,
}
  // The two counts agree, unless one of them is said to be uncertain or incomplete.
  claim if @turns is :number(along) {
    @may_miss_points or along == @inside.sum(row => row.loops * row.point.turns)
  }

pub fn turns_of(inside: [Inside]) -> Int { inside.sum(row => row.loops * row.point.turns) }

pub fn measure(function: Formula, path: Contour, findings: Findings, window: Rect) -> Measures {
  // Nothing is counted or added up through a pole or an uncertain box, or counted through a zero.
  claim if any point in findings.points { is_on(path, point, window) and point.kind == :pole } {
    result.turns is :meets(:pole) and result.integral is :meets(:pole)
  } else if any area in findings.uncertain { path.meets(area.rect) } {
    result.turns is :meets(:uncertain_box) and result.integral is :meets(:uncertain_box)
  } else if any point in findings.points { is_on(path, point, window) } {
    result.turns is :meets(:zero) and result.integral is not :meets(_)
  } else {
    result.turns is not :meets(_) and result.integral is not :meets(_)
  }

  // An uncertain box that the contour meets or loops around is never passed over in silence.
  claim every area in findings.uncertain {
    if path.meets(area.rect) or path.loops_around(area.rect.center()) != 0 {
      result.may_miss_points
    }
  }

  claim identical(result.inside, points_inside(function, path, findings.points, window))

  obstacle = first_obstacle(path, findings, window)
  turns: Reading<Int> = match obstacle {
    some(met) => :meets(met)
    none => count_turns(function, path, findings.points, window)
  }

  sum: Reading<Estimate> = match obstacle {
    some(met) if met != :zero => :meets(met)
    else => integrate(function, path, findings.points)
  }

  inside = points_inside(function, path, findings.points, window)
  has_doubt = findings.uncertain.any(area => {
    path.meets(area.rect) or path.loops_around(area.rect.center()) != 0
  })

  Measures {
    path,
    turns,
    integral: sum,
    inside,
    may_miss_points: has_doubt or (turns is :number(along) and along != turns_of(inside)),
  }
}

fn is_on(path: Contour, point: Point, window: Rect) -> Bool {
  (place, within) = listing.place_and_within(point, window)
  path.passes_within(within, place)
}

fn first_obstacle(path: Contour, findings: Findings, window: Rect) -> Obstacle? {
  met = findings.points.filter(point => is_on(path, point, window))
  if met.any(point => point.kind == :pole) { return :pole }
  if findings.uncertain.any(area => path.meets(area.rect)) { return :uncertain_box }
  if met.is_empty() { none } else { :zero }
}

fn points_inside(function: Formula, path: Contour, points: [Point], window: Rect) -> List<Inside> {
  // They are just the points that it loops around and that aren't on it.
  claim every row in result {
    row.loops != 0
      and row.loops == path.loops_around(row.point.place)
      and not is_on(path, row.point, window)
      and any point in points { identical(point, row.point) }
  }

  claim every point in points {
    is_on(path, point, window)
      or path.loops_around(point.place) == 0
      or any row in result { identical(row.point, point) }
  }

  target = Target(function)
  enclosed = points.filter(point => {
    not is_on(path, point, window) and path.loops_around(point.place) != 0
  })

  parallel.map(enclosed, point => {
    Inside { point, loops: path.loops_around(point.place), residue: residue_of(target, point) }
  })
}

fn residue_of(target: Target, point: Point) -> Reading<Estimate>? {
  if point.kind != :pole or not target.function.is_analytic() { return none }
  if_trusted(residue.at(target, point))
}

fn count_turns(function: Formula, path: Contour, points: [Point], window: Rect) -> Reading<Int> {
  // A repeated corner makes an edge with no length, which may be all blind spot.
  edges = path.pieces.filter(part => part.length() > window.blur())
  if edges.is_empty() { return :number(0) }

  // These are a few boxes long, so that each has a part that's clear of any blind spot.
  longest = window.longer_side() / 16
  stretches =
    split_near(edges, points, path.blur).flat_map(part => part.split_shorter_than(longest))
  :number(winding.turns_along(function, stretches, path.blur) catch _ { return :uncertain })
}

fn integrate(function: Formula, path: Contour, points: [Point]) -> Reading<Estimate> {
  poles = points.filter(point => point.kind == :pole)
  if_trusted(integral.along(function, split_near(path.pieces, poles, path.blur), path.blur))
}

// Two points that the contour passes between can cancel from afar, so it's split finely near each.
fn split_near(pieces: [Piece], points: [Point], blur: F64) -> List<Piece> {
  places = points.map(point => point.place)
  pieces.flat_map(part => part.split_near(places, blur))
}

// A number is no use if its error leaves it no digit, and doesn't even show that it's small.
fn if_trusted(found: Estimate?) -> Reading<Estimate> {
  if found is some(sum) and sum.error < max(sum.value.abs(), 1) / 10 {
    :number(sum)
  } else {
    :uncertain
  }
}

// The limits on jumps: how large one has to be to count, and how closely a path is scanned for one.
//
// A jump is measured as a share of the function's value. A walk in winding.stet can stumble on one,
// and seams.stet looks for them wherever the formula has a cut. What follows goes by its size:
// - A plain jump ends the search of a box at once, with Doubt.jump.
// - A faint one lets that search go on, since the box may be empty. locate.stet weighs it at
//   the end.
// - Any jump at all, even one that's lost in rounding, rules out a path for a residue.

pub const least_plain = 0.001
pub const least_faint = 1e-9

const closest_cuts = 0.001  // The least gap between two that are told apart, as a share of a box.
const stretches_in_gap = 4  // This leaves room to step across one of them and not the other.
const stretches_for_residue = 10_000  // Along each side or quarter circle around a pole.

// The resolution of a scan in a box with this side, however small the box's parts have become.
pub fn resolution_in_box(side: F64) -> F64 { side * closest_cuts / stretches_in_gap }

// The resolution of a scan around a pole, along a path whose pieces have this length.
pub fn resolution_for_residue(length: F64) -> F64 { length / stretches_for_residue }

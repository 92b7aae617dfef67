// Measures of how far the achieved correlations are from their targets. A table of *misses* says
// how far each is below its target, so one that's above has a negative miss.
import ./matrices { Matrix, dot }

// A target is met if it's missed by no more than this.
pub const met = 0.01

// Steering and swapping go on until they're this close, so that a target is met with room to spare.
pub const safely_met = met / 2.0

// Where there's no correlation, no arrangement would do better, so there's no miss.
pub fn misses_of(achieved: [List<F64?>], targets: Matrix) -> Matrix {
  List.filled_by(targets.size, i => List.filled_by(targets.size, j => {
    if achieved[i][j] is some(correlation) { targets[i][j] - correlation } else { 0.0 }
  }))
}

pub fn largest(misses: Matrix) -> F64 {
  misses.flat_map(row => row.map(miss => miss.abs())).max() else 0.0
}

pub fn are_within(misses: Matrix, limit: F64) -> Bool { largest(misses) <= limit }

pub fn squared_error(misses: Matrix) -> F64 { misses.sum(row => dot(row, row)) }

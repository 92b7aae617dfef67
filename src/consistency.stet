// The check for contradictions, which decides whether a table of targets can all hold.
import ./matrices { Matrix, add_scaled, is_table, with_slack }

// How far below zero an eigenvalue may be. Targets such as 1, or -0.5 among three columns, make one
// exactly zero, and rounding mustn't turn that into a contradiction.
pub const eigenvalue_tolerance = 1e-8

// The correlations of real columns always form a matrix with no negative eigenvalue. That's so,
// within the tolerance, exactly when adding it to the diagonal gives one with a Cholesky factor.
// This reads nothing below the diagonal, so its answer only means something for a symmetric table.
//
// Each sum takes its terms in order, so columns that have 0 with a group can't affect even its
// rounding. A table passes exactly when each of its separate groups would pass alone.
pub simd fn is_consistent(targets: Matrix) -> Bool {
  // A single target has nothing to contradict.
  claim if targets.size == 2 and is_table(targets) { result }

  // Each of the factor's rows starts at the diagonal.
  var factor = Matrix()
  for i, wanted in targets {
    invariant factor.size == i
    invariant if i == 1 and targets.size == 2 and is_table(targets) {
      factor[0].size == 2 and factor[0][1].abs() <= 1.0 + 1e-12
    }

    var row = copy wanted[i..]
    row[0] += eigenvalue_tolerance
    for j, earlier in factor {
      invariant row.size == wanted.size - i
      invariant if j == 0 and is_table(targets) { row[0] == 1.0 + eigenvalue_tolerance }
      invariant if i == 0 and targets.size == 2 and is_table(targets) {
        identical(row[1], wanted[1])
      }

      invariant if j == 1 and targets.size == 2 and is_table(targets) { row[0] > 0.0 }

      add_scaled(edit row, -earlier[i - j], earlier[i - j..])
    }

    if not (row[0] > 0.0) { return false }
    root = row[0].sqrt()
    factor.push(row.map(entry => entry / root))
  }

  true
}

// The same check, with another tolerance. `is_consistent` adds its own to the diagonal, so only the
// difference is added here. With the usual tolerance that's 0, and the two agree to the last digit.
pub fn is_consistent_within(take targets: Matrix, tolerance: F64) -> Bool {
  is_consistent(with_slack(targets, tolerance - eigenvalue_tolerance))
}

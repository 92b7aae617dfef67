// Repairs a full table of targets, by finding the nearest one that agrees, by least squares.
import ./consistency { eigenvalue_tolerance, is_consistent }
import ./groups
import ./matrices { Matrix, dot, is_table }
import ./partial

// The search's arithmetic disturbs even the targets that have no part in the contradiction, by less
// than this. So a change that's no larger is undone, if the table then still agrees.
const largest_undone_change = 1e-9

// How close to 1 the diagonal has to come.
const precision = 1e-11

// Hard cases take a few hundred steps. Stopping here would still give a correlation matrix.
const max_steps = 10_000

pub fn nearest_consistent(targets: Matrix) -> Matrix {
  proved require is_table(targets)
  claim result.size == targets.size and is_table(result) and is_consistent(result)

  var found = copy targets
  groups.repair_each(
    edit found,
    partial.from_full(targets),
    group => is_consistent(matrices.block(targets, group)),
    group => nearest_without_noise(matrices.block(targets, group)),
  )

  repaired = matrices.unit_symmetric(targets.size, (i, j) => {
    if not (-1.0 <= found[i][j] <= 1.0) { panic("a repaired target is out of range") }
    found[i][j]
  })

  if not is_consistent(repaired) {
    panic("the nearest correlation matrix has a negative eigenvalue")
  }

  repaired
}

fn nearest_without_noise(targets: Matrix) -> Matrix {
  found = correlation_matrix(targets)
  quiet = undoing_changes(found, targets, largest_undone_change)
  if is_consistent(quiet) { return quiet }

  // Among many columns, changes as small as noise can add up to one that's needed. Those below this
  // limit can't move an eigenvalue by more than half of the tolerance.
  undoing_changes(found, targets, eigenvalue_tolerance / F64(2 * targets.size))
}

fn undoing_changes(found: Matrix, targets: Matrix, largest: F64) -> Matrix {
  matrices.unit_symmetric(targets.size, (i, j) => {
    if found[i][j].is_near(targets[i][j], largest) { targets[i][j] } else { found[i][j] }
  })
}

// The answer is what's left of the targets once their negative eigenvalues are dropped, if their
// diagonal was first shifted by just enough to end up as ones. Moving each shift by its error is
// Higham's method of alternating projections (2002). This adds Nesterov's momentum to it.
fn correlation_matrix(targets: Matrix) -> Matrix {
  claim result.size == targets.size and is_table(result)

  size = targets.size
  var shifted = copy targets, nearest = without_negative_eigenvalues(shifted)
  var velocity = List.filled(size, 0.0), run = 0.0
  for _ in 0..max_steps {
    errors = List.filled_by(size, i => 1.0 - nearest[i][i])
    if errors.all(error => error.abs() <= precision) { break }

    // Momentum builds up for as long as it points the right way.
    run = if dot(errors, velocity) > 0.0 { run + 1.0 } else { 0.0 }
    momentum = run / (run + 3.0)
    for i, error in errors {
      velocity[i] = momentum * velocity[i] + error
      shifted[i][i] += momentum * velocity[i] + error
    }

    nearest = without_negative_eigenvalues(shifted)
  }

  // Scaling removes the last of the error, and only rounding could take an entry past 1 or -1.
  matrices.unit_symmetric(size, (i, j) => {
    scaled = nearest[i][j] / (nearest[i][i] * nearest[j][j]).sqrt()
    if scaled.is_nan() {
      panic("the search for the nearest correlation matrix diverged")
    }

    scaled.clamp(-1.0, 1.0)
  })
}

fn without_negative_eigenvalues(matrix: Matrix) -> Matrix {
  matrices.map_eigenvalues(matrix, value => max(value, 0.0))
}

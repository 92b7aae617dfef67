// Finds the correlation matrix that's nearest to a table of targets, by least squares.
import ./matrices { Matrix, dot }

// How close to 1 the diagonal has to come.
const precision = 1e-11

// Hard cases take a few hundred steps. Stopping here would still give a correlation matrix.
const max_steps = 10_000

// The answer is what's left of the targets once their negative eigenvalues are dropped, if their
// diagonal was first shifted by just enough to end up as ones. Moving each shift by its error is
// Higham's method of alternating projections (2002). This adds Nesterov's momentum to it.
pub fn correlation_matrix(targets: Matrix) -> Matrix {
  claim result.size == targets.size and matrices.is_table(result)

  size = targets.size
  var shifted = copy targets, nearest = without_negative_eigenvalues(shifted)
  var velocity = List.filled(size, 0.0), run = 0.0
  for _ in 0..max_steps {
    errors = List.filled_by(size, i => 1.0 - nearest[i][i])
    if errors.all(error => error.abs() <= precision) { break }

    // Momentum builds up for as long as it points the right way.
    run = if dot(errors, velocity) > 0.0 { run + 1.0 } else { 0.0 }
    momentum = run / (run + 3.0)
    for i, error in errors {
      velocity[i] = momentum * velocity[i] + error
      shifted[i][i] += momentum * velocity[i] + error
    }

    nearest = without_negative_eigenvalues(shifted)
  }

  // Scaling removes the last of the error, and only rounding could take an entry past 1 or -1.
  matrices.unit_symmetric(size, (i, j) => {
    scaled = nearest[i][j] / (nearest[i][i] * nearest[j][j]).sqrt()
    if scaled.is_nan() {
      panic("the search for the nearest correlation matrix diverged")
    }

    scaled.clamp(-1.0, 1.0)
  })
}

fn without_negative_eigenvalues(matrix: Matrix) -> Matrix {
  matrices.map_eigenvalues(matrix, value => max(value, 0.0))
}

// The scores of the Iman-Conover method: columns of normal numbers with chosen correlations.
import math
import random { Rng }
import ./matrices { Matrix, add_scaled, dot }

// An eigenvalue below this is zero but for rounding. Its square root would be large enough to
// disturb a perfect correlation.
const zero_eigenvalue = 1e-10

// Draws columns of scores, and removes the correlations that they have by chance. They're normal
// draws, and not shuffled normal quantiles, since short shuffles are often multiples of one
// another.
pub fn uncorrelated(column_count: Size, row_count: Size, edit rng: Rng) -> List<List<F64>> {
  var columns = List<List<F64>>()
  for _ in 0..column_count {
    var column = List.filled_by(row_count, _ => rng.normal())

    // Columns can only all be uncorrelated if there are more rows than columns.
    if row_count > column_count { orthonormalize(edit column, columns) }
    columns.push(column)
  }

  columns
}

// One step of Gram-Schmidt. Over all the columns, it's the same as the method's usual division by
// the Cholesky factor of their covariances.
fn orthonormalize(edit column: [F64], others: [List<F64>]) {
  mean = column.sum() / F64(column.size)
  for edit score in column { score -= mean }
  for other in others {
    overlap = dot(column, other)
    add_scaled(edit column, -overlap, other)
  }

  length = dot(column, column).sqrt()
  for edit score in column { score /= length }
}

// Returns the ordinary correlation that gives normal scores this rank correlation.
pub fn correlation_for(rank_correlation: F64) -> F64 {
  2.0 * (rank_correlation * math.pi / 6.0).sin()
}

// Returns a row of weights for each column, which mix uncorrelated scores into ones that have these
// correlations. They're the matrix's square root, which unlike a Cholesky factor copes with perfect
// correlations. If no scores can have these correlations, the weights give some that are close.
pub fn weights_for(correlations: Matrix) -> Matrix {
  matrices.map_eigenvalues(correlations, value => {
    if value < zero_eigenvalue { 0.0 } else { value.sqrt() }
  })
}

// Like `weights_for`, where the `held` columns already have their scores: the first uncorrelated
// ones, mixed by `weights_for(held_correlations)`. The other columns come as close to their
// correlations as that allows, and only their rows of weights are meant to be used.
pub fn weights_around(correlations: Matrix, held: [Int], held_correlations: Matrix) -> Matrix {
  if held.is_empty() { return weights_for(correlations) }

  var wanted = copy correlations
  for a, i in held {
    for b, j in held { wanted[i][j] = held_correlations[a][b] }
  }

  possible = matrices.map_eigenvalues(wanted, value => max(value, 0.0))

  // This has to divide by the held columns' block of `possible`, and not by their real weights. If
  // two of them are nearly alike, those would magnify the difference until it drowned out the rest.
  inverse_root = matrices.map_eigenvalues(matrices.block(possible, held), value => {
    if value < zero_eigenvalue { 0.0 } else { 1.0 / value.sqrt() }
  })

  on_held = possible.map(row => mix(inverse_root, held.map(j => row[j])))

  // The remaining uncorrelated scores supply what the held columns don't account for.
  free = List.filled_by(wanted.size, i => i).filter(i => not held.has(i))
  on_rest = weights_for(free.map(i => free.map(j => possible[i][j] - dot(on_held[i], on_held[j]))))
  var weights = on_held.map(row => row + List.filled(free.size, 0.0))
  for a, i in free { weights[i] = on_held[i] + on_rest[a] }
  weights
}

pub fn mix(columns: [List<F64>], weights: [F64]) -> List<F64> {
  var mixed = List.filled(columns[0].size, 0.0)
  for at, column in columns { add_scaled(edit mixed, weights[at], column) }
  mixed
}

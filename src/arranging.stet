// Chooses which value of each column goes in each row.
import random { Rng }
import ./matrices { Matrix }
import ./ranks { Ranking }
import ./refusal { Refusal }
import ./scores
import ./targets as settling { OnContradiction, Repair }

pub data Joined<Row> {
  // In random order, so the first few are a fair sample of the whole.
  rows: List<Row>,
  // The rank correlation of each pair of columns in `rows`, where ties share their ranks. It's none
  // if either column has fewer than two different values.
  achieved: List<List<F64?>>,
  // The targets that were aimed for, after any repairs.
  targets: Matrix,
  repairs: List<Repair>,
}

// Each row of the result has a position in each column.
pub fn arrange(
  columns: [Ranking],
  targets: [List<F64>],
  edit rng: Rng,
  on_contradiction: OnContradiction,
) -> Joined<List<Int>> fails Refusal {
  row_count = if columns.is_empty() { 0 } else { columns[0].order.size }
  if columns.find_where(column => column.order.size != row_count) is some(at) { fail :uneven(at) }
  if targets.size != columns.size { fail :wrong_shape }
  settled = settling.settle(targets, on_contradiction)

  independent = scores.uncorrelated(columns.size, row_count, edit rng)
  aims = matrices.unit_symmetric(columns.size, (i, j) => {
    scores.correlation_for(settled.targets[i][j])
  })

  best = attempt(columns, independent, aims)
  Joined {
    rows: List.filled_by(row_count, row => best.positions.map(column => column[row])),
    achieved: best.achieved,
    targets: settled.targets,
    repairs: settled.repairs,
  }
}

// One arrangement, as a list of positions for each column.
type Attempt { positions: List<List<Int>>, achieved: List<List<F64?>> }

// One pass of the Iman-Conover method, with scores whose correlations are `aims`.
fn attempt(columns: [Ranking], independent: [List<F64>], aims: Matrix) -> Attempt {
  weights = scores.weights_for(aims)
  positions =
    List.filled_by(columns.size, i => { columns[i].follow(scores.mix(independent, weights[i])) })

  moved = List.filled_by(columns.size, i => positions[i].map(at => columns[i].ranks[at]))
  Attempt { positions, achieved: ranks.correlations(moved) }
}

// Chooses which value of each column goes in each row. The search has up to four stages:
//
// 1. aiming.stet corrects the scores of every column over several passes.
// 2. holding.stet does that again around the fine columns, if coarse ones have disturbed them.
// 3. steering.stet goes after strong targets for coarse columns, if any were missed.
// 4. swapping.stet makes up the last of a miss that steering has left.
import random { Rng }
import ./aiming
import ./changes { Repair, lists_changes }
import ./consistency { is_consistent }
import ./holding
import ./matrices { Matrix, is_table }
import ./ranks { Ranking, is_report, varying }
import ./refusal { Refusal }
import ./reordering { column_of, is_reordering }
import ./scores
import ./steering
import ./targets as settling { OnContradiction, agree, are_rounded }

pub data Joined<Row> {
  // In random order, so the first few are a fair sample of the whole.
  rows: List<Row>,
  // The rank correlation of each pair of columns in `rows`, where ties share their ranks. It's none
  // if either column has fewer than two different values.
  achieved: List<List<F64?>>,
  // The targets that were aimed for, after any repairs.
  targets: Matrix,
  repairs: List<Repair>,
}

// Each row of the result has a position in each column.
pub fn arrange(
  columns: [Ranking],
  targets: [List<F64>],
  edit rng: Rng,
  on_contradiction: OnContradiction,
  places: Int?,
) -> Joined<List<Int>> fails Refusal {
  claim if succeeds {
    every row in result.rows { row.size == columns.size }
  }

  claim if succeeds {
    every i, column in columns { is_reordering(column_of(result.rows, i), column.size()) }
  }

  claim if succeeds {
    identical(result.achieved, ranks.correlations(arranged_ranks(columns, result.rows)))
  }

  claim if succeeds { is_report(result.achieved, varying(columns)) }
  claim if succeeds { is_table(result.targets) and is_consistent(result.targets) }
  claim if succeeds { lists_changes(result.repairs, targets, result.targets) }
  claim if succeeds { are_rounded(result.repairs, places) }
  claim if succeeds and agree(targets) { result.repairs.is_empty() }
  claim if succeeds and on_contradiction is :refuse { result.repairs.is_empty() }
  claim succeeds
    == can_join(columns.map(column => column.size()), targets, on_contradiction, places)
  claim if fails refusal {
    is_fault_of_join(refusal, columns.map(column => column.size()), targets, places)
  }

  claim if fails { identical(rng, old rng) }

  row_count = if columns.is_empty() { 0 } else { columns[0].size() }
  if columns.find_where(column => column.size() != row_count) is some(at) { fail :uneven(at) }
  if targets.size != columns.size { fail :wrong_shape }
  settled = settling.settle(targets, on_contradiction, places)

  independent = scores.uncorrelated(columns.size, row_count, edit rng)
  together = aiming.search(columns, independent, settled.targets)
  aimed = holding.fine_columns_first(columns, independent, settled.targets, together)
  best = steering.toward_missed_targets(columns, independent, settled.targets, aimed)
  positions =
    List.filled_by(columns.size, i => columns[i].shuffle_ties(best.positions[i], edit rng))
  rows = List.filled_by(row_count, row => positions.map(column => column[row]))
  prove every i in 0..columns.size { column_of(rows, i) == positions[i] }
  Joined { rows, achieved: best.achieved, targets: settled.targets, repairs: settled.repairs }
}

// Columns of these sizes have to be accepted, if their values can be ranked.
pub spec fn can_join(
  sizes: [Int],
  targets: [List<F64>],
  on_contradiction: OnContradiction,
  places: Int?,
) -> Bool {
  (every size in sizes { size == sizes[0] })
    and targets.size == sizes.size
    and settling.can_settle(targets, on_contradiction)
    and settling.can_round_to(places)
}

// What the refusal says about the columns' sizes, the targets or the places is true.
pub spec fn is_fault_of_join(
  refusal: Refusal,
  sizes: [Int],
  targets: [List<F64>],
  places: Int?,
) -> Bool {
  match refusal {
    :uneven(at) => 0 <= at < sizes.size and sizes[at] != sizes[0]
    :wrong_shape => not matrices.is_square(targets, sizes.size)
    :invalid_places(_) => settling.is_fault_of_places(refusal, places)
    else => settling.is_fault_in(refusal, targets)
  }
}

// Each column's ranks, in the order that these rows of positions put them.
pub spec fn arranged_ranks(columns: [Ranking], rows: [List<Int>]) -> List<List<Int>> {
  require every row in rows { row.size == columns.size }

  range_list(0, columns.size).map(i => columns[i].ranks_at(column_of(rows, i)))
}

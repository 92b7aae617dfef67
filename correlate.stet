// Rearranges independently drawn columns so that they rise and fall together as requested.
// Each call says `uses nothing`, so no clock or other source of chance can affect its answer.

pub module

import random { Rng }
import ./src/arranging { arranged_ranks, can_join, is_fault_of_join }
import ./src/beliefs as believing { is_settlement }
import ./src/changes { lists_changes }
import ./src/consistency { is_consistent }
import ./src/matrices { is_table }
import ./src/ranks {
  can_rank, centered_ranks, correlations, has_nan_at, is_report, ranks_move_with_values, varies,
  varying,
}
import ./src/refusal
import ./src/reordering { column_of, is_reordering, keeps_values }
import ./src/shortfalls as missing { lists_shortfalls }
import ./src/targets as settling {
  agree, are_rounded, can_round_to, can_settle, is_fault_in, is_fault_of_places,
}

pub type Joined<Row> = arranging.Joined<Row>
pub type JoinedBeliefs<Row> = missing.JoinedBeliefs<Row>
pub type Shortfall = missing.Shortfall
pub type Ranking = ranks.Ranking
pub type Unordered = ranks.Unordered
pub type Refusal = refusal.Refusal
pub type Flaw = refusal.Flaw
pub type Belief = believing.Belief
pub type OnContradiction = settling.OnContradiction
pub type Repair = changes.Repair
pub type Settled = changes.Settled

// Joins equally long columns into rows whose rank correlations are close to the targets. Each row
// has one value from each column, and `targets[i][j]` is the target for columns i and j. A repair
// is made as `repair` makes it, with the same `places`.
pub fn join<T: Ordered + Copy>(
  columns: [List<T>],
  targets: [List<F64>],
  edit rng: Rng,
  on_contradiction: OnContradiction = :refuse,
  places: Int? = none,
) -> Joined<List<T>> fails Refusal uses nothing {
  claim if succeeds {
    every row in result.rows { row.size == columns.size }
  }

  claim if succeeds {
    every i, column in columns { is_permutation(column_of(result.rows, i), column) }
  }

  claim if succeeds {
    identical(
      result.achieved,
      correlations(range_list(0, columns.size).map(i => centered_ranks(column_of(result.rows, i)))),
    )
  }

  claim if succeeds {
    is_report(result.achieved, columns.map(column => varies(column)))
  }

  claim if succeeds { is_table(result.targets) and is_consistent(result.targets) }
  claim if succeeds { lists_changes(result.repairs, targets, result.targets) }
  claim if succeeds { are_rounded(result.repairs, places) }
  claim if succeeds and agree(targets) { result.repairs.is_empty() }
  claim if succeeds and on_contradiction is :refuse { result.repairs.is_empty() }

  spec sizes = columns.map(column => column.size)
  claim succeeds
    == ((every column in columns { can_rank(column) })
      and can_join(sizes, targets, on_contradiction, places))
  claim if fails refusal {
    match refusal {
      :unordered(column, row) => 0 <= column < columns.size and has_nan_at(columns[column], row)
      else => is_fault_of_join(refusal, sizes, targets, places)
    }
  }

  claim if fails { identical(rng, old rng) }
  claim terminates

  rankings = List.filled_by(columns.size, i => rank_column(columns[i], i))
  prove rankings.map(ranking => ranking.size()) == sizes
  plan = arrange(rankings, targets, edit rng, on_contradiction, places)
  rows = plan.rows.map(positions => List.filled_by(columns.size, i => columns[i][positions[i]]))
  prove every i, column in columns { is_permutation(column_of(rows, i), column) } by {
    keeps_values(column_of(rows, i), column, column_of(plan.rows, i))
  }

  prove every i, column in columns {
    centered_ranks(column_of(rows, i)) == rankings[i].ranks_at(column_of(plan.rows, i))
  } by {
    ranks_move_with_values(column_of(rows, i), column, rankings[i], column_of(plan.rows, i))
  }

  prove range_list(0, columns.size).map(i => centered_ranks(column_of(rows, i)))
    == arranged_ranks(rankings, plan.rows)
  prove varying(rankings) == columns.map(column => varies(column))
  Joined { rows, achieved: plan.achieved, targets: plan.targets, repairs: plan.repairs }
}

// Joins two columns, which may have different types, into pairs.
pub fn join_pair<A: Ordered + Copy, B: Ordered + Copy>(
  first: [A],
  second: [B],
  target: F64,
  edit rng: Rng,
) -> Joined<(A, B)> fails Refusal uses nothing {
  claim if succeeds { is_permutation(result.rows.map(row => row.0), first) }
  claim if succeeds { is_permutation(result.rows.map(row => row.1), second) }
  claim if succeeds {
    identical(result.achieved, correlations([
      centered_ranks(result.rows.map(row => row.0)),
      centered_ranks(result.rows.map(row => row.1)),
    ]))
  }

  claim if succeeds { is_report(result.achieved, [varies(first), varies(second)]) }
  claim if succeeds {
    identical(result.targets, [[1.0, target], [target, 1.0]]) and result.repairs.is_empty()
  }

  claim succeeds
    == (can_rank(first)
      and can_rank(second)
      and first.size == second.size
      and -1.0 <= target <= 1.0)
  claim if fails refusal {
    match refusal {
      :unordered(0, row) => has_nan_at(first, row)
      :unordered(1, row) => has_nan_at(second, row)
      :uneven(1) => first.size != second.size
      :out_of_range(0, 1) => not (-1.0 <= target <= 1.0)
      else => false
    }
  }

  claim if fails { identical(rng, old rng) }
  claim terminates

  rankings = [rank_column(first, 0), rank_column(second, 1)]
  plan = arrange_pair(rankings, target, edit rng)
  rows = plan.rows.map(positions => (first[positions[0]], second[positions[1]]))
  proof keeps_values(rows.map(row => row.0), first, column_of(plan.rows, 0))
  proof keeps_values(rows.map(row => row.1), second, column_of(plan.rows, 1))
  proof ranks_move_with_values(rows.map(row => row.0), first, rankings[0], column_of(plan.rows, 0))
  proof ranks_move_with_values(rows.map(row => row.1), second, rankings[1], column_of(plan.rows, 1))
  prove arranged_ranks(rankings, plan.rows)
    == [centered_ranks(rows.map(row => row.0)), centered_ranks(rows.map(row => row.1))]
  Joined { rows, achieved: plan.achieved, targets: plan.targets, repairs: plan.repairs }
}

// Joins any number of columns of any types, each given as `Ranking.of(values)`. Each row holds
// positions in place of values: `row[i]` says which value of column i belongs in it. Values that
// tie are placed among their rows at random.
pub fn arrange(
  columns: [Ranking],
  targets: [List<F64>],
  edit rng: Rng,
  on_contradiction: OnContradiction = :refuse,
  places: Int? = none,
) -> Joined<List<Int>> fails Refusal uses nothing {
  claim if succeeds {
    every row in result.rows { row.size == columns.size }
  }

  claim if succeeds {
    every i, column in columns { is_reordering(column_of(result.rows, i), column.size()) }
  }

  claim if succeeds {
    identical(result.achieved, correlations(arranged_ranks(columns, result.rows)))
  }

  claim if succeeds { is_report(result.achieved, varying(columns)) }
  claim if succeeds { is_table(result.targets) and is_consistent(result.targets) }
  claim if succeeds { lists_changes(result.repairs, targets, result.targets) }
  claim if succeeds { are_rounded(result.repairs, places) }
  claim if succeeds and agree(targets) { result.repairs.is_empty() }
  claim if succeeds and on_contradiction is :refuse { result.repairs.is_empty() }
  claim succeeds
    == can_join(columns.map(column => column.size()), targets, on_contradiction, places)
  claim if fails refusal {
    is_fault_of_join(refusal, columns.map(column => column.size()), targets, places)
  }

  claim if fails { identical(rng, old rng) }
  claim terminates

  arranging.arrange(columns, targets, edit rng, on_contradiction, places)
}

// Returns the nearest targets that don't contradict one another, and lists each one that changed.
// Targets that already agree come back as they are. With `places`, from 1 to 6, each target that
// changes has at most that many decimal places.
pub fn repair(targets: [List<F64>], places: Int? = none) -> Settled fails Refusal uses nothing {
  claim if succeeds { is_table(result.targets) and is_consistent(result.targets) }
  claim if succeeds { lists_changes(result.repairs, targets, result.targets) }
  claim if succeeds { are_rounded(result.repairs, places) }
  claim if succeeds and agree(targets) { result.repairs.is_empty() }
  claim succeeds == (can_settle(targets, :repair) and can_round_to(places))
  claim if fails refusal {
    is_fault_in(refusal, targets) or is_fault_of_places(refusal, places)
  }

  claim terminates

  settling.settle(targets, :repair, places)
}

// Like `join`, from beliefs about just some pairs of columns. The rows are those that `join` gives
// for the returned targets, and each belief that they miss is listed.
pub fn join_beliefs<T: Ordered + Copy>(
  columns: [List<T>],
  beliefs: [Belief],
  edit rng: Rng,
  on_contradiction: OnContradiction = :refuse,
) -> JoinedBeliefs<List<T>> fails Refusal uses nothing {
  claim if succeeds {
    every row in result.rows { row.size == columns.size }
  }

  claim if succeeds {
    every i, column in columns { is_permutation(column_of(result.rows, i), column) }
  }

  claim if succeeds {
    identical(
      result.achieved,
      correlations(range_list(0, columns.size).map(i => centered_ranks(column_of(result.rows, i)))),
    )
  }

  claim if succeeds {
    is_report(result.achieved, columns.map(column => varies(column)))
  }

  claim if succeeds {
    is_settlement(columns.size, beliefs, result.targets, result.repairs)
  }

  claim if succeeds and (on_contradiction is :refuse or believing.agree(columns.size, beliefs)) {
    result.repairs.is_empty()
  }

  claim if succeeds {
    lists_shortfalls(result.shortfalls, beliefs, result.targets, result.achieved)
  }

  claim succeeds
    == ((every column in columns { can_rank(column) and column.size == columns[0].size })
      and believing.can_settle(columns.size, beliefs, on_contradiction))
  claim if fails refusal {
    match refusal {
      :unordered(column, row) => 0 <= column < columns.size and has_nan_at(columns[column], row)
      :uneven(at) => 0 <= at < columns.size and columns[at].size != columns[0].size
      else => believing.is_fault_in(refusal, columns.size, beliefs)
    }
  }

  claim if fails { identical(rng, old rng) }
  claim terminates

  Settled { targets, repairs } = believing.settle(columns.size, beliefs, on_contradiction)
  proof settling.stays_settled(targets)
  Joined { rows, achieved, .. } = join(columns, targets, edit rng)
  shortfalls = missing.find(beliefs, targets, achieved)
  JoinedBeliefs { rows, achieved, targets, repairs, shortfalls }
}

// Like `join_beliefs`, with the columns and the rows of `arrange`.
pub fn arrange_beliefs(
  columns: [Ranking],
  beliefs: [Belief],
  edit rng: Rng,
  on_contradiction: OnContradiction = :refuse,
) -> JoinedBeliefs<List<Int>> fails Refusal uses nothing {
  claim if succeeds {
    every row in result.rows { row.size == columns.size }
  }

  claim if succeeds {
    every i, column in columns { is_reordering(column_of(result.rows, i), column.size()) }
  }

  claim if succeeds {
    identical(result.achieved, correlations(arranged_ranks(columns, result.rows)))
  }

  claim if succeeds { is_report(result.achieved, varying(columns)) }
  claim if succeeds {
    is_settlement(columns.size, beliefs, result.targets, result.repairs)
  }

  claim if succeeds and (on_contradiction is :refuse or believing.agree(columns.size, beliefs)) {
    result.repairs.is_empty()
  }

  claim if succeeds {
    lists_shortfalls(result.shortfalls, beliefs, result.targets, result.achieved)
  }

  claim succeeds
    == ((every column in columns { column.size() == columns[0].size() })
      and believing.can_settle(columns.size, beliefs, on_contradiction))
  claim if fails refusal {
    match refusal {
      :uneven(at) => 0 <= at < columns.size and columns[at].size() != columns[0].size()
      else => believing.is_fault_in(refusal, columns.size, beliefs)
    }
  }

  claim if fails { identical(rng, old rng) }
  claim terminates

  Settled { targets, repairs } = believing.settle(columns.size, beliefs, on_contradiction)
  proof settling.stays_settled(targets)
  Joined { rows, achieved, .. } = arrange(columns, targets, edit rng)
  shortfalls = missing.find(beliefs, targets, achieved)
  JoinedBeliefs { rows, achieved, targets, repairs, shortfalls }
}

// Like `repair`, for beliefs about this many columns. Only those that aren't firm can change. Each
// pair that no belief names is then filled so as to assume the least, and isn't listed.
pub fn repair_beliefs(column_count: Size, beliefs: [Belief]) -> Settled fails Refusal uses nothing {
  claim if succeeds {
    is_settlement(column_count, beliefs, result.targets, result.repairs)
  }

  claim if succeeds and believing.agree(column_count, beliefs) { result.repairs.is_empty() }
  claim succeeds == believing.can_settle(column_count, beliefs, :repair)
  claim if fails refusal { believing.is_fault_in(refusal, column_count, beliefs) }
  claim terminates

  believing.settle(column_count, beliefs, :repair)
}

// What `arrange` promises, in the terms of a single target.
fn arrange_pair(columns: [Ranking], target: F64, edit rng: Rng) -> Joined<List<Int>> fails Refusal {
  proved require columns.size == 2
  claim if succeeds {
    (every row in result.rows { row.size == 2 })
      and is_reordering(column_of(result.rows, 0), columns[0].size())
      and is_reordering(column_of(result.rows, 1), columns[1].size())
      and identical(result.achieved, correlations(arranged_ranks(columns, result.rows)))
      and is_report(result.achieved, varying(columns))
  }

  claim if succeeds {
    identical(result.targets, [[1.0, target], [target, 1.0]]) and result.repairs.is_empty()
  }

  claim succeeds == (columns[0].size() == columns[1].size() and -1.0 <= target <= 1.0)
  claim if fails refusal {
    match refusal {
      :uneven(1) => columns[0].size() != columns[1].size()
      :out_of_range(0, 1) => not (-1.0 <= target <= 1.0)
      else => false
    }
  }

  claim if fails { identical(rng, old rng) }

  targets: List<List<F64>> = [[1.0, target], [target, 1.0]]
  arrange(columns, targets, edit rng) catch refusal {
    proof settling.only_fault_of_pair(refusal, targets)
    fail refusal
  }
}

fn rank_column<T: Ordered>(values: [T], column: Int) -> Ranking fails Refusal {
  claim if succeeds {
    result.size() == values.size and result.ranks == centered_ranks(values)
  }

  claim if succeeds { ranks.is_spread(result.ranks) == varies(values) }
  claim succeeds == can_rank(values)
  claim if fails refusal {
    refusal is :unordered(at, row) and at == column and has_nan_at(values, row)
  }

  Ranking.of(values) catch e { fail :unordered(column, e.row) }
}

// Ranks of ordered values, and the correlation between two columns' ranks.
import math
import random { Rng }
import ./matrices { dot }
import ./reordering { is_reordering, keeps_values }

// The order of a column's values, without the values themselves.
pub type Ranking {
  // The values' positions in the column, from the smallest value to the largest.
  internal readonly order: List<Int>,
  // Each value's centered rank: how many values are below it, less how many are above it. That's
  // twice the distance from its usual rank to the middle one, where ties share the mean of their
  // ranks. It gives the same correlations, and is always a whole number.
  pub readonly ranks: List<Int>,
  // How many rows the most common value fills.
  largest_tie: Int,
}
  claim is_reordering(@order, @ranks.size)

// A value that is or holds a NaN is neither below, above nor tied with the others.
pub data Unordered { row: Int }

Unordered is Shown {
  fn text(self) -> Text { "the value in row {@row} has a NaN, so it can't be ranked" }
}

pub spec fn can_rank<T: Exact + Ordered>(values: [T]) -> Bool {
  every value in values { value == value }
}

pub spec fn has_nan_at<T: Exact + Ordered>(values: [T], row: Int) -> Bool {
  0 <= row < values.size and values[row] != values[row]
}

pub spec fn varies<T: Exact + Ordered>(values: [T]) -> Bool {
  any value in values { value != values[0] }
}

spec fn centered_rank<T: Exact + Ordered>(values: [T], value: T) -> Int {
  values.count(other => other < value) - values.count(other => value < other)
}

pub spec fn centered_ranks<T: Exact + Ordered>(values: [T]) -> List<Int> {
  values.map(value => centered_rank(values, value))
}

// The ranks that a column has once its values are taken from these positions.
pub spec fn Ranking.ranks_at(self, positions: [Int]) -> List<Int> {
  positions.map(at => @ranks.get(at) else 0)
}

pub fn Ranking.of<T: Ordered>(values: [T]) -> Ranking fails Unordered {
  claim succeeds == can_rank(values)
  claim if fails unordered { has_nan_at(values, unordered.row) }
  claim if succeeds { result.size() == values.size }
  claim if succeeds { result.ranks == centered_ranks(values) }
  claim if succeeds { is_spread(result.ranks) == varies(values) }

  if values.find_where(value => value != value) is some(row) { fail Unordered { row } }

  order = values.sorted_indexes((a, b) => a < b)
  var ranks = List.filled(values.size, 0), largest_tie = 0, start = 0
  spec sorted = order.map(at => values[at])
  proof keeps_values(sorted, values, order)
  prove every j in 0..order.size {
    every i in 0..j { not (sorted[j] < sorted[i]) }
  }

  while start < order.size {
    invariant 0 <= start <= order.size and ranks.size == values.size
    invariant start == 0 or start == order.size or sorted[start - 1] < sorted[start]
    invariant every done in 0..start { ranks[order[done]] == centered_rank(values, sorted[done]) }

    // The values from `start` to `end` tie, and share one rank.
    var end = start + 1
    while end < order.size and values[order[end]] == values[order[start]] {
      invariant start < end <= order.size
      invariant every tied in start..end { sorted[tied] == sorted[start] }

      end += 1
    }

    prove every tied in start..end {
      centered_rank(values, sorted[tied]) == start - (order.size - end)
    } by {
      rank_of_run(sorted, start, end, sorted[tied])
    }

    for place in start..end {
      invariant ranks.size == values.size
      invariant every done in 0..place { ranks[order[done]] == centered_rank(values, sorted[done]) }

      ranks[order[place]] = start - (order.size - end)
    }

    largest_tie = max(largest_tie, end - start)
    start = end
  }

  proof spread_if_varying(values)
  Ranking { order, ranks, largest_tie }
}

pub fn Ranking.size(self) -> Size { @order.size }

// A column is coarse if some repeated value fills more than a tenth of its rows, and otherwise
// fine.
internal fn Ranking.is_coarse(self) -> Bool { @largest_tie > 1 and @largest_tie * 10 > @size() }

internal fn fine_among(columns: [Ranking]) -> List<Int> {
  claim every i in result { 0 <= i < columns.size }

  List.filled_by(columns.size, i => i).filter(i => not columns[i].is_coarse())
}

// About how far chance moves this column's correlation with one like it. For a rare event, that's 1
// over the square root of how many rows have it.
internal fn Ranking.chance(self) -> F64 {
  squares = @ranks.map(rank => F64(rank) * F64(rank))
  if squares.sum() == 0.0 { 0.0 } else { dot(squares, squares).sqrt() / squares.sum() }
}

// Returns the position of the value that each row gets: the smallest value goes to the row with the
// lowest score, and so on up.
internal fn Ranking.follow(self, scores: [F64]) -> List<Int> {
  require scores.size == @size()
  claim is_reordering(result, @size())

  var rows = List.filled_by(scores.size, row => row)

  // Sorting by an Int is quicker, but a float's 64 bits only fit in one without their last. Scores
  // that differ in just that bit then tie, and stay in the order of their rows.
  rows.sort_by_int(row => Int(scores[row].ordered_bits() >> 1))

  // No row appears twice, so every row appears, and is given a value.
  proof pigeonhole_in_range(rows, row => row, 0, scores.size)
  var positions = List.filled(scores.size, 0)
  for place, row in rows {
    invariant every done in 0..place { positions[rows[done]] == @order[done] }

    positions[row] = @order[place]
  }

  positions
}

// Deals each set of tied values out again among the rows that have them, with every order equally
// likely. `follow` alone gives the earlier ones to the rows with lower scores.
internal fn Ranking.shuffle_ties(self, positions: [Int], edit rng: Rng) -> List<Int> {
  proved require is_reordering(positions, @size())
  claim is_reordering(result, @size())
  claim @ranks_at(result) == @ranks_at(positions)

  if @largest_tie <= 1 { return positions }

  // A Fisher-Yates shuffle of each run of ties, where the current one begins at `start`.
  var stand_ins = List.filled_by(@size(), at => at), start = 0
  for place, at in @order {
    invariant is_reordering(stand_ins, @size())
    invariant every original, stand_in in stand_ins { @ranks[stand_in] == @ranks[original] }
    invariant every tied in start..place { @ranks[@order[tied]] == @ranks[@order[start]] }

    if @ranks[at] != @ranks[@order[start]] { start = place }
    stand_ins.swap(at, @order[rng.between(start, place)])
  }

  positions.map(at => stand_ins[at])
}

// Returns the rank correlation of each pair of columns, given their centered ranks. A column whose
// values all tie has none with any column.
pub fn correlations(columns: [List<Int>]) -> List<List<F64?>> {
  claim is_report(result, columns.map(ranks => is_spread(ranks)))
  claim every i in 0..columns.size {
    every j in 0..=i {
      if result[i][j] is some(entry) { identical(entry, pearson(columns[i], columns[j])) }
    }
  }

  floats = columns.map(ranks => ranks.map(rank => F64(rank)))
  squares = floats.map(ranks => dot(ranks, ranks))
  is_tied = columns.map(ranks => ranks.all(rank => rank == 0))
  lower = List.filled_by(columns.size, i => List.filled_by(i + 1, j => {
    if is_tied[i] or is_tied[j] { return none }

    // Past some 300,000 rows the sums are rounded, which could leave this just beyond 1 or -1.
    some((dot(floats[i], floats[j]) / (squares[i] * squares[j]).sqrt()).clamp(-1.0, 1.0))
  }))

  List.filled_by(columns.size, i => List.filled_by(columns.size, j => lower[max(i, j)][min(i, j)]))
}

// Whether ties let each pair, taken alone, come this close to its target. Two columns are most
// correlated when both rise, and least when one falls.
internal fn could_reach(columns: [Ranking], targets: [List<F64>], allowed_miss: F64) -> Bool {
  rising = columns.map(column => column.order.map(at => F64(column.ranks[at])))
  lengths = rising.map(ranks => dot(ranks, ranks).sqrt())
  for i, ranks in rising {
    falling = ranks.reversed()
    for j in 0..i {
      most = if targets[i][j] < 0.0 { -dot(falling, rising[j]) } else { dot(ranks, rising[j]) }
      if (targets[i][j].abs() - allowed_miss) * lengths[i] * lengths[j] > most { return false }
    }
  }

  true
}

// A symmetric table with an entry for each pair of columns, which is none unless both of them vary.
pub spec fn is_report(table: [List<F64?>], does_vary: [Bool]) -> Bool {
  table.size == does_vary.size
    and (every row in table { row.size == table.size })
    and every i in 0..table.size {
      every j in 0..table.size {
        identical(table[i][j], table[j][i])
          and (table[i][j] is not none) == (does_vary[i] and does_vary[j])
      }
    }
}

// Some of these centered ranks aren't the middle one.
pub spec fn is_spread(ranks: [Int]) -> Bool {
  any rank in ranks { rank != 0 }
}

// Whether each column has two different values.
pub spec fn varying(columns: [Ranking]) -> List<Bool> {
  columns.map(column => is_spread(column.ranks))
}

// Pearson's formula, for columns whose mean is 0. It uses none of this package's arithmetic.
fn pearson(first: [Int], second: [Int]) -> F64 {
  xs = first.map(rank => F64(rank))
  ys = second.map(rank => F64(rank))
  (math.dot(xs, ys) / (math.dot(xs, xs) * math.dot(ys, ys)).sqrt()).clamp(-1.0, 1.0)
}

// A column has a rank other than the middle one exactly when it has two different values.
proof fn spread_if_varying<T: Exact + Ordered>(values: [T]) {
  require can_rank(values)
  claim is_spread(centered_ranks(values)) == varies(values)

  if varies(values) {
    // Nothing is below the lowest value, and something is above it.
    spec low = values[lowest(values)]
    count_range(values, other => other < low)
  }
}

spec fn lowest<T: Exact + Ordered>(values: [T]) -> Int {
  require values.size > 0, can_rank(values)
  claim 0 <= result < values.size and every value in values { not (value < values[result]) }

  last = values.size - 1
  if last == 0 { return 0 }
  earlier = lowest(values[..last])
  if values[last] < values[earlier] { last } else { earlier }
}

// The values that tie with `value` are those from `start` to `end`.
proof fn rank_of_run<T: Exact + Ordered>(sorted: [T], start: Int, end: Int, value: T) {
  require 0 <= start <= end <= sorted.size
  require every at, other in sorted {
    (other < value) == (at < start) and (value < other) == (at >= end)
  }

  claim centered_rank(sorted, value) == start - (sorted.size - end)
}

// A value's rank goes with it when its column is rearranged.
pub proof fn ranks_move_with_values<T: Exact + Ordered>(
  picked: [T],
  values: [T],
  ranking: Ranking,
  positions: [Int],
) {
  require is_reordering(positions, values.size), picked.size == values.size
  require every at in 0..picked.size { identical(picked[at], values[positions[at]]) }
  require ranking.ranks == centered_ranks(values)
  claim centered_ranks(picked) == ranking.ranks_at(positions)

  keeps_values(picked, values, positions)
}

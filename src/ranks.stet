// Ranks of ordered values, and the correlation between two columns' ranks.
import ./matrices { dot }
import ./reordering { is_reordering, keeps_values }

// The order of a column's values, without the values themselves.
pub type Ranking {
  // The values' positions in the column, from the smallest value to the largest.
  internal readonly order: List<Int>,
  // Each value's centered rank: how many values are below it, less how many are above it. That's
  // twice the distance from its usual rank to the middle one, where ties share the mean of their
  // ranks. It gives the same correlations, and is always a whole number.
  pub readonly ranks: List<Int>,
}
  claim is_reordering(@order, @ranks.size)

// A value that is or holds a NaN is neither below, above nor tied with the others.
pub data Unordered { row: Int }

Unordered is Shown {
  fn text(self) -> Text { "the value in row {@row} has a NaN, so it can't be ranked" }
}

pub spec fn can_rank<T: Exact + Ordered>(values: [T]) -> Bool {
  every value in values { value == value }
}

pub spec fn has_nan_at<T: Exact + Ordered>(values: [T], row: Int) -> Bool {
  0 <= row < values.size and values[row] != values[row]
}

spec fn centered_rank<T: Exact + Ordered>(values: [T], value: T) -> Int {
  values.count(other => other < value) - values.count(other => value < other)
}

pub spec fn centered_ranks<T: Exact + Ordered>(values: [T]) -> List<Int> {
  values.map(value => centered_rank(values, value))
}

// The ranks that a column has once its values are taken from these positions.
pub spec fn Ranking.ranks_at(self, positions: [Int]) -> List<Int> {
  positions.map(at => @ranks.get(at) else 0)
}

pub fn Ranking.of<T: Ordered>(values: [T]) -> Ranking fails Unordered {
  claim succeeds == can_rank(values)
  claim if fails unordered { has_nan_at(values, unordered.row) }
  claim if succeeds { result.size() == values.size }
  claim if succeeds { result.ranks == centered_ranks(values) }

  if values.find_where(value => value != value) is some(row) { fail Unordered { row } }

  order = values.sorted_indexes((a, b) => a < b)
  var ranks = List.filled(values.size, 0), start = 0
  spec sorted = order.map(at => values[at])
  proof keeps_values(sorted, values, order)
  prove every j in 0..order.size {
    every i in 0..j { not (sorted[j] < sorted[i]) }
  }

  while start < order.size {
    invariant 0 <= start <= order.size and ranks.size == values.size
    invariant start == 0 or start == order.size or sorted[start - 1] < sorted[start]
    invariant every done in 0..start { ranks[order[done]] == centered_rank(values, sorted[done]) }

    // The values from `start` to `end` tie, and share one rank.
    var end = start + 1
    while end < order.size and values[order[end]] == values[order[start]] {
      invariant start < end <= order.size
      invariant every tied in start..end { sorted[tied] == sorted[start] }

      end += 1
    }

    prove every tied in start..end {
      centered_rank(values, sorted[tied]) == start - (order.size - end)
    } by {
      rank_of_run(sorted, start, end, sorted[tied])
    }

    for place in start..end {
      invariant ranks.size == values.size
      invariant every done in 0..place { ranks[order[done]] == centered_rank(values, sorted[done]) }

      ranks[order[place]] = start - (order.size - end)
    }

    start = end
  }

  Ranking { order, ranks }
}

pub fn Ranking.size(self) -> Size { @order.size }

// Returns the position of the value that each row gets: the smallest value goes to the row with the
// lowest score, and so on up.
internal fn Ranking.follow(self, scores: [F64]) -> List<Int> {
  require scores.size == @size()
  claim is_reordering(result, @size())

  var rows = List.filled_by(scores.size, row => row)
  rows.sort_by_int(row => Int(scores[row].ordered_bits() >> 1))

  // No row appears twice, so every row appears, and is given a value.
  proof pigeonhole_in_range(rows, row => row, 0, scores.size)
  var positions = List.filled(scores.size, 0)
  for place, row in rows {
    invariant every done in 0..place { positions[rows[done]] == @order[done] }

    positions[row] = @order[place]
  }

  positions
}

// Returns the rank correlation of each pair of columns, given their centered ranks. A column whose
// values all tie has none with any column.
pub fn correlations(columns: [List<Int>]) -> List<List<F64?>> {
  floats = columns.map(ranks => ranks.map(rank => F64(rank)))
  squares = floats.map(ranks => dot(ranks, ranks))
  var table = List.filled(columns.size, List<F64?>.filled(columns.size, none))
  for i in 0..columns.size {
    for j in 0..=i {
      if squares[i] == 0.0 or squares[j] == 0.0 { continue }

      // Past some 300,000 rows the sums are rounded, which could leave this just beyond 1 or -1.
      correlation = (dot(floats[i], floats[j]) / (squares[i] * squares[j]).sqrt()).clamp(-1.0, 1.0)
      table[i][j] = correlation
      table[j][i] = correlation
    }
  }

  table
}

// The values that tie with `value` are those from `start` to `end`.
proof fn rank_of_run<T: Exact + Ordered>(sorted: [T], start: Int, end: Int, value: T) {
  require 0 <= start <= end <= sorted.size
  require every at, other in sorted {
    (other < value) == (at < start) and (value < other) == (at >= end)
  }

  claim centered_rank(sorted, value) == start - (sorted.size - end)
}

// A value's rank goes with it when its column is rearranged.
pub proof fn ranks_move_with_values<T: Exact + Ordered>(
  picked: [T],
  values: [T],
  ranking: Ranking,
  positions: [Int],
) {
  require is_reordering(positions, values.size), picked.size == values.size
  require every at in 0..picked.size { identical(picked[at], values[positions[at]]) }
  require ranking.ranks == centered_ranks(values)
  claim centered_ranks(picked) == ranking.ranks_at(positions)

  keeps_values(picked, values, positions)
}

// Ranks of ordered values, and the correlation between two columns' ranks.
import ./matrices { dot }
import ./reordering { is_reordering }

// The order of a column's values, without the values themselves.
pub type Ranking {
  // The values' positions in the column, from the smallest value to the largest.
  internal readonly order: List<Int>,
  // Each value's centered rank: how many values are below it, less how many are above it. That's
  // twice the distance from its usual rank to the middle one, where ties share the mean of their
  // ranks. It gives the same correlations, and is always a whole number.
  internal readonly ranks: List<Int>,
}
  claim is_reordering(@order, @ranks.size)

// A value that is or holds a NaN is neither below, above nor tied with the others.
pub data Unordered { row: Int }

Unordered is Shown {
  fn text(self) -> Text { "the value in row {@row} has a NaN, so it can't be ranked" }
}

pub fn Ranking.of<T: Ordered>(values: [T]) -> Ranking fails Unordered {
  claim if succeeds { result.size() == values.size }

  if values.find_where(value => value != value) is some(row) { fail Unordered { row } }

  order = values.sorted_indexes((a, b) => a < b)
  var ranks = List.filled(values.size, 0), start = 0
  while start < order.size {
    var end = start + 1
    while end < order.size and values[order[end]] == values[order[start]] { end += 1 }
    for place in start..end { ranks[order[place]] = start - (order.size - end) }
    start = end
  }

  Ranking { order, ranks }
}

pub fn Ranking.size(self) -> Size { @order.size }

// Returns the position of the value that each row gets: the smallest value goes to the row with the
// lowest score, and so on up.
internal fn Ranking.follow(self, scores: [F64]) -> List<Int> {
  require scores.size == @size()
  claim is_reordering(result, @size())

  var rows = List.filled_by(scores.size, row => row)
  spec unsorted = rows
  rows.sort_by_int(row => Int(scores[row].ordered_bits() >> 1))
  proof permutation_distinct(rows, unsorted, row => row)
  proof pigeonhole_in_range(rows, row => row, 0, scores.size)
  var positions = List.filled(scores.size, 0)
  for place, row in rows {
    invariant every done in 0..place { positions[rows[done]] == @order[done] }

    positions[row] = @order[place]
  }

  positions
}

// Returns the rank correlation of each pair of columns, given their centered ranks. A column whose
// values all tie has none with any column.
pub fn correlations(columns: [List<Int>]) -> List<List<F64?>> {
  floats = columns.map(ranks => ranks.map(rank => F64(rank)))
  squares = floats.map(ranks => dot(ranks, ranks))
  var table = List.filled(columns.size, List<F64?>.filled(columns.size, none))
  for i in 0..columns.size {
    for j in 0..=i {
      if squares[i] == 0.0 or squares[j] == 0.0 { continue }

      // Past some 300,000 rows the sums are rounded, which could leave this just beyond 1 or -1.
      correlation = (dot(floats[i], floats[j]) / (squares[i] * squares[j]).sqrt()).clamp(-1.0, 1.0)
      table[i][j] = correlation
      table[j][i] = correlation
    }
  }

  table
}

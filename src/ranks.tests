import ./plain

fn correlation<A: Ordered, B: Ordered>(xs: [A], ys: [B]) -> F64? {
  correlations([Ranking.of(xs).ranks, Ranking.of(ys).ranks])[0][1]
}

test "ties share their ranks" {
  expect Ranking.of([30, 10, 20, 20]).ranks == [3, -3, 0, 0]
  expect Ranking.of(["b", "a", "b"]).ranks == [1, -2, 1]
  expect Ranking.of([0.0, F64.infinity(), -0.0]).ranks == [-1, 2, -1]
}

test "a column is coarse if a repeated value fills more than a tenth of its rows" {
  (row_count, tied) = (each(0..45), each(1..6))
  values = List.filled_by(row_count, row => max(row, tied - 1))
  expect Ranking.of(values).is_coarse() == plain.is_coarse(values)
  expect Ranking.of(values.map(value => -value)).is_coarse() == plain.is_coarse(values)
}

test "a NaN can't be ranked, even inside a tuple" {
  expect Ranking.of([1.0, F64.nan()]) fails Unordered { row: 1 }
  expect Ranking.of([(1, F64.nan()), (2, 0.0)]) fails Unordered { row: 0 }
}

test "the textbook example of IQ and hours of television has a correlation of -29/165" {
  iq = [106, 100, 86, 101, 99, 103, 97, 113, 112, 110]
  hours = [7, 27, 2, 50, 28, 29, 20, 12, 6, 17]
  expect correlation(iq, hours) == -29.0 / 165.0
}

test "columns in the same or the opposite order have a correlation of exactly 1 or -1" {
  expect correlation([1, 2, 2, 9], ["a", "b", "b", "c"]) == 1.0
  expect correlation([1, 2, 2, 9], ["c", "b", "b", "a"]) == -1.0
}

test "a column that doesn't vary has no correlation" {
  expect correlation([1, 2, 3], [5, 5, 5]) is none
  expect correlation([1], [2]) is none
  expect correlation(List<Int>(), List<Int>()) is none
}

type Few = Int where 0 <= it <= 4

test "correlations match the textbook definition" (rows: List<(Few, i16)>) {
  xs = rows.map(row => row.0)
  ys = rows.map(row => row.1)
  table = correlations([Ranking.of(xs).ranks, Ranking.of(ys).ranks])
  expect plain.agree(table[0][1], plain.spearman(xs, ys)) and table[1][0] == table[0][1]
  expect plain.agree(table[0][0], plain.spearman(xs, xs))
}

// Ranks this large stand in for a column so long that its sums are rounded.
test "rounding never takes a correlation past 1 or -1" (ranks: List<i32>) {
  xs = ranks.map(rank => Int(rank)) + [1_000_000_007]
  table = correlations([xs, xs.map(rank => 3 * rank), xs.map(rank => -7 * rank)])
  for i, row in table {
    expect row[i] == 1.0
    expect row.all(entry => entry is some(value) and 0.999 < value.abs() <= 1.0)
  }
}

test "values follow the order of their scores" {
  expect Ranking.of(["b", "c", "a"]).follow([0.5, -2.0, -0.1]) == [1, 2, 0]
}

// An event that comes one time in twenty can have at most 0.3775 with a price, and from -0.1147 to
// 0.4588 with one that comes one time in five.
test "a target is within reach up to the most that its pair's ties allow" {
  (rare, common) = (List.filled_by(200, row => row < 10), List.filled_by(200, row => row < 40))
  (prices, constant) = (List.filled_by(200, row => row), List.filled(200, 7))
  cases = [
    (Ranking.of(prices), 0.38, 0.39),
    (Ranking.of(prices), -0.38, -0.39),
    (Ranking.of(common), 0.46, 0.47),
    (Ranking.of(common), -0.12, -0.13),
  ]

  for (other, near, far) in cases {
    expect could_reach([Ranking.of(rare), other], plain.all_pairs(2, near), 0.01)
    expect not could_reach([Ranking.of(rare), other], plain.all_pairs(2, far), 0.01)
  }

  expect could_reach([Ranking.of(rare), Ranking.of(constant)], plain.all_pairs(2, 1.0), 0.01)
}

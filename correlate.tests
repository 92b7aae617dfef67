// The rows that a join returns, and its refusals. Each other rule has a file of tests in tests/.
import ./src/plain
import ./tests/helpers { RowCount, counting, joined, largest_miss, mixed_targets }

data Version { major: Int, minor: Int }
Version is Ordered

fn expect_faithful<T: Ordered + Copy>(columns: [List<T>], result: Joined<List<T>>) {
  expect result.rows.all(row => row.size == columns.size)
  returned = List.filled_by(columns.size, i => result.rows.map(row => row[i]))
  for i, column in returned {
    expect column.sorted() == columns[i].sorted()
    for j, other in returned {
      expect plain.agree(result.achieved[i][j], plain.spearman(column, other))
    }
  }
}

test "columns keep their values, and the report describes the rows" (
  column_count: plain.Width,
  row_count: RowCount,
  entries: List<plain.Tenths>,
  seed: u32,
) {
  var rng = random.new(seed)
  columns = plain.tied_columns(column_count, row_count, 128, edit rng)
  targets = plain.targets_from(column_count, entries)
  result = joined(columns, targets, seed, :repair)
  expect_faithful(columns, result)
  expect repair(targets) == Settled { targets: result.targets, repairs: result.repairs }
}

test "awkward targets are repaired and joined without a panic" (
  column_count: plain.Width,
  row_count: RowCount,
  seed: u32,
) {
  columns = counting(column_count, row_count)
  expect_faithful(
    columns,
    joined(columns, plain.awkward_targets(column_count, seed), seed, :repair),
  )
}

test "floats keep their very bits" {
  odd: List<F64> = [0.0, -0.0, F64.infinity(), 5e-324, -0.0, F64.min_value()]
  rows = joined([odd, odd], plain.all_pairs(2, 0.3)).rows
  column = each(0, 1)
  expect rows.map(row => row[column].bits()).sorted() == odd.map(x => x.bits()).sorted()
}

test "text and tuples can be joined" {
  words: List<List<Text>> = [["pear", "fig", "fig", "apple"], ["S", "M", "L", ""]]
  expect_faithful(words, joined(words, plain.all_pairs(2, 0.5)))
  versions: List<List<(Int, Int)>> = [[(1, 2), (1, 10), (0, 9)], [(3, 0), (2, 5), (2, 5)]]
  expect_faithful(versions, joined(versions, plain.all_pairs(2, -0.5)))
}

test "a pair of columns can have different types" (
  pairs: List<(Text, plain.Tenths)>,
  tenths: plain.Tenths,
  seed: u32,
) {
  (names, numbers) = (pairs.map(pair => pair.0), pairs.map(pair => pair.1))
  var rng = random.new(seed)
  result = join_pair(names, numbers, F64(tenths) / 10.0, edit rng)
  (new_names, new_numbers) = (result.rows.map(row => row.0), result.rows.map(row => row.1))
  expect new_names.sorted() == names.sorted() and new_numbers.sorted() == numbers.sorted()
  expect plain.agree(result.achieved[0][1], plain.spearman(new_names, new_numbers))
  expect result.repairs.is_empty()
}

test "any number of columns can have different types" {
  prices = List.filled_by(300, i => F64(i * 7 % 300) / 4.0)
  versions = List.filled_by(300, i => Version { major: i % 3, minor: i % 7 })
  is_windy = List.filled_by(300, i => i % 3 == 0)
  columns = [Ranking.of(prices), Ranking.of(versions), Ranking.of(is_windy)]
  var rng = random.new(1)
  expect arrange(columns, plain.all_pairs(3, -0.9), edit rng) fails :contradictory([0, 1, 2])

  plan = arrange(columns, mixed_targets, edit rng)
  for i in 0..3 {
    expect plan.rows.map(row => row[i]).sorted() == List.filled_by(300, at => at)
  }

  new_prices = plan.rows.map(row => prices[row[0]])
  new_versions = plan.rows.map(row => versions[row[1]])
  new_is_windy = plan.rows.map(row => is_windy[row[2]])
  expect plain.agree(plan.achieved[0][1], plain.spearman(new_prices, new_versions))
  expect plain.agree(plan.achieved[0][2], plain.spearman(new_prices, new_is_windy))
  expect largest_miss(plan) < 0.01
}

test "the random numbers decide the rows" {
  (columns, targets) = (counting(2, 50), plain.all_pairs(2, 0.5))
  expect joined(columns, targets, 7) == joined(columns, targets, 7)
  expect joined(columns, targets, 7).rows.sorted() != joined(columns, targets, 8).rows.sorted()
}

test "a second join from the same generator gets new rows" {
  (columns, targets) = (counting(2, 50), plain.all_pairs(2, 0.5))
  var rng = random.new(7)
  first = join(columns, targets, edit rng)
  expect join(columns, targets, edit rng).rows.sorted() != first.rows.sorted()
}

test "the three ways to join give the same rows from the same seed" (
  pairs: List<(plain.Tenths, Text)>,
  tenths: plain.Tenths,
  seed: u32,
) {
  columns = [pairs.map(pair => "{pair.0}"), pairs.map(pair => pair.1)]
  target = F64(tenths) / 10.0
  rows = joined(columns, plain.all_pairs(2, target), seed).rows.map(row => (row[0], row[1]))

  var rng = random.new(seed)
  expect join_pair(columns[0], columns[1], target, edit rng).rows == rows

  rng = random.new(seed)
  plan = arrange(columns.map(column => Ranking.of(column)), plain.all_pairs(2, target), edit rng)
  expect plan.rows.map(at => (columns[0][at[0]], columns[1][at[1]])) == rows
}

test "sorted input doesn't come back sorted" {
  rows = joined(counting(2, 1000), plain.all_pairs(2, 0.9)).rows
  column = each(0, 1)
  drift = plain.spearman(rows.map(row => row[column]), List.filled_by(1000, row => row))
  expect drift is some(correlation) and correlation.abs() < 0.1
}

test "contradictory targets are refused unless a repair is asked for" {
  var rng = random.new(1)
  targets = plain.all_pairs(3, -0.9)
  expect join(counting(3, 10), targets, edit rng) fails :contradictory([0, 1, 2])
  expect join(counting(3, 10), targets, edit rng, :repair).repairs.size == 3
}

test "columns that can't be joined are refused" {
  targets = plain.all_pairs(2, 0.5)
  expect joined<Int>([[1, 2], [1, 2, 3]], targets) fails :uneven(1)
  expect joined<F64>([[1.0, 2.0], [F64.nan(), 2.0]], targets) fails :unordered(1, 0)
  expect joined(counting(each(0, 1, 3), 5), targets) fails :wrong_shape
}

test "a pair is refused for the same reasons as a table" {
  var rng = random.new(1)
  expect join_pair([1, 2], ["a"], 0.5, edit rng) fails :uneven(1)
  expect join_pair([1, 2], [1.0, F64.nan()], 0.5, edit rng) fails :unordered(1, 1)
  expect join_pair([1, 2], [3, 4], each(1.5, F64.nan()), edit rng) fails :out_of_range(0, 1)
}

test "each message names the place that it's about" {
  cases: List<(Refusal, Text)> = [
    (:unordered(1, 2), "column 1 has a NaN in row 2, so it can't be ranked"),
    (:uneven(1), "column 1 doesn't have as many values as column 0"),
    (:wrong_shape, "the targets need one row and one column for each column of values"),
    (:out_of_range(1, 2), "the target for columns 1 and 2 isn't a number from -1 to 1"),
    (:diagonal_not_one(1), "the target for column 1 with itself isn't 1"),
    (:not_symmetric(1, 2), "columns 1 and 2 have two different targets"),
    (:contradictory([0, 2, 3]), "the targets among columns [0, 2, 3] contradict one another"),
    (:invalid_belief(1, :no_such_column), "belief 1 names a column that isn't there"),
    (:invalid_belief(1, :same_column), "belief 1 names a column with itself"),
    (:invalid_belief(1, :repeated_pair), "belief 1 names the same pair as an earlier one"),
    (:invalid_belief(1, :out_of_range), "belief 1 has a target that isn't a number from -1 to 1"),
    (:invalid_places(7), "the number of decimal places has to be from 1 to 6, not 7"),
  ]

  for (reason, message) in cases { expect "{reason}" == message }
  expect "{Unordered { row: 2 }}" == "the value in row 2 has a NaN, so it can't be ranked"
  change = Repair { first: 1, second: 2, requested: -0.9, repaired: -0.5 }
  expect "{change}" == "the target for columns 1 and 2 was changed from -0.9 to -0.5"
  missed = Shortfall { first: 1, second: 2, target: 0.6, achieved: 0.37 }
  expect "{missed}" == "columns 1 and 2 had a target of 0.6, but achieved 0.37"
  expect "{Shortfall { ..missed, achieved: none }}"
    == "columns 1 and 2 had a target of 0.6, but one is constant"
}

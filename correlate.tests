import ./src/beliefs { drawn_from, firm, loose, reordered }
import ./src/plain
import ./tests/helpers {
  RowCount, believed, counting, drawn_column, event, joined, largest_miss, miss, mixed_targets,
  price_and_events, strong_targets,
}

fn expect_faithful<T: Ordered + Copy>(columns: [List<T>], result: Joined<List<T>>) {
  expect result.rows.all(row => row.size == columns.size)
  returned = List.filled_by(columns.size, i => result.rows.map(row => row[i]))
  for i, column in returned {
    expect column.sorted() == columns[i].sorted()
    for j, other in returned {
      expect plain.agree(result.achieved[i][j], plain.spearman(column, other))
    }
  }
}

test "columns keep their values, and the report describes the rows" (
  column_count: plain.Width,
  row_count: RowCount,
  entries: List<plain.Tenths>,
  seed: u32,
) {
  var rng = random.new(seed)
  columns = plain.tied_columns(column_count, row_count, 128, edit rng)
  targets = plain.targets_from(column_count, entries)
  result = joined(columns, targets, seed, :repair)
  expect_faithful(columns, result)
  expect repair(targets) == Settled { targets: result.targets, repairs: result.repairs }
}

test "awkward targets are repaired and joined without a panic" (
  column_count: plain.Width,
  row_count: RowCount,
  seed: u32,
) {
  columns = counting(column_count, row_count)
  expect_faithful(
    columns,
    joined(columns, plain.awkward_targets(column_count, seed), seed, :repair),
  )
}

test "text and tuples can be joined" {
  words: List<List<Text>> = [["pear", "fig", "fig", "apple"], ["S", "M", "L", ""]]
  expect_faithful(words, joined(words, plain.all_pairs(2, 0.5)))
  versions: List<List<(Int, Int)>> = [[(1, 2), (1, 10), (0, 9)], [(3, 0), (2, 5), (2, 5)]]
  expect_faithful(versions, joined(versions, plain.all_pairs(2, -0.5)))
}

test "floats keep their very bits" {
  odd: List<F64> = [0.0, -0.0, F64.infinity(), 5e-324, -0.0, F64.min_value()]
  rows = joined([odd, odd], plain.all_pairs(2, 0.3)).rows
  column = each(0, 1)
  expect rows.map(row => row[column].bits()).sorted() == odd.map(x => x.bits()).sorted()
}

test "contradictory targets are refused unless a repair is asked for" {
  var rng = random.new(1)
  targets = plain.all_pairs(3, -0.9)
  expect join(counting(3, 10), targets, edit rng) fails :contradictory([0, 1, 2])
  expect join(counting(3, 10), targets, edit rng, :repair).repairs.size == 3
}

test "columns that can't be joined are refused" {
  targets = plain.all_pairs(2, 0.5)
  expect joined<Int>([[1, 2], [1, 2, 3]], targets) fails :uneven(1)
  expect joined<F64>([[1.0, 2.0], [F64.nan(), 2.0]], targets) fails :unordered(1, 0)
  expect joined(counting(each(0, 1, 3), 5), targets) fails :wrong_shape
}

test "the random numbers decide the rows" {
  (columns, targets) = (counting(2, 50), plain.all_pairs(2, 0.5))
  expect joined(columns, targets, 7) == joined(columns, targets, 7)
  expect joined(columns, targets, 7).rows.sorted() != joined(columns, targets, 8).rows.sorted()
}

test "a second join from the same generator gets new rows" {
  (columns, targets) = (counting(2, 50), plain.all_pairs(2, 0.5))
  var rng = random.new(7)
  first = join(columns, targets, edit rng)
  expect join(columns, targets, edit rng).rows.sorted() != first.rows.sorted()
}

test "the three ways to join give the same rows from the same seed" (
  pairs: List<(plain.Tenths, Text)>,
  tenths: plain.Tenths,
  seed: u32,
) {
  columns = [pairs.map(pair => "{pair.0}"), pairs.map(pair => pair.1)]
  target = F64(tenths) / 10.0
  rows = joined(columns, plain.all_pairs(2, target), seed).rows.map(row => (row[0], row[1]))

  var rng = random.new(seed)
  expect join_pair(columns[0], columns[1], target, edit rng).rows == rows

  rng = random.new(seed)
  plan = arrange(columns.map(column => Ranking.of(column)), plain.all_pairs(2, target), edit rng)
  expect plan.rows.map(at => (columns[0][at[0]], columns[1][at[1]])) == rows
}

test "sorted input doesn't come back sorted" {
  rows = joined(counting(2, 1000), plain.all_pairs(2, 0.9)).rows
  column = each(0, 1)
  drift = plain.spearman(rows.map(row => row[column]), List.filled_by(1000, row => row))
  expect drift is some(correlation) and correlation.abs() < 0.1
}

test "customers in one tier aren't matched to spending in the order of their list" {
  tiers = List.filled_by(10_000, row => row % 2)
  spending = List.filled_by(10_000, row => row)
  var rng = random.new(each(0..3))
  plan = arrange([Ranking.of(tiers), Ranking.of(spending)], plain.all_pairs(2, 0.6), edit rng)
  expect miss(plan, 0, 1) <= 0.005
  for tier in 0..2 {
    rows = plan.rows.filter(at => tiers[at[0]] == tier)
    drift = correlations([0, 1].map(i => Ranking.of(rows.map(at => at[i])).ranks))[0][1]
    expect drift is some(correlation) and correlation.abs() <= 0.06
  }
}

test "two pairs of tied values come in each of their four orders" {
  columns = [Ranking.of([1, 1, 2, 2]), Ranking.of([10, 20, 30, 40])]
  var counts = Map<List<Int>, Int>()
  for seed in 0..1000 {
    var rng = random.new(seed)
    plan = arrange(columns, plain.all_pairs(2, 1.0), edit rng)
    expect plan.achieved[0][1]?.round_to(4) == 0.8944
    counts.increment(plan.rows.sorted_by(at => at[1]).map(at => at[0]))
  }

  expect counts.keys().sorted() == [[0, 1, 2, 3], [0, 1, 3, 2], [1, 0, 2, 3], [1, 0, 3, 2]]
  expect counts.all((_, count) => 190 <= count <= 310)
}

// By chance, the correlation among n rows has a standard deviation of about 1 / sqrt(n).
test "among tied rows, a value's place in its list is unrelated to anything else" (
  column_count: plain.Width,
  entries: List<plain.Tenths>,
  seed: u32,
) {
  var rng = random.new(seed)
  columns = List.filled_by(column_count, _ => drawn_column(1000, edit rng))
  rankings = columns.map(column => Ranking.of(column))
  plan = arrange(rankings, plain.targets_from(column_count, entries), edit rng, :repair)
  for i, column in columns {
    for _, rows in plan.rows.group_by(at => column[at[i]]) {
      if rows.size < 50 { continue }
      var compared: List<List<Int>> = [rows.map(at => at[i]), List.filled_by(rows.size, row => row)]
      for j, other in columns {
        if j != i {
          compared.append([rows.map(at => at[j]), rows.map(at => other[at[j]])])
        }
      }

      for drift in correlations(compared.map(values => Ranking.of(values).ranks))[0][1..] {
        if drift is some(correlation) { expect correlation.abs() < 6.0 / F64(rows.size).sqrt() }
      }
    }
  }
}

test "every order of tied values is equally likely, even beside a column that ties the same way" {
  tied = Ranking.of([1, 2, 1, 1])
  columns = [tied, tied, Ranking.of([10, 20, 30, 40])]
  var counts = Map<List<List<Int>>, Int>()
  for seed in 0..3600 {
    var rng = random.new(seed)
    counts.increment(
      arrange(columns, plain.all_pairs(3, 1.0), edit rng).rows.sorted_by(at => at[2])
    )
  }

  expect counts.size == 6 * 6
  expect counts.all((_, count) => 60 <= count <= 140)
}

test "0.0 and -0.0 are equally likely to come first" {
  values = [0.0, -0.0, 1.0]
  var negative_first = 0
  for seed in 0..1000 {
    var rng = random.new(seed)
    result = join_pair(values, [10, 20, 30], 1.0, edit rng)
    expect result.achieved[0][1]?.round_to(4) == 0.866
    placed = result.rows.sorted_by(row => row.1).map(row => row.0.bits())
    expect placed[2] == values[2].bits()
    expect placed.sorted() == values.map(value => value.bits()).sorted()
    negative_first += Int(placed[0] == values[1].bits())
  }

  expect 430 <= negative_first <= 570
}

test "a pair of columns can have different types" (
  pairs: List<(Text, plain.Tenths)>,
  tenths: plain.Tenths,
  seed: u32,
) {
  (names, numbers) = (pairs.map(pair => pair.0), pairs.map(pair => pair.1))
  var rng = random.new(seed)
  result = join_pair(names, numbers, F64(tenths) / 10.0, edit rng)
  (new_names, new_numbers) = (result.rows.map(row => row.0), result.rows.map(row => row.1))
  expect new_names.sorted() == names.sorted() and new_numbers.sorted() == numbers.sorted()
  expect plain.agree(result.achieved[0][1], plain.spearman(new_names, new_numbers))
  expect result.repairs.is_empty()
}

test "a pair is refused for the same reasons as a table" {
  var rng = random.new(1)
  expect join_pair([1, 2], ["a"], 0.5, edit rng) fails :uneven(1)
  expect join_pair([1, 2], [1.0, F64.nan()], 0.5, edit rng) fails :unordered(1, 1)
  expect join_pair([1, 2], [3, 4], each(1.5, F64.nan()), edit rng) fails :out_of_range(0, 1)
}

test "each message names the place that it's about" {
  cases: List<(Refusal, Text)> = [
    (:unordered(1, 2), "column 1 has a NaN in row 2, so it can't be ranked"),
    (:uneven(1), "column 1 doesn't have as many values as column 0"),
    (:wrong_shape, "the targets need one row and one column for each column of values"),
    (:out_of_range(1, 2), "the target for columns 1 and 2 isn't a number from -1 to 1"),
    (:diagonal_not_one(1), "the target for column 1 with itself isn't 1"),
    (:not_symmetric(1, 2), "columns 1 and 2 have two different targets"),
    (:contradictory([0, 2, 3]), "the targets among columns [0, 2, 3] contradict one another"),
    (:invalid_belief(1, :no_such_column), "belief 1 names a column that isn't there"),
    (:invalid_belief(1, :same_column), "belief 1 names a column with itself"),
    (:invalid_belief(1, :repeated_pair), "belief 1 names the same pair as an earlier one"),
    (:invalid_belief(1, :out_of_range), "belief 1 has a target that isn't a number from -1 to 1"),
    (:invalid_places(7), "the number of decimal places has to be from 1 to 6, not 7"),
  ]

  for (reason, message) in cases { expect "{reason}" == message }
  expect "{Unordered { row: 2 }}" == "the value in row 2 has a NaN, so it can't be ranked"
  change = Repair { first: 1, second: 2, requested: -0.9, repaired: -0.5 }
  expect "{change}" == "the target for columns 1 and 2 was changed from -0.9 to -0.5"
  missed = Shortfall { first: 1, second: 2, target: 0.6, achieved: 0.37 }
  expect "{missed}" == "columns 1 and 2 had a target of 0.6, but achieved 0.37"
  expect "{Shortfall { ..missed, achieved: none }}"
    == "columns 1 and 2 had a target of 0.6, but one is constant"
}

data Version { major: Int, minor: Int }
Version is Ordered

test "any number of columns can have different types" {
  prices = List.filled_by(300, i => F64(i * 7 % 300) / 4.0)
  versions = List.filled_by(300, i => Version { major: i % 3, minor: i % 7 })
  is_windy = List.filled_by(300, i => i % 3 == 0)
  columns = [Ranking.of(prices), Ranking.of(versions), Ranking.of(is_windy)]
  var rng = random.new(1)
  expect arrange(columns, plain.all_pairs(3, -0.9), edit rng) fails :contradictory([0, 1, 2])

  plan = arrange(columns, mixed_targets, edit rng)
  for i in 0..3 {
    expect plan.rows.map(row => row[i]).sorted() == List.filled_by(300, at => at)
  }

  new_prices = plan.rows.map(row => prices[row[0]])
  new_versions = plan.rows.map(row => versions[row[1]])
  new_is_windy = plan.rows.map(row => is_windy[row[2]])
  expect plain.agree(plan.achieved[0][1], plain.spearman(new_prices, new_versions))
  expect plain.agree(plan.achieved[0][2], plain.spearman(new_prices, new_is_windy))
  expect largest_miss(plan) < 0.01
}

test "two beliefs are met as they were given, and so is the blank between them" {
  (columns, seed) = (counting(3, 1000), each(0..3))
  result = believed(columns, [loose(0, 1, -0.8), loose(2, 0, 0.7)], seed)
  expect result.targets[0] == [1.0, -0.8, 0.7] and result.targets[1][2].is_near(-0.56, 1e-15)
  expect result.repairs.is_empty() and result.shortfalls.is_empty()

  from_table = joined(columns, result.targets, seed)
  expect from_table.rows == result.rows and from_table.achieved == result.achieved
  expect largest_miss(from_table) <= 0.005
  expect believed(columns, [loose(2, 0, 0.7), loose(0, 1, -0.8)], seed) == result
}

test "a firm belief that ties put out of reach is a shortfall, and a blank isn't" {
  beliefs = [firm(0, 1, 0.6), loose(1, 2, -0.5)]
  result = believed([event(10_000, 20)] + counting(2, 10_000), beliefs)
  expect result.targets[0][2] == -0.3 and result.repairs.is_empty()
  expect result.shortfalls
    == [Shortfall { first: 0, second: 1, target: 0.6, achieved: result.achieved[0][1] }]
  expect result.achieved[0][1] is some(achieved) and 0.36 <= achieved <= 0.38

  never_yes = believed([List.filled(10_000, 0)] + counting(2, 10_000), beliefs)
  expect never_yes.targets == result.targets
  expect never_yes.shortfalls == [Shortfall { first: 0, second: 1, target: 0.6, achieved: none }]
}

// Two untied columns of three rows can only have a correlation of 1, 0.5, -0.5 or -1.
test "a miss of more than 0.01 either way is a shortfall" {
  for (target, count) in [(0.489, 1), (0.491, 0), (0.509, 0), (0.511, 1)] {
    result = believed(counting(2, 3), [loose(1, 0, target)])
    expect result.achieved[0][1] == 0.5 and result.shortfalls.size == count
  }
}

test "a refusal of beliefs leaves the generator as it was" {
  var rng = random.new(1)
  first = loose(0, 1, 0.5)
  second = each(
    loose(0, 3, 0.5),
    loose(-1, 2, 0.5),
    loose(2, 2, 1.0),
    loose(1, 0, 0.5),
    loose(0, 2, 1.01),
    loose(0, 2, F64.nan()),
  )

  columns = counting(3, 10)
  rankings = columns.map(column => Ranking.of(column))
  expect join_beliefs(columns, [first, second], edit rng, :repair) fails :invalid_belief(1, _)
  expect arrange_beliefs(rankings, [first, second], edit rng, :repair) fails :invalid_belief(1, _)
  expect repair_beliefs(3, [first, second]) fails :invalid_belief(1, _)

  opposed = [loose(0, 1, -0.9), loose(0, 2, -0.9), loose(1, 2, -0.9)]
  expect join_beliefs(columns, opposed, edit rng) fails :contradictory([0, 1, 2])
  expect arrange_beliefs(rankings, opposed, edit rng) fails :contradictory([0, 1, 2])
  expect join_beliefs<Int>([[1, 2], [1]], [first], edit rng) fails :uneven(1)
  expect join_beliefs<F64>([[1.0], [F64.nan()]], [first], edit rng) fails :unordered(1, 0)

  var fresh = random.new(1)
  expect rng.float() == fresh.float()
}

test "beliefs give the rows of their table, and every one that's missed is listed" (
  column_count: plain.Width,
  row_count: RowCount,
  entries: List<plain.Tenths>,
  seed: u32,
) {
  var rng = random.new(seed)
  columns = plain.tied_columns(column_count, row_count, 128, edit rng)
  named = plain.with_blanks(plain.targets_from(column_count, entries), edit rng)
  beliefs = drawn_from(named, 1 + rng.below(5), edit rng)
  settled = repair_beliefs(column_count, beliefs) catch _ {
    expect believed(columns, beliefs, seed, :repair) fails :contradictory(_)
    return
  }

  result = believed(columns, reordered(beliefs, edit rng), seed, :repair)
  from_table = joined(columns, settled.targets, seed)
  expect (result.targets, result.repairs) == (settled.targets, settled.repairs)
  expect (result.rows, result.achieved) == (from_table.rows, from_table.achieved)

  var missed = List<Shortfall>()
  for first, row in result.achieved {
    for second, achieved in row {
      if second <= first or named[first][second] is none { continue }
      if achieved is none or miss(from_table, first, second) > 0.01 {
        missed.push(Shortfall { first, second, target: result.targets[first][second], achieved })
      }
    }
  }

  expect result.shortfalls == missed

  rng = random.new(seed)
  plan = arrange_beliefs(columns.map(column => Ranking.of(column)), beliefs, edit rng, :repair)
  expect plan.rows.map(at => List.filled_by(column_count, i => columns[i][at[i]])) == result.rows
  expect (plan.targets, plan.repairs, plan.shortfalls) == (settled.targets, settled.repairs, missed)
}

test "a refusal of beliefs about nearly every pair of 70 columns names just the three at fault" {
  set_time_limit(120s)
  at_fault = [10, 20, 30]
  var beliefs = List<Belief>()
  for j in 0..70 {
    for i in 0..min(j, 68) {
      target = if at_fault.has(i) and at_fault.has(j) { -0.6 } else { 0.1 }
      beliefs.push(Belief { first: i, second: j, target, is_firm: (i, j) == (10, 20) })
    }
  }

  expect believed(counting(70, 10), beliefs) fails :contradictory([10, 20, 30])
}

test "strong beliefs about yes-or-no columns are met, with the rows of their table" {
  (columns, seed) = (price_and_events(1000), each(1..=3))
  result = believed(columns, [firm(0, 1, 0.69), loose(0, 2, -0.51), loose(1, 2, -0.16)], seed)
  expect result.repairs.is_empty() and result.shortfalls.is_empty()
  expect result.rows == joined(columns, plain.zeros_except(3, strong_targets), seed).rows
}

test "tied values are placed at random even under strong targets" {
  columns = price_and_events(10_000)
  var rng = random.new(each(1..=3))
  plan = arrange(
    columns.map(column => Ranking.of(column)),
    plain.zeros_except(3, strong_targets),
    edit rng,
  )
  expect largest_miss(plan) <= 0.01
  for tied in [1, 2] {
    for _, rows in plan.rows.group_by(at => columns[tied][at[tied]]) {
      (prices, positions) = (rows.map(at => columns[0][at[0]]), rows.map(at => at[tied]))
      drift = correlations([Ranking.of(prices).ranks, Ranking.of(positions).ranks])[0][1]
      expect drift is some(correlation) and correlation.abs() <= 0.15
    }
  }
}

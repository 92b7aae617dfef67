// Values that tie are placed among their rows at random, whatever their order in the list.
import correlate { Ranking, arrange, join_pair }
import random
import ../src/plain
import ../src/ranks { correlations }
import ./helpers { drawn_column, largest_miss, miss, price_and_events, strong_targets }

test "customers in one tier aren't matched to spending in the order of their list" {
  tiers = List.filled_by(10_000, row => row % 2)
  spending = List.filled_by(10_000, row => row)
  var rng = random.new(each(0..3))
  plan = arrange([Ranking.of(tiers), Ranking.of(spending)], plain.all_pairs(2, 0.6), edit rng)
  expect miss(plan, 0, 1) <= 0.005
  for tier in 0..2 {
    rows = plan.rows.filter(at => tiers[at[0]] == tier)
    drift = correlations([0, 1].map(i => Ranking.of(rows.map(at => at[i])).ranks))[0][1]
    expect drift is some(correlation) and correlation.abs() <= 0.06
  }
}

test "tied values are placed at random even under strong targets" {
  columns = price_and_events(10_000)
  var rng = random.new(each(1..=3))
  plan = arrange(
    columns.map(column => Ranking.of(column)),
    plain.zeros_except(3, strong_targets),
    edit rng,
  )
  expect largest_miss(plan) <= 0.01
  for tied in [1, 2] {
    for _, rows in plan.rows.group_by(at => columns[tied][at[tied]]) {
      (prices, positions) = (rows.map(at => columns[0][at[0]]), rows.map(at => at[tied]))
      drift = correlations([Ranking.of(prices).ranks, Ranking.of(positions).ranks])[0][1]
      expect drift is some(correlation) and correlation.abs() <= 0.15
    }
  }
}

// By chance, the correlation among n rows has a standard deviation of about 1 / sqrt(n).
test "among tied rows, a value's place in its list is unrelated to anything else" (
  column_count: plain.Width,
  entries: List<plain.Tenths>,
  seed: u32,
) {
  var rng = random.new(seed)
  columns = List.filled_by(column_count, _ => drawn_column(1000, edit rng))
  rankings = columns.map(column => Ranking.of(column))
  plan = arrange(rankings, plain.targets_from(column_count, entries), edit rng, :repair)
  for i, column in columns {
    for _, rows in plan.rows.group_by(at => column[at[i]]) {
      if rows.size < 50 { continue }
      var compared: List<List<Int>> = [rows.map(at => at[i]), List.filled_by(rows.size, row => row)]
      for j, other in columns {
        if j != i {
          compared.append([rows.map(at => at[j]), rows.map(at => other[at[j]])])
        }
      }

      for drift in correlations(compared.map(values => Ranking.of(values).ranks))[0][1..] {
        if drift is some(correlation) { expect correlation.abs() < 6.0 / F64(rows.size).sqrt() }
      }
    }
  }
}

test "two pairs of tied values come in each of their four orders" {
  columns = [Ranking.of([1, 1, 2, 2]), Ranking.of([10, 20, 30, 40])]
  var counts = Map<List<Int>, Int>()
  for seed in 0..1000 {
    var rng = random.new(seed)
    plan = arrange(columns, plain.all_pairs(2, 1.0), edit rng)
    expect plan.achieved[0][1]?.round_to(4) == 0.8944
    counts.increment(plan.rows.sorted_by(at => at[1]).map(at => at[0]))
  }

  expect counts.keys().sorted() == [[0, 1, 2, 3], [0, 1, 3, 2], [1, 0, 2, 3], [1, 0, 3, 2]]
  expect counts.all((_, count) => 190 <= count <= 310)
}

test "every order of tied values is equally likely, even beside a column that ties the same way" {
  tied = Ranking.of([1, 2, 1, 1])
  columns = [tied, tied, Ranking.of([10, 20, 30, 40])]
  var counts = Map<List<List<Int>>, Int>()
  for seed in 0..3600 {
    var rng = random.new(seed)
    counts.increment(
      arrange(columns, plain.all_pairs(3, 1.0), edit rng).rows.sorted_by(at => at[2])
    )
  }

  expect counts.size == 6 * 6
  expect counts.all((_, count) => 60 <= count <= 140)
}

test "0.0 and -0.0 are equally likely to come first" {
  values = [0.0, -0.0, 1.0]
  var negative_first = 0
  for seed in 0..1000 {
    var rng = random.new(seed)
    result = join_pair(values, [10, 20, 30], 1.0, edit rng)
    expect result.achieved[0][1]?.round_to(4) == 0.866
    placed = result.rows.sorted_by(row => row.1).map(row => row.0.bits())
    expect placed[2] == values[2].bits()
    expect placed.sorted() == values.map(value => value.bits()).sorted()
    negative_first += Int(placed[0] == values[1].bits())
  }

  expect 430 <= negative_first <= 570
}

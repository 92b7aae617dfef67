// Joins from beliefs, and their shortfalls. src/beliefs.tests tries the tables that beliefs give.
import correlate {
  Belief, JoinedBeliefs, OnContradiction, Ranking, Shortfall, arrange_beliefs, join_beliefs,
  repair_beliefs,
}
import random
import ../src/beliefs { drawn_from, firm, loose, reordered }
import ../src/plain
import ./helpers {
  RowCount, counting, event, joined, largest_miss, miss, price_and_events, strong_targets,
}

fn believed<T: Ordered + Copy>(
  columns: [List<T>],
  beliefs: [Belief],
  seed: Int = 1,
  on_contradiction: OnContradiction = :refuse,
) -> JoinedBeliefs<List<T>> {
  var rng = random.new(seed)
  join_beliefs(columns, beliefs, edit rng, on_contradiction)
}

test "two beliefs are met as they were given, and so is the blank between them" {
  (columns, seed) = (counting(3, 1000), each(0..3))
  result = believed(columns, [loose(0, 1, -0.8), loose(2, 0, 0.7)], seed)
  expect result.targets[0] == [1.0, -0.8, 0.7] and result.targets[1][2].is_near(-0.56, 1e-15)
  expect result.repairs.is_empty() and result.shortfalls.is_empty()

  from_table = joined(columns, result.targets, seed)
  expect from_table.rows == result.rows and from_table.achieved == result.achieved
  expect largest_miss(from_table) <= 0.005
  expect believed(columns, [loose(2, 0, 0.7), loose(0, 1, -0.8)], seed) == result
}

test "strong beliefs about yes-or-no columns are met, with the rows of their table" {
  (columns, seed) = (price_and_events(1000), each(1..=3))
  result = believed(columns, [firm(0, 1, 0.69), loose(0, 2, -0.51), loose(1, 2, -0.16)], seed)
  expect result.repairs.is_empty() and result.shortfalls.is_empty()
  expect result.rows == joined(columns, plain.zeros_except(3, strong_targets), seed).rows
}

test "beliefs give the rows of their table, and every one that's missed is listed" (
  column_count: plain.Width,
  row_count: RowCount,
  entries: List<plain.Tenths>,
  seed: u32,
) {
  var rng = random.new(seed)
  columns = plain.tied_columns(column_count, row_count, 128, edit rng)
  named = plain.with_blanks(plain.targets_from(column_count, entries), edit rng)
  beliefs = drawn_from(named, 1 + rng.below(5), edit rng)
  settled = repair_beliefs(column_count, beliefs) catch _ {
    expect believed(columns, beliefs, seed, :repair) fails :contradictory(_)
    return
  }

  result = believed(columns, reordered(beliefs, edit rng), seed, :repair)
  from_table = joined(columns, settled.targets, seed)
  expect (result.targets, result.repairs) == (settled.targets, settled.repairs)
  expect (result.rows, result.achieved) == (from_table.rows, from_table.achieved)

  var missed = List<Shortfall>()
  for first, row in result.achieved {
    for second, achieved in row {
      if second <= first or named[first][second] is none { continue }
      if achieved is none or miss(from_table, first, second) > 0.01 {
        missed.push(Shortfall { first, second, target: result.targets[first][second], achieved })
      }
    }
  }

  expect result.shortfalls == missed

  rng = random.new(seed)
  plan = arrange_beliefs(columns.map(column => Ranking.of(column)), beliefs, edit rng, :repair)
  expect plan.rows.map(at => List.filled_by(column_count, i => columns[i][at[i]])) == result.rows
  expect (plan.targets, plan.repairs, plan.shortfalls) == (settled.targets, settled.repairs, missed)
}

test "a firm belief that ties put out of reach is a shortfall, and a blank isn't" {
  beliefs = [firm(0, 1, 0.6), loose(1, 2, -0.5)]
  result = believed([event(10_000, 20)] + counting(2, 10_000), beliefs)
  expect result.targets[0][2] == -0.3 and result.repairs.is_empty()
  expect result.shortfalls
    == [Shortfall { first: 0, second: 1, target: 0.6, achieved: result.achieved[0][1] }]
  expect result.achieved[0][1] is some(achieved) and 0.36 <= achieved <= 0.38

  never_yes = believed([List.filled(10_000, 0)] + counting(2, 10_000), beliefs)
  expect never_yes.targets == result.targets
  expect never_yes.shortfalls == [Shortfall { first: 0, second: 1, target: 0.6, achieved: none }]
}

// Two untied columns of three rows can only have a correlation of 1, 0.5, -0.5 or -1.
test "a miss of more than 0.01 either way is a shortfall" {
  for (target, count) in [(0.489, 1), (0.491, 0), (0.509, 0), (0.511, 1)] {
    result = believed(counting(2, 3), [loose(1, 0, target)])
    expect result.achieved[0][1] == 0.5 and result.shortfalls.size == count
  }
}

test "a refusal of beliefs leaves the generator as it was" {
  var rng = random.new(1)
  first = loose(0, 1, 0.5)
  second = each(
    loose(0, 3, 0.5),
    loose(-1, 2, 0.5),
    loose(2, 2, 1.0),
    loose(1, 0, 0.5),
    loose(0, 2, 1.01),
    loose(0, 2, F64.nan()),
  )

  columns = counting(3, 10)
  rankings = columns.map(column => Ranking.of(column))
  expect join_beliefs(columns, [first, second], edit rng, :repair) fails :invalid_belief(1, _)
  expect arrange_beliefs(rankings, [first, second], edit rng, :repair) fails :invalid_belief(1, _)
  expect repair_beliefs(3, [first, second]) fails :invalid_belief(1, _)

  opposed = [loose(0, 1, -0.9), loose(0, 2, -0.9), loose(1, 2, -0.9)]
  expect join_beliefs(columns, opposed, edit rng) fails :contradictory([0, 1, 2])
  expect arrange_beliefs(rankings, opposed, edit rng) fails :contradictory([0, 1, 2])
  expect join_beliefs<Int>([[1, 2], [1]], [first], edit rng) fails :uneven(1)
  expect join_beliefs<F64>([[1.0], [F64.nan()]], [first], edit rng) fails :unordered(1, 0)

  var fresh = random.new(1)
  expect rng.float() == fresh.float()
}

test "a refusal of beliefs about nearly every pair of 70 columns names just the three at fault" {
  set_time_limit(120s)
  at_fault = [10, 20, 30]
  var beliefs = List<Belief>()
  for j in 0..70 {
    for i in 0..min(j, 68) {
      target = if at_fault.has(i) and at_fault.has(j) { -0.6 } else { 0.1 }
      beliefs.push(Belief { first: i, second: j, target, is_firm: (i, j) == (10, 20) })
    }
  }

  expect believed(counting(70, 10), beliefs) fails :contradictory([10, 20, 30])
}

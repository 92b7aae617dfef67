// How close the rows come to their targets. coarse_columns.tests has the targets that ties make
// hard.
import correlate { repair }
import random
import ../src/plain
import ./helpers {
  RowCount, counting, joined, largest_miss, miss, mixed_targets, price_and_events, strong_targets,
}

test "columns move together as requested" {
  expect largest_miss(joined(counting(3, 100), mixed_targets, each(0..20))) < 0.01
  expect largest_miss(joined(counting(3, 1000), mixed_targets, each(0..20))) < 0.001
}

test "targets of 1 and -1 are met exactly" {
  targets: List<List<F64>> = [
    [1.0, 1.0, -1.0, 0.4],
    [1.0, 1.0, -1.0, 0.4],
    [-1.0, -1.0, 1.0, -0.4],
    [0.4, 0.4, -0.4, 1.0],
  ]

  row_count = each(2, 3, 4, 5, 1000)
  rows = joined(counting(4, row_count), targets, each(0..5)).rows
  expect rows.all(row => row[1] == row[0] and row[2] == row_count - 1 - row[0])
}

// Normal scores can't quite reach targets at the edge of what's possible. The worst of 60,000 such
// tables missed by 0.033.
test "any targets, once repaired, are nearly met" (
  column_count: plain.Width,
  entries: List<plain.Tenths>,
  seed: u32,
) {
  targets = plain.targets_from(column_count, entries)
  expect largest_miss(joined(counting(column_count, 1000), targets, seed, :repair)) < 0.04
}

test "a constant column has no correlation, and doesn't disturb the others" {
  columns = counting(2, 1000) + [List.filled(1000, 7)]
  achieved = joined(columns, mixed_targets).achieved
  expect achieved[2].all(correlation => correlation is none)
  expect achieved[0][1] is some(correlation) and correlation.is_near(-0.6, 0.001)
}

test "a constant column's targets don't hold two yes-or-no columns back from theirs" {
  rare = List.filled_by(2000, row => Int(row % 20 == 0))
  targets: List<List<F64>> = [[1.0, 0.5, 0.5], [0.5, 1.0, -0.5], [0.5, -0.5, 1.0]]
  achieved = joined([rare, rare, List.filled(2000, 7)], targets, each(0..3)).achieved
  expect achieved[0][1] is some(correlation) and correlation.is_near(0.5, 0.02)
}

test "a constant column doesn't disturb strong targets for yes-or-no columns" {
  (columns, seed) = (price_and_events(1000) + [List.filled(1000, 7)], each(1..=3))
  result = joined(columns, plain.zeros_except(4, strong_targets), seed)
  for (i, j, _) in strong_targets { expect miss(result, i, j) <= 0.01 }
  expect result.achieved[3].all(correlation => correlation is none)
  expect joined(columns, plain.zeros_except(4, strong_targets + [(0, 3, 0.3)]), seed).rows
    == result.rows
}

test "the targets of constant columns make no difference to the rows" (
  column_count: plain.Width,
  row_count: RowCount,
  entries: List<plain.Tenths>,
  seed: u32,
) {
  var rng = random.new(seed)
  columns = plain.tied_columns(column_count, row_count, 8, edit rng)
  is_constant = columns.map(column => column.all(value => value == column[0]))
  targets = repair(plain.targets_from(column_count, entries)).targets
  blanked = plain.table_of(column_count, (i, j) => {
    if is_constant[i] or is_constant[j] { 0.0 } else { targets[i][j] }
  })

  expect joined(columns, targets, seed).rows == joined(columns, blanked, seed).rows
}

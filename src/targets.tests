import random
import ./plain

fn three(ab: F64, ac: F64, bc: F64) -> Matrix { [[1.0, ab, ac], [ab, 1.0, bc], [ac, bc, 1.0]] }

fn usable(requested: [List<F64>]) -> Matrix { settle(requested, :refuse).targets }

test "a malformed table is refused, and the refusal says where" {
  expect usable([[1.0, 0.5], [0.5]]) fails :wrong_shape
  expect usable([[1.0, 0.5], [0.5, each(0.0, 0.999, F64.nan())]]) fails :diagonal_not_one(1)
  expect usable([[1.0, 0.5], [each(0.0, 0.5001, F64.nan()), 1.0]]) fails :not_symmetric(0, 1)
}

test "a target has to be a number from -1 to 1" {
  target = each(1.0001, -1.0001, 60.0, F64.nan(), F64.infinity())
  expect usable(three(0.0, 0.0, target)) fails :out_of_range(1, 2)
}

test "rounding in a computed table is accepted" {
  computed: Matrix = [[0.9999999999999998, 0.3], [0.30000000000000004, 1.0000000000000002]]
  expect usable(computed) == plain.all_pairs(2, 0.3)
}

test "targets at the very edge of what's possible are accepted" {
  size = each(2, 3, 4, 50)
  edge = -1.0 / F64(size - 1)
  for target in [1.0, edge] {
    expect usable(plain.all_pairs(size, target)) == plain.all_pairs(size, target)
  }
}

test "targets just past the edge are refused" {
  expect usable(plain.all_pairs(3, -0.500001)) fails :contradictory([0, 1, 2])
  expect usable(three(1.0, 0.5, 0.501)) fails :contradictory([0, 1, 2])
}

// With so few rows, most of these tables are at the very edge of what's possible.
test "the correlations that real columns have are never called a contradiction" (
  size: plain.Width,
  seed: u32,
) {
  var rng = random.new(seed)
  row_count = 2 + rng.below(8)
  columns = List.filled_by(size, _ => List.filled_by(row_count, _ => rng.below(4)))
  measured = plain.table_of(size, (i, j) => {
    (plain.spearman(columns[i], columns[j]) else 0.0).clamp(-1.0, 1.0)
  })

  expect usable(measured) == measured
}

test "a refusal names only the columns that are at fault" {
  targets = plain.table_of(5, (i, j) => if i != 0 and i != 2 and j != 2 { -0.8 } else { 0.1 })
  expect usable(targets) fails :contradictory([1, 3, 4])
}

test "every column that's named is needed" (size: plain.Width, entries: List<plain.Tenths>) {
  targets = plain.targets_from(size, entries)
  if is_consistent(targets) { return }
  columns = conflicting_columns(targets)
  expect not is_consistent(among(targets, columns))
  for spared in columns {
    expect is_consistent(among(targets, columns.filter(column => column != spared)))
  }
}

// The last three columns are within rounding of the tolerance. They pass the check beside column 0
// and fail it alone, so a single pass kept column 1 and never asked about it again.
test "a column that can be spared isn't named, even at the very edge of the tolerance" {
  targets: Matrix = [
    [1.0, 0.1, 0.1, 0.0, -0.1],
    [0.1, 1.0, 0.1, 0.0, 0.1],
    [0.1, 0.1, 1.0, -0.5000000050000001, -0.5000000049999997],
    [0.0, 0.0, -0.5000000050000001, 1.0, -0.5000000050000001],
    [-0.1, 0.1, -0.5000000049999997, -0.5000000050000001, 1.0],
  ]

  expect usable(targets) fails :contradictory([2, 3, 4])
}

test "a malformed table isn't repaired" {
  expect settle(three(0.0, 1.5, 0.0), :repair) fails :out_of_range(0, 2)
  expect settle([[1.0, 0.5], [0.0, 1.0]], :repair) fails :not_symmetric(0, 1)
}

test "repairs match the examples in Higham's paper" {
  small = settle(three(1.0, 0.0, 1.0), :repair)
  expect small.repairs.map(r => (r.first, r.second, r.requested, r.repaired.round_to(4)))
    == [(0, 1, 1.0, 0.7607), (0, 2, 0.0, 0.1573), (1, 2, 1.0, 0.7607)]

  chain = settle(plain.table_of(4, (i, j) => if j == i + 1 { -1.0 } else { 0.0 }), :repair)
  expect chain.repairs.map(r => r.repaired.round_to(4))
    == [-0.8084, 0.1916, 0.1068, -0.6562, 0.1916, -0.8084]
}

test "a repair leaves alone the targets that have no part in the contradiction" {
  targets = plain.table_of(5, (i, j) => {
    if (i, j) == (0, 2) { 0.3 } else if i == 0 or i == 2 or j == 2 { 0.0 } else { -0.8 }
  })

  expect settle(targets, :repair).repairs.map(r => (r.first, r.second, r.repaired.round_to(9)))
    == [(1, 3, -0.5), (1, 4, -0.5), (3, 4, -0.5)]
}

test "a slight contradiction gets a slight repair, and no other target is touched" {
  targets = plain.table_of(6, (i, j) => {
    if i % 2 != j % 2 { 0.0 } else if i % 2 == 0 { 0.3 } else { -0.5000001 }
  })

  expect settle(targets, :repair).repairs.map(r => (r.first, r.second, r.repaired.round_to(9)))
    == [(1, 3, -0.5), (1, 5, -0.5), (3, 5, -0.5)]
}

test "tiny changes are made and listed when together they're needed" {
  repaired = settle(plain.all_pairs(41, -0.025 - 8e-10), :repair)
  expect repaired.repairs.size == 41 * 40 / 2 and is_consistent(repaired.targets)
}

test "the listed repairs turn the request into targets that agree" (
  size: plain.Width,
  entries: List<plain.Tenths>,
) {
  var table = plain.targets_from(size, entries)
  settled = settle(table, :repair)
  expect settled.repairs.is_empty() == is_consistent(table)
  for repair in settled.repairs {
    expect table[repair.first][repair.second] == repair.requested
    expect repair.repaired != repair.requested
    table[repair.first][repair.second] = repair.repaired
    table[repair.second][repair.first] = repair.repaired
  }

  expect usable(table) == settled.targets
}

// The consistent tables are a convex set, so the one that's nearest is the one from which no step
// toward another brings it closer.
test "no consistent table is nearer than the repair" (
  size: plain.Width,
  entries: List<plain.Tenths>,
  rival_entries: List<plain.Tenths>,
) {
  requested = plain.targets_from(size, entries)
  repaired = settle(requested, :repair).targets
  rival = settle(plain.targets_from(size, rival_entries), :repair).targets
  stepped = plain.table_of(size, (i, j) => 0.999 * repaired[i][j] + 0.001 * rival[i][j])
  expect plain.distance(requested, repaired) <= plain.distance(requested, stepped) + 1e-10
}

// Higham's theorem 2.4: a correlation matrix is the nearest exactly when the change that led to it,
// given the right diagonal, has no negative eigenvalue and gives zero when multiplied by it.
test "a repair meets the exact conditions for being the nearest" (
  size: plain.Width,
  entries: List<plain.Tenths>,
  seed: u32,
) {
  for requested in [plain.targets_from(size, entries), plain.awkward_targets(size, seed)] {
    repaired = settle(requested, :repair).targets
    var change =
      List.filled_by(size, i => { List.filled_by(size, j => repaired[i][j] - requested[i][j]) })

    for i, edit row in change { row[i] = -plain.dot(row, repaired[i]) }
    plain.expect_no_contradiction(repaired)
    expect plain.lowest_eigenvalue(change) > -1e-7
    expect change.all(row => repaired.all(column => plain.dot(row, column).abs() < 1e-7))
  }
}

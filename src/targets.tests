import ./plain

fn three(ab: F64, ac: F64, bc: F64) -> Matrix { [[1.0, ab, ac], [ab, 1.0, bc], [ac, bc, 1.0]] }

test "a malformed table is refused, and the refusal says where" {
  expect settle([[1.0, 0.5], [0.5]]) fails :wrong_shape
  expect settle([[1.0, 0.5], [0.5, each(0.0, 0.999, F64.nan())]]) fails :diagonal_not_one(1)
  expect settle([[1.0, 0.5], [each(0.0, 0.5001, F64.nan()), 1.0]]) fails :not_symmetric(0, 1)
}

test "a target has to be a number from -1 to 1" {
  target = each(1.0001, -1.0001, 60.0, F64.nan(), F64.infinity())
  expect settle(three(0.0, 0.0, target)) fails :out_of_range(1, 2)
}

test "rounding in a computed table is accepted" {
  computed: Matrix = [[0.9999999999999998, 0.3], [0.30000000000000004, 1.0000000000000002]]
  expect settle(computed) == plain.all_pairs(2, 0.3)
}

test "targets at the very edge of what's possible are accepted" {
  size = each(2, 3, 4, 50)
  edge = -1.0 / F64(size - 1)
  for target in [1.0, edge] {
    expect settle(plain.all_pairs(size, target)) == plain.all_pairs(size, target)
  }
}

test "targets just past the edge are refused" {
  expect settle(plain.all_pairs(3, -0.500001)) fails :contradictory([0, 1, 2])
  expect settle(three(1.0, 0.5, 0.501)) fails :contradictory([0, 1, 2])
}

test "three targets contradict exactly when their determinant is negative" {
  for a in -10..=10 {
    for b in -10..=10 {
      for c in -10..=10 {
        determinant = 1000 + 2 * a * b * c - 10 * (a * a + b * b + c * c)
        expect is_consistent(plain.targets_from(3, [a, b, c])) == (determinant >= 0)
      }
    }
  }
}

test "a refusal names only the columns that are at fault" {
  targets = plain.table_of(5, (i, j) => if i != 0 and i != 2 and j != 2 { -0.8 } else { 0.1 })
  expect settle(targets) fails :contradictory([1, 3, 4])
}

test "every column that's named is needed" (size: plain.Width, entries: List<plain.Tenths>) {
  targets = plain.targets_from(size, entries)
  if is_consistent(targets) { return }
  columns = conflicting_columns(targets)
  expect not is_consistent(among(targets, columns))
  for spared in columns {
    expect is_consistent(among(targets, columns.filter(column => column != spared)))
  }
}

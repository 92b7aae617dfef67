import ./plain

// Strengthens targets that are at the edge by one factor, for as long as they pass the check, to
// the last digit. Ones that are well inside it only gain a thousandth.
pub fn barely_accepted(edge: Matrix) -> Matrix {
  var passing = 1.0, failing = 1.001
  for _ in 0..60 {
    middle = (passing + failing) / 2.0
    if is_consistent(strengthened(edge, middle)) { passing = middle } else { failing = middle }
  }

  strengthened(edge, passing)
}

fn strengthened(targets: Matrix, factor: F64) -> Matrix {
  plain.table_of(targets.size, (i, j) => (factor * targets[i][j]).clamp(-1.0, 1.0))
}

test "three targets contradict exactly when their determinant is negative" {
  for a in -10..=10 {
    for b in -10..=10 {
      for c in -10..=10 {
        determinant = 1000 + 2 * a * b * c - 10 * (a * a + b * b + c * c)
        expect is_consistent(plain.targets_from(3, [a, b, c])) == (determinant >= 0)
      }
    }
  }
}

// With each pair's target at t, the lowest eigenvalue is 1 + (size - 1) * t.
test "the line is drawn at an eigenvalue of -1e-8, whatever the size" {
  size = each(3, 4, 10, 50)
  expect is_consistent(plain.all_pairs(size, (-1.0 - 0.99e-8) / F64(size - 1)))
  expect not is_consistent(plain.all_pairs(size, (-1.0 - 1.01e-8) / F64(size - 1)))
}

test "targets contradict exactly when a plain search finds a negative eigenvalue" (
  size: plain.Width,
  entries: List<plain.Tenths>,
  seed: u32,
) {
  for targets in [plain.targets_from(size, entries), plain.awkward_targets(size, seed)] {
    // Within rounding of the line, either answer is right.
    margin = plain.lowest_eigenvalue(targets) + 1e-8
    expect is_consistent(targets) == (margin > 0.0) or margin.abs() < 1e-13
  }
}

test "another tolerance moves the line" {
  tolerance = each(1e-10, 1e-8, 0.5)
  expect is_consistent_within(plain.all_pairs(3, (-1.0 - 0.99 * tolerance) / 2.0), tolerance)
  expect not is_consistent_within(plain.all_pairs(3, (-1.0 - 1.01 * tolerance) / 2.0), tolerance)
}

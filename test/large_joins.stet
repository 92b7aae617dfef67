// Joins large tables as a user's program would, and checks what comes back.
import correlate
import random

fn all_pairs(size: Size, target: F64) -> List<List<F64>> {
  List.filled_by(size, i => List.filled_by(size, j => if i == j { 1.0 } else { target }))
}

// Column 0 has only ten different values, so its correlations move in coarser steps.
fn check_values_and_targets(
  column_count: Size,
  row_count: Size,
  target: F64,
  allowed_miss: F64,
  allowed_tied_miss: F64,
) {
  var rng = random.new(1)
  columns = List.filled_by(column_count, i => {
    variety = if i == 0 { 10 } else { 1 << 40 }
    List.filled_by(row_count, _ => rng.below(variety))
  })

  joined = correlate.join(columns, all_pairs(column_count, target), edit rng, :repair)
  for i, column in columns {
    if joined.rows.map(row => row[i]).sorted() != column.sorted() { panic("column {i} changed") }
    for j, achieved in joined.achieved[i] {
      allowed = if i == 0 or j == 0 { allowed_tied_miss } else { allowed_miss }
      if not (achieved is some(value) and value.is_near(joined.targets[i][j], allowed)) {
        panic("columns {i} and {j} missed their target")
      }
    }
  }
}

// The event can't reach its targets, so the fine columns have to be held.
fn check_fine_columns_come_first(row_count: Size) {
  counting = List.filled_by(row_count, row => row)
  columns = [counting.map(row => Int(row % 20 == 0)), counting, counting]
  targets: List<List<F64>> = [[1.0, 0.5, 0.5], [0.5, 1.0, -0.5], [0.5, -0.5, 1.0]]
  var rng = random.new(1)
  achieved = correlate.join(columns, targets, edit rng).achieved
  if not (achieved[1][2] is some(value) and value.is_near(-0.5, 0.0005)) {
    panic("the event pulled the other two columns off their target")
  }

  if not achieved[0].all(entry => entry is some(reached) and reached >= 0.21) {
    panic("the event fell further short than it had to")
  }
}

fn main() {
  // This many rows take the sums of ranks past what a float holds exactly.
  check_values_and_targets(3, 1_000_000, 0.6, 0.0005, 0.0005)
  check_fine_columns_come_first(1_000_000)
  check_values_and_targets(100, 2000, 0.4, 0.001, 0.002)

  // Every one of these targets needs repair.
  check_values_and_targets(100, 2000, -0.5, 0.02, 0.02)
}

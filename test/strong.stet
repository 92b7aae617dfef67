// Asks for targets that are near the most that ties allow, and that normal scores can meet.
import correlate
import random

fn prices(row_count: Size) -> List<F64> { List.filled_by(row_count, row => F64(row)) }

// A column that says yes in one row out of `rarity`.
fn event(row_count: Size, rarity: Int) -> List<F64> {
  List.filled_by(row_count, row => F64(Int(row % rarity == 0)))
}

// Each row of `above` starts just right of the diagonal.
fn table_of(above: [List<F64>]) -> List<List<F64>> {
  List.filled_by(above.size + 1, i => List.filled_by(above.size + 1, j => {
    if i == j { 1.0 } else { above[min(i, j)][(i - j).abs() - 1] }
  }))
}

fn check(columns: [List<F64>], targets: [List<F64>], seed: Int) {
  var rng = random.new(seed)
  for j, row in correlate.join(columns, targets, edit rng).achieved {
    for i in 0..j {
      achieved = row[i] else panic("a constant column")
      if not achieved.is_near(targets[i][j], 0.01) {
        panic("with seed {seed}, columns {i} and {j} got {achieved} for {targets[i][j]}")
      }
    }
  }
}

fn check_two_events(row_count: Size, seed: Int) {
  columns = [prices(row_count), event(row_count, 5), event(row_count, 10)]
  check(columns, table_of([[0.69, -0.51], [-0.16]]), seed)
}

// These are the targets of normal scores that all have 0.95 with one another.
fn check_rare_events(seed: Int) {
  (price, rare) = (prices(100_000), event(100_000, 100))
  targets = table_of([[0.945, 0.812, 0.171, 0.171], [0.812, 0.171, 0.171], [0.101, 0.101], [0.667]])
  check([price, price, event(100_000, 2), rare, rare], targets, seed)
}

fn main() {
  for seed in 1..=3 {
    check_two_events(1000, seed)
    check_two_events(100_000, seed)
    check_rare_events(seed)
  }
}

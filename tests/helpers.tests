// Columns, targets and ways to join them, for the tests of the package's calls.
import correlate { Joined, OnContradiction }
import random { Rng }

pub type RowCount = Int where 0 <= it <= 30

pub const mixed_targets: List<List<F64>> = [[1.0, -0.6, 0.3], [-0.6, 1.0, 0.0], [0.3, 0.0, 1.0]]

// Columns that hold each number below `row_count` once.
pub fn counting(column_count: Size, row_count: Size) -> List<List<Int>> {
  List.filled(column_count, List.filled_by(row_count, row => row))
}

// A column that says yes in one row out of `rarity`.
pub fn event(row_count: Size, rarity: Int) -> List<Int> {
  List.filled_by(row_count, row => Int(row % rarity == 0))
}

// A price, and events that come one time in five and one in ten.
pub fn price_and_events(row_count: Size) -> List<List<Int>> {
  counting(1, row_count) + [event(row_count, 5), event(row_count, 10)]
}

// These are near the most that the ties of those columns allow.
pub const strong_targets: List<(Int, Int, F64)> = [(0, 1, 0.69), (0, 2, -0.51), (1, 2, -0.16)]

// The first two kinds are a row apart, on either side of being coarse.
pub fn drawn_column(row_count: Size, edit rng: Rng) -> List<Int> {
  match rng.below(8) {
    0 => List.filled_by(row_count, row => max(row, row_count / 10 - 1))
    1 => List.filled_by(row_count, row => min(row, row_count - row_count / 10 - 1))
    2 => List.filled_by(row_count, row => row % 10)
    3 | 4 => event(row_count, [1, 2, 5, 20, 100][rng.below(5)])
    else => List.filled_by(row_count, row => row)
  }
}

pub fn joined<T: Ordered + Copy>(
  columns: [List<T>],
  targets: [List<F64>],
  seed: Int = 1,
  on_contradiction: OnContradiction = :refuse,
) -> Joined<List<T>> {
  var rng = random.new(seed)
  correlate.join(columns, targets, edit rng, on_contradiction)
}

pub fn miss<Row>(result: Joined<Row>, i: Int, j: Int) -> F64 {
  ((result.achieved[i][j] else panic("a constant column")) - result.targets[i][j]).abs()
}

pub fn largest_miss<Row>(result: Joined<Row>) -> F64 {
  var largest = 0.0
  for i in 0..result.achieved.size {
    for j in 0..result.achieved.size { largest = max(largest, miss(result, i, j)) }
  }

  largest
}

pub fn bits_of(targets: [List<F64>]) -> List<List<u64>> {
  targets.map(row => row.map(target => target.bits()))
}

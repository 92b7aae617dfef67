// Helpers for the scripts that cut normal columns down, measure them, and ask for the result.
import correlate { Ranking }
import math
import random { Rng }

// Enough to meet any target that normal scores can.
pub const many_rows = 100_000

pub fn yes_for_highest(scores: [F64], yes_count: Int) -> List<F64> {
  cut = scores.sorted()[scores.size - yes_count]
  scores.map(score => F64(Int(score >= cut)))
}

// Columns that were cut from normal scores can reach whatever correlations they're measured to
// have.
pub fn measured_targets(columns: [List<F64>]) -> List<List<F64>> {
  ranks = columns.map(column => Ranking.of(column).ranks.map(rank => F64(rank)))
  ranks.map(a => ranks.map(b => {
    (math.dot(a, b) / (math.dot(a, a) * math.dot(b, b)).sqrt()).clamp(-1.0, 1.0)
  }))
}

// `allowed_miss` is given the higher of a pair's two columns. The join's draws mustn't be the ones
// that made the columns.
pub fn expect_met(
  name: Str,
  columns: [List<F64>],
  targets: [List<F64>],
  edit rng: Rng,
  allowed_miss: fn(Int) -> F64,
) {
  for j, row in correlate.join(columns, targets, edit rng).achieved {
    for i in 0..j {
      achieved = row[i] else panic("a constant column")
      if not ((achieved - targets[i][j]).abs() <= allowed_miss(j)) {
        panic("{name}: columns {i} and {j} got {achieved} for {targets[i][j]}")
      }
    }
  }
}

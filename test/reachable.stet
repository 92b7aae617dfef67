// Measures the correlations of normal columns, some of them cut down to a yes or a no, and asks for
// those. The method is known to reach such targets, so with this many rows it has to meet them.
import correlate { Ranking }
import math
import random { Rng }

const row_count = 100_000

// Each column follows `driver`, up or down, with a strength of its own.
fn following(driver: [F64], edit rng: Rng) -> List<F64> {
  strength = (0.5 + 0.45 * rng.float()) * F64(2 * rng.below(2) - 1)
  driver.map(
    shared_part => strength * shared_part + (1.0 - strength * strength).sqrt() * rng.normal()
  )
}

fn yes_for_highest(values: [F64], yes_count: Int) -> List<F64> {
  cut = values.sorted()[values.size - yes_count]
  values.map(value => if value >= cut { 1.0 } else { 0.0 })
}

fn measured(columns: [List<F64>]) -> List<List<F64>> {
  ranks = columns.map(column => Ranking.of(column).ranks.map(rank => F64(rank)))
  ranks.map(a => ranks.map(b => math.dot(a, b) / (math.dot(a, a) * math.dot(b, b)).sqrt()))
}

// The first `tied_count` of the four columns say yes in one row out of `rarity`.
fn check(tied_count: Int, rarity: Int, seed: Int) {
  var rng = random.new(seed)
  yes_count = row_count / rarity
  driver = List.filled_by(row_count, _ => rng.normal())
  columns = List.filled_by(4, i => {
    values = following(driver, edit rng)
    if i < tied_count { yes_for_highest(values, yes_count) } else { values }
  })

  joined = correlate.join(columns, measured(columns), edit rng)
  for j, row in joined.achieved {
    for i in 0..j {
      // Between two yes-or-no columns, a single row moves the correlation by about this much.
      one_row = if j < tied_count { 1.0 / F64(yes_count) } else { 0.0 }
      miss = (row[i] else panic("a constant column")) - joined.targets[i][j]
      if miss.abs() > 0.001 + one_row {
        panic("columns {i} and {j} missed by {miss} in check({tied_count}, {rarity}, {seed})")
      }
    }
  }
}

fn main() {
  for tied_count in 1..=3 {
    for rarity in [2, 20, 100, 1000] {
      for seed in 0..4 { check(tied_count, rarity, seed) }
    }
  }
}

// Asks for targets that are near the most that ties allow, and that normal scores can meet.
import correlate { Ranking }
import math
import random { Rng }

fn prices(row_count: Size) -> List<F64> { List.filled_by(row_count, row => F64(row)) }

// A column that says yes in one row out of `rarity`.
fn event(row_count: Size, rarity: Int) -> List<F64> {
  List.filled_by(row_count, row => F64(Int(row % rarity == 0)))
}

// Each row of `above` starts just right of the diagonal.
fn table_of(above: [List<F64>]) -> List<List<F64>> {
  List.filled_by(above.size + 1, i => List.filled_by(above.size + 1, j => {
    if i == j { 1.0 } else { above[min(i, j)][(i - j).abs() - 1] }
  }))
}

fn check(columns: [List<F64>], targets: [List<F64>], seed: Int) {
  var rng = random.new(seed)
  for j, row in correlate.join(columns, targets, edit rng).achieved {
    for i in 0..j {
      achieved = row[i] else panic("a constant column")
      if not achieved.is_near(targets[i][j], 0.01) {
        panic("with seed {seed}, columns {i} and {j} got {achieved} for {targets[i][j]}")
      }
    }
  }
}

fn check_two_events(row_count: Size, seed: Int) {
  columns = [prices(row_count), event(row_count, 5), event(row_count, 10)]
  check(columns, table_of([[0.69, -0.51], [-0.16]]), seed)
}

// These are the targets of normal scores that all have 0.95 with one another.
fn check_rare_events(seed: Int) {
  (price, rare) = (prices(100_000), event(100_000, 100))
  targets = table_of([[0.945, 0.812, 0.171, 0.171], [0.812, 0.171, 0.171], [0.101, 0.101], [0.667]])
  check([price, price, event(100_000, 2), rare, rare], targets, seed)
}

// Leaves normal scores as they are, or cuts them down to a yes or a no, to a few levels, or at a
// floor. No repeated value is rarer than one in a hundred.
fn with_ties(scores: [F64], edit rng: Rng) -> List<F64> {
  sorted = scores.sorted()
  percents = [1, 2, 5, 10, 20, 50, 80, 90, 95, 99, 99]
  cuts = List.filled_by(4, _ => sorted[scores.size / 100 * percents[rng.below(percents.size)]])
  match rng.below(5) {
    0 => scores
    1 => scores.map(score => max(score, cuts[0]))
    2 => scores.map(score => F64(cuts.count(cut => score >= cut)))
    else => scores.map(score => F64(Int(score >= cuts[0])))
  }
}

// Normal scores reach whatever correlations they're measured to have. These mix up to three
// sources, and have little or nothing of their own.
fn check_drawn(seed: Int) {
  var rng = random.new(seed)
  sources = List.filled_by(1 + seed % 3, _ => List.filled_by(100_000, _ => rng.normal()))
  own_share = [0.0, 0.05, 0.2, 0.4][seed % 4]
  columns = List.filled_by(rng.between(3, 8), _ => {
    var scores = List.filled_by(100_000, _ => own_share * rng.normal())
    for source in sources {
      weight = rng.normal()
      for row, edit score in scores { score += weight * source[row] }
    }

    with_ties(scores, edit rng)
  })

  check_measured(columns, seed)
}

// Rare events that all follow two sources leave their scores no freedom to make up for chance.
fn check_many_events(seed: Int) {
  var rng = random.new(seed)
  points = List.filled_by(100_000, _ => (rng.normal(), rng.normal()))
  columns = List.filled_by(20, _ => {
    slope = 0.5 * rng.normal()
    scores = points.map(((x, y)) => x + slope * y)
    cut = scores.sorted()[99_000]
    scores.map(score => F64(Int(score >= cut)))
  })

  check_measured(columns, seed)
}

fn check_measured(columns: [List<F64>], seed: Int) {
  ranks = columns.map(column => Ranking.of(column).ranks.map(rank => F64(rank)))
  measured = ranks.map(a => ranks.map(b => {
    (math.dot(a, b) / (math.dot(a, a) * math.dot(b, b)).sqrt()).clamp(-1.0, 1.0)
  }))

  // The join's draws mustn't be the ones that made the columns.
  check(columns, measured, 1000 + seed)
}

fn main() {
  check_many_events(1)
  for seed in 0..16 { check_drawn(seed) }
  for seed in 1..=3 {
    check_two_events(1000, seed)
    check_two_events(100_000, seed)
    check_rare_events(seed)
  }
}

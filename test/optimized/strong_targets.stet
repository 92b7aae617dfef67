// Asks for targets that are near the most that ties allow, and that normal scores can meet.
import random { Rng }
import ../measuring { expect_met, many_rows, measured_targets, yes_for_highest }

fn expect_promise_kept(name: Str, columns: [List<F64>], targets: [List<F64>], seed: Int) {
  var rng = random.new(seed)
  expect_met(name, columns, targets, edit rng, _ => 0.01)
}

fn prices(row_count: Size) -> List<F64> { List.filled_by(row_count, row => F64(row)) }

// A column that says yes in one row out of `rarity`.
fn event(row_count: Size, rarity: Int) -> List<F64> {
  List.filled_by(row_count, row => F64(Int(row % rarity == 0)))
}

// Leaves normal scores as they are, or cuts them down to a yes or a no, to a few levels, or at a
// floor. No repeated value is rarer than one in a hundred.
fn with_any_ties(scores: [F64], edit rng: Rng) -> List<F64> {
  sorted = scores.sorted()
  percents = [1, 2, 5, 10, 20, 50, 80, 90, 95, 99, 99]
  cuts = List.filled_by(4, _ => sorted[scores.size / 100 * percents[rng.below(percents.size)]])
  match rng.below(5) {
    0 => scores
    1 => scores.map(score => max(score, cuts[0]))
    2 => scores.map(score => F64(cuts.count(cut => score >= cut)))
    else => scores.map(score => F64(Int(score >= cuts[0])))
  }
}

// Each row of `above` starts just right of the diagonal.
fn from_upper_triangle(above: [List<F64>]) -> List<List<F64>> {
  List.filled_by(above.size + 1, i => List.filled_by(above.size + 1, j => {
    if i == j { 1.0 } else { above[min(i, j)][(i - j).abs() - 1] }
  }))
}

// The columns mix up to three sources, and have little or nothing of their own.
fn check_any_ties(seed: Int) {
  var rng = random.new(seed)
  sources = List.filled_by(1 + seed % 3, _ => List.filled_by(many_rows, _ => rng.normal()))
  own_share = [0.0, 0.05, 0.2, 0.4][seed % 4]
  columns = List.filled_by(rng.between(3, 8), _ => {
    var scores = List.filled_by(many_rows, _ => own_share * rng.normal())
    for source in sources {
      weight = rng.normal()
      for row, edit score in scores { score += weight * source[row] }
    }

    with_any_ties(scores, edit rng)
  })

  name = "any ties, with seed {seed}"
  expect_promise_kept(name, columns, measured_targets(columns), 1000 + seed)
}

// Rare events that all follow two sources leave their scores no freedom to make up for chance.
fn check_many_rare_events() {
  var rng = random.new(1)
  points = List.filled_by(many_rows, _ => (rng.normal(), rng.normal()))
  columns = List.filled_by(20, _ => {
    slope = 0.5 * rng.normal()
    yes_for_highest(points.map(((x, y)) => x + slope * y), many_rows / 100)
  })

  name = "many rare events"
  expect_promise_kept(name, columns, measured_targets(columns), 1001)
}

fn check_price_with_two_events(row_count: Size, seed: Int) {
  columns = [prices(row_count), event(row_count, 5), event(row_count, 10)]
  targets = from_upper_triangle([[0.69, -0.51], [-0.16]])
  name = "two events in {row_count} rows, with seed {seed}"
  expect_promise_kept(name, columns, targets, seed)
}

// These are the targets of normal scores that all have 0.95 with one another.
fn check_prices_with_rare_events(seed: Int) {
  (price, rare) = (prices(many_rows), event(many_rows, 100))
  columns = [price, price, event(many_rows, 2), rare, rare]
  targets = from_upper_triangle([
    [0.945, 0.812, 0.171, 0.171],
    [0.812, 0.171, 0.171],
    [0.101, 0.101],
    [0.667],
  ])
  expect_promise_kept("rare events, with seed {seed}", columns, targets, seed)
}

fn main() {
  for seed in 0..16 { check_any_ties(seed) }
  check_many_rare_events()
  for seed in 1..=3 {
    check_price_with_two_events(1000, seed)
    check_price_with_two_events(many_rows, seed)
    check_prices_with_rare_events(seed)
  }
}

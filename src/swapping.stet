// Makes up the last of a miss by swapping a few values within their columns.
//
// Between two rare events, chance alone moves a correlation by 0.01 among 100,000 rows. That's just
// ten rows, but scores that are at the edge of what's possible can't be turned to catch them.
import random
import ./arrangements { Arrangement, moved_ranks }
import ./matrices { Matrix, dot }
import ./misses { safely_met }
import ./ranks { Ranking }

// A round tries one swap for each row of each column, up to this many rows. The search ends after
// this many rounds, or one that leaves over this share of the excess.
const most_tries = 100_000
const max_rounds = 20
const stalled_share = 0.97

// Returns the arrangement after the swaps, which bring its misses nearer to being safely met.
pub fn closer(columns: [Ranking], targets: Matrix, start: Arrangement) -> Arrangement {
  proved require start.is_faithful_to(columns)
  claim result.is_faithful_to(columns)

  var positions = copy start.positions
  for swap in find(moved_ranks(columns, positions), start.misses(targets), safely_met) {
    positions[swap.column].swap(swap.first_row, swap.second_row)
  }

  Arrangement.of(columns, positions)
}

data Swap { column: Int, first_row: Int, second_row: Int }

// `ranks` are each column's centered ranks in the order of the rows, and `misses` are how far their
// correlations are below the targets. Returns swaps that bring those nearer to `allowed_miss`.
fn find(ranks: [List<Int>], take misses: Matrix, allowed_miss: F64) -> List<Swap> {
  // The rows are in random order already, so the choice of tries needs no chance of its own.
  var rng = random.new(0), left = misses, swaps = List<Swap>()
  var values = ranks.map(column => scaled(column))
  for _ in 0..max_rounds {
    before = left.sum(row => excess(row, allowed_miss))
    for column in 0..values.size {
      for _ in 0..min(values[column].size, most_tries) {
        (a, b) = (rng.below(values[column].size), rng.below(values[column].size))
        gap = values[column][b] - values[column][a]
        if gap == 0.0 { continue }

        now = excess(left[column], allowed_miss)
        if now == 0.0 { break }
        after = List.filled_by(values.size, j => {
          if j == column { 0.0 } else { left[column][j] - gap * (values[j][a] - values[j][b]) }
        })

        if not (excess(after, allowed_miss) < now) { continue }
        for j, miss in after { (left[column][j], left[j][column]) = (miss, miss) }
        values[column].swap(a, b)
        swaps.push(Swap { column, first_row: a, second_row: b })
      }
    }

    if left.sum(row => excess(row, allowed_miss)) >= stalled_share * before { break }
  }

  swaps
}

// Two such columns' dot product is their correlation, or 0 if one is constant.
fn scaled(ranks: [Int]) -> List<F64> {
  floats = ranks.map(rank => F64(rank))
  length = dot(floats, floats).sqrt()
  if length == 0.0 { floats } else { floats.map(rank => rank / length) }
}

fn excess(misses: [F64], allowed_miss: F64) -> F64 {
  misses.sum(miss => max(miss.abs() - allowed_miss, 0.0).powi(2))
}

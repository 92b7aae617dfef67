// The first search for an arrangement, which is all that most joins need.
//
// A pair's *aim* is the correlation that its scores are given. A single pass misses by chance, and
// falls well short where many values tie. So each further pass moves the aims by what the last one
// missed, and the one with the least squared error is kept.
import ./arrangements { Arrangement }
import ./matrices { Matrix }
import ./misses { are_within, squared_error }
import ./ranks { Ranking }
import ./reordering { is_reordering }
import ./scores

// The search ends once every correlation is this close, which is half a unit in the third decimal
// place, or after this many passes in all, or this many in a row that came no closer.
const close_enough = 0.0005
const max_passes = 30
const max_idle_passes = 8

// What a pair's step is multiplied by when it overshoots, and when it falls well short. Their
// product is below 1, so a step that does each in turn dies down.
const damping = 0.6
const growth = 1.3

// An arrangement, and the aims that gave it.
pub data Aimed { arrangement: Arrangement, aims: Matrix }

// Columns that a search leaves where a search of just those columns put them.
pub data Held { indexes: List<Int>, positions: List<List<Int>>, aims: Matrix }

pub spec fn Held.fits(self, columns: [Ranking]) -> Bool {
  @positions.size == @indexes.size and every at, i in @indexes {
    0 <= i < columns.size and is_reordering(@positions[at], columns[i].size())
  }
}

pub fn search(
  columns: [Ranking],
  independent: [List<F64>],
  targets: Matrix,
  held: Held? = none,
) -> Aimed {
  proved require if held is some(fixed) { fixed.fits(columns) }
  claim result.arrangement.is_faithful_to(columns)

  size = columns.size
  var aims = first_aims(columns, targets)
  var best = Aimed { arrangement: pass_for(columns, independent, aims, held), aims }
  var misses = best.arrangement.misses(targets), least_error = squared_error(misses)
  var idle_passes = 0, steps = List.filled(size, List.filled(size, 1.0))
  for _ in 1..max_passes {
    if are_within(misses, close_enough) or idle_passes == max_idle_passes { break }

    // No scores can be more than perfectly correlated.
    aims = matrices.unit_symmetric(size, (i, j) => {
      (aims[i][j] + steps[i][j] * misses[i][j]).clamp(-1.0, 1.0)
    })

    arrangement = pass_for(columns, independent, aims, held)
    previous = replace(edit misses, arrangement.misses(targets))
    steps =
      matrices.unit_symmetric(size, (i, j) => next_step(steps[i][j], previous[i][j], misses[i][j]))
    error = squared_error(misses)
    if error < least_error {
      (best, least_error, idle_passes) = (Aimed { arrangement, aims }, error, 0)
    } else {
      idle_passes += 1
    }
  }

  best
}

fn pass_for(
  columns: [Ranking],
  independent: [List<F64>],
  aims: Matrix,
  held: Held?,
) -> Arrangement {
  proved require if held is some(fixed) { fixed.fits(columns) }
  claim result.is_faithful_to(columns)

  fixed = held else return Arrangement.following(columns, independent, scores.weights_for(aims))
  weights = scores.weights_around(aims, fixed.indexes, fixed.aims)
  positions = List.filled_by(columns.size, i => {
    if fixed.indexes.find(i) is some(at) { return fixed.positions[at] }
    columns[i].follow(scores.mix(independent, weights[i]))
  })

  Arrangement.of(columns, positions)
}

// A pair's step is how far its aim moves for each unit of its miss. Each pair needs its own: a rare
// value's correlation barely follows its aim if the other column has no ties, and can outrun it if
// the other is rare too.
fn next_step(step: F64, previous_miss: F64, miss: F64) -> F64 {
  if previous_miss * miss < 0.0 { return step * damping }
  if miss.abs() > previous_miss.abs() / 2.0 { step * growth } else { step }
}

// A constant column has no correlation to achieve. Aiming for its targets would only limit how
// strongly the other columns' scores can be correlated.
fn first_aims(columns: [Ranking], targets: Matrix) -> Matrix {
  is_constant = columns.map(column => column.ranks.all(rank => rank == 0))
  matrices.unit_symmetric(columns.size, (i, j) => {
    if is_constant[i] or is_constant[j] { 0.0 } else { scores.correlation_for(targets[i][j]) }
  })
}

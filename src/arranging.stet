// Chooses which value of each column goes in each row.
import random { Rng }
import ./changes { Repair, lists_changes }
import ./consistency { is_consistent }
import ./matrices { Matrix, dot, is_table }
import ./ranks { Ranking, is_report, varying }
import ./refusal { Refusal }
import ./reordering { column_of, is_reordering }
import ./scores
import ./steering { Course }
import ./swapping
import ./targets as settling { OnContradiction, agree, are_rounded }

// The search ends once every correlation is this close, which is half a unit in the third decimal
// place, or after this many passes in all, or this many in a row that came no closer.
const close_enough = 0.0005
const max_passes = 30
const max_idle_passes = 8

// Fine columns that all come this close to their targets have lost nothing to the coarse ones.
const undisturbed = 0.005

// A target is met if it's missed by no more than this. Steering tries for half of that.
const met = 0.01

// A miss is narrow if it's within this, or within twice what chance does to its pair. A few swaps
// can make that up.
const narrow_miss = 0.03

// Steering ends after this many passes in all, or some in a row that didn't take a tenth off the
// widest miss. It has less patience while that's over this many times a narrow one.
const max_steered_passes = 60
const patience = 10
const short_patience = 4
const far_off = 1.3

// The most rounds that it spends between two passes, on balancing the pairs.
const max_rounds = 300

// What a pair's step is multiplied by when it overshoots, and when it falls well short. Their
// product is below 1, so a step that does each in turn dies down.
const damping = 0.6
const growth = 1.3

pub data Joined<Row> {
  // In random order, so the first few are a fair sample of the whole.
  rows: List<Row>,
  // The rank correlation of each pair of columns in `rows`, where ties share their ranks. It's none
  // if either column has fewer than two different values.
  achieved: List<List<F64?>>,
  // The targets that were aimed for, after any repairs.
  targets: Matrix,
  repairs: List<Repair>,
}

// Each row of the result has a position in each column.
pub fn arrange(
  columns: [Ranking],
  targets: [List<F64>],
  edit rng: Rng,
  on_contradiction: OnContradiction,
  places: Int?,
) -> Joined<List<Int>> fails Refusal {
  claim if succeeds {
    every row in result.rows { row.size == columns.size }
  }

  claim if succeeds {
    every i, column in columns { is_reordering(column_of(result.rows, i), column.size()) }
  }

  claim if succeeds {
    identical(result.achieved, ranks.correlations(arranged_ranks(columns, result.rows)))
  }

  claim if succeeds { is_report(result.achieved, varying(columns)) }
  claim if succeeds { is_table(result.targets) and is_consistent(result.targets) }
  claim if succeeds { lists_changes(result.repairs, targets, result.targets) }
  claim if succeeds { are_rounded(result.repairs, places) }
  claim if succeeds and agree(targets) { result.repairs.is_empty() }
  claim if succeeds and on_contradiction is :refuse { result.repairs.is_empty() }
  claim succeeds
    == can_join(columns.map(column => column.size()), targets, on_contradiction, places)
  claim if fails refusal {
    is_fault_of_join(refusal, columns.map(column => column.size()), targets, places)
  }

  claim if fails { identical(rng, old rng) }

  row_count = if columns.is_empty() { 0 } else { columns[0].size() }
  if columns.find_where(column => column.size() != row_count) is some(at) { fail :uneven(at) }
  if targets.size != columns.size { fail :wrong_shape }
  settled = settling.settle(targets, on_contradiction, places)

  independent = scores.uncorrelated(columns.size, row_count, edit rng)
  rough = fine_columns_first(columns, independent, settled.targets)
  best = refined(columns, independent, settled.targets, rough)
  positions =
    List.filled_by(columns.size, i => columns[i].shuffle_ties(best.positions[i], edit rng))
  rows = List.filled_by(row_count, row => positions.map(column => column[row]))
  prove every i in 0..columns.size { column_of(rows, i) == positions[i] }
  Joined { rows, achieved: best.achieved, targets: settled.targets, repairs: settled.repairs }
}

// Columns of these sizes have to be accepted, if their values can be ranked.
pub spec fn can_join(
  sizes: [Int],
  targets: [List<F64>],
  on_contradiction: OnContradiction,
  places: Int?,
) -> Bool {
  (every size in sizes { size == sizes[0] })
    and targets.size == sizes.size
    and settling.can_settle(targets, on_contradiction)
    and settling.can_round_to(places)
}

// What the refusal says about the columns' sizes, the targets or the places is true.
pub spec fn is_fault_of_join(
  refusal: Refusal,
  sizes: [Int],
  targets: [List<F64>],
  places: Int?,
) -> Bool {
  match refusal {
    :uneven(at) => 0 <= at < sizes.size and sizes[at] != sizes[0]
    :wrong_shape => not matrices.is_square(targets, sizes.size)
    :invalid_places(_) => settling.is_fault_of_places(refusal, places)
    else => settling.is_fault_in(refusal, targets)
  }
}

// Each column's ranks, in the order that these rows of positions put them.
pub spec fn arranged_ranks(columns: [Ranking], rows: [List<Int>]) -> List<List<Int>> {
  require every row in rows { row.size == columns.size }

  range_list(0, columns.size).map(i => columns[i].ranks_at(column_of(rows, i)))
}

// One arrangement, as a list of positions for each column, and the aims that gave it.
type Attempt { positions: List<List<Int>>, achieved: List<List<F64?>>, aims: Matrix }

// Columns that a search leaves where an attempt at just those columns put them.
type Held { indexes: List<Int> = [], positions: List<List<Int>> = [], aims: Matrix = [] }

spec fn Held.fits(self, columns: [Ranking]) -> Bool {
  @positions.size == @indexes.size and every at, i in @indexes {
    0 <= i < columns.size and is_reordering(@positions[at], columns[i].size())
  }
}

spec fn are_reorderings(positions: [List<Int>], columns: [Ranking]) -> Bool {
  positions.size == columns.size
    and every i, column in columns { is_reordering(positions[i], column.size()) }
}

spec fn Attempt.is_faithful_to(self, columns: [Ranking]) -> Bool {
  are_reorderings(@positions, columns)
    and is_report(@achieved, varying(columns))
    and identical(
      @achieved,
      ranks.correlations(range_list(0, columns.size).map(i => columns[i].ranks_at(@positions[i]))),
    )
}

// Ties can put a coarse column's targets out of reach, and straining for those bends the scores of
// every column. So if a pair of fine columns misses, they're arranged alone, and then held while
// the coarse ones are fitted around them. A search that moves them all is tried first, since it's
// better at meeting targets that are only just within reach.
fn fine_columns_first(columns: [Ranking], independent: [List<F64>], targets: Matrix) -> Attempt {
  claim result.is_faithful_to(columns)

  together = closest_attempt(columns, independent, targets, Held {})
  fine = fine_among(columns)
  fine_misses = matrices.block(together.misses(targets), fine)
  if fine.size == columns.size or are_within(fine_misses, undisturbed) { return together }

  fine_columns = fine.map(i => columns[i])
  fine_targets = matrices.block(targets, fine)
  alone = closest_attempt(fine_columns, independent[..fine.size], fine_targets, Held {})
  held = Held { indexes: fine, positions: alone.positions, aims: alone.aims }
  closest_attempt(columns, independent, targets, held)
}

fn fine_among(columns: [Ranking]) -> List<Int> {
  claim every i in result { 0 <= i < columns.size }

  List.filled_by(columns.size, i => i).filter(i => not columns[i].is_coarse())
}

// Near the most that ties allow, a correlation hardly follows its aim. The first search then pushes
// that aim until no scores can have them all, and every pair pays for it. So if the targets that it
// missed may be within reach, this goes on with scores that always stay possible.
fn refined(
  columns: [Ranking],
  independent: [List<F64>],
  targets: Matrix,
  take rough: Attempt,
) -> Attempt {
  proved require rough.is_faithful_to(columns)
  claim result.is_faithful_to(columns)

  (fine, rough_misses) = (fine_among(columns), rough.misses(targets))
  if fine.size == columns.size
      or are_within(rough_misses, met / 2.0)
      or not are_within(matrices.block(rough_misses, fine), met)
      or not ranks.could_reach(columns, targets, met) {
    return rough
  }

  chances = columns.map(column => column.chance())
  narrow = chances.map(a => chances.map(b => max(narrow_miss, 2.0 * min(a, b))))
  var next = steered(columns, independent, targets, rough.aims, narrow)
  if width(next.misses(targets), narrow) <= 1.0 { next = swapped(columns, targets, next) }

  // The fine columns only give up any ground so that every target can be met.
  misses = next.misses(targets)
  is_fair = are_within(misses, met) or are_within(matrices.block(misses, fine), undisturbed)
  if is_fair and standing(misses) < standing(rough_misses) { next } else { rough }
}

// The widest miss, as a multiple of what's narrow for its pair.
fn width(misses: Matrix, narrow: Matrix) -> F64 {
  largest(
    List.filled_by(misses.size, i => List.filled_by(misses.size, j => misses[i][j] / narrow[i][j]))
  )
}

// Returns the pass whose misses had the least width.
fn steered(
  columns: [Ranking],
  independent: [List<F64>],
  targets: Matrix,
  aims: Matrix,
  narrow: Matrix,
) -> Attempt {
  claim result.is_faithful_to(columns)

  // That many rounds take about as long as a pass.
  rounds = min(max_rounds, 1 + independent[0].size / columns.size)
  var course = Course(scores.weights_for(aims))
  var best = follow(columns, independent, course.weights, course.aims(), Held {})
  var misses = best.misses(targets), least = width(misses, narrow), record = least, idle_passes = 0
  for _ in 1..max_steered_passes {
    invariant best.is_faithful_to(columns)

    if idle_passes >= if least > far_off { short_patience } else { patience } { break }
    course.correct(misses, rounds)
    next = follow(columns, independent, course.weights, course.aims(), Held {})
    misses = next.misses(targets)
    if are_within(misses, met / 2.0) { return next }
    if width(misses, narrow) < least { (best, least) = (next, width(misses, narrow)) }
    (record, idle_passes) = if least < 0.9 * record {
      (least, 0)
    } else {
      (record, idle_passes + 1)
    }
  }

  best
}

fn swapped(columns: [Ranking], targets: Matrix, start: Attempt) -> Attempt {
  proved require start.is_faithful_to(columns)
  claim result.is_faithful_to(columns)

  var positions = copy start.positions
  for swap in swapping.find(moved_ranks(columns, positions), start.misses(targets), met / 2.0) {
    positions[swap.column].swap(swap.first_row, swap.second_row)
  }

  measured(columns, positions, copy start.aims)
}

// Meeting every target counts first, and then the least squares.
fn standing(misses: Matrix) -> (Bool, F64) { (largest(misses) > met, squared_error(misses)) }

// A single pass misses by chance, and falls well short where many values tie. So each further pass
// moves its aim by what the last one missed, and the one with the least squared error is kept.
fn closest_attempt(
  columns: [Ranking],
  independent: [List<F64>],
  targets: Matrix,
  held: Held,
) -> Attempt {
  proved require held.fits(columns)
  claim result.is_faithful_to(columns)

  size = columns.size
  var aims = first_aims(columns, targets)
  var best = attempt(columns, independent, aims, held)
  var misses = best.misses(targets), least_error = squared_error(misses)
  var idle_passes = 0, steps = List.filled(size, List.filled(size, 1.0))
  for _ in 1..max_passes {
    if are_within(misses, close_enough) or idle_passes == max_idle_passes { break }

    // No scores can be more than perfectly correlated.
    aims = matrices.unit_symmetric(size, (i, j) => {
      (aims[i][j] + steps[i][j] * misses[i][j]).clamp(-1.0, 1.0)
    })

    next = attempt(columns, independent, aims, held)
    previous = replace(edit misses, next.misses(targets))
    steps =
      matrices.unit_symmetric(size, (i, j) => next_step(steps[i][j], previous[i][j], misses[i][j]))
    error = squared_error(misses)
    if error < least_error {
      (best, least_error, idle_passes) = (next, error, 0)
    } else {
      idle_passes += 1
    }
  }

  best
}

// A pair's step is how far its aim moves for each unit of its miss. Each pair needs its own: a rare
// value's correlation barely follows its aim if the other column has no ties, and can outrun it if
// the other is rare too.
fn next_step(step: F64, previous_miss: F64, miss: F64) -> F64 {
  if previous_miss * miss < 0.0 { return step * damping }
  if miss.abs() > previous_miss.abs() / 2.0 { step * growth } else { step }
}

// A constant column has no correlation to achieve. Aiming for its targets would only limit how
// strongly the other columns' scores can be correlated.
fn first_aims(columns: [Ranking], targets: Matrix) -> Matrix {
  is_constant = columns.map(column => column.ranks.all(rank => rank == 0))
  matrices.unit_symmetric(columns.size, (i, j) => {
    if is_constant[i] or is_constant[j] { 0.0 } else { scores.correlation_for(targets[i][j]) }
  })
}

// How far each correlation is below its target. Where there's none, no arrangement would do better.
fn Attempt.misses(self, targets: Matrix) -> Matrix {
  List.filled_by(targets.size, i => List.filled_by(targets.size, j => {
    if @achieved[i][j] is some(achieved) { targets[i][j] - achieved } else { 0.0 }
  }))
}

fn largest(misses: Matrix) -> F64 {
  misses.flat_map(row => row.map(miss => miss.abs())).max() else 0.0
}

fn are_within(misses: Matrix, limit: F64) -> Bool { largest(misses) <= limit }

fn squared_error(misses: Matrix) -> F64 { misses.sum(row => dot(row, row)) }

// One pass of the Iman-Conover method, with scores whose correlations are `aims`.
fn attempt(columns: [Ranking], independent: [List<F64>], aims: Matrix, held: Held) -> Attempt {
  proved require held.fits(columns)
  claim result.is_faithful_to(columns)

  follow(columns, independent, scores.weights_around(aims, held.indexes, held.aims), aims, held)
}

// The same pass, from weights that give those scores.
fn follow(
  columns: [Ranking],
  independent: [List<F64>],
  weights: Matrix,
  aims: Matrix,
  held: Held,
) -> Attempt {
  proved require held.fits(columns)
  claim result.is_faithful_to(columns)

  positions = List.filled_by(columns.size, i => {
    if held.indexes.find(i) is some(at) { return held.positions[at] }
    columns[i].follow(scores.mix(independent, weights[i]))
  })

  measured(columns, positions, aims)
}

fn moved_ranks(columns: [Ranking], positions: [List<Int>]) -> List<List<Int>> {
  proved require are_reorderings(positions, columns)
  claim result == range_list(0, columns.size).map(i => columns[i].ranks_at(positions[i]))

  List.filled_by(columns.size, i => positions[i].map(at => columns[i].ranks[at]))
}

fn measured(columns: [Ranking], take positions: List<List<Int>>, take aims: Matrix) -> Attempt {
  proved require are_reorderings(positions, columns)
  claim result.is_faithful_to(columns)

  moved = moved_ranks(columns, positions)
  prove every i, column in columns {
    ranks.is_spread(moved[i]) == ranks.is_spread(column.ranks)
  } by {
    reordering.keeps_values(moved[i], column.ranks, positions[i])
  }

  Attempt { positions, achieved: ranks.correlations(moved), aims }
}

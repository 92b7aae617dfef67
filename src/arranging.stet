// Chooses which value of each column goes in each row.
import random { Rng }
import ./aiming { Aimed }
import ./arrangements { Arrangement, moved_ranks }
import ./changes { Repair, lists_changes }
import ./consistency { is_consistent }
import ./holding { undisturbed }
import ./matrices { Matrix, is_table }
import ./misses { are_within, largest, met, squared_error }
import ./ranks { Ranking, fine_among, is_report, varying }
import ./refusal { Refusal }
import ./reordering { column_of, is_reordering }
import ./scores
import ./steering { Course }
import ./swapping
import ./targets as settling { OnContradiction, agree, are_rounded }

// A miss is narrow if it's within this, or within twice what chance does to its pair. A few swaps
// can make that up.
const narrow_miss = 0.03

// Steering ends after this many passes in all, or some in a row that didn't take a tenth off the
// widest miss. It has less patience while that's over this many times a narrow one.
const max_steered_passes = 60
const patience = 10
const short_patience = 4
const far_off = 1.3

// The most rounds that it spends between two passes, on balancing the pairs.
const max_rounds = 300

pub data Joined<Row> {
  // In random order, so the first few are a fair sample of the whole.
  rows: List<Row>,
  // The rank correlation of each pair of columns in `rows`, where ties share their ranks. It's none
  // if either column has fewer than two different values.
  achieved: List<List<F64?>>,
  // The targets that were aimed for, after any repairs.
  targets: Matrix,
  repairs: List<Repair>,
}

// Each row of the result has a position in each column.
pub fn arrange(
  columns: [Ranking],
  targets: [List<F64>],
  edit rng: Rng,
  on_contradiction: OnContradiction,
  places: Int?,
) -> Joined<List<Int>> fails Refusal {
  claim if succeeds {
    every row in result.rows { row.size == columns.size }
  }

  claim if succeeds {
    every i, column in columns { is_reordering(column_of(result.rows, i), column.size()) }
  }

  claim if succeeds {
    identical(result.achieved, ranks.correlations(arranged_ranks(columns, result.rows)))
  }

  claim if succeeds { is_report(result.achieved, varying(columns)) }
  claim if succeeds { is_table(result.targets) and is_consistent(result.targets) }
  claim if succeeds { lists_changes(result.repairs, targets, result.targets) }
  claim if succeeds { are_rounded(result.repairs, places) }
  claim if succeeds and agree(targets) { result.repairs.is_empty() }
  claim if succeeds and on_contradiction is :refuse { result.repairs.is_empty() }
  claim succeeds
    == can_join(columns.map(column => column.size()), targets, on_contradiction, places)
  claim if fails refusal {
    is_fault_of_join(refusal, columns.map(column => column.size()), targets, places)
  }

  claim if fails { identical(rng, old rng) }

  row_count = if columns.is_empty() { 0 } else { columns[0].size() }
  if columns.find_where(column => column.size() != row_count) is some(at) { fail :uneven(at) }
  if targets.size != columns.size { fail :wrong_shape }
  settled = settling.settle(targets, on_contradiction, places)

  independent = scores.uncorrelated(columns.size, row_count, edit rng)
  together = aiming.search(columns, independent, settled.targets)
  rough = holding.fine_columns_first(columns, independent, settled.targets, together)
  best = refined(columns, independent, settled.targets, rough)
  positions =
    List.filled_by(columns.size, i => columns[i].shuffle_ties(best.positions[i], edit rng))
  rows = List.filled_by(row_count, row => positions.map(column => column[row]))
  prove every i in 0..columns.size { column_of(rows, i) == positions[i] }
  Joined { rows, achieved: best.achieved, targets: settled.targets, repairs: settled.repairs }
}

// Columns of these sizes have to be accepted, if their values can be ranked.
pub spec fn can_join(
  sizes: [Int],
  targets: [List<F64>],
  on_contradiction: OnContradiction,
  places: Int?,
) -> Bool {
  (every size in sizes { size == sizes[0] })
    and targets.size == sizes.size
    and settling.can_settle(targets, on_contradiction)
    and settling.can_round_to(places)
}

// What the refusal says about the columns' sizes, the targets or the places is true.
pub spec fn is_fault_of_join(
  refusal: Refusal,
  sizes: [Int],
  targets: [List<F64>],
  places: Int?,
) -> Bool {
  match refusal {
    :uneven(at) => 0 <= at < sizes.size and sizes[at] != sizes[0]
    :wrong_shape => not matrices.is_square(targets, sizes.size)
    :invalid_places(_) => settling.is_fault_of_places(refusal, places)
    else => settling.is_fault_in(refusal, targets)
  }
}

// Each column's ranks, in the order that these rows of positions put them.
pub spec fn arranged_ranks(columns: [Ranking], rows: [List<Int>]) -> List<List<Int>> {
  require every row in rows { row.size == columns.size }

  range_list(0, columns.size).map(i => columns[i].ranks_at(column_of(rows, i)))
}

// Near the most that ties allow, a correlation hardly follows its aim. The first search then pushes
// that aim until no scores can have them all, and every pair pays for it. So if the targets that it
// missed may be within reach, this goes on with scores that always stay possible.
fn refined(
  columns: [Ranking],
  independent: [List<F64>],
  targets: Matrix,
  take rough: Aimed,
) -> Arrangement {
  proved require rough.arrangement.is_faithful_to(columns)
  claim result.is_faithful_to(columns)

  (fine, rough_misses) = (fine_among(columns), rough.arrangement.misses(targets))
  if fine.size == columns.size
      or are_within(rough_misses, met / 2.0)
      or not are_within(matrices.block(rough_misses, fine), met)
      or not ranks.could_reach(columns, targets, met) {
    return rough.arrangement
  }

  chances = columns.map(column => column.chance())
  narrow = chances.map(a => chances.map(b => max(narrow_miss, 2.0 * min(a, b))))
  var next = steered(columns, independent, targets, rough.aims, narrow)
  if width(next.misses(targets), narrow) <= 1.0 { next = swapped(columns, targets, next) }

  // The fine columns only give up any ground so that every target can be met.
  misses = next.misses(targets)
  is_fair = are_within(misses, met) or are_within(matrices.block(misses, fine), undisturbed)
  if is_fair and standing(misses) < standing(rough_misses) { next } else { rough.arrangement }
}

// The widest miss, as a multiple of what's narrow for its pair.
fn width(misses: Matrix, narrow: Matrix) -> F64 {
  largest(
    List.filled_by(misses.size, i => List.filled_by(misses.size, j => misses[i][j] / narrow[i][j]))
  )
}

// Returns the pass whose misses had the least width.
fn steered(
  columns: [Ranking],
  independent: [List<F64>],
  targets: Matrix,
  aims: Matrix,
  narrow: Matrix,
) -> Arrangement {
  claim result.is_faithful_to(columns)

  // That many rounds take about as long as a pass.
  rounds = min(max_rounds, 1 + independent[0].size / columns.size)
  var course = Course(scores.weights_for(aims))
  var best = Arrangement.following(columns, independent, course.weights)
  var misses = best.misses(targets), least = width(misses, narrow), record = least, idle_passes = 0
  for _ in 1..max_steered_passes {
    invariant best.is_faithful_to(columns)

    if idle_passes >= if least > far_off { short_patience } else { patience } { break }
    course.correct(misses, rounds)
    next = Arrangement.following(columns, independent, course.weights)
    misses = next.misses(targets)
    if are_within(misses, met / 2.0) { return next }
    if width(misses, narrow) < least { (best, least) = (next, width(misses, narrow)) }
    (record, idle_passes) = if least < 0.9 * record {
      (least, 0)
    } else {
      (record, idle_passes + 1)
    }
  }

  best
}

fn swapped(columns: [Ranking], targets: Matrix, start: Arrangement) -> Arrangement {
  proved require start.is_faithful_to(columns)
  claim result.is_faithful_to(columns)

  var positions = copy start.positions
  for swap in swapping.find(moved_ranks(columns, positions), start.misses(targets), met / 2.0) {
    positions[swap.column].swap(swap.first_row, swap.second_row)
  }

  Arrangement.of(columns, positions)
}

// Meeting every target counts first, and then the least squares.
fn standing(misses: Matrix) -> (Bool, F64) { (largest(misses) > met, squared_error(misses)) }

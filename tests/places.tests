// Repairs in a few decimal places. src/rounding.tests tries the searches behind them.
import correlate { Joined, OnContradiction, Ranking, Settled, arrange, join, repair }
import random
import ../src/digits { Places }
import ../src/plain
import ./helpers { RowCount, bits_of, counting }

const opposed_three: List<(Int, Int, F64)> = [(0, 1, -0.9), (0, 2, -0.9), (1, 2, -0.9)]

const opposed_three_repaired: List<(Int, Int, F64)> = [(0, 1, -0.5), (0, 2, -0.5), (1, 2, -0.5)]

type FewColumns = Int where 3 <= it <= 10

// Months that each follow the last, written to four places, but for one pair.
fn months(size: Size, strength: F64, odd_pair: (Int, Int), odd_target: F64) -> List<List<F64>> {
  plain.table_of(size, (i, j) => if (i, j) == odd_pair {
    odd_target
  } else {
    strength.powi(j - i).round_to(4)
  })
}

fn fan(degrees: [F64], places: Int) -> List<List<F64>> {
  plain.table_of(
    degrees.size,
    (i, j) => (degrees[i] - degrees[j]).to_radians().cos().round_to(places),
  )
}

// Just these targets change, to these very numbers, and they're listed.
fn expect_repairs(given: [List<F64>], places: Int, changes: [(Int, Int, F64)]) {
  settled = repair(given, places)
  expect settled.repairs.map(change => (change.first, change.second, change.repaired.bits()))
    == changes.map(((i, j, target)) => (i, j, target.bits()))

  var wanted = copy given
  for (i, j, target) in changes { (wanted[i][j], wanted[j][i]) = (target, target) }
  expect bits_of(settled.targets) == bits_of(wanted)
}

// Joins and arranges with places, and then from the table that came back.
fn expect_same_rows(columns: [List<Int>], given: [List<F64>], places: Int, seed: Int) {
  settled = repair(given, places)
  rankings = columns.map(column => Ranking.of(column))
  var rngs = [random.new(seed); 4]
  expect join(columns, given, edit rngs[0], :repair, places)
    == Joined { ..join(columns, settled.targets, edit rngs[1]), repairs: settled.repairs }
  expect arrange(rankings, given, edit rngs[2], :repair, places)
    == Joined { ..arrange(rankings, settled.targets, edit rngs[3]), repairs: settled.repairs }
}

fn expect_rounded_within(given: [List<F64>], places: Int, limit: F64) {
  (unrounded, rounded) = (repair(given).targets, repair(given, places).targets)
  plain.expect_no_contradiction(rounded)
  expect plain.largest_gap(rounded, unrounded) <= limit
}

// Returns the repair with places, whose targets with no part have to be as given, and unlisted.
fn keeping_bystanders(given: [List<F64>], places: Int) -> Settled {
  (unrounded, settled) = (repair(given).targets, repair(given, places))
  plain.expect_no_contradiction(settled.targets)
  expect settled.repairs.filter(r => unrounded[r.first][r.second] == r.requested) == []
  settled
}

test "places shorten the repaired targets, and no others" {
  given = plain.zeros_except(5, opposed_three + [(3, 4, 0.12345)])
  expect_repairs(given, each(1, 2, 6), opposed_three_repaired)
}

test "repaired targets are rounded to their nearest if those agree" {
  given = plain.zeros_except(3, [(0, 1, 1.0), (1, 2, 1.0)])
  expect_repairs(given, 2, [(0, 1, 0.76), (0, 2, 0.16), (1, 2, 0.76)])
}

test "a target that's rounded back to what was given isn't listed" {
  given = plain.zeros_except(3, [(0, 1, 0.9), (0, 2, 0.7), (1, 2, 0.3)])
  expect_repairs(given, 2, [(0, 1, 0.89)])
  expect repair(given).repairs.size == 3
}

test "a target is rounded the other way if the nearest would contradict" {
  given = plain.zeros_except(3, [(0, 1, 0.9), (0, 2, 0.9), (1, 2, 0.6)])
  expect_repairs(given, 3, [(0, 1, 0.895), (0, 2, 0.895), (1, 2, 0.603)])
}

test "no target is rounded to -0" {
  expect_repairs(plain.zeros_except(4, opposed_three + [(0, 3, 0.01)]), 1, [
    (0, 1, -0.5),
    (0, 2, -0.5),
    (0, 3, 0.0),
    (1, 2, -0.5),
  ])
}

test "strong targets that follow one another are rounded near their repair" {
  expect_rounded_within(months(60, 0.99, (2, 3), 0.22), 2, 0.045)
}

test "strong targets that are barely repaired are rounded near their repair" {
  expect_rounded_within(fan([0.0, 9.0, 13.0, 19.0, 27.0, 28.0], 6), 1, 0.2)
  expect_rounded_within(fan([0.0, 5.0, 6.0, 8.0, 12.0, 15.0, 22.0, 24.0, 28.0, 29.0], 4), 2, 0.03)
}

test "no target is over a unit further from its repair than the furthest is by hand" (
  size: FewColumns,
  places: Places,
  seed: u32,
) {
  set_time_limit(120s)
  var rng = random.new(seed)
  strength = 1.0 - 0.05 * rng.float()
  for given in [
    plain.targets_from(size, List.filled_by(size * size, _ => rng.between(-10, 10))),
    plain.awkward_targets(size, seed),
    months(size, strength, (0, 2), 2.0 * strength * strength - 1.0 - 0.01 * rng.float()),
    fan(List.filled_by(size, _ => 30.0 * rng.float()), rng.between(6, 7)),
  ] {
    unrounded = repair(given).targets
    by_hand = plain.largest_gap(plain.rounded_by_hand(unrounded, places), unrounded)
    expect_rounded_within(given, places, by_hand + 0.1.powi(places))
  }
}

test "a table that agrees isn't rounded" {
  expect_repairs(plain.zeros_except(3, [(0, 1, 0.12345), (1, 2, -0.6789)]), 1, [])
}

test "months that have no part in the contradiction aren't rounded" {
  expect keeping_bystanders(months(12, 0.95, (1, 3), 0.85), 1).targets[10][11] == 0.95
  expect keeping_bystanders(months(12, 0.95, (8, 11), 0.94), 1).targets[0][1] == 0.95
}

// There's room in each of these, as the table that comes back shows.
test "whichever pair of months contradicts the rest, those with no part are kept" {
  set_time_limit(120s)
  (strength, places) = each((0.95, 1), (0.9, 1), (0.99, 2))
  (first, gap) = (each(0..9), each(2, 3))
  odd_target = (strength.powi(gap) + each(-1.2, 1.6) * (1.0 - strength)).round_to(3)
  given = months(12, strength, (first, first + gap), odd_target)
  _ = keeping_bystanders(given, places)
}

test "the rows are those of the rounded table" {
  given = plain.zeros_except(3, [(0, 1, -0.8), (0, 2, 0.7)])
  expect_repairs(given, 5, [(0, 1, -0.76167), (0, 2, 0.66668), (1, 2, -0.02484)])
  expect_same_rows(counting(3, 1000), given, 5, each(0..3))
}

test "any table can be joined with places, and gives the rows of the one that's returned" (
  column_count: plain.Width,
  row_count: RowCount,
  entries: List<plain.Tenths>,
  places: Places,
  seed: u32,
) {
  for given in [
    plain.targets_from(column_count, entries),
    plain.awkward_targets(column_count, seed),
  ] {
    expect_same_rows(counting(column_count, row_count), given, places, seed)
    expect repair(given, places).repairs.all(change => plain.has_places(change.repaired, places))
  }
}

test "any other number of places is refused, and the generator is left as it was" {
  given = each(
    plain.zeros_except(3, [(0, 1, 1.0), (1, 2, 1.0)]),
    plain.zeros_except(3, [(0, 1, 0.12345), (1, 2, -0.6789)]),
  )

  places = each(0, 7, -1, Int.min_value(), Int.max_value())
  on_contradiction = each(OnContradiction.all)
  columns = counting(3, 10)
  rankings = columns.map(column => Ranking.of(column))
  var rng = random.new(1), fresh = random.new(1)
  expect repair(given, places) fails :invalid_places(named) and named == places
  expect join(columns, given, edit rng, on_contradiction, places) fails :invalid_places(_)
  expect arrange(rankings, given, edit rng, on_contradiction, places) fails :invalid_places(_)
  expect rng.float() == fresh.float()
}

test "giving places doesn't ask for a repair" {
  var rng = random.new(1)
  expect join(counting(3, 10), plain.all_pairs(3, -0.9), edit rng, places: 2) fails :contradictory([
    0, 1, 2,
  ])
}

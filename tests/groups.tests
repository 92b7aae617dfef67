// Groups of columns with 0 between them are repaired apart, so one that agrees is never touched.
import correlate { Belief, Settled, repair, repair_beliefs }
import random { Rng }
import ../src/beliefs { firm, loose }
import ../src/consistency { barely_accepted }
import ../src/digits { Places }
import ../src/plain
import ../src/rounding { expect_close }
import ./helpers { bits_of }

// Well inside the edge, on it, or as far past it as is allowed.
fn agreeing_group(edit rng: Rng) -> List<List<F64>> {
  mixed = plain.mixed_targets(9, 2 + rng.below(10), edit rng)
  if rng.below(2) == 0 { mixed } else { barely_accepted(mixed) }
}

// A plain contradiction, an awkward one, or one whose repair is as slight as noise.
fn contradicting_group(edit rng: Rng) -> List<List<F64>> {
  match rng.below(3) {
    0 => plain.all_pairs(3 + rng.below(5), -0.9)
    1 => plain.awkward_targets(7, u32(rng.below(1 << 32)))
    else => plain.all_pairs(14, (-1.0 - 1.1e-8) / 13.0)
  }
}

// Returns a table that has these two in it, in any order, and the columns of the second.
fn shuffled_together(
  first: [List<F64>],
  second: [List<F64>],
  edit rng: Rng,
) -> (List<List<F64>>, List<Int>) {
  var is_second = List.filled(first.size, false) + List.filled(second.size, true)
  rng.shuffle(edit is_second)
  columns = List.filled_by(is_second.size, i => i).filter(i => is_second[i])
  (plain.side_by_side(first, second, column => is_second[column]), columns)
}

fn is_odd(column: Int) -> Bool { column % 2 == 1 }

fn expect_untouched(settled: Settled, columns: [Int], given: [List<F64>]) {
  expect columns.all(i => bits_of([settled.targets[i]]) == bits_of([given[i]]))
  expect not settled.repairs.any(change => columns.has(change.first) or columns.has(change.second))
}

test "a separate group that agrees comes back exactly, with or without places" (
  places: Places,
  seed: u32,
) {
  var rng = random.new(seed)
  (contradicting, agreeing) = (contradicting_group(edit rng), agreeing_group(edit rng))
  (given, columns) = shuffled_together(contradicting, agreeing, edit rng)
  expect_untouched(repair(given), columns, given)
  expect_untouched(repair(given, places), columns, given)
}

test "a slight contradiction among 200 columns doesn't touch three that have no link to it" {
  given = plain.table_of(203, (i, j) => {
    if j < 200 { (F64(j - i) / 10.0).cos().round_to(9) } else if i < 200 { 0.0 } else { 0.3 }
  })

  settled = repair(given)
  expect not settled.repairs.is_empty()
  expect settled.repairs.filter(change => change.second >= 200) == []
  expect bits_of(settled.targets[200..]) == bits_of(given[200..])
}

// The last two columns have the same target with columns 0 and 1 but for its sign, so they're
// unrelated to the sum of the first 14, which is where the contradiction lies.
test "a repair that's as slight as noise keeps the linked targets that have no part in it" {
  link = each(0.1, 0.123, 0.3)
  given = plain.table_of(16, (i, j) => {
    if j < 14 {
      (-1.0 - 1.1e-8) / 13.0
    } else {
      [link, -link].get(i) else if i == 14 { 0.3 } else { 0.0 }
    }
  })

  settled = repair(given)
  expect settled.repairs.size == 14 * 13 / 2
  expect_untouched(settled, [14, 15], given)
}

// The first is past the edge, but within the tolerance.
test "a separate group that agrees is left alone, even at the edge" {
  spectator = plain.all_pairs(3, each(-0.500000004, -0.5, 1.0, 0.123456789))
  given = plain.side_by_side(plain.all_pairs(3, -0.9), spectator, is_odd)
  expect repair(given, each(1, 6)).targets
    == plain.side_by_side(plain.all_pairs(3, -0.5), spectator, is_odd)
}

test "a contradiction that's as slight as noise doesn't disturb the other targets" {
  var rng = random.new(1)
  spectator = plain.mixed_targets(41, 60, edit rng)
  given = plain.side_by_side(plain.all_pairs(41, -0.025 - 8e-10), spectator, is_odd)
  expect repair(given, 3).targets
    == plain.side_by_side(plain.all_pairs(41, -0.025), spectator, is_odd)
}

// Some of these would fail the check if other columns changed the order in which it adds its terms.
test "a group that only just passes the check can be rounded beside another" {
  var rng = random.new(each(0..20))
  edge = barely_accepted(plain.mixed_targets(9, 8, edit rng))
  expect_close(plain.side_by_side(plain.all_pairs(9, -0.9), edge, is_odd), 2, 2.0)
}

test "targets that the repair leaves alone come back as given" (
  size: plain.Width,
  entries: List<plain.Tenths>,
  seed: u32,
  places: Places,
) {
  var rng = random.new(seed)
  given = plain.side_by_side(
    plain.targets_from(size, entries),
    plain.mixed_targets(size, 1 + rng.below(9), edit rng),
    is_odd,
  )
  unrounded = repair(given).targets
  for i, row in repair(given, places).targets {
    for j, target in row {
      expect if unrounded[i][j] == given[i][j] {
        target == given[i][j]
      } else {
        plain.has_places(target, places)
      }
    }
  }
}

test "many separate contradictions each get their closest rounding" {
  given =
    plain.table_of(60, (i, j) => if i / 3 != j / 3 { 0.0 } else if i % 3 == 0 { 0.9 } else { 0.6 })
  expect repair(given, 3).targets == plain.table_of(60, (i, j) => if i / 3 != j / 3 {
    0.0
  } else if i % 3 == 0 {
    0.895
  } else {
    0.603
  })
}

test "a separate group that agrees comes back exactly from beliefs too" (seed: u32) {
  var rng = random.new(seed)
  (contradicting, agreeing) = (plain.awkward_targets(4, seed), agreeing_group(edit rng))
  (given, columns) = shuffled_together(contradicting, agreeing, edit rng)
  var beliefs = List<Belief>()
  for j in 0..given.size {
    for i in 0..j { beliefs.push(loose(i, j, given[i][j])) }
  }

  // Any belief outside the group will do, since a single one can't contradict.
  outside =
    beliefs.find_where(belief => not columns.has(belief.first) and not columns.has(belief.second))
  beliefs[outside else panic("no belief is outside the group")].is_firm = true
  expect_untouched(repair_beliefs(given.size, beliefs), columns, given)
}

test "two pairs of columns with beliefs of 0 between them get exactly 0 for their blanks" {
  settled =
    repair_beliefs(4, [loose(0, 1, 0.6), loose(2, 3, -0.5), loose(1, 2, 0.0), loose(0, 3, 0.0)])
  expect settled.repairs.is_empty()
  expect bits_of(settled.targets) == bits_of(plain.zeros_except(4, [(0, 1, 0.6), (2, 3, -0.5)]))
}

test "a firm 0 inside a group still counts, and a belief outside its ring is left alone" {
  Settled { targets, repairs } =
    repair_beliefs(4, [firm(0, 2, 0.0), loose(0, 1, 0.9), loose(1, 2, 0.9), loose(2, 3, 0.5)])
  expect repairs.map(change => (change.first, change.second)) == [(0, 1), (1, 2)]
  expect repairs.all(change => change.repaired.is_near(0.707, 0.001))
  expect targets[0][2] == 0.0 and targets[2][3] == 0.5
  expect targets[0][3].is_near(0.0, 0.001) and targets[1][3].is_near(0.354, 0.001)
}

test "two groups of beliefs that each contradict are repaired apart, and listed together" {
  opposed = [(0, 4), (2, 4), (1, 3), (1, 5), (3, 5)].map(((i, j)) => loose(i, j, -0.9))
  Settled { targets, repairs } = repair_beliefs(6, [firm(0, 2, -0.9)] + opposed)
  expect repairs.map(change => (change.first, change.second, change.repaired.round_to(3)))
    == [(0, 4, -0.224), (1, 3, -0.5), (1, 5, -0.5), (2, 4, -0.224), (3, 5, -0.5)]
  expect targets[each(0, 2, 4)][each(1, 3, 5)].bits() == 0.0.bits()
}

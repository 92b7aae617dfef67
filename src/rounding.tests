import random
import ./nearest { nearest_consistent }
import ./plain

fn shortened(given: Matrix, places: Places) -> Matrix {
  to_places(given, nearest_consistent(given), places)
}

pub fn expect_close(given: Matrix, places: Places, units: F64) {
  unrounded = nearest_consistent(given)
  rounded = to_places(given, unrounded, places)
  plain.expect_no_contradiction(rounded)
  for i, row in rounded {
    for j, target in row {
      expect target == given[i][j] or plain.has_places(target, places)
      expect target.is_near(unrounded[i][j], units / 10.0.powi(places))
    }
  }
}

test "any repair can be rounded, and stays close" (
  size: plain.Width,
  entries: List<plain.Tenths>,
  seed: u32,
  places: Places,
) {
  (simple, awkward) = (plain.targets_from(size, entries), plain.awkward_targets(size, seed))
  if not is_consistent(simple) { expect_close(simple, places, 3.0) }
  if not is_consistent(awkward) { expect_close(awkward, places, 3.0) }
}

// Their repairs have many eigenvalues of zero, and rounding makes about half of those negative.
test "tables of 40 columns stay close too" {
  (source_count, places) = (each(2, 20), each(1, 2, 6))
  var rng = random.new(1)
  mixed = plain.mixed_targets(40, source_count, edit rng)
  expect_close(plain.table_of(40, (i, j) => mixed[i][j].round_to(2)), places, 5.0)
}

// Columns 0 to 2 are repaired to 0.7607 for 0-1 and 1-2, and 0.1573 for 0-2.
fn chain_with(fourth: [F64]) -> Matrix {
  plain.table_of(4, (i, j) => if j == 3 { fourth[i] } else if j == i + 1 { 1.0 } else { 0.0 })
}

// Column 3 leaves 0-2 no more than 0.1575, so it can't be rounded up as it otherwise would be.
test "the rounding works around targets that are linked to the contradiction but have no part" {
  rounded = shortened(chain_with([0.64901, 0.0, -0.64901]), 2)
  expect rounded[3] == [0.64901, 0.0, -0.64901, 1.0]
  expect rounded[0][2] <= 0.15
}

// Column 3 is a copy of column 1 as it's repaired, so 0-1 has to equal 0-3.
test "targets with no part are changed if they leave no room to round the others" {
  tied = nearest_consistent(chain_with([0.0, 0.0, 0.0]))[0][1]
  given = chain_with([tied, 1.0, tied])
  expect nearest_consistent(given)[3] == given[3]

  // With six places there's room, but only with 0-2 further off than the way by hand allows.
  places = each(1, 2, 3, 6)
  expect shortened(given, places)[3] != given[3]
  expect_close(given, places, 2.0)
}

// A twin's targets differ from the first's only in their fifth place, so the repair keeps the 1
// or -1 between them. With six places, rounding them alike would take them too far from their
// repairs, so there the twins are made to match exactly.
test "columns that move as one keep their target, and are rounded alike" {
  (sign, places) = (each(1.0, -1.0), each(2, 4, 6))
  gap = if places == 6 { 0.0 } else { 1e-5 }
  var rng = random.new(1)
  drawn = List.filled_by(20, _ => List.filled_by(20, _ => 1.8 * rng.float() - 0.9))
  given = plain.table_of(20, (i, j) => {
    sign.powi(i + j) * if i / 2 == j / 2 { 1.0 } else { drawn[i / 2][j / 2] + gap * drawn[i][j] }
  })

  rounded = shortened(given, places)
  for i in 0..20 by 2 { expect rounded[i][i + 1] == sign }
  expect_close(given, places, 3.0)
}

test "twins are parted if rounding them alike would take their other targets too far" {
  var rng = random.new(1)
  drawn = List.filled_by(20, _ => List.filled_by(20, _ => 1.8 * rng.float() - 0.9))
  given = plain.table_of(20, (i, j) => {
    if i / 2 == j / 2 { 1.0 } else { drawn[i / 2][j / 2] + 1e-5 * drawn[i][j] }
  })

  expect_close(given, 6, 3.0)
}

test "the rounding by hand is no further off than a plain search finds" (
  size: plain.Width,
  seed: u32,
  places: Places,
) {
  var rng = random.new(seed)
  unrounded = plain.mixed_targets(size + 2, 1 + rng.below(5), edit rng)
  rounding = Rounding { given: unrounded, unrounded, places }
  found = rounding.table_of(weakening.by_hand(rounding))
  plain.expect_no_contradiction(found)
  expect plain.largest_gap(found, unrounded)
    <= plain.largest_gap(plain.rounded_by_hand(unrounded, places), unrounded)
}

// The least distance of any table that agrees, has each changed target within two units, and is as
// close as the way by hand allows.
fn least_distance(given: Matrix, unrounded: Matrix, places: Places) -> F64 {
  var tables: List<Matrix> = [given]
  for j in 0..given.size {
    for i in 0..j {
      if unrounded[i][j] == given[i][j] { continue }
      below = (unrounded[i][j] * 10.0.powi(places)).floor()
      tables = tables.flat_map(table => [-1.0, 0.0, 1.0, 2.0].map(step => {
        var moved = copy table
        moved[i][j] = (below + step) / 10.0.powi(places)
        moved[j][i] = moved[i][j]
        moved
      }))
    }
  }

  by_hand = plain.largest_gap(plain.rounded_by_hand(unrounded, places), unrounded)
  limit = by_hand + 0.999999 * 0.1.powi(places)
  allowed =
    tables.filter(table => is_consistent(table) and plain.largest_gap(table, unrounded) <= limit)
  allowed.map(table => plain.distance(table, unrounded)).min() else panic("no table agrees")
}

test "no rounding of a small table is closer" (tenths: [plain.Tenths; 6], places: Places) {
  given = plain.targets_from(each(3, 4), tenths)
  if is_consistent(given) { return }
  unrounded = nearest_consistent(given)
  expect plain.distance(to_places(given, unrounded, places), unrounded)
    <= least_distance(given, unrounded, places) + 1e-12
}

test "in a larger table, no one target can be brought a unit closer" {
  places = each(1, 2, 6)
  var rng = random.new(each(0..3))
  drawn = List.filled_by(15, _ => List.filled_by(15, _ => 2.0 * rng.float() - 1.0))
  given = plain.table_of(15, (i, j) => drawn[i][j])
  unrounded = nearest_consistent(given)
  rounded = to_places(given, unrounded, places)
  unit = 0.1.powi(places)
  for j in 0..15 {
    for i in 0..j {
      gap = unrounded[i][j] - rounded[i][j]
      if gap.abs() <= unit / 2.0 { continue }
      closer = rounded[i][j] + unit.copysign(gap)
      expect not is_consistent(plain.table_of(15, (a, b) => if (a, b) == (i, j) {
        closer
      } else {
        rounded[a][b]
      }))
    }
  }
}

// Each is repaired to -1/6. They can't all be -0.2, but they needn't all be -0.1.
test "equal targets are rounded differently if that's closer" {
  rounded = shortened(plain.all_pairs(7, -0.9), 1)
  expect rounded.sum(row => row.count(target => target == -0.2)) / 2 >= 11
}

import random
import ./plain
import ./targets { nearest_consistent }

fn shortened(given: Matrix, places: Places) -> Matrix {
  to_places(given, nearest_consistent(given), places)
}

fn expect_close(given: Matrix, places: Places, units: F64, slack: F64 = 0.0) {
  unrounded = nearest_consistent(given)
  rounded = to_places(given, unrounded, places)
  expect plain.lowest_eigenvalue(rounded) > -1.001e-8
  for i, row in rounded {
    for j, target in row {
      expect target == given[i][j] or plain.has_places(target, places)
      expect target.is_near(unrounded[i][j], units / 10.0.powi(places) + slack)
    }
  }
}

// A target that's changed by under 1e-9 stays as given. So the targets of two columns that stay at
// 1 can differ by up to 4.5e-5, and there may be two such pairs.
const twin_slack = 1e-4

test "any repair can be rounded, and stays close" (
  size: plain.Width,
  entries: List<plain.Tenths>,
  seed: u32,
  places: Places,
) {
  (simple, awkward) = (plain.targets_from(size, entries), plain.awkward_targets(size, seed))
  if not is_consistent(simple) { expect_close(simple, places, 3.0) }
  if not is_consistent(awkward) { expect_close(awkward, places, 3.0, twin_slack) }
}

// Their repairs have many eigenvalues of zero, and rounding makes about half of those negative.
test "tables of 40 columns stay close too" {
  (source_count, places) = (each(2, 20), each(1, 2, 6))
  var rng = random.new(1)
  mixed = plain.mixed_targets(40, source_count, edit rng)
  expect_close(plain.table_of(40, (i, j) => mixed[i][j].round_to(2)), places, 5.0)
}

// Columns 0 to 2 are repaired to 0.7607 for 0-1 and 1-2, and 0.1573 for 0-2.
fn chain_with(fourth: [F64]) -> Matrix {
  plain.table_of(4, (i, j) => if j == 3 { fourth[i] } else if j == i + 1 { 1.0 } else { 0.0 })
}

// Column 3 leaves 0-2 no more than 0.1575, so it can't be rounded up as it otherwise would be.
test "the rounding works around targets that are linked to the contradiction but have no part" {
  rounded = shortened(chain_with([0.64901, 0.0, -0.64901]), 2)
  expect rounded[3] == [0.64901, 0.0, -0.64901, 1.0]
  expect rounded[0][2] <= 0.15
}

// Column 3 is a copy of column 1 as it's repaired, so 0-1 has to equal 0-3.
test "targets with no part are changed if they leave no room to round the others" {
  tied = nearest_consistent(chain_with([0.0, 0.0, 0.0]))[0][1]
  given = chain_with([tied, 1.0, tied])
  expect nearest_consistent(given)[3] == given[3]
  expect_close(given, each(1, 2, 6), 2.0)
}

// A twin's targets differ from the first's only in their fifth place, so the repair keeps the 1
// or -1 between them. Rounding those apart made the search give up on every other target.
test "columns that move as one keep their target, and are rounded alike" {
  (sign, places) = (each(1.0, -1.0), each(2, 4, 6))
  var rng = random.new(1)
  drawn = List.filled_by(20, _ => List.filled_by(20, _ => 1.8 * rng.float() - 0.9))
  given = plain.table_of(20, (i, j) => {
    sign.powi(i + j) * if i / 2 == j / 2 { 1.0 } else { drawn[i / 2][j / 2] + 1e-5 * drawn[i][j] }
  })

  rounded = shortened(given, places)
  for i in 0..20 by 2 { expect rounded[i][i + 1] == sign }
  expect_close(given, places, 3.0, twin_slack)
}

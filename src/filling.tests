import math { pi }
import random
import ./plain
import ./targets as settling

// Target k is between columns k and k + 1, and the last closes the ring.
fn ring(targets: [F64]) -> Partial {
  partial.table_of(targets.size, (i, j) => {
    if j == i + 1 { targets[i] } else if j - i == targets.size - 1 { targets[j] } else { none }
  })
}

fn filled(targets: Partial) -> Matrix {
  expect agree(targets)
  table = fill(targets) else panic("targets that agree weren't filled")
  plain.expect_no_contradiction(table)
  for i, row in targets {
    for j, target in row { expect target is none or target == table[i][j] }
  }

  table
}

test "a ring of four is filled for the greatest determinant" {
  table = filled(ring([0.5, 0.5, 0.5, 0.5]))
  expect table[0][2].is_near((3.0.sqrt() - 1.0) / 2.0, 1e-9)
  expect table[1][3].is_near(table[0][2], 1e-9)
}

// The log of the determinant is concave, and its slope at a blank is twice the inverse's entry.
test "no change to a blank would raise the determinant" (size: plain.Width, seed: u32) {
  var rng = random.new(seed)
  targets = plain.with_blanks(plain.mixed_targets(size, size + 2, edit rng), edit rng)
  inverse = plain.inverse(filled(targets))
  for i, row in targets {
    for j, target in row {
      if target is none {
        expect inverse[i][j].abs() <= 1e-6 * inverse[i][i] * inverse[j][j]
      }
    }
  }
}

fn expect_limit(size: Size, seed: u32) {
  var rng = random.new(seed)
  targets = plain.with_blanks(plain.mixed_targets(size, 1 + rng.below(3), edit rng), edit rng)
  weaker = partial.table_of(size, (i, j) => targets[i][j].map(target => target * (1.0 - 1e-12)))
  expect plain.distance(filled(targets), filled(weaker)) < 0.005
}

test "at the edge, blanks get the limit as the targets weaken" (size: plain.Width, seed: u32) {
  expect_limit(size, seed)
}

// One target is 4e-8 from -1, and a blank moves by 0.06 as the weakening goes from 1e-9 to 1e-10.
test "the limit is reached even if a target is a hair from -1" { expect_limit(7, 3922098848) }

test "a column's targets can be shared with a copy of it, and no blank changes" (seed: u32) {
  var rng = random.new(seed)
  targets = plain.with_blanks(plain.mixed_targets(6, 8, edit rng), edit rng)

  // Column 6 is a copy of column 0, and takes over its targets with the odd columns.
  copied = partial.table_of(7, (i, j) => match (i, j) {
    (0, 6) => 1.0
    (0, _) => if j % 2 == 0 { targets[0][j] } else { none }
    (_, 6) => if i % 2 == 1 { targets[0][i] } else { none }
    else => targets[i][j]
  })

  expected = matrices.block(filled(targets), [0, 1, 2, 3, 4, 5, 0])
  expect plain.distance(filled(copied), expected) < 1e-6
}

// Each target is the cosine of an angle, and the last one leaves the columns no way to lie but
// flat.
test "a ring that's pulled tight has one filling, and can't be pulled further" {
  size = each(4, 5, 12)
  angle = each(0.0, 0.001, 0.2)
  turns = List.filled(size - 1, angle.cos())
  table = filled(ring(turns + [(F64(size - 1) * angle).cos()]))
  expect plain.distance(table, plain.table_of(size, (i, j) => (F64(j - i) * angle).cos())) < 1e-6
  expect not agree(ring(turns + [(F64(size - 1) * angle).cos() - 0.0001]))
}

// An inverse that was asymmetric in its 20th digit kept Newton's method from settling here.
test "a tight ring with targets of 1 in it is filled" {
  table = filled(ring([15.0, 0.0, 45.0, 75.0, 0.0, 15.0].map(angle => angle.to_radians().cos())))
  expect table[0][3].is_near(0.5, 1e-6)
}

type Twelfths = Int where 0 <= it <= 12
type Angles = List<Twelfths> where 3 <= it.size <= 7

// Barrett, Johnson and Tarazaga (1993). Many of these rings are exactly at the edge.
test "a ring agrees unless an odd number of its angles are too wide for the rest" (angles: Angles) {
  var is_possible = true
  for chosen in 0..1 << angles.size {
    signs = List.filled_by(angles.size, at => 2 * ((chosen >> at) & 1) - 1)
    count = signs.count(sign => sign == 1)
    excess = List.filled_by(angles.size, at => signs[at] * angles[at]).sum()
    if count % 2 == 1 and excess > 12 * (count - 1) { is_possible = false }
  }

  targets = ring(angles.map(angle => (F64(angle) * pi / 12.0).cos()))
  expect agree(targets) == is_possible
  expect (fill(targets) is not none) == is_possible
}

test "blanks never make a contradiction of a table that agrees" (size: plain.Width, seed: u32) {
  var rng = random.new(seed)
  table = settling.settle(plain.awkward_targets(size, seed), :repair).targets
  targets = plain.with_blanks(table, edit rng)

  // A table that's within the tolerance but past the edge may go either way.
  if agree(targets) or plain.lowest_eigenvalue(table) > -1e-9 { _ = filled(targets) }
}

test "the line is drawn where it is for a table" {
  with_blank = each(false, true)
  for (lowest, is_accepted) in [(-0.99e-8, true), (-1.01e-8, false)] {
    targets = partial.table_of(4, (i, j) => {
      if j < 3 { (lowest - 1.0) / 2.0 } else if with_blank and i == 0 { none } else { 0.0 }
    })

    expect agree(targets) == is_accepted
  }
}

test "targets multiply exactly along a chain, and columns that none links get 0" {
  table = filled(partial.table_of(31, (i, j) => if j == i + 1 and j < 30 { -0.5 } else { none }))
  for j in 0..30 {
    for i in 0..j { expect table[i][j] == (-0.5).powi(j - i) }
    expect table[j][30].bits() == 0.0.bits()
  }
}

test "copies of a column don't push targets that are just within the tolerance out of it" {
  targets = partial.table_of(12, (i, j) => {
    if j < 3 { -0.5 - 0.45e-8 } else if i == 0 { 1.0 } else { none }
  })

  expect filled(targets)[1][11].is_near(-0.5, 1e-7)
}

test "setting the complete columns aside doesn't change whether there's room" (
  size: plain.Width,
  entries: List<plain.Tenths>,
  seed: u32,
) {
  var rng = random.new(seed)
  edge = plain.mixed_targets(size, 1 + rng.below(3), edit rng)
  for table in [plain.targets_from(size, entries), edge] {
    kept = plain.with_blanks(table, edit rng)
    targets = partial.table_of(size, (i, j) => if i < size / 2 { table[i][j] } else { kept[i][j] })

    // The search is only ever given a block, which has columns.
    is_found = size == 0 or barrier.slack_needed(targets, safe_slack) == safe_slack
    expect barrier.has_room(targets, safe_slack) == is_found
  }
}

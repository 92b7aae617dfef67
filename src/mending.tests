import random { Rng }
import ./matrices { Matrix }
import ./plain

type Entries = List<(Int, Int, F64)>

fn blanks_except(size: Size, entries: Entries) -> Partial {
  var targets = partial.table_of(size, (_, _) => none)
  for (i, j, target) in entries { partial.set(edit targets, i, j, target) }
  targets
}

fn filled_repair(targets: Partial, firm: Partial) -> Matrix {
  repaired = nearest(targets, firm)
  for i, row in repaired {
    for j, target in row {
      expect (target is none) == (targets[i][j] is none)
      expect firm[i][j] is none or firm[i][j] == target
    }
  }

  filling.fill(repaired) else panic("the repaired targets contradict one another")
}

fn mended(size: Size, firm: Entries, loose: Entries) -> Matrix {
  filled_repair(blanks_except(size, firm + loose), blanks_except(size, firm))
}

// Takes about a third of the targets from `agreeing`, to be firm, and the rest from `others`.
fn partly_firm(agreeing: Matrix, others: Matrix, edit rng: Rng) -> (Partial, Partial) {
  named = plain.with_blanks(others, edit rng)
  is_firm = named.map(row => row.map(target => target is not none and rng.below(3) == 0))
  firm = partial.table_of(named.size, (i, j) => if is_firm[i][j] { agreeing[i][j] } else { none })
  (partial.table_of(named.size, (i, j) => firm[i][j] else named[i][j]), firm)
}

test "a repair matches a plain search, and leaves alone whatever that does" (
  size: plain.Width,
  seed: u32,
) {
  var rng = random.new(seed)
  others = plain.targets_from(size, List.filled_by(21, _ => rng.between(-10, 10)))
  (targets, firm) = partly_firm(plain.mixed_targets(size, 12, edit rng), others, edit rng)
  found = filled_repair(targets, firm)
  if plain.repaired(targets, firm) is some(expected) { expect_matches(targets, found, expected) }
}

// This many terms are solved by the shortcut for loose ones.
test "a repair of nearly every pair matches a plain search too" {
  set_time_limit(120s)
  var rng = random.new(each(0..3))
  drawn = List.filled_by(22, _ => List.filled_by(22, _ => 1.2 * rng.float() - 0.6))
  var targets = partial.table_of(22, (i, j) => drawn[i][j]), firm = blanks_except(22, [])
  for i in 0..5 {
    partial.set(edit firm, i, i + 5, drawn[i][i + 5])
    partial.set(edit targets, i, i + 10, none)
  }

  expected = plain.repaired(targets, firm) else panic("the plain search didn't settle")
  expect_matches(targets, filled_repair(targets, firm), expected)
}

fn expect_matches(targets: Partial, found: Matrix, expected: Matrix) {
  for i, row in targets {
    for j, entry in row {
      target = entry else continue
      expect found[i][j].is_near(expected[i][j], 1e-5)
      if expected[i][j].is_near(target, 1e-10) { expect found[i][j] == target }
    }
  }
}

test "awkward targets are repaired around firm ones at the edge" (size: plain.Width, seed: u32) {
  var rng = random.new(seed)
  awkward = plain.awkward_targets(size, seed)
  for agreeing in [plain.mixed_targets(size, 1 + rng.below(3), edit rng), awkward] {
    (targets, firm) = partly_firm(agreeing, awkward, edit rng)
    if filling.safely_agree(firm) { _ = filled_repair(targets, firm) }
  }
}

// Any slack lets columns 2 and 3 lean the same way, along the difference between columns 0 and 1.
test "two columns that pull against a firm 1 are only related through it" {
  table = mended(4, [(0, 1, 1.0)], [(0, 2, 0.6), (1, 2, 0.2), (0, 3, 0.6), (1, 3, 0.2)])
  expect table[0][2].is_near(0.4, 1e-6) and table[1][3].is_near(0.4, 1e-6)
  expect table[2][3].is_near(0.16, 0.002)
}

// The ring lies flat, so 2 is at (0 + 3) / 1.6. Slack lets it bend by as much as its fourth root.
test "a tight firm ring with a 1 in it doesn't bend" {
  ring: Entries = [(0, 1, 1.0), (1, 2, 0.8), (2, 3, 0.8), (0, 3, 0.28)]
  table = mended(6, ring, [4, 5].flat_map(j => [(0, j, 0.0), (3, j, 0.0), (2, j, 0.5)]))
  expected = 0.5 - 0.5 / (1.0 + 2.0 / (1.6 * 1.6))
  expect table[2][4].is_near(expected, 0.001) and table[4][5].is_near(expected * expected, 0.01)
}

test "firm targets that only just count as agreeing can be worked around" {
  target = -0.5 - each(1e-15, 1e-14, 1e-12, 1e-10, 8.99e-10) / 2.0
  firm: Entries = [(0, 1, target), (0, 2, target), (1, 2, target), (0, 3, 1.0), (0, 4, 1.0)]
  expect filling.safely_agree(blanks_except(7, firm))
  loose = [5, 6].flat_map(j => [(1, j, -0.9), (2, j, -0.9), (3, j, 1.0), (4, j, 1.0)])
  table = mended(7, firm, loose)
  expect table[1][5].is_near(-0.5, 0.001) and table[5][6].is_near(1.0, 0.01)
}

test "a long chain of firm 1s doesn't stretch" {
  chain = List.filled_by(30, i => (i, i + 1, 1.0))
  table = mended(32, chain, [(0, 31, 0.6), (30, 31, -0.6)])
  expect table[0][31].abs() < 1e-5 and table[30][31].abs() < 1e-5
}

test "targets that share a ring with a contradiction, and have no part in it, are left alone" {
  contradiction = each<Entries>(
    [(0, 1, -0.9), (0, 2, -0.9), (1, 2, -0.9)],
    [(0, 1, -0.5000001), (0, 2, -0.5), (1, 2, -0.5)],
    [(0, 1, 1.0), (0, 2, 0.5), (1, 2, 0.5005)],
  )

  link = each(0.3, 1.0, -1.0)
  around: Entries = [(0, 3, 0.1), (3, 4, link), (1, 4, 0.1 * link)]
  table = mended(5, [], contradiction + around)
  for (i, j, target) in around { expect table[i][j] == target }
}

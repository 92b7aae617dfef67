import random
import ./plain

// Whether targets lead from one column to another without passing through `avoided`.
fn is_linked(targets: Partial, from: Int, to: Int, avoided: Int) -> Bool {
  var reached = Set.of([from])
  for _ in targets {
    for i in reached.keys() {
      for j, target in targets[i] {
        if target is not none and j != avoided { reached.add(j) }
      }
    }
  }

  reached.has(to)
}

test "two columns share a block unless one other column, or none, keeps them apart" (
  size: plain.Width,
  seed: u32,
) {
  var rng = random.new(seed)
  targets = plain.with_blanks(plain.all_pairs(size, 0.5), edit rng)
  blocks = split(targets)
  for j in 0..size {
    for i in 0..j {
      others = List.filled_by(size, other => other).filter(other => other != i and other != j)
      is_together = (others + [-1]).all(avoided => is_linked(targets, i, j, avoided))
      expect blocks.count(block => block.has(i) and block.has(j)) == Int(is_together)
    }
  }

  for at, block in blocks {
    expect blocks[..at].all(earlier => not block[1..].any(column => earlier.has(column)))
  }
}

test "two columns share a group exactly when targets link them" (size: plain.Width, seed: u32) {
  var rng = random.new(seed)
  targets = plain.with_blanks(plain.all_pairs(size, 0.5), edit rng)
  found = groups(targets)
  expect found.all(group => group.is_sorted())
  for j in 0..size {
    for i in 0..=j {
      expect found.count(group => group.has(i) and group.has(j))
        == Int(is_linked(targets, i, j, -1))
    }
  }
}

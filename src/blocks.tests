import random
import ./plain

test "two columns share a block unless one other column, or none, keeps them apart" (
  size: plain.Width,
  seed: u32,
) {
  var rng = random.new(seed)
  targets = plain.with_blanks(plain.all_pairs(size, 0.5), edit rng)
  blocks = split(targets)
  for j in 0..size {
    for i in 0..j {
      others = List.filled_by(size, other => other).filter(other => other != i and other != j)
      is_together = (others + [-1]).all(avoided => plain.is_linked(targets, i, j, avoided))
      expect blocks.count(block => block.has(i) and block.has(j)) == Int(is_together)
    }
  }

  for at, block in blocks {
    expect blocks[..at].all(earlier => not block[1..].any(column => earlier.has(column)))
  }
}

test "a 0 closes a ring inside a group, but not one between two groups" {
  inside = partial.table_of(3, (i, j) => if j == i + 1 { 0.5 } else { 0.0 })
  expect split(inside) == [[0, 1, 2]]

  between = partial.table_of(4, (i, j) => if i / 2 == j / 2 { 0.5 } else { 0.0 })
  expect split(between) == [[0, 1], [2, 3]]
}

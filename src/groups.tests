import random
import ./plain

test "two columns share a group exactly when targets link them" (size: plain.Width, seed: u32) {
  var rng = random.new(seed)
  targets = plain.with_blanks(plain.all_pairs(size, 0.5), edit rng)
  found = split(targets)
  expect found.all(group => group.is_sorted())
  for j in 0..size {
    for i in 0..=j {
      expect found.count(group => group.has(i) and group.has(j))
        == Int(plain.is_linked(targets, i, j, -1))
    }
  }
}

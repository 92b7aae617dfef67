// A generic function's claims are proved for the types that it's called with. These calls choose
// them, and the package's users can't import this file.
import random { Rng }
import ./correlate { Belief, Joined, JoinedBeliefs, OnContradiction }

pub fn join_ints(
  columns: [List<Int>],
  targets: [List<F64>],
  edit rng: Rng,
  on_contradiction: OnContradiction,
  places: Int?,
) -> Joined<List<Int>> {
  correlate.join(columns, targets, edit rng, on_contradiction, places)
}

pub fn join_floats(
  columns: [List<F64>],
  targets: [List<F64>],
  edit rng: Rng,
  on_contradiction: OnContradiction,
  places: Int?,
) -> Joined<List<F64>> {
  correlate.join(columns, targets, edit rng, on_contradiction, places)
}

pub fn pair_floats_with_ints(
  first: [F64],
  second: [Int],
  target: F64,
  edit rng: Rng,
) -> Joined<(F64, Int)> {
  correlate.join_pair(first, second, target, edit rng)
}

pub fn join_ints_from_beliefs(
  columns: [List<Int>],
  beliefs: [Belief],
  edit rng: Rng,
  on_contradiction: OnContradiction,
) -> JoinedBeliefs<List<Int>> {
  correlate.join_beliefs(columns, beliefs, edit rng, on_contradiction)
}

pub fn join_floats_from_beliefs(
  columns: [List<F64>],
  beliefs: [Belief],
  edit rng: Rng,
  on_contradiction: OnContradiction,
) -> JoinedBeliefs<List<F64>> {
  correlate.join_beliefs(columns, beliefs, edit rng, on_contradiction)
}

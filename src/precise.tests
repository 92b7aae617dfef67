import math
import random

fn whole(value: Int) -> Precise { Precise.of(F64(value)) }

fn gap(a: Precise, b: Precise) -> F64 { math.exact_sum([a.high, a.low, -b.high, -b.low]).abs() }

test "division is undone to 30 digits" (top: i16, bottom: u16) {
  (a, b) = (whole(top), whole(bottom).plus(whole(1)))
  expect gap(a.over(b).times(b), a) <= 1e-30 * a.high.abs()
}

test "a dot product matches exact arithmetic to 30 digits" (seed: u32) {
  var rng = random.new(seed)
  size = rng.below(40)
  xs = List.filled_by(size, _ => whole(rng.between(-6, 6)).over(whole(7)))
  ys = List.filled_by(size, _ => whole(rng.between(-10, 10)).over(whole(11)))
  found = dot(xs, ys)
  expect math.exact_dot(
    xs.flat_map(x => [x.high, x.high, x.low, x.low]) + [found.high, found.low],
    ys.flat_map(y => [y.high, y.low, y.high, y.low]) + [-1.0, -1.0],
  ).abs() <= 1e-30
}

// Its largest eigenvalue is 1e16 times its smallest, so floats would get no digit right.
fn hilbert_matrix() -> List<List<Precise>> {
  List.filled_by(12, i => List.filled_by(12, j => whole(1).over(whole(i + j + 1))))
}

test "a matrix that's too nearly singular for floats is solved and inverted" {
  matrix = hilbert_matrix()
  factor = Factor.of(matrix) else panic("no factor")
  wanted = List.filled_by(12, i => whole(i - 5))
  for i, value in factor.solve(matrix.map(row => dot(row, wanted))) {
    expect gap(value, wanted[i]) < 1e-13
  }

  for i, row in factor.inverse() {
    for j, column in matrix { expect gap(dot(row, column), whole(Int(i == j))) < 1e-13 }
  }

  expect factor.log_determinant().is_near(2.637780651253547e-78.ln(), 1e-12)
}

test "only a matrix whose eigenvalues are all above zero has a factor" {
  hair = Precise.of(1e-25)
  expect Factor.of([[one, one], [one, one.plus(hair)]]) is not none
  corner = each(one, one.minus(hair), Precise.of(F64.nan()))
  expect Factor.of([[one, one], [one, corner]]) is none
}

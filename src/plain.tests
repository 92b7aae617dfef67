// Slow versions for the tests to compare with, which share no code with the package.

// Ranks count from 1, and ties share the mean of theirs.
pub fn average_ranks<T: Ordered>(values: [T]) -> List<F64> {
  values.map(value => {
    F64(values.count(other => other < value)) + F64(values.count(other => other == value) + 1) / 2.0
  })
}

// Spearman's correlation, as textbooks define it.
pub fn spearman<A: Ordered, B: Ordered>(first: [A], second: [B]) -> F64? {
  xs = average_ranks(first)
  ys = average_ranks(second)
  mean = F64(xs.size + 1) / 2.0
  var xx = 0.0, yy = 0.0, xy = 0.0
  for i in 0..xs.size {
    xx += (xs[i] - mean) * (xs[i] - mean)
    yy += (ys[i] - mean) * (ys[i] - mean)
    xy += (xs[i] - mean) * (ys[i] - mean)
  }

  if xx == 0.0 or yy == 0.0 { none } else { xy / xx.sqrt() / yy.sqrt() }
}

pub fn agree(a: F64?, b: F64?) -> Bool {
  if a is some(x) and b is some(y) { (x - y).abs() <= 1e-12 } else { a is none and b is none }
}

test "mixed scores have the correlations that were asked for" (seed: u32) {
  wanted: Matrix = [[1.0, -0.6, 0.3], [-0.6, 1.0, 0.2], [0.3, 0.2, 1.0]]
  var rng = random.new(seed)
  independent = uncorrelated(3, each(4, 50), edit rng)
  mixed = weights_for(wanted).map(weights => mix(independent, weights))
  for i, column in mixed {
    expect column.sum().abs() < 1e-9
    for j, other in mixed { expect (dot(column, other) - wanted[i][j]).abs() < 1e-9 }
  }
}

test "scores that are fitted around held ones have the correlations that were asked for" (
  seed: u32,
) {
  wanted: Matrix = [
    [1.0, -0.6, 0.3, 0.1],
    [-0.6, 1.0, 0.2, -0.4],
    [0.3, 0.2, 1.0, 0.2],
    [0.1, -0.4, 0.2, 1.0],
  ]

  held = each<List<Int>>([], [2], [1, 3], [0, 2, 3])
  held_correlations = matrices.block(wanted, held)
  var rng = random.new(seed)
  independent = uncorrelated(4, 50, edit rng)
  var mixed =
    weights_around(wanted, held, held_correlations).map(weights => mix(independent, weights))
  for at, weights in weights_for(held_correlations) {
    mixed[held[at]] = mix(independent[..held.size], weights)
  }

  for i, column in mixed {
    for j, other in mixed { expect (dot(column, other) - wanted[i][j]).abs() < 1e-9 }
  }
}

// Among a million rows, scores that differed by 1e-8 would put some in a different order.
test "perfectly correlated columns get the same weights, but for rounding" {
  other = F64(each(-9..=9)) / 10.0
  weights = weights_for([[1.0, 1.0, other], [1.0, 1.0, other], [other, other, 1.0]])
  for at in 0..3 { expect weights[0][at].is_near(weights[1][at], 1e-14) }
}

test "scores need a slightly stronger correlation than their ranks do" {
  expect correlation_for(0.5).round_to(4) == 0.5176
  expect correlation_for(0.0) == 0.0 and correlation_for(-1.0).round_to(15) == -1.0
}

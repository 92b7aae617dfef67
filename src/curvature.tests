import random
import ./plain

test "each shortcut takes the step that elimination does" (size: plain.Width, seed: u32) {
  var rng = random.new(seed), terms = List<Term>()
  loose_share = rng.float()
  mixed = plain.mixed_targets(size, 1 + rng.below(9), edit rng)
  for first, row in plain.with_blanks(mixed, edit rng) {
    for second in first..size {
      target = row[second] else continue
      is_loose = second > first and rng.float() < loose_share
      terms.push(Term { first, second, target, is_loose })
    }
  }

  // With fewer sources than columns, the slack is the lowest eigenvalue.
  (slack, give) = (0.1.powi(rng.below(6)), 0.1.powi(rng.below(12)))
  var table = mixed.map(row => row.map(target => Precise.of(target)))
  for i, edit row in table { row[i] = Precise.of(1.0 + slack) }
  inverse = (Factor.of(table) else panic("no factor")).inverse()
  values = terms.map(_ => Precise.of(rng.normal()))
  steps = Method.all.map(method => {
    (Curvature.of(method, terms, give, table, inverse) else panic("no solution")).solve(values)
  })

  scale = steps[0].sum(step => step.high.abs())
  for shortcut in steps[1..] {
    for at, step in shortcut { expect step.minus(steps[0][at]).high.abs() <= 1e-15 * scale }
  }
}

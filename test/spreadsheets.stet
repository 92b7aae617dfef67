// Settles beliefs about nearly every pair of 70 columns as a user's program would, against the
// clock.
import correlate { Belief, Settled }

const size = 70

// Each call should take a few seconds. This leaves room for a slow and busy machine.
const time_limit = 30s

fn every_pair(target: fn(Int, Int) -> F64) -> List<Belief> {
  List
    .filled_by(size, j => List.filled_by(j, i => Belief {
      first: i,
      second: j,
      target: target(i, j),
    }))
    .flat_map(beliefs => beliefs)
}

fn expect_quick(start: MonotonicTime) {
  taken = Clock.monotonic() - start
  if taken > time_limit { panic("a call took {taken}") }
}

fn repaired(beliefs: [Belief]) -> Settled {
  start = Clock.monotonic()
  settled = correlate.repair_beliefs(size, beliefs)
  expect_quick(start)
  settled
}

fn expect_near(settled: Settled, i: Int, j: Int, wanted: F64) {
  found = settled.targets[i][j]
  if not found.is_near(wanted, 0.001) { panic("columns {i} and {j} got {found} for {wanted}") }
}

fn check_one_blank() {
  settled = repaired(every_pair((_, _) => 0.3).filter(belief => belief.first != 68))
  expect_near(settled, 68, 69, 0.290)
  if not settled.repairs.is_empty() { panic("a blank caused a repair") }
}

fn check_one_firm() {
  var beliefs = every_pair((i, j) => if j > 2 { 0.3 } else if i == 0 { 0.9 } else { -0.9 })
  beliefs[0].is_firm = true
  settled = repaired(beliefs)
  if settled.targets[0][1] != 0.9 { panic("the firm belief was changed") }
  for (i, j, wanted) in [(0, 2, 0.248), (1, 2, -0.138), (0, 3, 0.311), (3, 4, 0.3)] {
    expect_near(settled, i, j, wanted)
  }
}

fn main() {
  check_one_blank()
  check_one_firm()
}

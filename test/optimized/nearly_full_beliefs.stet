// Settles beliefs about nearly every pair of 70 columns as a user's program would, against the
// clock.
import correlate { Belief, Ranking, Settled }
import random { Rng }

const size = 70

// Each call should take a few seconds. This leaves room for a slow and busy machine.
const time_limit = 30s

fn every_pair(target: fn(Int, Int) -> F64) -> List<Belief> {
  List
    .filled_by(size, j => List.filled_by(j, i => Belief {
      first: i,
      second: j,
      target: target(i, j),
    }))
    .flat_map(beliefs => beliefs)
}

fn expect_quick(start: MonotonicTime) {
  taken = Clock.monotonic() - start
  if taken > time_limit { panic("a call took {taken}") }
}

fn repaired(beliefs: [Belief]) -> Settled {
  start = Clock.monotonic()
  settled = correlate.repair_beliefs(size, beliefs)
  expect_quick(start)
  settled
}

fn expect_near(settled: Settled, i: Int, j: Int, wanted: F64) {
  found = settled.targets[i][j]
  if not found.is_near(wanted, 0.001) { panic("columns {i} and {j} got {found} for {wanted}") }
}

fn check_one_blank_is_filled() {
  settled = repaired(every_pair((_, _) => 0.3).filter(belief => belief.first != 68))
  expect_near(settled, 68, 69, 0.290)
  if not settled.repairs.is_empty() { panic("a blank caused a repair") }
}

fn check_one_firm_belief_is_kept() {
  var beliefs = every_pair((i, j) => if j > 2 { 0.3 } else if i == 0 { 0.9 } else { -0.9 })
  beliefs[0].is_firm = true
  settled = repaired(beliefs)
  if settled.targets[0][1] != 0.9 { panic("the firm belief was changed") }
  for (i, j, wanted) in [(0, 2, 0.248), (1, 2, -0.138), (0, 3, 0.311), (3, 4, 0.3)] {
    expect_near(settled, i, j, wanted)
  }
}

// Plain contradictions, slight ones, ones that take many columns, and tables at the edge.
fn drawn_beliefs(kind: Int, edit rng: Rng) -> List<Belief> {
  angles = List.filled_by(size, _ => 6.0 * rng.float())
  drawn = List.filled_by(size, _ => List.filled_by(size, _ => 2.0 * rng.float() - 1.0))
  every_pair((i, j) => match kind {
    0 => drawn[i][j]
    1 => (angles[i] - angles[j]).cos()
    2 => (angles[i] - angles[j]).cos().round_to(6)
    3 => -1.0 / 58.0
    4 => if (i, j) == (30, 31) { 0.2 } else { 0.95.powi(j - i) }
    else => if j < 50 { -0.1 } else if i >= 50 { 1.0 } else { 0.05 * (-1.0).powi(i) }
  })
}

// Ten pairs in a chain are blank, and the ten between them are firm, at 1 or as they were drawn.
fn check_repair_and_refusal_are_quick(kind: Int, are_twins: Bool) {
  var rng = random.new(kind)
  beliefs = drawn_beliefs(kind, edit rng).filter_map(belief => {
    if belief.second != belief.first + 1 or belief.first >= 20 { return belief }
    if belief.first % 2 == 1 { return none }
    Belief { ..belief, target: if are_twins { 1.0 } else { belief.target }, is_firm: true }
  })

  settled = repaired(beliefs)
  if not correlate.repair(settled.targets).repairs.is_empty() { panic("the targets contradict") }
  if beliefs.any(b => b.is_firm and settled.targets[b.first][b.second] != b.target) {
    panic("a firm belief was changed")
  }

  start = Clock.monotonic()
  columns = List.filled(size, Ranking.of([1, 2]))
  is_refused = correlate.arrange_beliefs(columns, beliefs, edit rng).rows.is_empty() catch _ {
    true
  }

  expect_quick(start)
  if is_refused == settled.repairs.is_empty() { panic("the refusal and the repair disagree") }
}

fn main() {
  for kind in 0..6 { check_repair_and_refusal_are_quick(kind, false) }
  for kind in [1, 4] { check_repair_and_refusal_are_quick(kind, true) }
  check_one_blank_is_filled()
  check_one_firm_belief_is_kept()
}

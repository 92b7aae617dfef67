// Settles 150 beliefs about 50 columns as a user's program would, and checks what comes back.
import correlate { Belief }
import math { pi }
import random

const size = 50

// Columns in a circle, each at `target` with the next three, and at minus that across the seam.
fn twisted_band(target: F64) -> List<Belief> {
  List.filled_by(3 * size, at => {
    (first, next) = (at / 3, at / 3 + at % 3 + 1)
    Belief { first, second: next % size, target: if next < size { target } else { -target } }
  })
}

// The least squares spread the twist evenly, and leave the blanks no choice.
fn check_twist_is_spread_evenly() {
  var rng = random.new(1)
  columns = List.filled(size, List.filled_by(2000, row => row))
  joined = correlate.join_beliefs(columns, twisted_band(1.0), edit rng, :repair)
  if joined.repairs.size != 3 * size { panic("{joined.repairs.size} beliefs were repaired") }
  for i, row in joined.targets {
    for j, target in row {
      if not target.is_near((F64(j - i) * pi / F64(size)).cos(), 1e-6) {
        panic("columns {i} and {j} were given {target}")
      }
    }
  }
}

// The shortest way round the circle takes 17 columns.
fn check_shortest_ring_is_named() {
  firm = twisted_band(1.0).map(belief => Belief { ..belief, is_firm: true })
  _ = correlate.repair_beliefs(size, firm) catch e {
    if e is :contradictory(columns) and columns.size == 17 { return }
    panic("refused as: {e}")
  }

  panic("firm beliefs that contradict were accepted")
}

// One triangle contradicts, and shares rings with all the other beliefs, which are weak.
fn check_bystanders_are_kept() {
  beliefs = twisted_band(0.1).map(belief => {
    is_in_triangle = belief.first < 3 and belief.second < 3
    if is_in_triangle {
      Belief { ..belief, target: -0.9 }
    } else {
      Belief { ..belief, target: belief.target / F64(1 + belief.first % 7) }
    }
  })

  // A column that has a belief with all three of them would have a part in it.
  apart = beliefs.filter(
    belief => (belief.first, belief.second) != (0, 3) and (belief.first, belief.second) != (49, 2)
  )
  repairs = correlate.repair_beliefs(size, apart).repairs
  if repairs.map(r => (r.first, r.second, r.repaired.round_to(9)))
      != [(0, 1, -0.5), (0, 2, -0.5), (1, 2, -0.5)] {
    panic("the repairs were {repairs}")
  }
}

fn main() {
  check_twist_is_spread_evenly()
  check_shortest_ring_is_named()
  check_bystanders_are_kept()
}

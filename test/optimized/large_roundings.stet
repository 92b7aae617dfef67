// Repairs large tables to a few places as a user's program would, and checks what comes back.
import correlate
import random

// The first `drawn_count` columns contradict one another. The rest are a chain that has no part.
fn check_drawn_targets_stay_close(size: Size, drawn_count: Size, places: Int, allowed_units: F64) {
  var rng = random.new(1)
  var given = List.filled_by(size, i => List.filled_by(size, j => F64(Int(i == j))))
  for j in 1..size {
    if j > drawn_count {
      (given[j - 1][j], given[j][j - 1]) = (0.12345678, 0.12345678)
    }

    if j >= drawn_count { continue }
    for i in 0..j {
      given[i][j] = F64(rng.between(-99, 99)) / 100.0
      given[j][i] = given[i][j]
    }
  }

  unrounded = correlate.repair(given).targets
  rounded = correlate.repair(given, places).targets
  if not correlate.repair(rounded).repairs.is_empty() { panic("the rounded targets contradict") }
  for j in 0..size {
    for i in 0..j {
      target = rounded[i][j]
      wanted = if j < drawn_count { target.to_fixed(places).to_float() } else { given[i][j] }
      if target != wanted { panic("columns {i} and {j} got {target}") }
      if not target.is_near(unrounded[i][j], allowed_units / 10.0.powi(places)) {
        panic("columns {i} and {j} moved from {unrounded[i][j]} to {target}")
      }
    }
  }
}

// Strong targets leave little room, and some of these have no part, so this takes every search.
fn check_months_stay_close(size: Size) {
  given = List.filled_by(size, i => List.filled_by(size, j => {
    if (min(i, j), max(i, j)) == (2, 3) { 0.22 } else { 0.99.powi((j - i).abs()).round_to(4) }
  }))

  unrounded = correlate.repair(given).targets
  rounded = correlate.repair(given, 2).targets
  if not correlate.repair(rounded).repairs.is_empty() { panic("the rounded months contradict") }
  for i, row in rounded {
    for j, target in row {
      if not target.is_near(unrounded[i][j], 0.05) { panic("months {i} and {j} got {target}") }
    }
  }
}

fn main() {
  check_months_stay_close(300)
  for places in 1..=6 { check_drawn_targets_stay_close(100, 90, places, 3.0) }
  check_drawn_targets_stay_close(300, 290, 2, 5.0)
}

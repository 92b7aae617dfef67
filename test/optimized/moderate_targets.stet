// Asks for targets that normal scores can meet with room to spare. With this many rows, the join
// has to come far closer than the 0.01 that it promises.
import random
import ../measuring { expect_met, many_rows, measured_targets, yes_for_highest }

// Four columns each follow one driver, up or down, with a strength of their own. The first
// `event_count` say yes in one row out of `rarity`.
fn check_events_beside_prices(event_count: Int, rarity: Int, seed: Int) {
  var rng = random.new(seed)
  yes_count = many_rows / rarity
  driver = List.filled_by(many_rows, _ => rng.normal())
  columns = List.filled_by(4, i => {
    strength = (0.5 + 0.45 * rng.float()) * F64(2 * rng.below(2) - 1)
    own_share = (1.0 - strength * strength).sqrt()
    scores = driver.map(score => strength * score + own_share * rng.normal())
    if i < event_count { yes_for_highest(scores, yes_count) } else { scores }
  })

  // Between two yes-or-no columns, a single row moves the correlation by about this much.
  one_row = 1.0 / F64(yes_count)
  name = "{event_count} events of 1 in {rarity}, with seed {seed}"
  expect_met(name, columns, measured_targets(columns), edit rng, higher => {
    if higher < event_count { 0.001 + one_row } else { 0.001 }
  })
}

fn main() {
  for event_count in 1..=3 {
    for rarity in [2, 20, 100, 1000] {
      for seed in 0..4 { check_events_beside_prices(event_count, rarity, seed) }
    }
  }
}

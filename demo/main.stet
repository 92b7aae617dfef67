// A planner has 500 plausible prices, demands and advertising budgets, all drawn separately.
import correlate { Ranking }
import random { Rng }

data Scenario { cents: Int, units: F64, ad_budget: Int }

fn main() {
  var rng = random.new(2027)
  prices = List.filled_by(500, _ => rng.between(800, 1600))
  demands = List.filled_by(500, _ => (6.0 + 0.4 * rng.normal()).exp().round())
  budgets = List.filled_by(500, _ => 50 * rng.below(20))

  show_two_columns(prices, demands, edit rng)
  show_contradiction(prices, demands, budgets, edit rng)
}

fn show_two_columns(prices: [Int], demands: [F64], edit rng: Rng) {
  for target in [0.7, -0.7] {
    joined = correlate.join_pair(prices, demands, target, edit rng)
    revenue = joined.rows.sum(((cents, units)) => F64(cents) / 100.0 * units) / F64(prices.size)
    Console.print(
      "Target {target}, achieved {shown(joined.achieved[0][1])}: mean revenue is ${revenue.round()}"
    )
  }
}

fn show_contradiction(prices: [Int], demands: [F64], budgets: [Int], edit rng: Rng) {
  names = ["price", "demand", "advertising"]
  columns = [Ranking.of(prices), Ranking.of(demands), Ranking.of(budgets)]

  // Advertising can't go with both high prices and high demand, if those two are so opposed.
  targets: List<List<F64>> = [[1.0, -0.7, 0.5], [-0.7, 1.0, 0.6], [0.5, 0.6, 1.0]]
  _ = correlate.arrange(columns, targets, edit rng) catch e { Console.print("\nRefused: {e}") }

  plan = correlate.arrange(columns, targets, edit rng, :repair)
  for repair in plan.repairs {
    achieved = plan.achieved[repair.first][repair.second]
    Console.print(
      "{names[repair.first]} and {names[repair.second]}: asked for {repair.requested}, "
        + "repaired to {shown(repair.repaired)}, achieved {shown(achieved)}"
    )
  }

  scenarios = plan.rows.map(at => {
    Scenario { cents: prices[at[0]], units: demands[at[1]], ad_budget: budgets[at[2]] }
  })

  for scenario in scenarios.first_items(3) { Console.print("{scenario}") }
}

fn shown(correlation: F64?) -> Text { correlation.map(value => value.to_fixed(2)) else "none" }

// Rounds as a planner would by hand: weakens all the repaired targets by one factor, just until
// their nearest roundings agree. That always works, and sets how far any other rounding may stray.
import ./consistency { eigenvalue_tolerance, is_consistent }
import ./digits { Digits, Rounding }
import ./matrices { Matrix, dot, with_slack }

// The factor at which a target's rounding falls by a unit, toward 0.
data Fall { factor: F64, first: Int, second: Int }

fn is_sooner(a: Fall, b: Fall) -> Bool { a.factor > b.factor }

fn fall_from(rounding: Rounding, first: Int, second: Int, units: Int) -> Fall {
  factor =
    (F64(units.abs()) - 0.5) / (rounding.unrounded[first][second].abs() * F64(rounding.scale()))
  Fall { factor, first, second }
}

// A table can agree at one factor and not at the next, so this goes through every rounding in turn.
// Few have to be checked, since the witness against one rules out many of those that follow.
pub fn by_hand(rounding: Rounding) -> Digits {
  var units = rounding.unrounded.map(row => row.map(target => rounding.nearest_units(target)))
  var falls = Heap<Fall>(), fall_count = 0
  for i, row in units {
    for j in i + 1..row.size {
      if row[j] != 0 { falls.push(fall_from(rounding, i, j, row[j]), is_sooner) }
      fall_count += row[j].abs()
    }
  }

  var witness = Witness { weights: [], variance: 0.0, slack: 1.0 / F64(rounding.scale()) }
  for _ in 0..=fall_count {
    if not (witness.variance < 0.0) {
      proposed: Digits = units.map(row => row.map(count => some(count)))
      table = rounding.table_of(proposed)
      if is_consistent(table) { return proposed }
      witness = Witness.against(table, witness.slack)
    }

    Fall { first, second, .. } = falls.pop(is_sooner) else break
    sign = units[first][second].sign()
    units[first][second] -= sign
    witness.variance -= 2.0 * witness.weights[first] * witness.weights[second] * F64(sign)
      / F64(rounding.scale())
    if units[first][second] != 0 {
      falls.push(fall_from(rounding, first, second, units[first][second]), is_sooner)
    }
  }

  panic("a table of zeros didn't agree")
}

// A weighted sum of the columns, whose variance is negative even with the tolerance added. No table
// that agrees has one. Any other weights are harmless, and just rule nothing out.
type Witness { weights: List<F64>, variance: F64, slack: F64 }

const slack_step = 1.25
const max_slack_steps = 200
const power_steps = 20

// The best weights are the lowest eigenvector. With just enough slack for the table to have an
// inverse, the powers of that lead there quickly. `last_slack` is a guess at how much that is.
fn Witness.against(table: Matrix, last_slack: F64) -> Witness {
  var slack = last_slack
  for _ in 0..max_slack_steps {
    if not is_consistent(with_slack(copy table, slack / slack_step)) { break }
    slack /= slack_step
  }

  for _ in 0..max_slack_steps {
    if matrices.inverse(with_slack(copy table, slack + eigenvalue_tolerance)) is some(inverse) {
      var weights =
        copy (inverse.max_by(row => dot(row, row)) else panic("a table with no columns"))
      for _ in 0..power_steps {
        length = dot(weights, weights).sqrt()
        weights = inverse.map(row => dot(row, weights) / length)
      }

      variance =
        dot(weights, with_slack(copy table, eigenvalue_tolerance).map(row => dot(row, weights)))
      return Witness { weights, variance, slack }
    }

    slack *= slack_step
  }

  panic("no slack gave the table an inverse")
}

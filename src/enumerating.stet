// Tries the roundings in order of their distance from the repair, so the first that agrees is the
// closest. Beyond half a dozen columns, there are often too many to try.
import ./consistency { is_consistent }
import ./digits { Digits, Rounding }

// How many units either way a target is moved from its nearest.
const reach = 3

// A try takes longer in a larger table. So there are this many, divided by the square of its size.
const work = 1_000_000

// Another way to round one target, and what it adds to the sum of squared distances.
data Move { first: Int, second: Int, units: Int, cost: F64 }

// Some places in the list of moves, from the lowest up, and their cost together.
data Choice { moves: List<Int>, cost: F64 }

fn is_cheaper(a: Choice, b: Choice) -> Bool { a.cost < b.cost }

// Returns none if it runs out of tries. It never moves a bystander, or takes a target more than
// `limit` units from its repair.
pub fn closest_that_agrees(rounding: Rounding, limit: F64) -> Digits? {
  nearest = rounding.nearest_digits()
  moves = moves_from(rounding, nearest)
    .filter(move => distance(rounding, move.first, move.second, move.units) <= limit)
  var choices = Heap.of([Choice { moves: [], cost: 0.0 }], is_cheaper), tried = copy nearest
  for _ in 0..=work / rounding.given.size.pow(2) {
    choice = try choices.pop(is_cheaper)
    for at in choice.moves { tried[moves[at].first][moves[at].second] = moves[at].units }
    if is_consistent(rounding.table_of(tried)) { return tried }
    for at in choice.moves {
      Move { first, second, .. } = moves[at]
      tried[first][second] = nearest[first][second]
    }

    // Adding the next move, with the last one and in its place, reaches every choice just once.
    next = (choice.moves.last() else -1) + 1
    if next == moves.size { continue }
    for kept in max(choice.moves.size - 1, 0)..=choice.moves.size {
      chosen = choice.moves[..kept] + [next]
      choices.push(Choice { cost: chosen.sum(at => moves[at].cost), moves: chosen }, is_cheaper)
    }
  }

  none
}

// From the cheapest up.
fn moves_from(rounding: Rounding, nearest: Digits) -> List<Move> {
  var moves = List<Move>()
  for first, row in nearest {
    for second in first + 1..row.size {
      start = row[second] else continue
      for units in max(start - reach, -rounding.scale())..=min(start + reach, rounding.scale()) {
        cost = distance(rounding, first, second, units).powi(2)
          - distance(rounding, first, second, start).powi(2)
        if units != start { moves.push(Move { first, second, units, cost }) }
      }
    }
  }

  moves.sorted_by(move => move.cost)
}

// How far these digits are from a pair's unrounded target, in units.
fn distance(rounding: Rounding, i: Int, j: Int, units: Int) -> F64 {
  (F64(units) - rounding.unrounded[i][j] * F64(rounding.scale())).abs()
}

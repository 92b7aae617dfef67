// Lists the targets that a repair changed.
import ./matrices { Matrix, is_square }

// One target that was changed. `first` and `second` are its columns, and `first` is the lower.
pub data Repair { first: Int, second: Int, requested: F64, repaired: F64 }

Repair is Shown {
  fn text(self) -> Text {
    "the target for columns {@first} and {@second} was changed from {@requested} to {@repaired}"
  }
}

// Targets that agree with one another, and every change that it took to make them agree.
pub data Settled { targets: Matrix, repairs: List<Repair> }

pub fn between(before: [List<F64>], after: [List<F64>]) -> List<Repair> {
  proved require is_square(before, before.size), is_square(after, before.size)
  claim lists_changes(result, before, after)

  var repairs = List<Repair>()
  for first in 0..before.size {
    // No change in an earlier row was missed.
    invariant every i in 0..first {
      every j in i + 1..before.size { after[i][j] == before[i][j] or is_listed(repairs, i, j) }
    }

    invariant is_in_order(repairs) and every repair in repairs { repair.first < first }

    for second in first + 1..before.size {
      invariant every repair in repairs { repair.is_change(before, after) }
      invariant is_in_order(repairs) and every repair in repairs { repair.is_before(first, second) }

      (requested, repaired) = (before[first][second], after[first][second])
      if repaired != requested { repairs.push(Repair { first, second, requested, repaired }) }
    }
  }

  repairs
}

// The repairs are exactly the pairs whose target isn't the one that was requested, each once.
pub spec fn lists_changes(repairs: [Repair], requested: [List<F64>], used: [List<F64>]) -> Bool {
  is_square(requested, requested.size)
    and is_square(used, requested.size)
    and (every repair in repairs { repair.is_change(requested, used) })
    and is_in_order(repairs)
    and every first in 0..requested.size {
      every second in first + 1..requested.size {
        used[first][second] == requested[first][second] or is_listed(repairs, first, second)
      }
    }
}

spec fn Repair.is_change(self, requested: [List<F64>], used: [List<F64>]) -> Bool {
  require is_square(requested, requested.size), is_square(used, requested.size)

  0 <= @first < @second < requested.size
    and identical(@requested, requested[@first][@second])
    and identical(@repaired, used[@first][@second])
    and @repaired != @requested
}

spec fn is_listed(repairs: [Repair], first: Int, second: Int) -> Bool {
  any repair in repairs { repair.first == first and repair.second == second }
}

// By first column and then by second, so no pair comes twice.
pub spec fn is_in_order(repairs: [Repair]) -> Bool {
  every at, later in repairs {
    every earlier in 0..at { repairs[earlier].is_before(later.first, later.second) }
  }
}

spec fn Repair.is_before(self, first: Int, second: Int) -> Bool {
  @first < first or (@first == first and @second < second)
}

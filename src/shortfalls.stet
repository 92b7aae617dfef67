// Lists the beliefs that the rows missed.
import ./beliefs as believing { Belief, are_valid }
import ./changes { Repair }
import ./matrices { Matrix, is_square }

// A belief that's missed by no more than this counts as met.
const allowed_miss = 0.01

// A belief that the rows missed. `first` is its lower column, and `target` is the one that was
// used, after any repair. Nothing is achieved if either column is constant.
pub data Shortfall { first: Int, second: Int, target: F64, achieved: F64? }

Shortfall is Shown {
  fn text(self) -> Text {
    outcome = if @achieved is some(achieved) { "achieved {achieved}" } else { "one is constant" }
    "columns {@first} and {@second} had a target of {@target}, but {outcome}"
  }
}

// What `Joined` holds, and the shortfalls.
pub data JoinedBeliefs<Row> {
  rows: List<Row>,
  achieved: List<List<F64?>>,
  // The full table that was aimed for, after any repairs, with its blanks filled.
  targets: Matrix,
  repairs: List<Repair>,
  // By first column and then by second, as the repairs are.
  shortfalls: List<Shortfall>,
}

pub fn find(beliefs: [Belief], targets: Matrix, achieved: [List<F64?>]) -> List<Shortfall> {
  proved require are_valid(targets.size, beliefs),
    is_square(targets, targets.size),
    is_square(achieved, targets.size)
  claim lists_shortfalls(result, beliefs, targets, achieved)

  named = Set.of(beliefs.map(belief => belief.pair()))
  prove every pair in named {
    any belief in beliefs { belief.pair() == pair }
  }

  var shortfalls = List<Shortfall>()
  for first in 0..targets.size {
    // No shortfall in an earlier row was missed.
    invariant every belief in beliefs {
      if belief.pair().0 < first { is_met_or_listed(belief, shortfalls, targets, achieved) }
    }

    invariant is_in_order(shortfalls) and every shortfall in shortfalls { shortfall.first < first }

    for second in first + 1..targets.size {
      invariant every belief in beliefs {
        if belief.pair() < (first, second) {
          is_met_or_listed(belief, shortfalls, targets, achieved)
        }
      }

      invariant every shortfall in shortfalls { shortfall.is_real(beliefs, targets, achieved) }
      invariant is_in_order(shortfalls)
        and every shortfall in shortfalls { shortfall.is_before(first, second) }

      (target, reached) = (targets[first][second], achieved[first][second])
      if named.has((first, second)) and not is_met(target, reached) {
        shortfalls.push(Shortfall { first, second, target, achieved: reached })
      }
    }
  }

  shortfalls
}

fn is_met(target: F64, achieved: F64?) -> Bool {
  achieved is some(value) and (value - target).abs() <= allowed_miss
}

// The shortfalls are exactly the beliefs that were missed, in order, each once.
pub spec fn lists_shortfalls(
  shortfalls: [Shortfall],
  beliefs: [Belief],
  targets: Matrix,
  achieved: [List<F64?>],
) -> Bool {
  are_valid(targets.size, beliefs)
    and is_square(targets, targets.size)
    and is_square(achieved, targets.size)
    and (every belief in beliefs { is_met_or_listed(belief, shortfalls, targets, achieved) })
    and (every shortfall in shortfalls { shortfall.is_real(beliefs, targets, achieved) })
    and is_in_order(shortfalls)
}

spec fn is_met_or_listed(
  belief: Belief,
  shortfalls: [Shortfall],
  targets: Matrix,
  achieved: [List<F64?>],
) -> Bool {
  require is_square(targets, targets.size), is_square(achieved, targets.size)

  (first, second) = belief.pair()
  0 <= first < second < targets.size
    and (is_near(achieved[first][second], targets[first][second])
      or any shortfall in shortfalls { belief.names(shortfall.first, shortfall.second) })
}

spec fn Shortfall.is_real(
  self,
  beliefs: [Belief],
  targets: Matrix,
  achieved: [List<F64?>],
) -> Bool {
  require is_square(targets, targets.size), is_square(achieved, targets.size)

  0 <= @first < @second < targets.size
    and (any belief in beliefs { belief.names(@first, @second) })
    and identical(@target, targets[@first][@second])
    and identical(@achieved, achieved[@first][@second])
    and not is_near(@achieved, @target)
}

spec fn is_in_order(shortfalls: [Shortfall]) -> Bool {
  every at, later in shortfalls {
    every earlier in 0..at { shortfalls[earlier].is_before(later.first, later.second) }
  }
}

spec fn Shortfall.is_before(self, first: Int, second: Int) -> Bool {
  @first < first or (@first == first and @second < second)
}

// The limit is written out again, so that a slip in the code's own doesn't move it.
spec fn is_near(achieved: F64?, target: F64) -> Bool {
  achieved is some(value) and (value - target).abs() <= 0.01
}

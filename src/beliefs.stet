// Turns a list of beliefs into a full table of targets, and repairs them if the caller asks.
import ./conflicts
import ./filling
import ./matrices { Matrix }
import ./mending
import ./partial { Partial }
import ./refusal { Flaw, Refusal }
import ./targets as settling { OnContradiction, Settled }

// The rank correlation that's wanted between two columns, which may come in either order. A repair
// never changes a firm belief.
pub data Belief { first: Int, second: Int, target: F64, is_firm: Bool = false }

// The lower column, and then the higher.
internal fn Belief.pair(self) -> (Int, Int) { (min(@first, @second), max(@first, @second)) }

pub fn settle(size: Size, beliefs: [Belief], on_contradiction: OnContradiction) -> Settled
    fails Refusal {
  check(size, beliefs)
  (requested, firm) = (targets_of(size, beliefs), firm_targets_of(size, beliefs))
  if not filling.safely_agree(firm) {
    fail :contradictory(conflicts.needed_columns(firm, safely_agree_among))
  }

  if filling.agree(requested) { return Settled { targets: filled(requested), repairs: [] } }
  if on_contradiction is :refuse {
    fail :contradictory(conflicts.needed_columns(requested, agree_among))
  }

  is_a_table = not partial.has_blank(requested) and not beliefs.any(belief => belief.is_firm)
  targets = if is_a_table {
    settling.nearest_consistent(partial.filled_from(requested, (_, _) => 0.0))
  } else {
    filled(mending.nearest(requested, firm))
  }

  // With the blanks as they were filled, only beliefs can differ.
  before = partial.filled_from(requested, (i, j) => targets[i][j])
  Settled { repairs: settling.changes(before, targets), targets }
}

fn check(size: Size, beliefs: [Belief]) fails Refusal {
  var named = Set<(Int, Int)>()
  for at, belief in beliefs {
    (low, high) = belief.pair()
    if low < 0 or high >= size { fail :invalid_belief(at, :no_such_column) }
    if low == high { fail :invalid_belief(at, :same_column) }
    if named.has((low, high)) { fail :invalid_belief(at, :repeated_pair) }
    if not (-1.0 <= belief.target <= 1.0) { fail :invalid_belief(at, :out_of_range) }
    named.add((low, high))
  }
}

// From here on, the order of the beliefs and of their columns is forgotten.
fn targets_of(size: Size, beliefs: [Belief]) -> Partial {
  var targets = Map<(Int, Int), F64>()
  for belief in beliefs { targets[belief.pair()] = belief.target }
  partial.table_of(size, (i, j) => targets.get((i, j)))
}

fn firm_targets_of(size: Size, beliefs: [Belief]) -> Partial {
  targets_of(size, beliefs.filter(belief => belief.is_firm))
}

fn agree_among(targets: [List<F64?>], columns: [Int]) -> Bool {
  filling.agree(matrices.block(targets, columns))
}

fn safely_agree_among(targets: [List<F64?>], columns: [Int]) -> Bool {
  filling.safely_agree(matrices.block(targets, columns))
}

fn filled(targets: Partial) -> Matrix {
  filling.fill(targets) else panic("targets that agree couldn't be filled")
}

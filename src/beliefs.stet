// Turns a list of beliefs into a full table of targets, and repairs them if the caller asks.
import ./changes { Repair, Settled }
import ./conflicts { are_columns }
import ./consistency { is_consistent }
import ./filling
import ./matrices { Matrix, is_square, is_table }
import ./mending
import ./nearest { nearest_consistent }
import ./partial { Partial }
import ./refusal { Flaw, Refusal }
import ./targets as settling { OnContradiction }

// The rank correlation that's wanted between two columns, which may come in either order. A repair
// never changes a firm belief.
pub data Belief { first: Int, second: Int, target: F64, is_firm: Bool = false }

// The lower column, and then the higher.
internal fn Belief.pair(self) -> (Int, Int) { (min(@first, @second), max(@first, @second)) }

pub fn settle(size: Size, beliefs: [Belief], on_contradiction: OnContradiction) -> Settled
    fails Refusal {
  claim if succeeds { is_settlement(size, beliefs, result.targets, result.repairs) }
  claim if succeeds and (on_contradiction is :refuse or agree(size, beliefs)) {
    result.repairs.is_empty()
  }

  claim succeeds == can_settle(size, beliefs, on_contradiction)
  claim if fails refusal { is_fault_in(refusal, size, beliefs) }

  check(size, beliefs)
  (requested, firm) = (targets_of(size, beliefs), firm_targets_of(size, beliefs))
  if not filling.safely_agree(firm) {
    fail :contradictory(conflicts.needed_columns(firm, safely_agree_among))
  }

  if filling.agree(requested) { return Settled { targets: filled(requested), repairs: [] } }
  if on_contradiction is :refuse {
    // The search starts from all the columns, which hold the contradiction.
    prove identical(among(requested, range_list(0, size)), requested)
    fail :contradictory(conflicts.needed_columns(requested, agree_among))
  }

  targets = repaired(size, beliefs)
  Settled { repairs: changed_beliefs(size, beliefs, targets), targets }
}

fn repaired(size: Size, beliefs: [Belief]) -> Matrix {
  proved require are_valid(size, beliefs)
  claim result.size == size and is_table(result) and is_consistent(result)
  claim every belief in beliefs {
    if belief.is_firm { result[belief.first][belief.second] == belief.target }
  }

  (requested, firm) = (targets_of(size, beliefs), firm_targets_of(size, beliefs))
  if not partial.has_blank(requested) and not beliefs.any(belief => belief.is_firm) {
    return nearest_consistent(partial.filled_from(requested, (_, _) => 0.0))
  }

  mended = mending.nearest(requested, firm)
  kept = partial.table_of(size, (i, j) => firm[i][j] else mended[i][j])
  used = filled(kept)
  prove every belief in beliefs {
    if belief.is_firm { used[belief.first][belief.second] == belief.target }
  } by {
    spec (low, high) = belief.pair()
    prove if belief.is_firm { identical(kept[low][high], some(belief.target)) }
  }

  used
}

fn changed_beliefs(size: Size, beliefs: [Belief], used: Matrix) -> List<Repair> {
  proved require are_valid(size, beliefs), used.size == size, is_table(used)
  claim lists_changes(result, beliefs, used)

  // With the blanks as they were filled, only beliefs can differ.
  requested = targets_of(size, beliefs)
  before = partial.filled_from(requested, (i, j) => used[i][j])
  prove every belief in beliefs {
    identical(before[belief.pair().0][belief.pair().1], belief.target)
  }

  changes.between(before, used)
}

fn check(size: Size, beliefs: [Belief]) fails Refusal {
  claim succeeds == are_valid(size, beliefs)
  claim if fails refusal {
    refusal is :invalid_belief(at, flaw) and has_flaw(size, beliefs, at, flaw)
  }

  var named = Set<(Int, Int)>()
  for at, belief in beliefs {
    // `named` holds exactly the pairs of the earlier beliefs.
    invariant every earlier in 0..at { named.has(beliefs[earlier].pair()) }
    invariant every pair in named {
      any earlier in 0..at { beliefs[earlier].pair() == pair }
    }

    (low, high) = belief.pair()
    if low < 0 or high >= size { fail :invalid_belief(at, :no_such_column) }
    if low == high { fail :invalid_belief(at, :same_column) }
    if named.has((low, high)) { fail :invalid_belief(at, :repeated_pair) }
    if not (-1.0 <= belief.target <= 1.0) { fail :invalid_belief(at, :out_of_range) }
    named.add((low, high))
  }
}

fn targets_of(size: Size, beliefs: [Belief]) -> Partial { tabulate(size, beliefs, false) }

fn firm_targets_of(size: Size, beliefs: [Belief]) -> Partial { tabulate(size, beliefs, true) }

// From here on, the order of the beliefs and of their columns is forgotten.
fn tabulate(size: Size, beliefs: [Belief], is_firm_only: Bool) -> Partial {
  claim is_square(result, size)
  claim if are_valid(size, beliefs) {
    every belief in beliefs {
      if belief.is_firm or not is_firm_only {
        identical(result[belief.pair().0][belief.pair().1], some(belief.target))
      }
    }
  }

  claim every i in 0..size {
    every j in i + 1..size {
      identical(result[j][i], result[i][j])
        and if result[i][j] is some(target) {
          any belief in beliefs {
            belief.names(i, j)
              and identical(belief.target, target)
              and (belief.is_firm or not is_firm_only)
          }
        }
    }
  }

  var places = Map<(Int, Int), Int>()
  for at, belief in beliefs {
    invariant every pair, place in places { 0 <= place < at and beliefs[place].pair() == pair }
    invariant if are_valid(size, beliefs) {
      every earlier in 0..at { places.get(beliefs[earlier].pair()) == earlier }
    }

    places[belief.pair()] = at
  }

  partial.table_of(size, (i, j) => {
    belief = beliefs[try places.get((i, j))]
    if belief.is_firm or not is_firm_only { belief.target } else { none }
  })
}

fn agree_among(targets: [List<F64?>], columns: [Int]) -> Bool {
  proved require is_square(targets, targets.size), are_columns(columns, targets.size)

  filling.agree(among(targets, columns))
}

fn safely_agree_among(targets: [List<F64?>], columns: [Int]) -> Bool {
  proved require is_square(targets, targets.size), are_columns(columns, targets.size)

  filling.safely_agree(among(targets, columns))
}

fn among(targets: [List<F64?>], columns: [Int]) -> Partial {
  proved require is_square(targets, targets.size), are_columns(columns, targets.size)
  claim never panics
  claim is_square(result, columns.size) and every i, row in result {
    every j, target in row { identical(target, targets[columns[i]][columns[j]]) }
  }

  matrices.block(targets, columns)
}

fn filled(targets: Partial) -> Matrix {
  proved require is_square(targets, targets.size)
  claim is_table(result) and is_consistent(result) and partial.keeps(result, targets)

  filling.fill(targets) else panic("targets that agree couldn't be filled")
}

// Whether this belief is about these two columns, in either order.
pub spec fn Belief.names(self, a: Int, b: Int) -> Bool {
  (@first == a and @second == b) or (@first == b and @second == a)
}

// The targets agree, no firm belief was changed, and every other one that was is listed.
pub spec fn is_settlement(size: Int, beliefs: [Belief], used: Matrix, repairs: [Repair]) -> Bool {
  are_valid(size, beliefs)
    and used.size == size <= 1 << 48
    and is_table(used)
    and is_consistent(used)
    and (every belief in beliefs {
      if belief.is_firm { used[belief.first][belief.second] == belief.target }
    })
    and lists_changes(repairs, beliefs, used)
}

// The repairs are exactly the beliefs whose target isn't the one that was used, each once.
spec fn lists_changes(repairs: [Repair], beliefs: [Belief], used: Matrix) -> Bool {
  require is_square(used, used.size), are_valid(used.size, beliefs)

  (every belief in beliefs {
    used[belief.first][belief.second] == belief.target
      or any repair in repairs { belief.names(repair.first, repair.second) }
  })
    and changes.is_in_order(repairs)
    and every repair in repairs {
      0 <= repair.first < repair.second < used.size
        and identical(repair.repaired, used[repair.first][repair.second])
        and repair.repaired != repair.requested
        and any belief in beliefs {
          belief.names(repair.first, repair.second) and identical(belief.target, repair.requested)
        }
    }
}

// The requests that have to be accepted.
pub spec fn can_settle(size: Size, beliefs: [Belief], on_contradiction: OnContradiction) -> Bool {
  are_valid(size, beliefs)
    and beliefs.size <= 1 << 48
    and firm_agree(size, beliefs)
    and (on_contradiction is :repair or agree(size, beliefs))
}

pub fn agree(size: Size, beliefs: [Belief]) -> Bool { filling.agree(targets_of(size, beliefs)) }

fn firm_agree(size: Size, beliefs: [Belief]) -> Bool {
  filling.safely_agree(firm_targets_of(size, beliefs))
}

pub spec fn are_valid(size: Int, beliefs: [Belief]) -> Bool {
  every at, belief in beliefs {
    0 <= belief.first < size
      and 0 <= belief.second < size
      and belief.first != belief.second
      and -1.0 <= belief.target <= 1.0
      and every earlier in 0..at { not beliefs[earlier].names(belief.first, belief.second) }
  }
}

spec fn has_flaw(size: Int, beliefs: [Belief], at: Int, flaw: Flaw) -> Bool {
  belief = beliefs.get(at) else return false
  match flaw {
    :no_such_column => not (0 <= belief.first < size and 0 <= belief.second < size)
    :same_column => belief.first == belief.second
    :repeated_pair => any earlier in 0..at { beliefs[earlier].names(belief.first, belief.second) }
    :out_of_range => not (-1.0 <= belief.target <= 1.0)
  }
}

// What the refusal says about the beliefs is true. If the firm ones contradict one another, it's
// about those alone.
pub spec fn is_fault_in(refusal: Refusal, size: Size, beliefs: [Belief]) -> Bool {
  match refusal {
    :invalid_belief(at, flaw) => has_flaw(size, beliefs, at, flaw)
    :contradictory(columns) => beliefs.size <= 1 << 48
      and size <= 1 << 48
      and are_columns(columns, size)
      and if firm_agree(size, beliefs) {
        not agree_among(targets_of(size, beliefs), columns) and every at in 0..columns.size {
          agree_among(targets_of(size, beliefs), columns.without(at))
        }
      } else {
        not safely_agree_among(firm_targets_of(size, beliefs), columns)
          and every at in 0..columns.size {
            safely_agree_among(firm_targets_of(size, beliefs), columns.without(at))
          }
      }
    else => false
  }
}

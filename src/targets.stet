// Accepts or refuses a table of targets, and has it repaired and rounded if the caller asks.
import ./changes { Repair, Settled, lists_changes }
import ./conflicts { are_columns }
import ./consistency { is_consistent }
import ./digits { Places, has_places }
import ./matrices { Matrix, is_square, is_table }
import ./nearest { nearest_consistent }
import ./refusal { Refusal }
import ./rounding

// A table that another program computed is often symmetric, with ones on its diagonal, only to
// within rounding.
const entry_tolerance = 1e-12

pub type OnContradiction = refuse | repair

pub fn settle(
  requested: [List<F64>],
  on_contradiction: OnContradiction,
  places: Int? = none,
) -> Settled fails Refusal {
  claim if succeeds { is_table(result.targets) and is_consistent(result.targets) }
  claim if succeeds { lists_changes(result.repairs, requested, result.targets) }
  claim if succeeds { are_rounded(result.repairs, places) }
  claim if succeeds and agree(requested) { result.repairs.is_empty() }
  claim if succeeds and on_contradiction is :refuse { result.repairs.is_empty() }
  claim succeeds == (can_settle(requested, on_contradiction) and can_round_to(places))
  claim if fails refusal {
    is_fault_in(refusal, requested) or is_fault_of_places(refusal, places)
  }

  valid_places: Places? = if places is some(count) {
    Places.of(count) else fail :invalid_places(count)
  } else {
    none
  }

  targets = well_formed(requested)
  if is_consistent(targets) { return Settled { targets, repairs: [] } }
  match on_contradiction {
    :refuse => fail :contradictory(conflicting_columns(requested))
    :repair => {
      unrounded = nearest_consistent(targets)
      repaired = if valid_places is some(count) {
        rounding.to_places(targets, unrounded, count)
      } else {
        unrounded
      }

      Settled { repairs: changes.between(requested, repaired), targets: repaired }
    }
  }
}

// Checks each entry, and returns the table that the entries above the diagonal describe.
fn well_formed(requested: [List<F64>]) -> Matrix fails Refusal {
  claim if succeeds { is_table(result) and lists_changes([], requested, result) }
  claim if succeeds { identical(result, mirrored(requested)) }
  claim succeeds == is_well_formed(requested)
  claim if fails refusal { is_fault_in(refusal, requested) }

  size = requested.size
  if requested.any(row => row.size != size) { fail :wrong_shape }
  for i in 0..size {
    if not is_same(requested[i][i], 1.0) { fail :diagonal_not_one(i) }
    for j in i + 1..size {
      invariant every done in i + 1..j { is_target(requested[i][done], requested[done][i]) }

      if not (-1.0 <= requested[i][j] <= 1.0) { fail :out_of_range(i, j) }
      if not is_same(requested[i][j], requested[j][i]) { fail :not_symmetric(i, j) }
    }
  }

  mirrored(requested)
}

fn mirrored(requested: [List<F64>]) -> Matrix {
  proved require is_square(requested, requested.size)
  claim never panics
  claim is_square(result, requested.size) and every i in 0..result.size {
    result[i][i] == 1.0 and every j in i + 1..result.size {
      identical(result[i][j], requested[i][j]) and identical(result[j][i], requested[i][j])
    }
  }

  matrices.unit_symmetric(requested.size, (i, j) => requested[i][j])
}

// Whether the requested targets can all hold. Only those above the diagonal count.
pub fn agree(requested: [List<F64>]) -> Bool {
  proved require is_square(requested, requested.size)

  is_consistent(mirrored(requested))
}

// A table that's been settled is accepted as it is.
pub proof fn stays_settled(targets: Matrix) {
  require targets.size <= 1 << 48, is_table(targets), is_consistent(targets)
  claim can_settle(targets, :refuse)
}

fn is_same(a: F64, b: F64) -> Bool { (a - b).abs() <= entry_tolerance }

fn conflicting_columns(requested: [List<F64>]) -> List<Int> {
  proved require is_square(requested, requested.size)
  claim if not agree(requested) { is_conflict(requested, result) }

  conflicts.needed_columns(requested, agree_among)
}

// Whether the targets among just these columns can all hold.
fn agree_among(requested: [List<F64>], columns: [Int]) -> Bool {
  proved require is_square(requested, requested.size), are_columns(columns, requested.size)

  is_consistent(among(requested, columns))
}

fn among(requested: [List<F64>], columns: [Int]) -> Matrix {
  proved require is_square(requested, requested.size), are_columns(columns, requested.size)
  claim never panics
  claim is_square(result, columns.size) and every i in 0..result.size {
    result[i][i] == 1.0 and every j in i + 1..result.size {
      identical(result[i][j], requested[columns[i]][columns[j]])
        and identical(result[j][i], result[i][j])
    }
  }

  matrices.unit_symmetric(columns.size, (i, j) => requested[columns[i]][columns[j]])
}

// The requests that have to be accepted. The limit on size, here and below, is that of any list.
pub spec fn can_settle(requested: [List<F64>], on_contradiction: OnContradiction) -> Bool {
  is_well_formed(requested)
    and requested.size <= 1 << 48
    and (on_contradiction is :repair or agree(requested))
}

spec fn is_well_formed(requested: [List<F64>]) -> Bool {
  is_square(requested, requested.size) and every i in 0..requested.size {
    is_rounding_of(requested[i][i], 1.0)
      and every j in i + 1..requested.size { is_target(requested[i][j], requested[j][i]) }
  }
}

spec fn is_target(above: F64, below: F64) -> Bool {
  -1.0 <= above <= 1.0 and is_rounding_of(above, below)
}

// The limit is written out again, so that a slip in the code's own doesn't move it.
spec fn is_rounding_of(a: F64, b: F64) -> Bool { (a - b).abs() <= 1e-12 }

// What the refusal says about the targets is true, of the place that it names.
pub spec fn is_fault_in(refusal: Refusal, requested: [List<F64>]) -> Bool {
  size = requested.size
  if not is_square(requested, size) { return refusal is :wrong_shape }
  match refusal {
    :diagonal_not_one(i) => 0 <= i < size and not is_rounding_of(requested[i][i], 1.0)
    :out_of_range(i, j) => 0 <= i < j < size and not (-1.0 <= requested[i][j] <= 1.0)
    :not_symmetric(i, j) => 0 <= i < j < size
      and -1.0 <= requested[i][j] <= 1.0
      and not is_rounding_of(requested[i][j], requested[j][i])
    :contradictory(columns) =>
      is_well_formed(requested) and is_conflict(requested, columns) and not agree(requested)
    :wrong_shape | :uneven(_) | :unordered(_, _) | :invalid_belief(_, _) | :invalid_places(_) =>
      false
  }
}

// The limits are written out again, so that a slip in `Places` doesn't move them.
pub spec fn can_round_to(places: Int?) -> Bool {
  if places is some(count) { 1 <= count <= 6 } else { true }
}

// With places, no repaired target has more than that many.
pub spec fn are_rounded(repairs: [Repair], places: Int?) -> Bool {
  count = places else return true
  every repair in repairs { has_places(repair.repaired, count) }
}

pub spec fn is_fault_of_places(refusal: Refusal, places: Int?) -> Bool {
  refusal is :invalid_places(count) and places == count and not can_round_to(places)
}

// All that can be wrong with a single target is its range.
pub proof fn only_fault_of_pair(refusal: Refusal, requested: [List<F64>]) {
  require is_square(requested, 2), requested[0][0] == 1.0, requested[1][1] == 1.0
  require identical(requested[0][1], requested[1][0])
  claim if is_fault_in(refusal, requested) {
    not (-1.0 <= requested[0][1] <= 1.0) and refusal is :out_of_range(0, 1)
  }
}

// The targets among these columns can't all hold, and without any one of them, the rest could.
spec fn is_conflict(requested: [List<F64>], columns: [Int]) -> Bool {
  is_square(requested, requested.size)
    and columns.size <= requested.size <= 1 << 48
    and are_columns(columns, requested.size)
    and not agree_among(requested, columns)
    and every at in 0..columns.size { agree_among(requested, columns.without(at)) }
}

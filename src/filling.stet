// Decides whether targets with blanks can all hold, and fills the blanks so as to assume the least.
import ./barrier
import ./blocks
import ./consistency { eigenvalue_tolerance, is_consistent }
import ./matrices { Matrix, is_square, is_table }
import ./partial { Partial }

// Less slack than this would be lost in the rounding of the targets.
const least_slack = 1e-15

// Rounding or a repair can leave targets just past the edge. With barely the slack that they need,
// their last digits would decide the blanks, so they get this many times as much.
const spare_slack = 10_000.0

// Targets that need no more slack than this are so far within the tolerance that a repair has room
// to work around them. Its search is sure to reach 1e-9, and then takes twice that.
pub const safe_slack = 9e-10

// For targets that need more. It covers such a repair, and leaves room to round the filling.
const wide_slack = 3e-9

// Whether some way of filling the blanks gives a table that agrees.
pub fn agree(targets: Partial) -> Bool {
  if not partial.has_blank(targets) {
    return is_consistent(partial.filled_from(targets, (_, _) => 0.0))
  }

  slack = slack_needed(targets)
  slack <= safe_slack or (slack <= eigenvalue_tolerance and fill(targets) is not none)
}

// Whether the targets agree with room to spare, as any must that a repair has to work around.
pub fn safely_agree(targets: Partial) -> Bool { slack_needed(targets) <= safe_slack }

fn slack_needed(targets: Partial) -> F64 {
  var most = 0.0
  for columns in blocks.split(targets) {
    most = max(most, slack_for_block(matrices.block(targets, columns)) else F64.infinity())
  }

  most
}

// One search tries every slack, but it's quicker to try the two that matter if few columns have
// blanks.
fn slack_for_block(targets: Partial) -> F64? {
  if 2 * partial.complete_columns(targets).size < targets.size {
    return barrier.slack_needed(targets, safe_slack)
  }

  if not barrier.has_room(targets, eigenvalue_tolerance) { return none }
  if barrier.has_room(targets, safe_slack) { safe_slack } else { eigenvalue_tolerance }
}

// Returns the table with the greatest determinant that has these targets, or none if they
// contradict one another.
pub fn fill(targets: Partial) -> Matrix? {
  claim if result is some(table) { is_table(table) and is_consistent(table) }
  claim if result is some(table) and is_square(targets, targets.size) {
    partial.keeps(table, targets)
  }

  split = blocks.split(targets)
  var tables = List<Matrix>()
  for columns in split {
    tables.push(try fill_block(matrices.block(targets, columns)))
  }

  // Plain products are exact, but can magnify an eigenvalue that's just below zero until it's past
  // the tolerance. Damped ones can't.
  for damping in [1.0, 1.0 / (1.0 + eigenvalue_tolerance)] {
    filled = blocks.fit_together(targets.size, split, tables, damping)

    // The slack can leave a blank just past 1 or -1.
    table = partial.filled_from(targets, (i, j) => filled[i][j].clamp(-1.0, 1.0))
    if are_in_range(table) and is_consistent(table) { return table }
  }

  none
}

// Only a NaN could be out of range once the blanks are clamped.
fn are_in_range(table: Matrix) -> Bool { table.all(row => row.all(entry => -1.0 <= entry <= 1.0)) }

fn fill_block(targets: Partial) -> Matrix? {
  if not partial.has_blank(targets) { return partial.filled_from(targets, (_, _) => 0.0) }
  needed = try barrier.slack_needed(targets, least_slack)
  if needed > eigenvalue_tolerance { return none }

  slack = if needed > safe_slack { wide_slack } else { min(needed * spare_slack, safe_slack) }
  found = try barrier.greatest_determinant(targets, slack)
  partial.filled_from(targets, (i, j) => found[i][j])
}

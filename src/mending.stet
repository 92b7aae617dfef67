// Repairs targets with blanks, by least squares, and leaves the firm ones as they are.
import ./barrier { Change }
import ./blocks
import ./filling
import ./groups
import ./matrices
import ./partial { Partial }

// With less slack than this, rounding would stop the give from shrinking far enough.
const least_slack = 1e-14

// A belief that the search moves by no more than this always counts as idle. It's far below the
// limit for a table in nearest.stet, since this search works to twice as many digits.
const negligible_change = 1e-12

// How far holding some targets may move the rest from the least squares.
const max_disturbance = 0.0005

// Returns the nearest targets that agree and keep the `firm` ones, which have to agree safely.
pub fn nearest(targets: Partial, firm: Partial) -> Partial {
  var repaired = copy targets
  groups.repair_each(
    edit repaired,
    targets,
    group => filling.agree(matrices.block(targets, group)),
    group => mended_block_by_block(matrices.block(targets, group), matrices.block(firm, group)),
  )

  repaired
}

// Within a group that contradicts, each block is repaired unless it agrees with room to spare.
fn mended_block_by_block(targets: Partial, firm: Partial) -> Partial {
  var repaired = copy targets
  for columns in blocks.split(targets) {
    block = matrices.block(targets, columns)
    if filling.safely_agree(block) { continue }
    changes = needed_changes(block, matrices.block(firm, columns))
    matrices.set_block(edit repaired, columns, changed(block, changes))
  }

  repaired
}

// The search moves every loose target a little. So those that have no part in the contradiction are
// held, and it's run again.
fn needed_changes(targets: Partial, firm: Partial) -> List<Change> {
  first = barrier.least_squares(targets, firm, least_slack)
    else panic("the firm targets left no room for a repair")

  // A very slight contradiction can pass for none. Then fewer targets are held.
  for limit in [max_disturbance, 1e-8, negligible_change] {
    idle = first.changes.filter(change => is_idle(change, limit))
    if idle.is_empty() { break }

    // Leaving those changes out is usually enough, and holding thousands of targets would be slow.
    rest = first.changes.filter(change => not is_idle(change, limit))
    if filling.safely_agree(changed(targets, rest)) { return rest }

    var held = copy firm
    for change in idle {
      partial.set(edit held, change.first, change.second, targets[change.first][change.second])
    }

    second = barrier.least_squares(targets, held, least_slack) else continue
    if second.slack <= max(first.slack, filling.safe_slack)
        and are_alike(second.changes, first.changes) {
      return second.changes
    }
  }

  first.changes
}

fn changed(targets: Partial, changes: [Change]) -> Partial {
  var moved = copy targets
  for change in changes {
    target = targets[change.first][change.second].map(old_target => {
      (old_target + change.amount).clamp(-1.0, 1.0)
    })

    partial.set(edit moved, change.first, change.second, target)
  }

  moved
}

fn is_idle(change: Change, limit: F64) -> Bool {
  change.amount.abs() <= limit and is_fading(change)
}

// A change that's needed levels off as the slack and the give shrink. Any other shrinks with them,
// if only as their fourth root.
fn is_fading(change: Change) -> Bool {
  change.amount.abs() <= 5.0 * change.drift.abs() + negligible_change
}

fn are_alike(fewer: [Change], changes: [Change]) -> Bool {
  amounts = Map.of(changes, change => ((change.first, change.second), change.amount))
  fewer.all(
    change => change.amount.is_near(amounts[(change.first, change.second)], max_disturbance)
  )
}

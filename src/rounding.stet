// Shortens a repair's targets to a few decimal places, in such a way that they still agree.
//
// A repair is at the very edge of what's possible, so rounding each target to its nearest often
// brings the contradiction back.
import ./annealing
import ./consistency { eigenvalue_tolerance, is_consistent }
import ./digits { Digits, Places, Rounding, changes_have_places }
import ./enumerating
import ./groups
import ./matrices { Matrix, is_table }
import ./partial
import ./weakening

// How many units further from its repair a target may be than the furthest is by hand. The rule
// allows 1, and a hair of that is left for the rounding of the distances themselves.
const leeway = 0.999999

// Two columns are twins if their repaired target is this close to 1 or -1.
const twin_gap = 1e-9

// `unrounded` is the repair of the targets that were `given`.
pub fn to_places(given: Matrix, unrounded: Matrix, places: Places) -> Matrix {
  proved require is_table(given)
  claim is_table(result) and is_consistent(result) and changes_have_places(given, result, places)

  rounding = Rounding { given, unrounded, places }
  var found: Digits = List.filled(given.size, List.filled(given.size, none))
  groups.repair_each(
    edit found,
    partial.from_full(given),
    group => is_consistent(matrices.block(given, group)),
    group => best_digits(rounding.among(group)),
  )

  rounded = rounding.table_of(found)
  if not is_consistent(rounded) { panic("the rounded targets contradict one another") }
  rounded
}

// Tries each search in turn, and keeps every target within `limit` units of its repair.
fn best_digits(rounding: Rounding) -> Digits {
  by_hand = weakening.by_hand(rounding)
  limit = rounding.furthest(by_hand) + leeway
  if enumerating.closest_that_agrees(rounding, limit) is some(closest) { return closest }

  polished = annealing.polished(rounding, by_hand, limit)
  annealed = annealed_around_bystanders(rounding, limit)
  best = best_allowed(rounding, [by_hand, polished][..] + annealed, limit)
  if rounding.keeps_bystanders(best) { return best }

  // No room was found around the bystanders, so they may as well move to bring the rest closer.
  freed = annealing.proposals(rounding, limit, :move_bystanders, eigenvalue_tolerance)
  best_allowed(rounding, [best][..] + freed, limit)
}

// The searches only propose. This is what holds their tables to the rules. It prefers one that
// keeps the bystanders, and then the least squares.
fn best_allowed(rounding: Rounding, proposals: [Digits], limit: F64) -> Digits {
  allowed = proposals.filter(proposed => {
    rounding.furthest(proposed) <= limit and is_consistent(rounding.table_of(proposed))
  })

  allowed.min_by(proposed => {
    (not rounding.keeps_bystanders(proposed), rounding.gaps(proposed).sum(gap => gap * gap))
  }) else panic("even the rounding by hand was ruled out")
}

// The main search, for any table that's too large to enumerate.
//
// Twins can only keep their 1 or -1 if their targets with each other column are rounded alike. So
// if there are any, the annealing sees just the first of them, and the others copy it.
fn annealed_around_bystanders(rounding: Rounding, limit: F64) -> List<Digits> {
  (originals, likenesses) = twins_in(rounding.unrounded)
  merged = rounding.among(originals)

  // Copies magnify an eigenvalue that's just below zero, by no more than their number.
  tolerance = eigenvalue_tolerance / F64(1 + likenesses.size - originals.size)
  annealing.proposals(merged, limit, :keep_bystanders, tolerance).map(proposed => {
    List.filled_by(likenesses.size, i => List.filled_by(likenesses.size, j => {
      if rounding.is_bystander(i, j) { return none }
      (a, b) = (likenesses[i].original, likenesses[j].original)
      units = proposed[a][b] else merged.nearest_units(merged.given[a][b])
      some(likenesses[i].sign * likenesses[j].sign * units)
    }))
  })
}

// Which of the originals a column moves with, and whether it's with it or against it.
data Likeness { original: Int, sign: Int }

// Returns the *originals*, which are the columns that have no earlier twin, and every column's
// likeness to one of them.
fn twins_in(targets: Matrix) -> (List<Int>, List<Likeness>) {
  var originals = List<Int>(), likenesses = List<Likeness>()
  for j in 0..targets.size {
    original = originals.find_where(i => targets[i][j].abs() >= 1.0 - twin_gap) else originals.size
    if original == originals.size { originals.push(j) }
    sign = if targets[originals[original]][j] < 0.0 { -1 } else { 1 }
    likenesses.push(Likeness { original, sign })
  }

  (originals, likenesses)
}

// Shortens a repair's targets to a few decimal places, in such a way that they still agree.
//
// A repair is at the very edge of what's possible, so rounding each target to its nearest often
// brings the contradiction back.
import ./annealing { Cell }
import ./consistency { eigenvalue_tolerance, is_consistent }
import ./digits { Digits, Places, Rounding, changes_have_places }
import ./enumerating
import ./groups
import ./matrices { Matrix, is_table }
import ./partial
import ./weakening

// Two columns are twins if their repaired target is this close to 1 or -1.
const twin_gap = 1e-9

// A sweep takes longer in a larger table. So there are this many, divided by the cube of its size.
const annealing_work = 1_000_000_000

// The sweeps in each half of an annealing. A small table is annealed several times.
const least_sweeps = 15
const most_sweeps = 100
const most_annealings = 8

// `unrounded` is the repair of the targets that were `given`.
pub fn to_places(given: Matrix, unrounded: Matrix, places: Places) -> Matrix {
  proved require is_table(given)
  claim is_table(result) and is_consistent(result) and changes_have_places(given, result, places)

  rounding = Rounding { given, unrounded, places }
  rounded = rounding.table_of(search_each_group(rounding))
  if not is_consistent(rounded) { panic("the rounded targets contradict one another") }
  rounded
}

fn search_each_group(rounding: Rounding) -> Digits {
  var digits: Digits = List.filled(rounding.given.size, List.filled(rounding.given.size, none))
  groups.repair_each(
    edit digits,
    partial.from_full(rounding.given),
    group => is_consistent(matrices.block(rounding.given, group)),
    group => search(rounding.among(group)),
  )

  digits
}

// No target may be over a unit further from its repair than the furthest is by hand. Those with no
// part in the contradiction only move if no rounding is found around them within that limit.
fn search(rounding: Rounding) -> Digits {
  by_hand = weakening.by_hand(rounding)

  // A hair is left for the rounding of the distances themselves.
  limit = rounding.furthest(by_hand) + 0.999999
  if enumerating.closest_that_agrees(rounding, limit) is some(digits) { return digits }

  cells = cells(rounding, limit, true)
  polished = annealing.polished(cells, in_units(rounding, by_hand), eigenvalue_tolerance)
  best = best_of(
    rounding,
    [by_hand, digits_of(rounding, polished)][..] + with_twins_alike(rounding, limit),
    limit,
  )
  if rounding.keeps_bystanders(best) { return best }

  best_of(rounding, [best][..] + annealed(rounding, cells, eigenvalue_tolerance), limit)
}

// The searches only propose. This is what holds their tables to the rules.
fn best_of(rounding: Rounding, proposed: [Digits], limit: F64) -> Digits {
  proposed
      .filter(
        digits => rounding.furthest(digits) <= limit and is_consistent(rounding.table_of(digits))
      )
      .min_by(
        digits => (
          not rounding.keeps_bystanders(digits),
          rounding.gaps(digits).sum(gap => gap * gap),
        )
      )
    else panic("even the rounding by hand was ruled out")
}

// Anneals around the targets that have no part in the contradiction.
//
// Twins can only keep their 1 or -1 if their targets with each other column are rounded alike. So
// the search sees just the first of them, and the others copy it.
fn with_twins_alike(rounding: Rounding, limit: F64) -> List<Digits> {
  var firsts = List<Int>(), copies = List<(Int, Int)>()
  for j in 0..rounding.given.size {
    at = firsts.find_where(i => rounding.unrounded[i][j].abs() >= 1.0 - twin_gap) else firsts.size
    if at == firsts.size { firsts.push(j) }
    copies.push((at, if rounding.unrounded[firsts[at]][j] < 0.0 { -1 } else { 1 }))
  }

  // Copies magnify an eigenvalue that's just below zero, by no more than their number.
  tolerance = eigenvalue_tolerance / F64(1 + copies.size - firsts.size)
  merged = rounding.among(firsts)
  annealed(merged, cells(merged, limit, false), tolerance).map(digits => {
    table = merged.table_of(digits)
    List.filled_by(copies.size, i => List.filled_by(copies.size, j => {
      ((a, first_sign), (b, second_sign)) = (copies[i], copies[j])
      if rounding.is_bystander(i, j) {
        none
      } else {
        first_sign * second_sign * rounding.nearest_units(table[a][b])
      }
    }))
  })
}

// Returns what each of a few annealings found.
fn annealed(rounding: Rounding, cells: [List<Cell>], tolerance: F64) -> List<Digits> {
  work = annealing_work / rounding.given.size.pow(3)
  sweeps = work.clamp(least_sweeps, most_sweeps)
  start = in_units(rounding, rounding.nearest_digits())
  List
    .filled_by((work / (10 * sweeps)).clamp(1, most_annealings), seed => seed)
    .filter_map(seed => annealing.closest(cells, start, tolerance, sweeps, seed))
    .map(units => digits_of(rounding, units))
}

// Each target's range. One with no part in the contradiction has none, unless `may_move_any`.
fn cells(rounding: Rounding, limit: F64, may_move_any: Bool) -> List<List<Cell>> {
  scale = F64(rounding.scale())
  List.filled_by(rounding.given.size, i => List.filled_by(rounding.given.size, j => {
    is_bystander = rounding.is_bystander(i, j)
    goal = scale * if is_bystander { rounding.given[i][j] } else { rounding.unrounded[i][j] }
    room = if i == j or (is_bystander and not may_move_any) { 0.0 } else { limit }
    (low, high) = (max(goal - room, -scale), min(goal + room, scale))
    Cell { goal, low, high, may_be_goal: is_bystander }
  }))
}

fn in_units(rounding: Rounding, digits: Digits) -> Matrix {
  List.filled_by(rounding.given.size, i => List.filled_by(rounding.given.size, j => {
    digits[min(i, j)][max(i, j)].map(units => F64(units))
      else (F64(rounding.scale()) * rounding.given[i][j])
  }))
}

fn digits_of(rounding: Rounding, units: Matrix) -> Digits {
  List.filled_by(rounding.given.size, i => List.filled_by(rounding.given.size, j => {
    if rounding.is_bystander(i, j) and units[i][j] == F64(rounding.scale()) * rounding.given[i][j] {
      return none
    }

    units[i][j].to_int() else panic("a rounded target isn't a number")
  }))
}

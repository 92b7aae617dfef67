// Shortens a repair's targets to a few decimal places, in such a way that they still agree.
//
// A repair is at the very edge of what's possible, so rounding each target to its nearest often
// brings the contradiction back.
part weakening

import ./annealing { Cell }
import ./consistency { eigenvalue_tolerance, is_consistent }
import ./groups
import ./matrices { Matrix, dot, is_square, is_table, with_slack }
import ./partial

pub type Places = Int where 1 <= it <= 6

// The unrounded repair's arithmetic moves a target that has no part in it by less than this.
const noise = 1e-10

// Two columns are twins if their repaired target is this close to 1 or -1.
const twin_gap = 1e-9

// How many units either way the exhaustive search moves a target from its nearest.
const reach = 3

// A try or a sweep takes longer in a larger table. So each search gets this many, divided by the
// square or the cube of the table's size.
const exhaustive_work = 1_000_000
const annealing_work = 1_000_000_000

// The sweeps in each half of an annealing. A small table is annealed several times.
const least_sweeps = 15
const most_sweeps = 100
const most_annealings = 8

// Each target above the diagonal in units of the last place, or none where it's left as given.
type Digits = List<List<Int?>>

type Rounding { given: Matrix, unrounded: Matrix, places: Places }

// How many units of the last place make 1.
fn Rounding.scale(self) -> Int { 10.pow(@places) }

fn Rounding.among(self, columns: [Int]) -> Rounding {
  (given, unrounded) = (matrices.block(@given, columns), matrices.block(@unrounded, columns))
  Rounding { given, unrounded, places: @places }
}

// `unrounded` is the repair of the targets that were `given`.
pub fn to_places(given: Matrix, unrounded: Matrix, places: Places) -> Matrix {
  proved require is_table(given)
  claim is_table(result) and is_consistent(result) and changes_have_places(given, result, places)

  rounding = Rounding { given, unrounded, places }
  rounded = rounding.table_of(rounding.search_each_group())
  if not is_consistent(rounded) { panic("the rounded targets contradict one another") }
  rounded
}

fn Rounding.search_each_group(self) -> Digits {
  var digits: Digits = List.filled(@given.size, List.filled(@given.size, none))
  groups.repair_each(
    edit digits,
    partial.from_full(@given),
    group => is_consistent(matrices.block(@given, group)),
    group => @among(group).search(),
  )

  digits
}

// No target may be over a unit further from its repair than the furthest is by hand. Those with no
// part in the contradiction only move if no rounding is found around them within that limit.
fn Rounding.search(self) -> Digits {
  by_hand = @by_hand()

  // A hair is left for the rounding of the distances themselves.
  limit = @furthest(by_hand) + 0.999999
  if @closest(limit) is some(digits) { return digits }

  cells = @cells(limit, true)
  polished = annealing.polished(cells, @in_units(by_hand), eigenvalue_tolerance)
  best = @best_of([by_hand, @digits_of(polished)][..] + @with_twins_alike(limit), limit)
  if @keeps_bystanders(best) { return best }

  @best_of([best][..] + @annealed(cells, eigenvalue_tolerance), limit)
}

// The searches only propose. This is what holds their tables to the rules.
fn Rounding.best_of(self, proposed: [Digits], limit: F64) -> Digits {
  proposed
      .filter(digits => @furthest(digits) <= limit and is_consistent(@table_of(digits)))
      .min_by(digits => (not @keeps_bystanders(digits), @gaps(digits).sum(gap => gap * gap)))
    else panic("even the rounding by hand was ruled out")
}

// Whether every target with no part in the contradiction is as it was given.
fn Rounding.keeps_bystanders(self, digits: Digits) -> Bool {
  for i, row in @table_of(digits) {
    for j in 0..i {
      if not @has_part(i, j) and row[j] != @given[i][j] { return false }
    }
  }

  true
}

// How far each target is from its repair, in units.
fn Rounding.gaps(self, digits: Digits) -> List<F64> {
  var gaps = List<F64>()
  for i, row in @table_of(digits) {
    for j in 0..i { gaps.push((row[j] - @unrounded[i][j]).abs() * F64(@scale())) }
  }

  gaps
}

fn Rounding.furthest(self, digits: Digits) -> F64 { @gaps(digits).max() else 0.0 }

// Another way to round one target, and what it adds to the sum of squared distances.
data Move { first: Int, second: Int, units: Int, cost: F64 }

// Some places in the list of moves, from the lowest up, and their cost together.
data Choice { moves: List<Int>, cost: F64 }

fn is_cheaper(a: Choice, b: Choice) -> Bool { a.cost < b.cost }

// Tries the roundings in order of their distance, so the first that agrees is the closest. Beyond
// half a dozen columns, there are often too many to try.
fn Rounding.closest(self, limit: F64) -> Digits? {
  nearest = @nearest()
  moves =
    @moves_from(nearest).filter(move => @distance(move.first, move.second, move.units) <= limit)
  var choices = Heap.of([Choice { moves: [], cost: 0.0 }], is_cheaper)
  for _ in 0..=exhaustive_work / @given.size.pow(2) {
    choice = try choices.pop(is_cheaper)
    var digits = copy nearest
    for at in choice.moves { digits[moves[at].first][moves[at].second] = moves[at].units }
    if is_consistent(@table_of(digits)) { return digits }

    // Adding the next move, with the last one and in its place, reaches every choice just once.
    next = (choice.moves.last() else -1) + 1
    if next == moves.size { continue }
    for kept in max(choice.moves.size - 1, 0)..=choice.moves.size {
      chosen = choice.moves[..kept] + [next]
      choices.push(Choice { cost: chosen.sum(at => moves[at].cost), moves: chosen }, is_cheaper)
    }
  }

  none
}

// From the cheapest up.
fn Rounding.moves_from(self, nearest: Digits) -> List<Move> {
  var moves = List<Move>()
  for first, row in nearest {
    for second in first + 1..row.size {
      start = row[second] else continue
      for units in max(start - reach, -@scale())..=min(start + reach, @scale()) {
        cost = @distance(first, second, units).powi(2) - @distance(first, second, start).powi(2)
        if units != start { moves.push(Move { first, second, units, cost }) }
      }
    }
  }

  moves.sorted_by(move => move.cost)
}

// How far these digits are from a pair's unrounded target, in units.
fn Rounding.distance(self, i: Int, j: Int, units: Int) -> F64 {
  (F64(units) - @unrounded[i][j] * F64(@scale())).abs()
}

// Anneals around the targets that have no part in the contradiction.
//
// Twins can only keep their 1 or -1 if their targets with each other column are rounded alike. So
// the search sees just the first of them, and the others copy it.
fn Rounding.with_twins_alike(self, limit: F64) -> List<Digits> {
  var firsts = List<Int>(), copies = List<(Int, Int)>()
  for j in 0..@given.size {
    at = firsts.find_where(i => @unrounded[i][j].abs() >= 1.0 - twin_gap) else firsts.size
    if at == firsts.size { firsts.push(j) }
    copies.push((at, if @unrounded[firsts[at]][j] < 0.0 { -1 } else { 1 }))
  }

  // Copies magnify an eigenvalue that's just below zero, by no more than their number.
  tolerance = eigenvalue_tolerance / F64(1 + copies.size - firsts.size)
  merged = @among(firsts)
  merged.annealed(merged.cells(limit, false), tolerance).map(digits => {
    table = merged.table_of(digits)
    List.filled_by(copies.size, i => List.filled_by(copies.size, j => {
      ((a, first_sign), (b, second_sign)) = (copies[i], copies[j])
      if @has_part(i, j) { first_sign * second_sign * @nearest_units(table[a][b]) } else { none }
    }))
  })
}

// Returns what each of a few annealings found.
fn Rounding.annealed(self, cells: [List<Cell>], tolerance: F64) -> List<Digits> {
  work = annealing_work / @given.size.pow(3)
  sweeps = work.clamp(least_sweeps, most_sweeps)
  start = @in_units(@nearest())
  List
    .filled_by((work / (10 * sweeps)).clamp(1, most_annealings), seed => seed)
    .filter_map(seed => annealing.closest(cells, start, tolerance, sweeps, seed))
    .map(units => @digits_of(units))
}

// Each target's range. One with no part in the contradiction has none, unless `may_move_any`.
fn Rounding.cells(self, limit: F64, may_move_any: Bool) -> List<List<Cell>> {
  scale = F64(@scale())
  List.filled_by(@given.size, i => List.filled_by(@given.size, j => {
    is_bystander = not @has_part(i, j)
    goal = scale * if is_bystander { @given[i][j] } else { @unrounded[i][j] }
    room = if i == j or (is_bystander and not may_move_any) { 0.0 } else { limit }
    (low, high) = (max(goal - room, -scale), min(goal + room, scale))
    Cell { goal, low, high, may_be_goal: is_bystander }
  }))
}

fn Rounding.in_units(self, digits: Digits) -> Matrix {
  List.filled_by(@given.size, i => List.filled_by(@given.size, j => {
    digits[min(i, j)][max(i, j)].map(units => F64(units)) else (F64(@scale()) * @given[i][j])
  }))
}

fn Rounding.digits_of(self, units: Matrix) -> Digits {
  List.filled_by(@given.size, i => List.filled_by(@given.size, j => {
    if not @has_part(i, j) and units[i][j] == F64(@scale()) * @given[i][j] { return none }
    units[i][j].to_int() else panic("a rounded target isn't a number")
  }))
}

// Targets with no part in the contradiction are left as given.
fn Rounding.nearest(self) -> Digits {
  List.filled_by(@given.size, i => List.filled_by(@given.size, j => {
    if @has_part(i, j) { @nearest_units(@unrounded[i][j]) } else { none }
  }))
}

fn Rounding.nearest_units(self, target: F64) -> Int {
  (target * F64(@scale())).round().to_int() else panic("a target isn't a number")
}

fn Rounding.has_part(self, i: Int, j: Int) -> Bool {
  not @unrounded[i][j].is_near(@given[i][j], noise)
}

fn Rounding.table_of(self, digits: Digits) -> Matrix {
  claim if is_table(@given) {
    is_table(result) and changes_have_places(@given, result, @places)
  }

  matrices.unit_symmetric(@given.size, (i, j) => {
    if digits[i][j] is some(units) { decimal(units, @places) } else { @given[i][j] }
  })
}

// Dividing two whole numbers rounds just once, as reading the digits does.
fn decimal(units: Int, places: Places) -> F64 {
  require units.abs() <= 10.pow(places)
  claim -1.0 <= result <= 1.0 and has_places(result, places)

  // Adding 0.0 changes nothing, but lets the prover see that the result isn't -0.
  F64(units) / F64(10.pow(places)) + 0.0
}

// The number is the float that's nearest to one with this many decimal places, and isn't -0.
pub spec fn has_places(number: F64, places: Int) -> Bool {
  scale = [1.0, 10.0, 100.0, 1e3, 1e4, 1e5, 1e6].get(places) else return false
  not identical(number, -0.0)
    and any units in -1_000_000..=1_000_000 { number == F64(units) / scale }
}

spec fn changes_have_places(given: Matrix, rounded: Matrix, places: Int) -> Bool {
  is_square(given, given.size) and is_square(rounded, given.size) and every i in 0..given.size {
    every j in i + 1..given.size {
      identical(rounded[i][j], given[i][j]) or has_places(rounded[i][j], places)
    }
  }
}

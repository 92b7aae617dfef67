// Shortens a repair's targets to a few decimal places, in such a way that they still agree.
//
// A repair is at the very edge of what's possible, so rounding each target to its nearest often
// brings the contradiction back.
import ./matrices { Matrix, is_square, is_table }
import ./targets { contradicting_groups, is_consistent }

pub type Places = Int where 1 <= it <= 6

// The unrounded repair's arithmetic moves a target that has no part in it by less than this.
const noise = 1e-10

// Two columns are twins if their repaired target is this close to 1 or -1.
const twin_gap = 1e-9

// The first push lifts the lowest eigenvalues to this much of the last place, and each lifts them
// higher than the one before.
const first_lift = 0.05
const lift_growth = 1.05
const max_pushes = 300

// How many units either way the exhaustive search moves a target from its nearest.
const reach = 3

// A try takes longer in a larger table. So each search gets this many, divided by the square or the
// cube of the table's size, which holds it to a fraction of a second.
const exhaustive_work = 1_000_000
const polishing_work = 2_000_000_000

// Each target above the diagonal in units of the last place, or none where it's left as given.
type Digits = List<List<Int?>>

type Rounding { given: Matrix, unrounded: Matrix, places: Places }

// How many units of the last place make 1.
fn Rounding.scale(self) -> Int { 10.pow(@places) }

// `unrounded` is the repair of the targets that were `given`.
pub fn to_places(given: Matrix, unrounded: Matrix, places: Places) -> Matrix {
  proved require is_table(given)
  claim is_table(result) and is_consistent(result) and changes_have_places(given, result, places)

  rounding = Rounding { given, unrounded, places }
  rounded = rounding.table_of(rounding.search_each_group())
  if not is_consistent(rounded) { panic("the rounded targets contradict one another") }
  rounded
}

fn Rounding.search_each_group(self) -> Digits {
  var digits: Digits = List.filled(@given.size, List.filled(@given.size, none))
  for columns in contradicting_groups(@given) {
    (given, unrounded) = (matrices.block(@given, columns), matrices.block(@unrounded, columns))
    matrices.set_block(
      edit digits,
      columns,
      Rounding { given, unrounded, places: @places }.search(),
    )
  }

  digits
}

// Targets with no part in the contradiction only move if they leave no room to round the others.
// The last resort is a table of zeros, which always agrees.
fn Rounding.search(self) -> Digits {
  if @closest() is some(digits) { return digits }

  size = @given.size
  @polished(@pushed(false) else @pushed(true) else List.filled(size, List.filled(size, some(0))))
}

// Another way to round one target, and what it adds to the sum of squared distances.
data Move { first: Int, second: Int, units: Int, cost: F64 }

// Some places in the list of moves, from the lowest up, and their cost together.
data Choice { moves: List<Int>, cost: F64 }

fn is_cheaper(a: Choice, b: Choice) -> Bool { a.cost < b.cost }

// Tries the roundings in order of their distance, so the first that agrees is the closest. Beyond
// half a dozen columns, there are often too many to try.
fn Rounding.closest(self) -> Digits? {
  nearest = @nearest(@unrounded)
  moves = @moves_from(nearest)
  var choices = Heap.of([Choice { moves: [], cost: 0.0 }], is_cheaper)
  for _ in 0..=exhaustive_work / @given.size.pow(2) {
    choice = try choices.pop(is_cheaper)
    var digits = copy nearest
    for at in choice.moves { digits[moves[at].first][moves[at].second] = moves[at].units }
    if is_consistent(@table_of(digits)) { return digits }

    // Adding the next move, with the last one and in its place, reaches every choice just once.
    next = (choice.moves.last() else -1) + 1
    if next == moves.size { continue }
    for kept in max(choice.moves.size - 1, 0)..=choice.moves.size {
      chosen = choice.moves[..kept] + [next]
      choices.push(Choice { cost: chosen.sum(at => moves[at].cost), moves: chosen }, is_cheaper)
    }
  }

  none
}

// From the cheapest up.
fn Rounding.moves_from(self, nearest: Digits) -> List<Move> {
  var moves = List<Move>()
  for first, row in nearest {
    for second in first + 1..row.size {
      start = row[second] else continue
      for units in max(start - reach, -@scale())..=min(start + reach, @scale()) {
        cost = @distance(first, second, units).powi(2) - @distance(first, second, start).powi(2)
        if units != start { moves.push(Move { first, second, units, cost }) }
      }
    }
  }

  moves.sorted_by(move => move.cost)
}

// How far these digits are from a pair's unrounded target, in units.
fn Rounding.distance(self, i: Int, j: Int, units: Int) -> F64 {
  (F64(units) - @unrounded[i][j] * F64(@scale())).abs()
}

// Brings one target at a time a unit closer wherever they still agree, until none can be.
fn Rounding.polished(self, take digits: Digits) -> Digits {
  nearest = @nearest(@unrounded)
  var best = digits, untried = List<(Int, Int)>(), has_moved = true
  for _ in 0..polishing_work / @given.size.pow(3) {
    if untried.is_empty() and has_moved { (untried, has_moved) = (@strays(best, nearest), false) }
    (i, j) = untried.pop() else break
    units = best[i][j] else panic("a target that's as given can't stray")

    // A target with no part in the contradiction goes straight back to what was given.
    best[i][j] = nearest[i][j].map(goal => units + (goal - units).sign())
    if is_consistent(@table_of(best)) { has_moved = true } else { best[i][j] = units }
  }

  best
}

// The pairs that aren't at their nearest, with the furthest last.
fn Rounding.strays(self, digits: Digits, nearest: Digits) -> List<(Int, Int)> {
  var strays = List<(F64, Int, Int)>()
  for i, row in digits {
    for j in i + 1..row.size {
      if row[j] is some(units) and row[j] != nearest[i][j] {
        strays.push((@distance(i, j, units), i, j))
      }
    }
  }

  strays.sorted().map(((_, i, j)) => (i, j))
}

// Rounds each target's aim, and moves the aims so as to lift the lowest eigenvalues of the result,
// until it agrees. So the first targets to move are those that help most, and were nearest to being
// rounded the other way.
fn Rounding.pushed(self, may_move_any: Bool) -> Digits? {
  var aims = copy @unrounded, lift = first_lift / F64(@scale())
  for _ in 0..max_pushes {
    digits = @nearest(@with_twins_alike(aims))
    rounded = @table_of(digits)
    if is_consistent(rounded) { return digits }

    // The push raises the diagonal too, so it's scaled back to ones.
    push = matrices.map_eigenvalues(rounded, value => max(lift - value, 0.0))
    aims = matrices.unit_symmetric(aims.size, (i, j) => {
      if not (may_move_any or @has_part(i, j)) { return aims[i][j] }
      scaled = (aims[i][j] + push[i][j]) / ((1.0 + push[i][i]) * (1.0 + push[j][j])).sqrt()
      scaled.clamp(-1.0, 1.0)
    })

    lift *= lift_growth
  }

  none
}

// Twins' targets with any other column have to be rounded alike, so each takes its first twin's
// aims.
fn Rounding.with_twins_alike(self, aims: Matrix) -> Matrix {
  columns = List.filled_by(aims.size, i => i)
  firsts =
    columns.map(j => columns[..j].find_where(i => @unrounded[i][j].abs() >= 1.0 - twin_gap) else j)
  matrices.unit_symmetric(aims.size, (i, j) => {
    if not @has_part(i, j) { return aims[i][j] }
    aims[firsts[i]][firsts[j]] * 1.0.copysign(@unrounded[firsts[i]][i] * @unrounded[firsts[j]][j])
  })
}

// A target with no part in the contradiction stays as given until its aim is half a unit away.
fn Rounding.nearest(self, aims: Matrix) -> Digits {
  List.filled_by(aims.size, i => List.filled_by(aims.size, j => {
    if not @has_part(i, j) and aims[i][j].is_near(@given[i][j], 0.5 / F64(@scale())) { return none }
    (aims[i][j] * F64(@scale())).round().to_int() else panic("a target's aim isn't a number")
  }))
}

fn Rounding.has_part(self, i: Int, j: Int) -> Bool {
  not @unrounded[i][j].is_near(@given[i][j], noise)
}

fn Rounding.table_of(self, digits: Digits) -> Matrix {
  claim if is_table(@given) {
    is_table(result) and changes_have_places(@given, result, @places)
  }

  matrices.unit_symmetric(@given.size, (i, j) => {
    if digits[i][j] is some(units) { decimal(units, @places) } else { @given[i][j] }
  })
}

// Dividing two whole numbers rounds just once, as reading the digits does.
fn decimal(units: Int, places: Places) -> F64 {
  require units.abs() <= 10.pow(places)
  claim -1.0 <= result <= 1.0 and has_places(result, places)

  // Adding 0.0 changes nothing, but lets the prover see that the result isn't -0.
  F64(units) / F64(10.pow(places)) + 0.0
}

// The number is the float that's nearest to one with this many decimal places, and isn't -0.
pub spec fn has_places(number: F64, places: Int) -> Bool {
  scale = [1.0, 10.0, 100.0, 1e3, 1e4, 1e5, 1e6].get(places) else return false
  not identical(number, -0.0)
    and any units in -1_000_000..=1_000_000 { number == F64(units) / scale }
}

spec fn changes_have_places(given: Matrix, rounded: Matrix, places: Int) -> Bool {
  is_square(given, given.size) and is_square(rounded, given.size) and every i in 0..given.size {
    every j in i + 1..given.size {
      identical(rounded[i][j], given[i][j]) or has_places(rounded[i][j], places)
    }
  }
}

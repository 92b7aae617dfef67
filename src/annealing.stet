// Searches for a table of whole numbers that agrees, and is close to some goals by least squares.
// The numbers are targets in units of their last place.
//
// It moves one entry at a time by a unit, so as to lower
//
//     the sum of squared distances  -  lift * the log of the determinant
//
// The *lift* first grows, which pushes the table into agreement, and then fades, which lets it
// settle back against the edge. Until the table agrees, some *slack* is added to its diagonal.
import random { Rng }
import ./consistency { is_consistent_within }
import ./matrices { Matrix, with_slack }

// Over its sweeps, the lift can grow by this factor, and then it fades to this value.
const lift_range = 1e5
const last_lift = 0.1

// The slack stays at about twice what's needed. With less, the first rounding's errors are pinned
// in place.
const needed_share = 0.45

// A move that raises the cost is sometimes taken anyway, since the gain from moving many entries
// together is often too slight for any one of them. The temperature is this times the lift, over
// the number of columns.
const heat = 1.5

const max_polishing_sweeps = 20

// An entry can be any whole number from `low` to `high`. If `may_be_goal`, it can also be exactly
// its goal.
pub data Cell { goal: F64, low: F64, high: F64, may_be_goal: Bool }

// The entry's next value on the side that `direction` points to.
fn Cell.next(self, value: F64, direction: F64) -> F64 {
  whole = if direction > 0.0 { value.floor() + 1.0 } else { value.ceil() - 1.0 }
  if @may_be_goal and min(value, whole) < @goal < max(value, whole) { @goal } else { whole }
}

// The table's diagonal holds the number of units that make 1. It agrees if no eigenvalue is further
// below zero than that many times `tolerance`.
type Search { cells: [List<Cell>], table: Matrix, tolerance: F64, rng: Rng }

// Returns none if it finds no table that agrees. The seed only varies the search from one try to
// the next, so a table's rounding never depends on the caller's random numbers.
pub fn closest(
  cells: [List<Cell>],
  start: Matrix,
  tolerance: F64,
  sweeps: Int,
  seed: Int,
) -> Matrix? {
  var search = Search { cells, table: start, tolerance, rng: random.new(seed) }
  lift = try search.push_into_agreement(sweeps)

  var best = copy search.table, least = search.squares()
  for at in 0..sweeps {
    progress = F64(at) / F64(sweeps)
    faded = lift * (last_lift / lift).pow(progress)
    if not search.sweep(0.0, faded, heat * (1.0 - 0.8 * progress)) or not search.agrees(0.0) {
      break
    }

    if search.squares() < least { (best, least) = (copy search.table, search.squares()) }
  }

  polished(cells, best, tolerance)
}

// Brings one entry at a time a unit closer wherever the table still agrees, until none can be.
pub fn polished(cells: [List<Cell>], start: Matrix, tolerance: F64) -> Matrix {
  var search = Search { cells, table: start, tolerance, rng: random.new(0) }, best = copy start
  for _ in 0..max_polishing_sweeps {
    if not search.sweep(0.0, 0.0, 0.0) or search.table == best or not search.agrees(0.0) { break }
    best = copy search.table
  }

  best
}

// Returns the lift that it took.
fn Search.push_into_agreement(edit self, sweeps: Int) -> F64? {
  // No entry is more than half a unit from a table that agrees.
  var slack = F64(@table.size), lift = 4.0 * (1.0 + @squares()) / F64(@table.size)
  for _ in 0..sweeps {
    if @agrees(0.0) { return lift }
    for _ in 0..10 {
      if not @agrees(needed_share * slack) { break }
      slack *= needed_share.sqrt()
    }

    if not @sweep(slack, lift, heat) { break }
    lift *= lift_range.pow(1.0 / F64(sweeps))
  }

  none
}

fn Search.squares(self) -> F64 {
  var sum = 0.0
  for i, row in @table {
    for j in 0..i { sum += (row[j] - @cells[i][j].goal).powi(2) }
  }

  sum
}

fn Search.agrees(self, slack: F64) -> Bool {
  scale = @table[0][0]
  targets = @table.map(row => row.map(entry => entry / scale))
  is_consistent_within(targets, slack / scale + @tolerance)
}

// Gives each entry its chances to move, and returns false if the table didn't agree to begin with.
//
// A column's *room* is the part of its diagonal that the other columns don't account for, and the
// determinant is proportional to it. With `normal`, which is half of the room's gradient, a move in
// that column can be judged at once, and the inverse only has to be brought up to date afterward.
simd fn Search.sweep(edit self, slack: F64, lift: F64, warmth: F64) -> Bool {
  size = @table.size
  temperature = warmth * lift / F64(size)
  var inverse =
    matrices.inverse(with_slack(@table, slack + @tolerance * @table[0][0])) else return false
  for i in 0..size {
    own = copy inverse[i]
    var room = 1.0 / own[i], normal = own.map(entry => entry / own[i]), has_moved = false
    for turn in 0..2 * size {
      j = if turn < size { turn } else { turn - size }
      (cell, value) = (@cells[i][j], @table[i][j])
      next = cell.next(value, (cell.goal - value) * room + lift * normal[j])
      if not (cell.low <= next <= cell.high) { continue }

      // Without column i, the inverse's row j would be this much less of `own`.
      (step, share) = (next - value, own[j] / own[i])
      next_room = room + step * (2.0 * normal[j] - step * (inverse[j][j] - share * own[j]))
      if not (next_room > 0.0) { continue }
      added = step * (next + value - 2.0 * cell.goal)
      if not is_taken(added, lift, next_room / room, temperature, edit @rng) { continue }

      add_both(edit normal, -step, inverse[j], step * share, own)
      (@table[i][j], @table[j][i], room, has_moved) = (next, next, next_room, true)
    }

    if not has_moved { continue }
    for j, edit row in inverse {
      add_both(edit row, -own[j] / own[i], own, normal[j] / room, normal)
    }
  }

  true
}

simd fn add_both(edit sums: [F64], a: F64, xs: [F64], b: F64, ys: [F64]) {
  require xs.size == sums.size, ys.size == sums.size

  for i in 0..sums.size { sums[i] += a * xs[i] + b * ys[i] }
}

// Metropolis's rule, for a move that adds this to the squares and multiplies the determinant by
// `ratio`. Most moves have almost no chance, which shows without taking a log.
inline fn is_taken(added: F64, lift: F64, ratio: F64, temperature: F64, edit rng: Rng) -> Bool {
  if added - lift * (ratio - 1.0) > 6.0 * temperature { return false }
  cost = added - lift * ratio.ln()
  cost < 0.0 or rng.float() < (-cost / temperature).exp()
}

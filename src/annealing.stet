// Searches for digits that agree, and are close to the unrounded repair by least squares. All of
// its numbers are in units of the last place.
//
// It moves one entry at a time by a unit, so as to lower
//
//     the sum of squared distances  -  lift * the log of the determinant
//
// The *lift* first grows, which pushes the table into agreement, and then fades, which lets it
// settle back against the edge. Until the table agrees, some *slack* is added to its diagonal.
import random { Rng }
import ./consistency { eigenvalue_tolerance, is_consistent_within }
import ./digits { Digits, Rounding }
import ./matrices { Matrix, with_slack }

// A sweep takes longer in a larger table. So there are this many, divided by the cube of its size.
const work = 1_000_000_000

// The sweeps in each half of an annealing. A small table is annealed several times.
const least_sweeps = 15
const most_sweeps = 100
const most_annealings = 8

// Over its sweeps, the lift can grow by this factor, and then it fades to this value.
const lift_range = 1e5
const last_lift = 0.1

// The slack stays at about twice what's needed. With less, the first rounding's errors are pinned
// in place.
const needed_share = 0.45

// A move that raises the cost is sometimes taken anyway, since the gain from moving many entries
// together is often too slight for any one of them. The temperature is this times the lift, over
// the number of columns.
const heat = 1.5

const max_polishing_sweeps = 20

pub type Freedom = keep_bystanders | move_bystanders

// Returns what each of a few annealings found. No target in those is over `limit` units from its
// repair, and no eigenvalue is further below zero than `tolerance`.
pub fn proposals(rounding: Rounding, limit: F64, freedom: Freedom, tolerance: F64) -> List<Digits> {
  space = Space.of(rounding, limit, freedom, tolerance)
  start = rounding.nearest_digits()
  all_sweeps = work / rounding.given.size.pow(3)
  sweeps = all_sweeps.clamp(least_sweeps, most_sweeps)
  seeds = List.filled_by((all_sweeps / (10 * sweeps)).clamp(1, most_annealings), seed => seed)
  seeds.filter_map(seed => anneal(space, start, sweeps, seed))
}

// Brings digits that agree closer, and moves each bystander back toward what was given.
pub fn polished(rounding: Rounding, start: Digits, limit: F64) -> Digits {
  space = Space.of(rounding, limit, :move_bystanders, eigenvalue_tolerance)
  entries: Digits =
    matrices.symmetric(start.size, none, (i, j) => { space.cells[i][j].entry_at(try start[i][j]) })

  polish(space, entries)
}

// An entry can be any whole number from `low` to `high`. A bystander's can also be none, which puts
// it exactly at its goal.
data Cell { goal: F64, low: F64, high: F64, is_bystander: Bool }

fn Cell.value(self, entry: Int?) -> F64 { entry.map(units => F64(units)) else @goal }

// A bystander that was given as this very number of units needs no digits of its own.
fn Cell.entry_at(self, units: Int) -> Int? {
  if @is_bystander and F64(units) == @goal { none } else { units }
}

// The next entry on the side that `direction` points to. A bystander stops at its goal on the way.
fn Cell.next(self, entry: Int?, direction: F64) -> Int? {
  units = entry else {
    beside = if direction > 0.0 { @goal.floor() + 1.0 } else { @goal.ceil() - 1.0 }
    return beside.to_int() else panic("a target isn't a number")
  }

  // Most of a rounding's time is spent near here, and a branch on the direction would slow it.
  next = units + 2 * Int(direction > 0.0) - 1
  is_at_goal = @is_bystander and F64(min(units, next)) <= @goal <= F64(max(units, next))
  if is_at_goal { none } else { next }
}

// The tables that a search may visit. `scale` is the number of units that make 1.
type Space { cells: List<List<Cell>>, scale: F64, tolerance: F64 }

fn Space.of(rounding: Rounding, limit: F64, freedom: Freedom, tolerance: F64) -> Space {
  (size, scale) = (rounding.given.size, F64(rounding.scale()))
  cells = List.filled_by(size, i => List.filled_by(size, j => {
    is_bystander = rounding.is_bystander(i, j)
    goal = scale * if is_bystander { rounding.given[i][j] } else { rounding.unrounded[i][j] }
    room = if i == j or (is_bystander and freedom is :keep_bystanders) { 0.0 } else { limit }
    Cell { goal, low: max(goal - room, -scale), high: min(goal + room, scale), is_bystander }
  }))

  Space { cells, scale, tolerance }
}

// Its entries are the same on both sides of the diagonal.
type Search { space: read Space, entries: Digits, rng: Rng }

// Returns none if it finds no table that agrees. The seed only varies the search from one try to
// the next, so a table's rounding never depends on the caller's random numbers.
fn anneal(space: Space, start: Digits, sweeps: Int, seed: Int) -> Digits? {
  var search = Search { space, entries: start, rng: random.new(seed) }
  lift = try search.push_into_agreement(sweeps)

  var best = copy search.entries, least = search.squares()
  for at in 0..sweeps {
    progress = F64(at) / F64(sweeps)
    faded = lift * (last_lift / lift).pow(progress)
    if not search.sweep(0.0, faded, heat * (1.0 - 0.8 * progress)) or not search.agrees(0.0) {
      break
    }

    squares = search.squares()
    if squares < least { (best, least) = (copy search.entries, squares) }
  }

  polish(space, best)
}

// Brings one entry at a time a unit closer wherever the table still agrees, until none can be.
fn polish(space: Space, start: Digits) -> Digits {
  var search = Search { space, entries: start, rng: random.new(0) }, best = copy start
  for _ in 0..max_polishing_sweeps {
    if not search.sweep(0.0, 0.0, 0.0) or search.entries == best or not search.agrees(0.0) { break }
    best = copy search.entries
  }

  best
}

// Returns the lift that it took.
fn Search.push_into_agreement(edit self, sweeps: Int) -> F64? {
  // No entry is more than half a unit from a table that agrees.
  var slack = F64(@entries.size), lift = 4.0 * (1.0 + @squares()) / F64(@entries.size)
  for _ in 0..sweeps {
    if @agrees(0.0) { return lift }
    for _ in 0..10 {
      if not @agrees(needed_share * slack) { break }
      slack *= needed_share.sqrt()
    }

    if not @sweep(slack, lift, heat) { break }
    lift *= lift_range.pow(1.0 / F64(sweeps))
  }

  none
}

simd fn Search.values(self) -> Matrix {
  List.filled_by(@entries.size, i => {
    (cells, entries) = (@space.cells[i][..], @entries[i][..])
    List.filled_by(entries.size, j => cells[j].value(entries[j]))
  })
}

fn Search.squares(self) -> F64 {
  var sum = 0.0
  for i, cells in @space.cells {
    for j, entry in @entries[i][..i] { sum += (cells[j].value(entry) - cells[j].goal).powi(2) }
  }

  sum
}

simd fn Search.agrees(self, slack: F64) -> Bool {
  var targets = @values()
  for edit row in targets {
    for edit target in row { target /= @space.scale }
  }

  is_consistent_within(targets, slack / @space.scale + @space.tolerance)
}

// Gives each entry its chances to move, and returns false if the table didn't agree to begin with.
//
// A column's *room* is the part of its diagonal that the other columns don't account for, and the
// determinant is proportional to it. With `normal`, which is half of the room's gradient, a move in
// that column can be judged at once, and the inverse only has to be brought up to date afterward.
simd fn Search.sweep(edit self, slack: F64, lift: F64, warmth: F64) -> Bool {
  size = @entries.size
  temperature = warmth * lift / F64(size)
  raised = with_slack(@values(), slack + @space.tolerance * @space.scale)
  var inverse = matrices.inverse(raised) else return false
  for i, cells in @space.cells {
    own = copy inverse[i]
    var room = 1.0 / own[i], normal = own.map(weight => weight / own[i]), has_moved = false
    for turn in 0..2 * size {
      j = if turn < size { turn } else { turn - size }
      (cell, entry) = (cells[j], @entries[i][j])
      if cell.low == cell.high { continue }
      value = cell.value(entry)
      next_entry = cell.next(entry, (cell.goal - value) * room + lift * normal[j])
      next = cell.value(next_entry)
      if not (cell.low <= next <= cell.high) { continue }

      // Without column i, the inverse's row j would be this much less of `own`.
      (step, share) = (next - value, own[j] / own[i])
      next_room = room + step * (2.0 * normal[j] - step * (inverse[j][j] - share * own[j]))
      if not (next_room > 0.0) { continue }
      added = step * (next + value - 2.0 * cell.goal)
      if not is_taken(added, lift, next_room / room, temperature, edit @rng) { continue }

      add_both(edit normal, -step, inverse[j], step * share, own)
      (@entries[i][j], @entries[j][i], room, has_moved) = (next_entry, next_entry, next_room, true)
    }

    if not has_moved { continue }
    for j, edit row in inverse {
      add_both(edit row, -own[j] / own[i], own, normal[j] / room, normal)
    }
  }

  true
}

simd fn add_both(edit sums: [F64], a: F64, xs: [F64], b: F64, ys: [F64]) {
  require xs.size == sums.size, ys.size == sums.size

  for i in 0..sums.size { sums[i] += a * xs[i] + b * ys[i] }
}

// Metropolis's rule, for a move that adds this to the squares and multiplies the determinant by
// `ratio`. Most moves have almost no chance, which shows without taking a log.
inline fn is_taken(added: F64, lift: F64, ratio: F64, temperature: F64, edit rng: Rng) -> Bool {
  if added - lift * (ratio - 1.0) > 6.0 * temperature { return false }
  cost = added - lift * ratio.ln()
  cost < 0.0 or rng.float() < (-cost / temperature).exp()
}

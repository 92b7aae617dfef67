// Steers normal scores toward targets that are near the most that their columns' ties allow.
//
// There, a correlation hardly follows its aim. The first search then pushes that aim until no
// scores can have them all, and every pair pays for it. So this goes on with scores that stay
// possible.
//
// Each column's weights are a direction, and two columns' scores are correlated by the cosine of
// the angle between them. So any directions give scores that are possible. When the pairs want
// angles that don't fit together, the ones to give way are those whose correlations hardly depend
// on theirs, as between a price and a rare event that's already confined to the highest prices.
import math { pi }
import ./aiming { Aimed }
import ./arrangements { Arrangement }
import ./holding { undisturbed }
import ./matrices { Matrix, add_scaled, dot }
import ./misses { are_within, largest, met, safely_met, squared_error }
import ./ranks { Ranking, fine_among }
import ./scores
import ./swapping

// Returns `start`'s own arrangement, unless steering and swapping find a better one.
pub fn toward_missed_targets(
  columns: [Ranking],
  independent: [List<F64>],
  targets: Matrix,
  take start: Aimed,
) -> Arrangement {
  proved require start.arrangement.is_faithful_to(columns)
  claim result.is_faithful_to(columns)

  (fine, before) = (fine_among(columns), start.arrangement.misses(targets))
  if fine.size == columns.size
      or are_within(before, safely_met)
      or not are_within(matrices.block(before, fine), met)
      or not ranks.could_reach(columns, targets, met) {
    return start.arrangement
  }

  narrow = narrow_misses(columns)
  var found = narrowest_pass(columns, independent, targets, start.aims, narrow)
  if width(found.misses(targets), narrow) <= 1.0 {
    found = swapping.closer(columns, targets, found)
  }

  // The fine columns only give up any ground so that every target can be met.
  after = found.misses(targets)
  is_fair = are_within(after, met) or are_within(matrices.block(after, fine), undisturbed)
  if is_fair and standing(after) < standing(before) { found } else { start.arrangement }
}

// Meeting every target counts first, and then the least squares.
fn standing(misses: Matrix) -> (Bool, F64) { (largest(misses) > met, squared_error(misses)) }

// A miss is *narrow* if it's within this, or within twice what chance does to its pair. A few swaps
// can make that up.
const always_narrow = 0.03

// The largest narrow miss for each pair.
fn narrow_misses(columns: [Ranking]) -> Matrix {
  chances = columns.map(column => column.chance())
  chances.map(a => chances.map(b => max(always_narrow, 2.0 * min(a, b))))
}

// The widest miss, as a multiple of what's narrow for its pair.
fn width(misses: Matrix, narrow: Matrix) -> F64 {
  largest(
    List.filled_by(misses.size, i => List.filled_by(misses.size, j => misses[i][j] / narrow[i][j]))
  )
}

// Steering ends after this many passes in all, or some in a row that didn't take a tenth off the
// width. It has less patience while the width is over `far_off`.
const max_passes = 60
const patience = 10
const short_patience = 4
const far_off = 1.3

// The most rounds that it spends between two passes, on balancing the pairs.
const max_rounds = 300

// Steers from these aims, and returns the pass whose misses had the least width.
fn narrowest_pass(
  columns: [Ranking],
  independent: [List<F64>],
  targets: Matrix,
  aims: Matrix,
  narrow: Matrix,
) -> Arrangement {
  claim result.is_faithful_to(columns)

  // That many rounds take about as long as a pass.
  rounds = min(max_rounds, 1 + independent[0].size / columns.size)
  var course = Course(scores.weights_for(aims))
  var best = Arrangement.following(columns, independent, course.weights)
  var misses = best.misses(targets), least = width(misses, narrow), record = least, idle_passes = 0
  for _ in 1..max_passes {
    invariant best.is_faithful_to(columns)

    if idle_passes >= if least > far_off { short_patience } else { patience } { break }
    course.correct(misses, rounds)
    next = Arrangement.following(columns, independent, course.weights)
    misses = next.misses(targets)
    if are_within(misses, safely_met) { return next }
    if width(misses, narrow) < least { (best, least) = (next, width(misses, narrow)) }
    (record, idle_passes) = if least < 0.9 * record {
      (least, 0)
    } else {
      (record, idle_passes + 1)
    }
  }

  best
}

// How much of a score of its own each column starts with. Directions that all lay in one plane
// could never leave it.
const own_share = 0.05

// Each row of `weights` has a length of 1.
type Course { weights: Matrix, pairs: List<List<Pair>> = [] }

fn Course.new(take weights: Matrix) -> Course {
  var directions = weights
  for i, edit direction in directions {
    direction[i] += own_share
    normalize(edit direction)
  }

  Course { weights: directions }
}

// The correlations of the scores that the weights give.
fn Course.aims(self) -> Matrix { @weights.map(a => @weights.map(b => dot(a, b))) }

// `misses` are how far the last weights left each correlation below its target. More `rounds` find
// a better balance between the pairs.
fn Course.correct(edit self, misses: Matrix, rounds: Int) {
  aims = @aims()
  @pairs = List.filled_by(aims.size, i => List.filled_by(aims.size, j => {
    (angle, miss) = (angle_of(aims[i][j]), misses[i][j])
    if @pairs.is_empty() { Pair { angle, miss } } else { @pairs[i][j].after(angle, miss) }
  }))

  @weights = balanced(@weights, @pairs.map(row => row.map(pair => pair.spring())), rounds)
}

// A pair's slope is how fast its correlation falls as its angle widens. It's measured from the
// recent passes, where each counts half as much as the next, and starts at 1 with this much weight.
const first_weight = 1e-4
const least_slope = 0.01
const most_slope = 1.5

// The slope changes with the angle, so a pair asks for no larger a turn than this, in radians.
const widest_turn = 0.3

// A pair that keeps missing runs up a debt, which makes it pull harder than those that are close.
// Each pass adds half of its miss, and forgives a little.
const forgiven = 0.0015
const most_debt = 0.03

// What the passes have shown about two columns.
data Pair { angle: F64, miss: F64, debt: F64 = 0.0, turns: F64 = 0.0, losses: F64 = 0.0 }

fn Pair.after(self, angle: F64, miss: F64) -> Pair {
  (turn, owed) = (angle - @angle, @debt + miss / 2.0)
  Pair {
    angle,
    miss,
    debt: (owed - owed.clamp(-forgiven, forgiven)).clamp(-most_debt, most_debt),
    turns: @turns / 2.0 + turn * turn,
    losses: @losses / 2.0 + turn * (miss - @miss),
  }
}

// The angle that would make up a pair's miss, and how hard it pulls for each radian that it's away.
data Spring { angle: F64, stiffness: F64 }

// A spring starts out pulling as hard as its pair misses, whatever its slope. So the directions
// can only come to rest with a miss if no others would meet every target.
fn Pair.spring(self) -> Spring {
  pull = @miss + @debt
  slope = ((@losses + first_weight) / (@turns + first_weight)).clamp(least_slope, most_slope)
  room = min(widest_turn, if pull > 0.0 { @angle } else { pi - @angle })
  stiffness = max(slope, if pull.abs() < room { pull.abs() / room } else { 1.0 })
  Spring { angle: (@angle - pull / stiffness).clamp(0.0, pi), stiffness }
}

// Lets the springs turn the directions, with Nesterov's momentum.
fn balanced(start: Matrix, springs: [List<Spring>], rounds: Int) -> Matrix {
  var current = copy start, previous = copy start
  for round in 0..rounds {
    momentum = F64(round) / F64(round + 3)
    var ahead = copy current
    for i, edit direction in ahead {
      add_scaled(edit direction, momentum, current[i])
      add_scaled(edit direction, -momentum, previous[i])
      normalize(edit direction)
    }

    previous = replace(edit current, List.filled_by(ahead.size, i => pulled(ahead, i, springs[i])))
  }

  current
}

// Turns one direction half as far as its springs ask on average, since the others turn too.
fn pulled(directions: Matrix, column: Int, springs: [Spring]) -> List<F64> {
  own = directions[column]
  var sum = List.filled(own.size, 0.0), own_weight = 0.0
  for j, other in directions {
    if j == column { continue }
    cosine = dot(own, other)
    angle = angle_of(cosine)

    // The part of `other` that's at right angles to `own` is as long as the angle's sine, which
    // is zero for two that are in line.
    weight = springs[j].stiffness * (angle - springs[j].angle) / max(angle.sin(), 1e-9)
    add_scaled(edit sum, weight, other)
    own_weight += 2.0 * springs[j].stiffness - weight * cosine
  }

  add_scaled(edit sum, own_weight, own)
  normalize(edit sum)
  sum
}

// Rounding can leave a cosine just past 1 or -1.
fn angle_of(cosine: F64) -> F64 { cosine.clamp(-1.0, 1.0).acos() }

fn normalize(edit direction: [F64]) {
  length = dot(direction, direction).sqrt()
  for edit weight in direction { weight /= length }
}

// Steers normal scores toward targets that are near the most that their columns' ties allow.
//
// Each column's weights are a direction, and two columns' scores are correlated by the cosine of
// the angle between them. So any directions give scores that are possible. When the pairs want
// angles that don't fit together, the ones to give way are those whose correlations hardly depend
// on theirs, as between a price and a rare event that's already confined to the highest prices.
import math { pi }
import ./matrices { Matrix, add_scaled, dot }

// How much of a score of its own each column starts with. Directions that all lay in one plane
// could never leave it.
const own_share = 0.05

// A pair's slope is how fast its correlation falls as its angle widens. It's measured from the
// recent passes, where each counts half as much as the next, and starts at 1 with this much weight.
const first_weight = 1e-4
const least_slope = 0.01
const most_slope = 1.5

// The slope changes with the angle, so a pair asks for no larger a turn than this, in radians.
const widest_turn = 0.3

// A pair that keeps missing runs up a debt, which makes it pull harder than those that are close.
// Each pass adds half of its miss, and forgives a little.
const forgiven = 0.0015
const most_debt = 0.03

// What the passes have shown about two columns.
data Pair { angle: F64, miss: F64, debt: F64 = 0.0, turns: F64 = 0.0, losses: F64 = 0.0 }

fn Pair.after(self, angle: F64, miss: F64) -> Pair {
  (turn, owed) = (angle - @angle, @debt + miss / 2.0)
  Pair {
    angle,
    miss,
    debt: (owed - owed.clamp(-forgiven, forgiven)).clamp(-most_debt, most_debt),
    turns: @turns / 2.0 + turn * turn,
    losses: @losses / 2.0 + turn * (miss - @miss),
  }
}

// The angle that would make up a pair's miss, and how hard it pulls for each radian that it's away.
data Spring { angle: F64, stiffness: F64 }

// A spring starts out pulling as hard as its pair misses, whatever its slope. So the directions
// can only come to rest with a miss if no others would meet every target.
fn Pair.spring(self) -> Spring {
  pull = @miss + @debt
  slope = ((@losses + first_weight) / (@turns + first_weight)).clamp(least_slope, most_slope)
  room = min(widest_turn, if pull > 0.0 { @angle } else { pi - @angle })
  stiffness = max(slope, if pull.abs() < room { pull.abs() / room } else { 1.0 })
  Spring { angle: (@angle - pull / stiffness).clamp(0.0, pi), stiffness }
}

// Each row of `weights` has a length of 1.
pub type Course { pub readonly weights: Matrix, pairs: List<List<Pair>> = [] }

pub fn Course.new(take weights: Matrix) -> Course {
  var directions = weights
  for i, edit direction in directions {
    direction[i] += own_share
    normalize(edit direction)
  }

  Course { weights: directions }
}

// The correlations of the scores that the weights give.
pub fn Course.aims(self) -> Matrix { @weights.map(a => @weights.map(b => dot(a, b))) }

// `misses` are how far the last weights left each correlation below its target. More `rounds` find
// a better balance between the pairs.
pub fn Course.correct(edit self, misses: Matrix, rounds: Int) {
  aims = @aims()
  @pairs = List.filled_by(aims.size, i => List.filled_by(aims.size, j => {
    (angle, miss) = (angle_of(aims[i][j]), misses[i][j])
    if @pairs.is_empty() { Pair { angle, miss } } else { @pairs[i][j].after(angle, miss) }
  }))

  @weights = balanced(@weights, @pairs.map(row => row.map(pair => pair.spring())), rounds)
}

// Lets the springs turn the directions, with Nesterov's momentum.
fn balanced(start: Matrix, springs: [List<Spring>], rounds: Int) -> Matrix {
  var current = copy start, previous = copy start
  for round in 0..rounds {
    momentum = F64(round) / F64(round + 3)
    var ahead = copy current
    for i, edit direction in ahead {
      add_scaled(edit direction, momentum, current[i])
      add_scaled(edit direction, -momentum, previous[i])
      normalize(edit direction)
    }

    previous = replace(edit current, List.filled_by(ahead.size, i => pulled(ahead, i, springs[i])))
  }

  current
}

// Turns one direction half as far as its springs ask on average, since the others turn too.
fn pulled(directions: Matrix, column: Int, springs: [Spring]) -> List<F64> {
  own = directions[column]
  var sum = List.filled(own.size, 0.0), own_weight = 0.0
  for j, other in directions {
    if j == column { continue }
    cosine = dot(own, other)
    angle = angle_of(cosine)

    // The part of `other` that's at right angles to `own` is as long as the angle's sine, which
    // is zero for two that are in line.
    weight = springs[j].stiffness * (angle - springs[j].angle) / max(angle.sin(), 1e-9)
    add_scaled(edit sum, weight, other)
    own_weight += 2.0 * springs[j].stiffness - weight * cosine
  }

  add_scaled(edit sum, own_weight, own)
  normalize(edit sum)
  sum
}

// Rounding can leave a cosine just past 1 or -1.
fn angle_of(cosine: F64) -> F64 { cosine.clamp(-1.0, 1.0).acos() }

fn normalize(edit direction: [F64]) {
  length = dot(direction, direction).sqrt()
  for edit weight in direction { weight /= length }
}

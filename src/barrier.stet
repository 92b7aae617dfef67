// Finds the table with the greatest determinant among those that have some given entries.
//
// At the edge of what's possible every determinant is 0, so a little *slack* is added to the
// diagonal, which is the same as weakening every target by one factor. The slack starts at 1 and
// shrinks, and each answer is the start of the search for the next.
//
// The answer's inverse is 0 at each blank (Dempster, 1972). So the unknowns are that inverse's
// other entries, called *weights* here, and Newton's method finds those with the least cost:
//
//     the sum of weight * target  -  half the log of the inverse's determinant
//
// The cost has no least value if the targets contradict one another. Newton's equations have a
// condition of about 1 / slack^2, which is why floats won't do.
import ./matrices { Matrix }
import ./partial { Partial }
import ./precise { Factor, Precise, dot }

// Newton's decrement says how far weights are from their best. Below 1, it proves that there's a
// table with these targets, and each further step then squares it.
const roughly_settled = 0.25
const fully_settled = 1e-12

// Each slack takes about 5 steps, and hard cases a few dozen.
const max_steps = 200

// A target on or above the diagonal. One that's on it has half of the inverse's entry as its
// weight.
data Term { first: Int, second: Int, target: F64 }

type Search { size: Size, terms: List<Term>, slack: F64 }

// Weights that make an inverse with positive eigenvalues.
type Point { weights: List<Precise>, inverse: Factor, cost: F64 }

// What Newton's method knows at a point.
type Survey {
  point: Point,
  table: List<List<Precise>>,
  curvature: Factor,
  step: List<Precise>,
  decrement: F64,
}

pub data Found { slack: F64, table: Matrix }

// Returns the table for `least_slack`, or else for the least power of ten that leaves room for one.
pub fn greatest_determinant(targets: Partial, least_slack: F64) -> Found? {
  (search, rough) = try tighten(Search.of(targets), least_slack, (_, _) => false)
  best = search.polish(rough)
  Found { slack: search.slack, table: best.table.map(row => row.map(entry => entry.high)) }
}

// Returns the slack that `greatest_determinant` would reach, and is quicker.
pub fn slack_needed(targets: Partial, least_slack: F64) -> F64? {
  if not partial.has_blank(targets) {
    rows = targets.map(row => row.filter_map(target => target.map(value => Precise.of(value))))
    return slacks(least_slack).last_where(slack => are_eigenvalues_above(rows, -slack))
  }

  (search, survey) = try tighten(Search.of(targets), least_slack, needs_no_slack)
  if needs_no_slack(search, survey) { least_slack } else { search.slack }
}

// A roughly settled table is so near one with the exact targets that their eigenvalues differ by
// less than half.
fn needs_no_slack(search: Search, survey: Survey) -> Bool {
  are_eigenvalues_above(survey.table, 2.0 * search.slack)
}

fn are_eigenvalues_above(take matrix: List<List<Precise>>, limit: F64) -> Bool {
  for i, edit row in matrix { row[i] = row[i].minus(Precise.of(limit)) }
  Factor.of(matrix) is not none
}

// The powers of ten from 0.1 down, and then `least`.
fn slacks(least: F64) -> List<F64> {
  List.filled_by(15, at => 1.0 / 10.0.powi(at + 1)).filter(slack => slack > least) + [least]
}

// Shrinks the slack until it's `least_slack`, or leaves no room, or `is_done` says so.
fn tighten(
  take search: Search,
  least_slack: F64,
  is_done: fn(Search, Survey) -> Bool,
) -> (Search, Survey)? {
  start = try search.point_at(search.terms.map(term => Precise.of(term.on_diagonal() / 4.0)))
  var survey = try search.settle(start)
  for slack in slacks(least_slack) {
    if is_done(search, survey) { break }
    tighter = Search { ..search, slack }
    guess = try tighter.guess_from(search, survey)
    survey = tighter.settle(guess) else break
    search = tighter
  }

  (search, survey)
}

fn Term.on_diagonal(self) -> F64 {
  if @first == @second { 1.0 } else { 0.0 }
}

fn Search.of(targets: Partial) -> Search {
  var terms = List<Term>()
  for first, row in targets {
    for second in first..row.size {
      if row[second] is some(target) { terms.push(Term { first, second, target }) }
    }
  }

  Search { size: targets.size, terms, slack: 1.0 }
}

// The entries that the table should have.
fn Search.aims(self) -> List<Precise> {
  @terms.map(term => Precise.of(term.target).plus(Precise.of(term.on_diagonal() * @slack)))
}

fn Search.point_at(self, take weights: List<Precise>) -> Point? {
  var rows = List.filled(@size, List.filled(@size, precise.zero))
  for at, term in @terms {
    rows[term.first][term.second] = weights[at].scaled(1.0 + term.on_diagonal())
  }

  inverse = try Factor.of(rows)
  cost = dot(weights, @aims()).high - inverse.log_determinant() / 2.0
  Point { weights, inverse, cost }
}

fn Search.survey(self, take point: Point) -> Survey? {
  table = point.inverse.inverse()
  curvature = try Factor.of(@curvatures(table))
  aims = @aims()
  misses = List.filled_by(@terms.size, at => {
    table[@terms[at].first][@terms[at].second].minus(aims[at])
  })

  step = curvature.solve(misses)
  Survey { decrement: (2.0 * dot(step, misses).high).abs().sqrt(), point, table, curvature, step }
}

// The upper triangle of the cost's second derivatives.
simd fn Search.curvatures(self, table: [List<Precise>]) -> List<List<Precise>> {
  var rows = List<List<Precise>>()
  for at, term in @terms {
    (a, b) = (table[term.first][..], table[term.second][..])
    var row = List.filled(@terms.size, precise.zero)
    for k, other in @terms[at..] {
      row[at + k] =
        a[other.first].times(b[other.second]).plus(a[other.second].times(b[other.first]))
    }

    rows.push(row)
  }

  rows
}

// Returns none if there's no table at this slack, or so little room that none can be found.
fn Search.settle(self, take start: Point) -> Survey? {
  var point = start
  for _ in 0..max_steps {
    // This sum is above zero if there's any table with positive eigenvalues and these entries.
    if dot(point.weights, @aims()).high <= 0.0 { return none }

    survey = try @survey(point)
    if survey.decrement <= roughly_settled { return survey }
    point = try @best_along(survey.point, survey.step)
  }

  none
}

// Takes whole steps from a roughly settled point, until only rounding is left.
fn Search.polish(self, take rough: Survey) -> Survey {
  var best = rough
  for _ in 0..max_steps {
    if best.decrement <= fully_settled { break }
    point = @moved(best.point, best.step, 1.0) else break
    next = @survey(point) else break
    if not (next.decrement < best.decrement / 2.0) { break }
    best = next
  }

  best
}

// Near the edge, weights grow as 1 / slack, so this follows their tangent on that scale.
fn Search.guess_from(self, previous: Search, survey: Survey) -> Point? {
  stretch = (previous.slack - @slack) * previous.slack / @slack
  step = survey.curvature.solve(@terms.map(term => Precise.of(term.on_diagonal() * stretch)))
  start = try @point_at(survey.point.weights)
  @best_along(start, step) else start
}

// Tries twice the step, and then halves it for as long as that helps. Returns none if no length
// lowers the cost.
fn Search.best_along(self, start: Point, step: [Precise]) -> Point? {
  var best: Point? = none
  for halvings in -1..30 {
    if @moved(start, step, 0.5.powi(halvings)) is some(next)
        and next.cost < (best?.cost else start.cost) {
      best = next
    } else if best is not none {
      break
    }
  }

  best
}

fn Search.moved(self, start: Point, step: [Precise], length: F64) -> Point? {
  @point_at(List.filled_by(step.size, at => start.weights[at].plus(step[at].scaled(length))))
}

// Finds the table with the greatest determinant among those that have some given entries.
//
// At the edge of what's possible every determinant is 0, so a little *slack* is added to the
// diagonal, which is the same as weakening every target by one factor. The slack starts at 1 and
// shrinks, and each answer is the start of the search for the next.
//
// The answer's inverse is 0 at each blank (Dempster, 1972). So the unknowns are that inverse's
// other entries, called *weights* here, and Newton's method finds those with the least cost:
//
//     the sum of weight * target  -  half the log of the inverse's determinant
//
// The cost has no least value if the targets contradict one another. Newton's equations have a
// condition of about 1 / slack^2, which is why floats won't do.
//
// In a repair, some targets are *loose*. Each moves by give * weight, and adds half of
// give * weight^2 to the cost. As the *give* shrinks, that leads to the least squares.
import ./curvature { Curvature, Method, quickest_method }
import ./matrices { Matrix }
import ./partial { Partial }
import ./precise { Factor, Precise, dot }
import ./terms { Term }

// Newton's decrement says how far weights are from their best. Below 1, it proves that there's a
// table with these targets, and each further step then squares it.
const roughly_settled = 0.25
const fully_settled = 1e-11

// Least squares are off by about the give, or by its square root for a target that's at the edge
// already. It goes as low as rounding allows, which tells a slight change from none.
const most_give = 1e-7
const least_give = 1e-18

// Rounding keeps larger weights than this from settling fully.
const largest_weight = 1e23

// Enough slack to cover the rounding of targets to floats.
const rounding_slack = 1e-13

// Each slack takes about 5 steps, and hard cases a few dozen.
const max_steps = 200
const max_whole_steps = 8

type Search { size: Size, terms: List<Term>, method: Method, slack: F64 = 1.0, give: F64 = 1.0 }

// Weights that make an inverse with positive eigenvalues.
type Point { weights: List<Precise>, inverse: Factor, cost: Precise }

// What Newton's method knows at a point.
type Survey {
  search: Search,
  point: Point,
  table: List<List<Precise>>,
  curvature: Curvature,
  step: List<Precise>,
  decrement: F64,
}

// Returns the table for `slack`, or else for the least power of ten that leaves room for one.
pub fn greatest_determinant(targets: Partial, slack: F64) -> Matrix? {
  start = try Search.of(targets, targets).start()
  best = try start.follow(shrinking_to(slack).map(next => (next, 1.0)))
  best.table.map(row => row.map(entry => entry.high))
}

// Returns `least_slack` if that leaves room for a table, and otherwise the least power of ten that
// does.
pub fn slack_needed(targets: Partial, least_slack: F64) -> F64? {
  (try Search.of(targets, targets).start()).tighten(least_slack).1
}

// Whether this slack leaves room for a table. Columns with no blank are eliminated first, so that
// the search only covers the others, by their correlations once those columns are accounted for.
pub fn has_room(targets: Partial, slack: F64) -> Bool {
  complete = partial.complete_columns(targets)
  others = List.filled_by(targets.size, i => i).filter(i => not complete.has(i))
  factor = Factor.of(complete.map(i => complete.map(j => entry_of(targets, i, j, slack))))
    else return false
  links = others.map(i => complete.map(j => entry_of(targets, i, j, slack)))
  shares = links.map(link => factor.solve(link))
  rest = List.filled_by(others.size, a => List.filled_by(others.size, b => {
    (i, j) = (others[a], others[b])
    if targets[i][j] is none {
      none
    } else {
      some(entry_of(targets, i, j, slack).minus(dot(shares[a], links[b])).high)
    }
  }))

  variances = List.filled_by(others.size, a => rest[a][a] else panic("a blank on the diagonal"))
  if not variances.all(variance => variance > 0.0) { return false }
  scaled = partial.table_of(
    others.size,
    (a, b) => rest[a][b].map(entry => entry / (variances[a] * variances[b]).sqrt()),
  )
  others.is_empty() or slack_needed(scaled, rounding_slack) == rounding_slack
}

fn entry_of(targets: Partial, i: Int, j: Int, slack: F64) -> Precise {
  target = targets[i][j] else panic("a blank has no entry")
  Precise.of(target).plus(Precise.of(if i == j { slack } else { 0.0 }))
}

// How far a loose target moved, and the rate at which that varies with the log of both the slack
// and the give.
pub data Change { first: Int, second: Int, amount: F64, drift: F64 }
pub data Changes { slack: F64, changes: List<Change> }

// Finds the least squares for the targets that are blank in `held`, and the slack that it took.
pub fn least_squares(targets: Partial, held: Partial, least_slack: F64) -> Changes? {
  // The slack has to shrink first. If both do at once, a loose target that pulls against held ones
  // at the edge bends the path so sharply that it takes thousands of steps.
  (tight, needed) = (try Search.of(targets, held).start()).tighten(least_slack)

  // With so little slack, rounding now and then stops the give too soon.
  for spare in [2.0, 20.0, 200.0, 2000.0] {
    slack = spare * needed
    start = tight.advance(slack, 1.0) else continue
    best = start.follow(shrinking_to(least_give).map(give => (slack, give))) else continue
    if best.search.give <= most_give { return Changes { slack, changes: best.changes() } }
  }

  none
}

fn Survey.changes(self) -> List<Change> {
  give = @search.give
  tangent = @tangent(@search.slack, give)
  var changes = List<Change>()
  for at, term in @search.terms {
    if not term.is_loose { continue }
    amount = give * @point.weights[at].high
    drift = amount - give * tangent[at].high
    changes.push(Change { first: term.first, second: term.second, amount, drift })
  }

  changes
}

fn are_eigenvalues_above(matrix: [List<Precise>], limit: F64) -> Bool {
  var shifted = copy matrix
  for i, edit row in shifted { row[i] = row[i].minus(Precise.of(limit)) }
  Factor.of(shifted) is not none
}

// The powers of ten from 0.1 down, and then `least`.
fn shrinking_to(least: F64) -> List<F64> {
  List.filled_by(20, at => 1.0 / 10.0.powi(at + 1)).filter(power => power > least) + [least]
}

// Shrinks the slack for as long as there's room, and returns the least that there's room for. It
// stops early if the table is plainly inside the edge.
fn Survey.tighten(take self, least_slack: F64) -> (Survey, F64) {
  var survey = self
  for slack in shrinking_to(least_slack) {
    // A roughly settled table is so near one with the exact targets that their eigenvalues differ
    // by less than half.
    if are_eigenvalues_above(survey.table, 2.0 * survey.search.slack) {
      return (survey, least_slack)
    }

    survey = survey.advance(slack, 1.0) else break
  }

  (survey, survey.search.slack)
}

// Takes each slack and give in turn, and settles fully at the last one that rounding allows.
fn Survey.follow(take self, stages: [(F64, F64)]) -> Survey? {
  var passed: List<(Search, Point)> = [(@search, @point)]
  var survey = self
  for (slack, give) in stages {
    survey = survey.advance(slack, give) else break
    if survey.point.weights.any(weight => weight.high.abs() > largest_weight) { break }
    passed.push((survey.search, survey.point))
  }

  for (search, point) in reverse passed {
    if search.settle_fully(point) is some(best) { return best }
  }

  none
}

fn Search.start(self) -> Survey? {
  @settle(try @point_at(@terms.map(term => Precise.of(term.on_diagonal() / 4.0))))
}

// Settles at another slack and give. Near the edge, weights grow as 1 over those, so it starts by
// following their tangent on that scale.
fn Survey.advance(self, slack: F64, give: F64) -> Survey? {
  next = Search { ..copy @search, slack, give }
  step = @tangent(stretch(@search.slack, slack), stretch(@search.give, give))
  start = try next.point_at(copy @point.weights)
  next.settle(next.best_along(start, step) else start)
}

fn stretch(from: F64, to: F64) -> F64 { (from - to) * from / to }

// How the settled weights change, to first order, as the slack and the give fall by these amounts.
fn Survey.tangent(self, slack: F64, give: F64) -> List<Precise> {
  @curvature.solve(List.filled_by(@search.terms.size, at => {
    @search.terms[at].excess(@point.weights[at], slack, give)
  }))
}

fn Search.of(targets: Partial, held: Partial) -> Search {
  var terms = List<Term>()
  for first, row in targets {
    for second in first..row.size {
      if row[second] is some(target) {
        terms.push(Term { first, second, target, is_loose: held[first][second] is none })
      }
    }
  }

  Search { size: targets.size, method: quickest_method(targets.size, terms), terms }
}

// The entries that the table should have.
fn Search.aims(self, weights: [Precise]) -> List<Precise> {
  List.filled_by(@terms.size, at => {
    Precise.of(@terms[at].target).plus(@terms[at].excess(weights[at], @slack, @give))
  })
}

// The inverse of the table that these weights give.
fn Search.inverse_from(self, weights: [Precise]) -> List<List<Precise>> {
  var rows = List.filled(@size, List.filled(@size, precise.zero))
  for at, term in @terms {
    entry = weights[at].scaled(1.0 + term.on_diagonal())
    (rows[term.first][term.second], rows[term.second][term.first]) = (entry, entry)
  }

  rows
}

fn Search.point_at(self, take weights: List<Precise>) -> Point? {
  inverse = try Factor.of(@inverse_from(weights))

  // The aims would count all of give * weight^2 for a loose target, and only half belongs.
  halved = weights.map(weight => weight.scaled(0.5))
  cost = dot(weights, @aims(halved)).minus(Precise.of(inverse.log_determinant() / 2.0))
  Point { weights, inverse, cost }
}

fn Search.survey(self, take point: Point) -> Survey? {
  table = point.inverse.inverse()
  curvature = try Curvature.of(@method, @terms, @give, table, @inverse_from(point.weights))
  aims = @aims(point.weights)
  misses = List.filled_by(@terms.size, at => {
    table[@terms[at].first][@terms[at].second].minus(aims[at])
  })

  step = curvature.solve(misses)
  decrement = (2.0 * dot(step, misses).high).abs().sqrt()
  Survey { search: self, decrement, point, table, curvature, step }
}

// Returns none if there's no table at this slack, or so little room that none can be found.
fn Search.settle(self, take start: Point) -> Survey? {
  var point = start
  for _ in 0..max_steps {
    if @is_refuted_by(point.weights) { return none }
    survey = try @survey(point)
    if survey.decrement <= roughly_settled { return survey }
    point = try @best_along(survey.point, survey.step)
  }

  none
}

// The weights and the entries of any table with positive eigenvalues have a dot product above zero.
// A loose entry is at most 2 in size, so this gives it its best chance.
fn Search.is_refuted_by(self, weights: [Precise]) -> Bool {
  var entries = @aims(weights)
  for at, term in @terms {
    if term.is_loose { entries[at] = Precise.of(2.0.copysign(weights[at].high)) }
  }

  dot(weights, entries).high <= 0.0
}

// Takes whole steps from a roughly settled point.
fn Search.settle_fully(self, take start: Point) -> Survey? {
  var point = start
  for _ in 0..max_whole_steps {
    survey = try @survey(point)
    if survey.decrement <= fully_settled { return survey }
    point = try @moved(survey.point, survey.step, 1.0)
  }

  none
}

// Tries twice the step, and then halves it for as long as that helps. Returns none if no length
// lowers the cost.
fn Search.best_along(self, start: Point, step: [Precise]) -> Point? {
  var best: Point? = none
  for halvings in -1..30 {
    if @moved(start, step, 0.5.powi(halvings)) is some(next)
        and next.cost.minus(best?.cost else start.cost).high < 0.0 {
      best = next
    } else if best is not none {
      break
    }
  }

  best
}

fn Search.moved(self, start: Point, step: [Precise], length: F64) -> Point? {
  @point_at(List.filled_by(step.size, at => start.weights[at].plus(step[at].scaled(length))))
}

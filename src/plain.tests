// Slow versions for the tests to compare with, and inputs for them to try. Nothing here shares any
// code with the package.
import random

// Ranks count from 1, and ties share the mean of theirs.
pub fn average_ranks<T: Ordered>(values: [T]) -> List<F64> {
  values.map(value => {
    F64(values.count(other => other < value)) + F64(values.count(other => other == value) + 1) / 2.0
  })
}

// Spearman's correlation, as textbooks define it.
pub fn spearman<A: Ordered, B: Ordered>(first: [A], second: [B]) -> F64? {
  xs = average_ranks(first)
  ys = average_ranks(second)
  mean = F64(xs.size + 1) / 2.0
  var xx = 0.0, yy = 0.0, xy = 0.0
  for i in 0..xs.size {
    xx += (xs[i] - mean) * (xs[i] - mean)
    yy += (ys[i] - mean) * (ys[i] - mean)
    xy += (xs[i] - mean) * (ys[i] - mean)
  }

  if xx == 0.0 or yy == 0.0 { none } else { xy / xx.sqrt() / yy.sqrt() }
}

pub fn agree(a: F64?, b: F64?) -> Bool {
  if a is some(x) and b is some(y) { (x - y).abs() <= 1e-12 } else { a is none and b is none }
}

pub fn is_coarse(values: [Int]) -> Bool {
  var counts = Map<Int, Int>()
  for value in values { counts.increment(value) }
  counts.any((_, count) => count >= 2 and F64(count) > F64(values.size) / 10.0)
}

// Whether typing this many of the number's decimal places gives its very bits, and it isn't -0.
pub fn has_places(number: F64, places: Int) -> Bool {
  number.to_fixed(places).to_float()?.bits() == number.bits() and number.bits() != (-0.0).bits()
}

pub type Width = Int where 0 <= it <= 7
pub type Tenths = Int where -10 <= it <= 10

// Makes a well-formed table of targets, which may be contradictory, by cycling through `entries`.
pub fn targets_from(size: Size, entries: [Tenths]) -> List<List<F64>> {
  table_of(size, (low, high) => {
    if entries.is_empty() { return 0.0 }
    F64(entries[(high * (high - 1) / 2 + low) % entries.size]) / 10.0
  })
}

// Makes a well-formed table whose entries are hard on arithmetic: tiny, or a hair from 1, from -1
// or from the edge of what's possible. Each table mixes two such kinds.
pub fn awkward_targets(size: Size, seed: u32) -> List<List<F64>> {
  var rng = random.new(seed)
  kinds = [rng.below(7), rng.below(7)]
  drawn = List.filled_by(size, _ => List.filled_by(size, _ => {
    sign = F64(2 * rng.below(2) - 1)
    hair = 10.0.pow(-1.0 - 17.0 * rng.float())
    match kinds[rng.below(2)] {
      0 => 0.0
      1 => sign
      2 => sign * hair
      3 => sign * hair.powi(18)
      4 => sign * (1.0 - hair)
      5 => 1.0 - hair
      else => -1.0 / F64(max(size - 1, 2)) + sign * hair
    }
  }))

  table_of(size, (low, high) => drawn[low][high])
}

pub fn all_pairs(size: Size, target: F64) -> List<List<F64>> { table_of(size, (_, _) => target) }

pub fn table_of(size: Size, target: fn(Int, Int) -> F64) -> List<List<F64>> {
  List.filled_by(size, i => {
    List.filled_by(size, j => if i == j { 1.0 } else { target(min(i, j), max(i, j)) })
  })
}

// Each target is given as (first, second, target), and a pair that isn't named is at 0.
pub fn zeros_except(size: Size, targets: [(Int, Int, F64)]) -> List<List<F64>> {
  table_of(size, (i, j) => targets.first_where(named => (named.0, named.1) == (i, j))?.2 else 0.0)
}

// Each column draws its values from the first 1, 2, 4 and so on up to 128 numbers, but from no more
// than `most_values`.
pub fn tied_columns(
  column_count: Size,
  row_count: Size,
  most_values: Int,
  edit rng: random.Rng,
) -> List<List<Int>> {
  varieties = [1, 2, 4, 8, 16, 32, 64, 128].filter(variety => variety <= most_values)
  List.filled_by(column_count, _ => {
    variety = varieties[rng.below(varieties.size)]
    List.filled_by(row_count, _ => rng.below(variety))
  })
}

pub fn dot(xs: [F64], ys: [F64]) -> F64 { List.filled_by(xs.size, i => xs[i] * ys[i]).sum() }

// The square root of the sum of the entries' squared differences.
pub fn distance(a: [List<F64>], b: [List<F64>]) -> F64 {
  var sum = 0.0
  for i, row in a {
    for j, entry in row { sum += (entry - b[i][j]) * (entry - b[i][j]) }
  }

  sum.sqrt()
}

pub fn largest_gap(a: [List<F64>], b: [List<F64>]) -> F64 {
  var largest = 0.0
  for i, row in a {
    for j, entry in row { largest = max(largest, (entry - b[i][j]).abs()) }
  }

  largest
}

pub fn lowest_eigenvalue(symmetric: [List<F64>]) -> F64 {
  eigenvalues_and_vectors(symmetric).0.min() else F64.infinity()
}

// The package allows an eigenvalue of -1e-8, and this leaves a little for the rounding of its own.
pub fn expect_no_contradiction(targets: [List<F64>]) {
  expect lowest_eigenvalue(targets) > -1.001e-8
}

fn without_negative_eigenvalues(symmetric: [List<F64>]) -> List<List<F64>> {
  (values, vectors) = eigenvalues_and_vectors(symmetric)
  scaled = vectors.map(row => List.filled_by(row.size, k => row[k] * max(values[k], 0.0).sqrt()))
  scaled.map(a => scaled.map(b => dot(a, b)))
}

// Jacobi's method, which turns each pair of axes until the entry between them is zero. The vectors
// are the columns of the matrix that it returns.
fn eigenvalues_and_vectors(symmetric: [List<F64>]) -> (List<F64>, List<List<F64>>) {
  size = symmetric.size
  var rows = symmetric + all_pairs(size, 0.0)
  for _ in 0..12 {
    for p in 0..size {
      for q in p + 1..size {
        if rows[p][q].abs() < 1e-20 { continue }
        angle = (2.0 * rows[p][q] / (rows[p][p] - rows[q][q])).atan() / 2.0
        (cos, sin) = (angle.cos(), angle.sin())
        for edit row in rows {
          (row[p], row[q]) = (cos * row[p] + sin * row[q], cos * row[q] - sin * row[p])
        }

        for at in 0..size {
          (x, y) = (rows[p][at], rows[q][at])
          (rows[p][at], rows[q][at]) = (cos * x + sin * y, cos * y - sin * x)
        }
      }
    }
  }

  (List.filled_by(size, i => rows[i][i]), copy rows[size..])
}

// Gauss-Jordan elimination, for a matrix whose eigenvalues are all above zero.
pub fn inverse(matrix: [List<F64>]) -> List<List<F64>> {
  size = matrix.size
  identity = all_pairs(size, 0.0)
  var rows = List.filled_by(size, i => matrix[i] + identity[i])
  for i in 0..size {
    pivot_row = rows[i].map(entry => entry / rows[i][i])
    rows = rows.map(row => List.filled_by(2 * size, j => row[j] - row[i] * pivot_row[j]))
    rows[i] = pivot_row
  }

  rows.map(row => copy row[size..])
}

// The correlations of columns that each mix the same few independent ones, so they always agree.
// They're at the edge of what's possible if `source_count` is below `size`.
pub fn mixed_targets(size: Size, source_count: Size, edit rng: random.Rng) -> List<List<F64>> {
  mixes = List.filled_by(size, _ => List.filled_by(source_count, _ => rng.normal()))
  table_of(size, (i, j) => {
    (a, b) = (mixes[i], mixes[j])
    (dot(a, b) / (dot(a, a) * dot(b, b)).sqrt()).clamp(-1.0, 1.0)
  })
}

// Keeps anything from a quarter of the targets to all of them.
pub fn with_blanks(targets: [List<F64>], edit rng: random.Rng) -> List<List<F64?>> {
  share = 0.25 + 0.75 * rng.float()
  var kept = targets.map(row => row.map(target => some(target)))
  for j in 0..targets.size {
    for i in 0..j {
      if rng.float() > share { (kept[i][j], kept[j][i]) = (none, none) }
    }
  }

  kept
}

// Finds the least squares by alternating between the tables that have the firm targets and those
// that agree (ADMM). Blanks get any value. Returns none if it doesn't settle, as can happen
// when some targets are at the edge.
pub fn repaired(targets: [List<F64?>], firm: [List<F64?>]) -> List<List<F64>>? {
  size = targets.size
  var agreeing = all_pairs(size, 0.0), debt = List.filled(size, List.filled(size, 0.0))
  for _ in 0..1000 {
    wanted = table_of(size, (i, j) => {
      free = agreeing[i][j] - debt[i][j]
      firm[i][j] else ((free + (targets[i][j] else free)) / 2.0)
    })

    sum = List.filled_by(size, i => List.filled_by(size, j => wanted[i][j] + debt[i][j]))
    previous = replace(edit agreeing, without_negative_eigenvalues(sum))
    debt = List.filled_by(size, i => List.filled_by(size, j => sum[i][j] - agreeing[i][j]))
    if distance(agreeing, wanted) + distance(agreeing, previous) < 1e-11 { return agreeing }
  }

  none
}

// Returns a table that has these two in it, with 0 between them. `is_second` says which of its
// columns are the second's.
pub fn side_by_side(
  first: [List<F64>],
  second: [List<F64>],
  is_second: fn(Int) -> Bool,
) -> List<List<F64>> {
  sides = List.filled_by(first.size + second.size, column => is_second(column))
  places = List.filled_by(sides.size, i => sides[..i].count(side => side == sides[i]))
  table_of(sides.size, (i, j) => {
    if sides[i] != sides[j] { return 0.0 }
    if sides[i] { second[places[i]][places[j]] } else { first[places[i]][places[j]] }
  })
}

// Weakens the targets by one factor, just until their nearest roundings agree. Each turn goes just
// past the next factor at which one of those changes.
pub fn rounded_by_hand(repaired: [List<F64>], places: Int) -> List<List<F64>> {
  scale = 10.0.powi(places)
  var factor = 1.0
  loop {
    rounded = table_of(repaired.size, (i, j) => (factor * repaired[i][j] * scale).round() / scale)
    if lowest_eigenvalue(rounded) >= -1e-8 { return rounded }

    factor = 0.0
    for j, row in rounded {
      for i in 0..j {
        if row[i] == 0.0 { continue }
        factor = max(factor, (row[i].abs() - 0.5 / scale) / repaired[i][j].abs() - 1e-14)
      }
    }
  }
}

// Whether targets lead from one column to another without passing through `avoided`.
pub fn is_linked(targets: [List<F64?>], from: Int, to: Int, avoided: Int) -> Bool {
  var reached = Set.of([from])
  for _ in targets {
    for i in reached.keys() {
      for j, target in targets[i] {
        if target is not none and j != avoided { reached.add(j) }
      }
    }
  }

  reached.has(to)
}

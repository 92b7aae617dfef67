// Numbers with about 32 digits, and the little linear algebra that needs them.

// The exact sum of two floats, where `low` is what rounding would drop from `high` (Dekker, 1971).
pub data Precise { high: F64, low: F64 = 0.0 }

pub const zero = Precise { high: 0.0 }
pub const one = Precise { high: 1.0 }

pub inline fn Precise.of(value: F64) -> Precise { Precise { high: value } }

inline fn exact_sum(a: F64, b: F64) -> Precise {
  high = a + b
  from_b = high - a
  Precise { high, low: (a - (high - from_b)) + (b - from_b) }
}

pub inline fn Precise.plus(self, other: Precise) -> Precise {
  sum = @gather(other)
  exact_sum(sum.high, sum.low)
}

// Like `plus`, but lets `low` grow, so that a long sum needs just one `exact_sum` at its end.
inline fn Precise.gather(self, other: Precise) -> Precise {
  sum = exact_sum(@high, other.high)
  Precise { high: sum.high, low: @low + (sum.low + other.low) }
}

pub inline fn Precise.negated(self) -> Precise { Precise { high: -@high, low: -@low } }

pub inline fn Precise.minus(self, other: Precise) -> Precise { @plus(other.negated()) }

pub inline fn Precise.times(self, other: Precise) -> Precise {
  high = @high * other.high
  dropped = @high.mul_add(other.high, -high)
  Precise { high, low: @high.mul_add(other.low, @low.mul_add(other.high, dropped)) }
}

pub inline fn Precise.scaled(self, factor: F64) -> Precise { @times(Precise.of(factor)) }

pub inline fn Precise.over(self, divisor: Precise) -> Precise {
  rough = @high / divisor.high
  exact_sum(rough, @minus(divisor.scaled(rough)).high / divisor.high)
}

pub inline fn Precise.sqrt(self) -> Precise {
  rough = Precise.of(@high.sqrt())
  if rough.high == 0.0 { return zero }
  exact_sum(rough.high, @minus(rough.times(rough)).high / (2.0 * rough.high))
}

pub simd fn dot(xs: [Precise], ys: [Precise]) -> Precise {
  require xs.size == ys.size

  var total = zero
  for at, x in xs { total = total.gather(x.times(ys[at])) }
  exact_sum(total.high, total.low)
}

// Nearly all the time goes to subtracting one row from another. With the two parts in lists of
// their own, the processor does several entries at once.
pub type Row { highs: List<F64>, lows: List<F64> }

pub fn Row.of(values: [Precise]) -> Row {
  Row { highs: values.map(value => value.high), lows: values.map(value => value.low) }
}

pub inline fn Row.at(self, at: Int) -> Precise { exact_sum(@highs[at], @lows[at]) }

pub fn Row.entries(self) -> List<Precise> { List.filled_by(@highs.size, at => @at(at)) }

// The sum of a square matrix's rows, each multiplied by one of this row's entries.
pub simd fn Row.mix(self, rows: [Row]) -> Row {
  var sum = Row { highs: List.filled(rows.size, 0.0), lows: List.filled(rows.size, 0.0) }
  for k, row in rows { sum.subtract(@at(k).negated(), row, 0) }
  sum
}

// Subtracts `factor * other` from the entries from `start` on.
pub inline fn Row.subtract(edit self, factor: Precise, other: Row, start: Int) {
  subtract(
    edit @highs[start..],
    edit @lows[start..],
    factor,
    other.highs[start..],
    other.lows[start..],
  )
}

simd fn subtract(
  edit highs: [F64],
  edit lows: [F64],
  factor: Precise,
  other_highs: [F64],
  other_lows: [F64],
) {
  require lows.size == highs.size, other_highs.size == highs.size, other_lows.size == highs.size

  for at in 0..highs.size {
    product = factor.negated().times(Precise { high: other_highs[at], low: other_lows[at] })
    sum = Precise { high: highs[at], low: lows[at] }.gather(product)
    (highs[at], lows[at]) = (sum.high, sum.low)
  }
}

// Turns two rows through an angle, in the plane that they span.
pub simd fn rotate(edit xs: Row, edit ys: Row, cos: Precise, sin: Precise) {
  size = xs.highs.size
  rotate_parts(
    edit xs.highs[..size],
    edit xs.lows[..size],
    edit ys.highs[..size],
    edit ys.lows[..size],
    cos,
    sin,
  )
}

simd fn rotate_parts(
  edit x_highs: [F64],
  edit x_lows: [F64],
  edit y_highs: [F64],
  edit y_lows: [F64],
  cos: Precise,
  sin: Precise,
) {
  require x_lows.size == x_highs.size, y_highs.size == x_highs.size, y_lows.size == x_highs.size

  for at in 0..x_highs.size {
    x = Precise { high: x_highs[at], low: x_lows[at] }
    y = Precise { high: y_highs[at], low: y_lows[at] }
    (new_x, new_y) = (cos.times(x).plus(sin.times(y)), cos.times(y).minus(sin.times(x)))
    (x_highs[at], x_lows[at], y_highs[at], y_lows[at]) =
      (new_x.high, new_x.low, new_y.high, new_y.low)
  }
}

// A symmetric matrix, after Gaussian elimination. Each row is divided by its pivot, and only the
// entries to the right of the diagonal mean anything.
pub type Factor { rows: List<Row>, pivots: List<Precise> }

// Returns none unless every pivot is above zero, as it is when every eigenvalue is. Any from row
// `negative_from` on have to be below zero instead. It ignores the entries below the diagonal.
pub simd fn Factor.of(matrix: [List<Precise>], negative_from: Int = Int.max_value()) -> Factor? {
  var rows = List<Row>(), pivots = List<Precise>()
  for i, entries in matrix {
    var row = Row.of(entries)
    for j, earlier in rows { row.subtract(earlier.at(i).times(pivots[j]), earlier, i) }

    pivot = row.at(i)
    if not (if i < negative_from { pivot.high > 0.0 } else { pivot.high < 0.0 }) { return none }
    scale = one.over(pivot)
    for j in i + 1..entries.size {
      scaled = row.at(j).times(scale)
      (row.highs[j], row.lows[j]) = (scaled.high, scaled.low)
    }

    rows.push(row)
    pivots.push(pivot)
  }

  Factor { rows, pivots }
}

// Does to `values` what the elimination did to each column.
simd fn Factor.eliminate(self, values: [Precise]) -> List<Precise> {
  var rest = Row.of(values)
  for i, row in @rows { rest.subtract(rest.at(i), row, i + 1) }
  List.filled_by(values.size, i => rest.at(i))
}

// Returns the vector that the matrix turns into `values`.
pub simd fn Factor.solve(self, values: [Precise]) -> List<Precise> {
  var solved = @eliminate(values)
  for i, row in reverse @rows {
    var sum = solved[i].over(@pivots[i])
    for j in i + 1..solved.size {
      sum = sum.gather(Precise { high: -row.highs[j], low: -row.lows[j] }.times(solved[j]))
    }

    solved[i] = exact_sum(sum.high, sum.low)
  }

  solved
}

// Solving for each column would leave the answer slightly asymmetric, by far more than the square
// of its least eigenvalue.
pub simd fn Factor.inverse(self) -> List<List<Precise>> {
  size = @rows.size
  columns = List.filled_by(size, i => {
    @eliminate(List.filled_by(size, j => Precise.of(F64(Int(i == j)))))
  })

  var inverse = List.filled(size, List.filled(size, zero))
  for i, column in columns {
    divided = List.filled_by(size, k => column[k].over(@pivots[k]))
    for j in 0..=i {
      entry = dot(divided[i..], columns[j][i..])
      (inverse[i][j], inverse[j][i]) = (entry, entry)
    }
  }

  inverse
}

pub fn Factor.log_determinant(self) -> F64 { @pivots.sum(pivot => pivot.high.ln()) }

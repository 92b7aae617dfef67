// Linear algebra on symmetric matrices whose entries are about as large as correlations.
import math

// A list of rows.
pub type Matrix = List<List<F64>>

pub spec fn is_square<T>(rows: [List<T>], size: Int) -> Bool {
  rows.size == size and every row in rows { row.size == size }
}

// Square and symmetric, with ones on the diagonal and a number from -1 to 1 everywhere else.
pub spec fn is_table(rows: [List<F64>]) -> Bool {
  is_square(rows, rows.size)
    and (every i in 0..rows.size { identical(rows[i][i], 1.0) })
    and every i in 0..rows.size {
      every j in i + 1..rows.size {
        -1.0 <= rows[i][j] <= 1.0 and identical(rows[j][i], rows[i][j])
      }
    }
}

// `entry(i, j)` is only asked for i < j.
pub fn symmetric<T: Copy + Owned>(
  size: Size,
  diagonal: T,
  entry: fn(Int, Int) -> T,
) -> List<List<T>> {
  List.filled_by(size, i => {
    List.filled_by(size, j => if i == j { diagonal } else { entry(min(i, j), max(i, j)) })
  })
}

pub fn unit_symmetric(size: Size, entry: fn(Int, Int) -> F64) -> Matrix {
  symmetric(size, 1.0, entry)
}

// Returns just these rows and columns.
pub fn block<T: Copy>(matrix: [List<T>], indexes: [Int]) -> List<List<T>> {
  indexes.map(i => indexes.map(j => matrix[i][j]))
}

pub fn set_block<T: Copy + Owned>(edit matrix: [List<T>], indexes: [Int], entries: [List<T>]) {
  for a, i in indexes {
    for b, j in indexes { matrix[i][j] = entries[a][b] }
  }
}

fn identity(size: Size) -> Matrix { unit_symmetric(size, (_, _) => 0.0) }

pub simd fn dot(xs: [F64], ys: [F64]) -> F64 { math.dot(xs, ys) }

pub simd fn add_scaled(edit sums: [F64], factor: F64, xs: [F64]) {
  require sums.size == xs.size
  claim if xs.size == 1 { identical(sums[0], (old sums)[0] + factor * xs[0]) }

  for i in 0..sums.size { sums[i] += factor * xs[i] }
}

pub fn with_slack(take matrix: Matrix, slack: F64) -> Matrix {
  var raised = matrix
  for i, edit row in raised { row[i] += slack }
  raised
}

// Takes in one row and column at a time. Returns none unless every eigenvalue is above zero.
pub simd fn inverse(matrix: Matrix) -> Matrix? {
  var found = List.filled(matrix.size, List.filled(matrix.size, 0.0))
  for i, row in matrix {
    var normal = List.filled_by(i, j => -dot(found[j][..i], row[..i]))
    unexplained = row[i] + dot(normal, row[..i])
    if not (unexplained > 0.0) { return none }
    normal.push(1.0)
    for j, entry in normal { add_scaled(edit found[j][..=i], entry / unexplained, normal) }
  }

  found
}

// Returns the matrix that has the same eigenvectors, with `f` applied to each eigenvalue.
pub fn map_eigenvalues(matrix: Matrix, f: fn(F64) -> F64) -> Matrix {
  var form = Tridiagonal.of(matrix)
  form.diagonalize()

  var mapped = List.filled(matrix.size, List.filled(matrix.size, 0.0))
  for at, vector in form.basis {
    value = f(form.diagonal[at])
    for i, edit row in mapped {
      add_scaled(edit row[..i + 1], value * vector[i], vector[..i + 1])
    }
  }

  // Copying one half to the other keeps rounding from making them differ.
  for i in 0..mapped.size {
    for j in 0..i { mapped[j][i] = mapped[i][j] }
  }

  mapped
}

// A symmetric matrix, written in an orthonormal basis that leaves entries only on the diagonal and
// beside it. Once those beside it are gone, it holds the eigenvalues and their eigenvectors.
type Tridiagonal { diagonal: List<F64>, beside: List<F64>, basis: Matrix }

// An entry this small is lost in the rounding of a diagonal of ones.
const negligible = 1e-17

// Clears one row and column at a time, by a Householder reflection.
fn Tridiagonal.of(matrix: Matrix) -> Tridiagonal {
  size = matrix.size
  var rest = copy matrix, basis = identity(size), beside = List<F64>()
  for start in 1..size {
    var normal = copy rest[start - 1][start..]
    length = dot(normal, normal).sqrt().copysign(normal[0])
    beside.push(-length)
    if length.abs() < negligible { continue }

    normal[0] += length
    weight = 2.0 / dot(normal, normal)
    var image = rest[start..].map(row => weight * dot(row[start..], normal))
    add_scaled(edit image, -weight / 2.0 * dot(image, normal), normal)
    for i, edit row in rest[start..] {
      add_scaled(edit row[start..], -normal[i], image)
      add_scaled(edit row[start..], -image[i], normal)
    }

    var along = List.filled(size, 0.0)
    for i, vector in basis[start..] { add_scaled(edit along, normal[i], vector) }
    for i, edit vector in basis[start..] { add_scaled(edit vector, -weight * normal[i], along) }
  }

  Tridiagonal { diagonal: List.filled_by(size, i => rest[i][i]), beside, basis }
}

// LAPACK's limit. It's shared by all the eigenvalues, since a hard one makes the next ones easier.
const max_steps_per_eigenvalue = 30

// The QR algorithm, which settles the eigenvalues from last to first in two or three steps each.
fn Tridiagonal.diagonalize(edit self) {
  claim terminates

  var steps_left = max_steps_per_eigenvalue * @diagonal.size
  for last in reverse 1..@diagonal.size {
    while not @splits_after(last - 1) {
      decreases steps_left

      if steps_left <= 0 { panic("the eigenvalues didn't settle") }
      steps_left -= 1
      var first = last - 1
      while first > 0 and not @splits_after(first - 1) { first -= 1 }
      @qr_step(first, last)
    }
  }
}

fn Tridiagonal.splits_after(self, at: Int) -> Bool {
  @beside[at].abs() <= F64.epsilon() * (@diagonal[at].abs() + @diagonal[at + 1].abs()) + negligible
}

// One implicit step with Wilkinson's shift (Golub and Van Loan, Matrix Computations, 8.3). The
// first rotation makes a bulge outside the three diagonals, and the others chase it off the end.
fn Tridiagonal.qr_step(edit self, first: Int, last: Int) {
  half_gap = (@diagonal[last - 1] - @diagonal[last]) / 2.0
  corner = @beside[last - 1]
  shift = @diagonal[last] - corner * corner / (half_gap + half_gap.hypot(corner).copysign(half_gap))

  var lead = @diagonal[first] - shift, bulge = @beside[first]
  for at in first..last {
    length = lead.hypot(bulge)
    (cos, sin) = if length == 0.0 { (1.0, 0.0) } else { (lead / length, bulge / length) }
    if at > first { @beside[at - 1] = length }

    (upper, lower, between) = (@diagonal[at], @diagonal[at + 1], @beside[at])
    moved = sin * (sin * (lower - upper) + 2.0 * cos * between)
    @diagonal[at] = upper + moved
    @diagonal[at + 1] = lower - moved
    lead = cos * sin * (lower - upper) + (cos * cos - sin * sin) * between
    @beside[at] = lead
    if at + 1 < last {
      bulge = sin * @beside[at + 1]
      @beside[at + 1] *= cos
    }

    rotate(edit @basis[at], edit @basis[at + 1], cos, sin)
  }
}

simd fn rotate(edit xs: [F64], edit ys: [F64], cos: F64, sin: F64) {
  require xs.size == ys.size

  for i in 0..xs.size {
    (xs[i], ys[i]) = (cos * xs[i] + sin * ys[i], cos * ys[i] - sin * xs[i])
  }
}

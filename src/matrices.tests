import sim
import tasks
import ./plain

test "the eigenvalues of a known matrix are found" {
  var form = Tridiagonal.of([[1.0, 1.0, 0.0], [1.0, 1.0, 1.0], [0.0, 1.0, 1.0]])
  form.diagonalize()
  expected = [1.0 - 2.0.sqrt(), 1.0, 1.0 + 2.0.sqrt()]
  for i, value in form.diagonal.sorted() { expect value.is_near(expected[i], 1e-14) }
}

fn expect_decomposes(matrix: Matrix) {
  size = matrix.size
  square = matrix.map(a => matrix.map(b => List.filled_by(size, i => a[i] * b[i]).sum()))
  expect plain.distance(map_eigenvalues(matrix, _ => 1.0), identity(size)) < 1e-12
  expect plain.distance(map_eigenvalues(matrix, value => value), matrix) < 1e-11
  expect plain.distance(map_eigenvalues(matrix, value => value * value), square) < 1e-10
}

test "squaring the eigenvalues squares the matrix" (
  size: plain.Width,
  entries: List<plain.Tenths>,
) {
  expect_decomposes(plain.targets_from(size, entries))
}

test "repeated eigenvalues and tiny entries are no trouble" {
  entry = each(0.0, 1.0, -1.0, 1e-300, 1e-160, 1e-17, 1e-9)
  expect_decomposes(plain.all_pairs(each(0, 1, 2, 40), entry))
}

test "awkward entries settle within the limit on steps" (size: plain.Width, seed: u32) {
  expect_decomposes(plain.awkward_targets(size, seed))
}

// No request gets a NaN this far, but a bug could, and it used to loop forever.
test "eigenvalues that can't settle end in a panic" {
  sim.allow_panics(1)
  matrix = plain.all_pairs(3, F64.nan())
  expect tasks.isolated(() => map_eigenvalues(matrix, value => value)) fails tasks.StopReport {
    reason: :panic,
    ..,
  }
}

test "a matrix has an inverse exactly when its eigenvalues are all above zero" (
  size: plain.Width,
  entries: List<plain.Tenths>,
) {
  matrix = with_slack(plain.targets_from(size, entries), 0.0123)
  expect (inverse(matrix) is not none) == (plain.lowest_eigenvalue(matrix) > 0.0)
  if inverse(matrix) is some(found) {
    wanted = plain.inverse(matrix)
    expect plain.distance(found, wanted) <= 1e-12 * (1.0 + plain.distance(wanted, matrix)).powi(2)
  }
}

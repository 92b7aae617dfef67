import ./plain

// Each vector has to have a length of 1, be at right angles to the others, and be stretched by its
// value.
fn expect_decomposes(targets: [List<F64>]) {
  matrix = targets.map(row => row.map(target => Precise.of(target)))
  spectrum = Spectrum.of(matrix) else panic("the eigenvalues didn't settle")
  vectors = spectrum.vectors.map(vector => vector.entries())
  expect vectors.size == matrix.size
  for k, vector in vectors {
    for i, row in matrix {
      expect dot(vector, vectors[i]).minus(Precise.of(F64(Int(i == k)))).high.abs() < 1e-29
      expect dot(row, vector).minus(vector[i].times(spectrum.values[k])).high.abs() < 1e-28
    }
  }
}

test "eigenvectors are found to 28 digits" (
  size: plain.Width,
  entries: List<plain.Tenths>,
  seed: u32,
) {
  expect_decomposes(plain.targets_from(size, entries))
  expect_decomposes(plain.awkward_targets(size, seed))
}

test "repeated eigenvalues and tiny entries are no trouble" {
  expect_decomposes(plain.all_pairs(each(0, 1, 2, 40), each(0.0, 1.0, -1.0, 1e-300, 1e-30, 1e-9)))
}

test "a NaN has no eigenvalues" {
  expect Spectrum.of(List.filled(3, List.filled(3, Precise.of(F64.nan())))) is none
}

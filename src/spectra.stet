// Eigenvalues and eigenvectors to about 32 digits, by the method that matrices.stet explains:
// Householder reflections, and then the QR algorithm.
import ./precise { Precise, Row, dot }

// Row k of `vectors` is the eigenvector for value k.
pub data Spectrum { values: List<Precise>, vectors: List<Row> }

// An entry this small is lost in the rounding of a diagonal of ones.
const negligible = 1e-33
const max_steps_per_eigenvalue = 30

// Returns none if the eigenvalues don't settle.
pub fn Spectrum.of(matrix: [List<Precise>]) -> Spectrum? {
  var form = Tridiagonal.of(matrix), last = matrix.size - 1
  for _ in 0..=max_steps_per_eigenvalue * matrix.size {
    if last <= 0 {
      return Spectrum { values: form.diagonal, vectors: form.basis }
    }

    if form.splits_after(last - 1) {
      last -= 1
    } else {
      var first = last - 1
      while first > 0 and not form.splits_after(first - 1) { first -= 1 }
      form.qr_step(first, last)
    }
  }

  none
}

type Tridiagonal { diagonal: List<Precise>, beside: List<Precise>, basis: List<Row> }

simd fn Tridiagonal.of(matrix: [List<Precise>]) -> Tridiagonal {
  size = matrix.size
  var rest = matrix.map(entries => Row.of(entries)), beside = List<Precise>()
  var basis =
    List.filled_by(size, i => Row.of(List.filled_by(size, j => Precise.of(F64(Int(i == j))))))
  for start in 1..size {
    var normal =
      List.filled_by(size, j => if j < start { precise.zero } else { rest[start - 1].at(j) })
    length = dot(normal, normal).sqrt().scaled(1.0.copysign(normal[start].high))
    beside.push(length.negated())
    if length.high.abs() < negligible { continue }

    normal[start] = normal[start].plus(length)
    weight = Precise.of(2.0).over(dot(normal, normal))
    (across, weighted) = (Row.of(normal), Row.of(normal.map(entry => entry.times(weight))))
    var image = weighted.mix(rest)
    image.subtract(dot(image.entries(), weighted.entries()).scaled(0.5), across, 0)

    // Reading a row's entries tidies its low parts, which would otherwise lose digits as a factor.
    image = Row.of(image.entries())
    along = Row.of(weighted.mix(basis).entries())
    for i in start..size {
      rest[i].subtract(normal[i], image, start)
      rest[i].subtract(image.at(i), across, start)
      basis[i].subtract(normal[i], along, 0)
    }
  }

  Tridiagonal { diagonal: List.filled_by(size, i => rest[i].at(i)), beside, basis }
}

fn Tridiagonal.splits_after(self, at: Int) -> Bool {
  scale = @diagonal[at].high.abs() + @diagonal[at + 1].high.abs()
  @beside[at].high.abs() <= negligible * (1.0 + 10.0 * scale)
}

simd fn Tridiagonal.qr_step(edit self, first: Int, last: Int) {
  // The shift only has to be near an eigenvalue, so floats will do for its offset.
  (half_gap, corner) =
    (@diagonal[last - 1].minus(@diagonal[last]).high / 2.0, @beside[last - 1].high)
  offset = corner * corner / (half_gap + half_gap.hypot(corner).copysign(half_gap))

  var lead = @diagonal[first].minus(@diagonal[last]).plus(Precise.of(offset))
  var bulge = @beside[first]
  for at in first..last {
    length = lead.times(lead).plus(bulge.times(bulge)).sqrt()
    (cos, sin) = if length.high == 0.0 {
      (precise.one, precise.zero)
    } else {
      (lead.over(length), bulge.over(length))
    }

    if at > first { @beside[at - 1] = length }

    (gap, between) = (@diagonal[at + 1].minus(@diagonal[at]), @beside[at])
    turned = sin.times(gap).plus(cos.times(between).scaled(2.0))
    @diagonal[at] = @diagonal[at].plus(sin.times(turned))
    @diagonal[at + 1] = @diagonal[at + 1].minus(sin.times(turned))
    lead = cos.times(turned).minus(between)
    @beside[at] = lead
    if at + 1 < last {
      bulge = sin.times(@beside[at + 1])
      @beside[at + 1] = cos.times(@beside[at + 1])
    }

    precise.rotate(edit @basis[at], edit @basis[at + 1], cos, sin)
  }
}

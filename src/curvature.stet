// Solves Newton's equations for barrier.stet, which have an unknown for each term.
//
// A step in the weights is a symmetric matrix that's 0 at each blank. At every other entry,
//
//     table * step * table  +  give * step, if the entry is loose
//
// has to equal a given value. Elimination takes the cube of the number of terms, which is seconds
// for every pair of 70 columns. But if all the entries were held, or all were loose, a few products
// of tables would do. So where most are alike, it solves for that *uniform* table, and corrects the
// values at the *exceptions* until those come out right too (Woodbury's identity).
import ./precise { Factor, Precise, Row }
import ./spectra { Spectrum }
import ./terms { Term }

// Elimination loses the fewest digits, so a repair uses it for up to this many terms whatever it
// costs.
const few_terms = 200

pub type Method = elimination | mostly_held | mostly_loose

// Estimates each method's multiplications.
pub fn quickest_method(size: Size, terms: [Term]) -> Method {
  (columns, named) = (F64(size), F64(terms.size))
  blanks = columns * (columns + 1.0) / 2.0 - named
  loose = F64(terms.count(term => term.is_loose))
  if loose > 0.0 and terms.size <= few_terms { return :elimination }
  (not_held, not_loose) = (blanks + loose, blanks + named - loose)
  elimination = named.powi(3) / 6.0
  held_cost = not_held.powi(3) / 6.0 + 10.0 * columns.powi(3)
  loose_cost =
    not_loose.powi(3) / 6.0 + (not_loose * columns).powi(2) / 4.0 + 30.0 * columns.powi(3)
  if elimination <= min(held_cost, loose_cost) { return :elimination }
  if held_cost <= loose_cost { :mostly_held } else { :mostly_loose }
}

// `factor` is for the terms, or for the exceptions if there's a shortcut.
pub type Curvature { factor: Factor, shortcut: Shortcut? }

type Shortcut { size: Size, terms: List<Term>, exceptions: List<Term>, uniform: Uniform }

// With every entry held, the step is inverse * values * inverse. With every one loose, each entry
// of the values is multiplied by a gain, in the basis of the table's eigenvectors.
type Uniform = held(List<Row>) | loose(Eigenbasis)
type Eigenbasis { vectors: List<Row>, by_column: List<Row>, gains: List<List<Precise>> }

// Returns none if rounding has left the equations with no solution.
pub fn Curvature.of(
  method: Method,
  terms: [Term],
  give: F64,
  table: [List<Precise>],
  inverse: [List<Precise>],
) -> Curvature? {
  match method {
    :elimination => {
      factor = try Factor.of(second_derivatives(terms, table, Precise.of(give)))
      Curvature { factor, shortcut: none }
    }
    :mostly_held => mostly_held(terms, Precise.of(give), inverse)
    :mostly_loose => mostly_loose(terms, Precise.of(give), table)
  }
}

fn mostly_held(terms: [Term], give: Precise, inverse: [List<Precise>]) -> Curvature? {
  exceptions = terms.filter(term => term.is_loose) + blanks(inverse.size, terms)
  factor = try Factor.of(second_derivatives(exceptions, inverse, precise.one.over(give)))
  uniform = Uniform.held(inverse.map(entries => Row.of(entries)))
  Curvature { factor, shortcut: Shortcut { size: inverse.size, terms, exceptions, uniform } }
}

fn mostly_loose(terms: [Term], give: Precise, table: [List<Precise>]) -> Curvature? {
  Spectrum { values, vectors } = try Spectrum.of(table)
  gains = values.map(a => values.map(b => precise.one.over(a.times(b).plus(give))))

  // A held entry has no give, which takes 1 / give off each gain. This avoids that subtraction.
  held_gains = values.map(a => values.map(b => {
    a.times(b).over(a.times(b).plus(give)).over(give).negated()
  }))

  unnamed = blanks(table.size, terms)
  exceptions = unnamed + terms.filter(term => not term.is_loose)
  factor =
    try Factor.of(responses(exceptions, unnamed.size, vectors, gains, held_gains), unnamed.size)
  by_column = List.filled_by(table.size, i => Row.of(vectors.map(vector => vector.at(i))))
  uniform = Uniform.loose(Eigenbasis { vectors, by_column, gains })
  Curvature { factor, shortcut: Shortcut { size: table.size, terms, exceptions, uniform } }
}

// A term for each pair that has none. Its target means nothing.
fn blanks(size: Size, terms: [Term]) -> List<Term> {
  var is_named = List.filled(size, List.filled(size, false)), found = List<Term>()
  for term in terms { is_named[term.first][term.second] = true }
  for first, row in is_named {
    for second in first..size {
      if not row[second] {
        found.push(Term { first, second, target: 0.0, is_loose: false })
      }
    }
  }

  found
}

// The upper triangle of the cost's second derivatives. Given the table's inverse, and 1 over the
// give, it's also the matrix for the exceptions to a table that's all held.
simd fn second_derivatives(
  terms: [Term],
  table: [List<Precise>],
  give: Precise,
) -> List<List<Precise>> {
  var rows = List<List<Precise>>()
  for at, term in terms {
    (a, b) = (table[term.first][..], table[term.second][..])
    var row = List.filled(terms.size, precise.zero)
    for k, other in terms[at..] {
      row[at + k] =
        a[other.first].times(b[other.second]).plus(a[other.second].times(b[other.first]))
    }

    if term.is_loose { row[at] = row[at].plus(give) }
    rows.push(row)
  }

  rows
}

// The upper triangle of the matrix for the exceptions to a table that's all loose, with the blanks
// first. It says how the step at each one responds to a correction at each other, as a sum over
// the pairs of eigenvectors. Most of a large repair's time is spent here.
simd fn responses(
  exceptions: [Term],
  blank_count: Int,
  vectors: [Row],
  gains: [List<Precise>],
  held_gains: [List<Precise>],
) -> List<List<Precise>> {
  firsts = vectors.map(vector => exceptions.map(term => vector.at(term.first)))
  seconds = vectors.map(vector => exceptions.map(term => vector.at(term.second)))
  var sums = List.filled(exceptions.size, Row.of(exceptions.map(_ => precise.zero)))
  for i in 0..vectors.size {
    for j in i..vectors.size {
      var entries = List<Precise>()
      for at in 0..exceptions.size {
        entries.push(firsts[i][at].times(seconds[j][at]).plus(seconds[i][at].times(firsts[j][at])))
      }

      row = Row.of(entries)
      share = if i == j { -0.5 } else { -1.0 }
      for at, edit sum in sums {
        gain = if at < blank_count { gains[i][j] } else { held_gains[i][j] }
        sum.subtract(entries[at].times(gain).scaled(share), row, at)
      }
    }
  }

  sums.map(sum => sum.entries())
}

// Returns the step in each term's weight that gives these values.
pub fn Curvature.solve(self, values: [Precise]) -> List<Precise> {
  shortcut = @shortcut else return @factor.solve(values)

  var wanted = List.filled(shortcut.size, List.filled(shortcut.size, precise.zero))
  for at, term in shortcut.terms {
    (wanted[term.first][term.second], wanted[term.second][term.first]) = (values[at], values[at])
  }

  errors = shortcut.uniform.step_at(shortcut.exceptions, wanted)
  for at, correction in @factor.solve(errors) {
    Term { first, second, .. } = shortcut.exceptions[at]

    // On the diagonal, both of these apply to one entry.
    wanted[first][second] = wanted[first][second].minus(correction)
    wanted[second][first] = wanted[second][first].minus(correction)
  }

  step = shortcut.uniform.step_at(shortcut.terms, wanted)
  List.filled_by(step.size, at => step[at].scaled(1.0 - shortcut.terms[at].on_diagonal() / 2.0))
}

// Solves the uniform equations for a whole table of values, and returns some entries of the step.
fn Uniform.step_at(self, terms: [Term], wanted: [List<Precise>]) -> List<Precise> {
  values = wanted.map(entries => Row.of(entries))
  step = match self {
    :held(inverse) => product(inverse, values, inverse)
    :loose(basis) => {
      turned = product(basis.vectors, values, basis.by_column)
      gained = List.filled_by(turned.size, i => {
        Row.of(List.filled_by(turned.size, j => turned[i].at(j).times(basis.gains[i][j])))
      })

      product(basis.by_column, gained, basis.vectors)
    }
  }

  // Rounding errors that are harmless as a whole wouldn't be if half were left out.
  terms.map(
    term => step[term.first].at(term.second).plus(step[term.second].at(term.first)).scaled(0.5)
  )
}

fn product(left: [Row], middle: [Row], right: [Row]) -> List<Row> {
  left.map(row => row.mix(middle).mix(right))
}

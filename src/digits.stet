// A repair that's to be rounded, and the digits that the searches propose for it.
import ./matrices { Matrix, is_square, is_table }

pub type Places = Int where 1 <= it <= 6

// A target that the unrounded repair moves by no more than this is taken to have no part in the
// contradiction. It's a tenth of what nearest.stet tries to undo as noise, since any changes of
// that size that it had to keep are the repair itself, and have to be rounded.
const largest_bystander_change = 1e-10

// Each target above the diagonal in *units* of the last place, or none where it's left as given.
pub type Digits = List<List<Int?>>

// `unrounded` is the repair of the targets that were `given`.
pub data Rounding { given: Matrix, unrounded: Matrix, places: Places }

// How many units of the last place make 1.
pub fn Rounding.scale(self) -> Int { 10.pow(@places) }

pub fn Rounding.among(self, columns: [Int]) -> Rounding {
  (given, unrounded) = (matrices.block(@given, columns), matrices.block(@unrounded, columns))
  Rounding { given, unrounded, places: @places }
}

// A *bystander* is a target that has no part in the contradiction.
pub fn Rounding.is_bystander(self, i: Int, j: Int) -> Bool {
  @unrounded[i][j].is_near(@given[i][j], largest_bystander_change)
}

// Rounds each target to its nearest, and leaves the bystanders as given. These needn't agree.
pub fn Rounding.nearest_digits(self) -> Digits {
  List.filled_by(@given.size, i => List.filled_by(@given.size, j => {
    if @is_bystander(i, j) { none } else { @nearest_units(@unrounded[i][j]) }
  }))
}

pub fn Rounding.nearest_units(self, target: F64) -> Int {
  (target * F64(@scale())).round().to_int() else panic("a target isn't a number")
}

pub fn Rounding.table_of(self, digits: Digits) -> Matrix {
  claim if is_table(@given) {
    is_table(result) and changes_have_places(@given, result, @places)
  }

  matrices.unit_symmetric(@given.size, (i, j) => {
    if digits[i][j] is some(units) { decimal(units, @places) } else { @given[i][j] }
  })
}

// Whether every bystander is as it was given.
pub fn Rounding.keeps_bystanders(self, digits: Digits) -> Bool {
  for i, row in @table_of(digits) {
    for j in 0..i {
      if @is_bystander(i, j) and row[j] != @given[i][j] { return false }
    }
  }

  true
}

// How far each target is from its repair, in units.
pub fn Rounding.gaps(self, digits: Digits) -> List<F64> {
  var gaps = List<F64>()
  for i, row in @table_of(digits) {
    for j in 0..i { gaps.push((row[j] - @unrounded[i][j]).abs() * F64(@scale())) }
  }

  gaps
}

pub fn Rounding.furthest(self, digits: Digits) -> F64 { @gaps(digits).max() else 0.0 }

// Dividing two whole numbers rounds just once, as reading the digits does.
fn decimal(units: Int, places: Places) -> F64 {
  require units.abs() <= 10.pow(places)
  claim -1.0 <= result <= 1.0 and has_places(result, places)

  // Adding 0.0 changes nothing, but lets the prover see that the result isn't -0.
  F64(units) / F64(10.pow(places)) + 0.0
}

// The number is the float that's nearest to one with this many decimal places, and isn't -0.
pub spec fn has_places(number: F64, places: Int) -> Bool {
  scale = [1.0, 10.0, 100.0, 1e3, 1e4, 1e5, 1e6].get(places) else return false
  not identical(number, -0.0)
    and any units in -1_000_000..=1_000_000 { number == F64(units) / scale }
}

pub spec fn changes_have_places(given: Matrix, rounded: Matrix, places: Int) -> Bool {
  is_square(given, given.size) and is_square(rounded, given.size) and every i in 0..given.size {
    every j in i + 1..given.size {
      identical(rounded[i][j], given[i][j]) or has_places(rounded[i][j], places)
    }
  }
}

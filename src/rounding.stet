// Shortens a repair's targets to a few decimal places, in such a way that they still agree.
//
// A repair is at the very edge of what's possible, so rounding each target to its nearest often
// brings the contradiction back.
import ./matrices { Matrix }
import ./targets { eigenvalue_tolerance, is_consistent }

pub type Places = Int where 1 <= it <= 6

// The unrounded repair's arithmetic moves a target that has no part in it by less than this.
const noise = 1e-10

// The first push lifts the lowest eigenvalues to this much of the last place, and each lifts them
// higher than the one before.
const first_lift = 0.05
const lift_growth = 1.05
const max_pushes = 300

// Each target above the diagonal in units of the last place, or none where it's left as given.
type Digits = List<List<Int?>>

// `scale` is how many units of the last place make 1.
type Rounding { given: Matrix, unrounded: Matrix, scale: Int }

// `unrounded` is the repair of the targets that were `given`.
pub fn to_places(given: Matrix, unrounded: Matrix, places: Places) -> Matrix {
  rounding = Rounding { given, unrounded, scale: 10.pow(places) }
  rounded = rounding.table_of(rounding.search())
  if not is_consistent(rounded) { panic("the rounded targets contradict one another") }
  rounded
}

// Targets with no part in the contradiction only move if they leave no room to round the others.
// The last resort is a table of zeros, which always agrees.
fn Rounding.search(self) -> Digits {
  size = @given.size
  @pushed(false) else @pushed(true) else List.filled(size, List.filled(size, some(0)))
}

// Rounds each target's aim, and moves the aims so as to lift the lowest eigenvalues of the result,
// until it agrees. So the first targets to move are those that help most, and were nearest to being
// rounded the other way.
fn Rounding.pushed(self, may_move_any: Bool) -> Digits? {
  var aims = copy @unrounded, lift = first_lift / F64(@scale)
  for _ in 0..max_pushes {
    digits = @nearest(@with_twins_alike(aims))
    rounded = @table_of(digits)
    if is_consistent(rounded) { return digits }

    // The push raises the diagonal too, so it's scaled back to ones.
    push = matrices.map_eigenvalues(rounded, value => max(lift - value, 0.0))
    aims = matrices.unit_symmetric(aims.size, (i, j) => {
      if not (may_move_any or @has_part(i, j)) { return aims[i][j] }
      scaled = (aims[i][j] + push[i][j]) / ((1.0 + push[i][i]) * (1.0 + push[j][j])).sqrt()
      scaled.clamp(-1.0, 1.0)
    })

    lift *= lift_growth
  }

  none
}

// Columns whose target stays at 1 or -1 are twins. Their targets with any other column have to be
// rounded alike, so each takes the aims of its first twin.
fn Rounding.with_twins_alike(self, aims: Matrix) -> Matrix {
  columns = List.filled_by(aims.size, i => i)
  firsts = columns.map(j => columns[..j].find_where(i => @are_twins(i, j)) else j)
  matrices.unit_symmetric(aims.size, (i, j) => {
    if not @has_part(i, j) { return aims[i][j] }
    aims[firsts[i]][firsts[j]] * 1.0.copysign(@given[firsts[i]][i] * @given[firsts[j]][j])
  })
}

fn Rounding.are_twins(self, i: Int, j: Int) -> Bool {
  not @has_part(i, j) and @given[i][j].abs() >= 1.0 - eigenvalue_tolerance
}

// A target with no part in the contradiction stays as given until its aim is half a unit away.
fn Rounding.nearest(self, aims: Matrix) -> Digits {
  List.filled_by(aims.size, i => List.filled_by(aims.size, j => {
    if not @has_part(i, j) and aims[i][j].is_near(@given[i][j], 0.5 / F64(@scale)) { return none }
    (aims[i][j] * F64(@scale)).round().to_int() else panic("a target's aim isn't a number")
  }))
}

fn Rounding.has_part(self, i: Int, j: Int) -> Bool {
  not @unrounded[i][j].is_near(@given[i][j], noise)
}

// Dividing two whole numbers rounds just once, as reading the digits does, and never gives -0.
fn Rounding.table_of(self, digits: Digits) -> Matrix {
  matrices.unit_symmetric(@given.size, (i, j) => {
    if digits[i][j] is some(units) { F64(units) / F64(@scale) } else { @given[i][j] }
  })
}

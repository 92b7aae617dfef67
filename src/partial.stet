// Tables in which some pairs have no target.
import ./matrices { Matrix, is_square }

// Square and symmetric, with ones on its diagonal, and none for each blank.
pub type Partial = List<List<F64?>>

// The table has each of these targets.
pub spec fn keeps(table: Matrix, targets: Partial) -> Bool {
  is_square(targets, targets.size)
    and is_square(table, targets.size)
    and every i in 0..targets.size {
      every j in i + 1..targets.size {
        if targets[i][j] is some(target) { identical(table[i][j], target) }
      }
    }
}

// `entry(i, j)` is only asked for i < j.
pub fn table_of(size: Size, entry: fn(Int, Int) -> F64?) -> Partial {
  matrices.symmetric(size, some(1.0), entry)
}

pub fn from_full(targets: Matrix) -> Partial { table_of(targets.size, (i, j) => targets[i][j]) }

pub fn has_blank(targets: Partial) -> Bool { targets.any(row => row.any(target => target is none)) }

pub fn complete_columns(targets: Partial) -> List<Int> {
  List.filled_by(targets.size, i => i).filter(i => targets[i].all(target => target is not none))
}

pub fn set(edit targets: Partial, first: Int, second: Int, target: F64?) {
  (targets[first][second], targets[second][first]) = (target, target)
}

// `blank(i, j)` is only asked for i < j.
pub fn filled_from(targets: Partial, blank: fn(Int, Int) -> F64) -> Matrix {
  matrices.unit_symmetric(targets.size, (i, j) => targets[i][j] else blank(i, j))
}

// Finds a set of columns that holds a contradiction, and from which none can be spared.

// `agree_among` says whether the targets among some of the columns can all hold.
//
// At the very edge of the tolerance, rounding can make a column look needed until another has been
// left out. So this goes on until a whole pass finds none to spare.
pub fn needed_columns<T>(
  targets: [List<T>],
  agree_among: pure fn([List<T>], [Int]) -> Bool,
) -> List<Int> {
  proved require every row in targets { row.size == targets.size }
  claim are_columns(result, targets.size)
  claim agree_among(targets, range_list(0, targets.size)) or not agree_among(targets, result)
  claim every at in 0..result.size { agree_among(targets, result.without(at)) }

  var columns = List.filled_by(targets.size, column => column)
  loop {
    decreases columns.size

    // The columns that are left still hold the contradiction.
    invariant agree_among(targets, range_list(0, targets.size)) or not agree_among(targets, columns)

    needed = without_spares(targets, columns, agree_among)
    if needed.size == columns.size { return columns }
    columns = needed
  }
}

// Leaves out each column that the contradiction doesn't need, from the last to the first.
fn without_spares<T>(
  targets: [List<T>],
  columns: [Int],
  agree_among: pure fn([List<T>], [Int]) -> Bool,
) -> List<Int> {
  proved require every row in targets { row.size == targets.size }
  proved require are_columns(columns, targets.size)
  claim are_columns(result, targets.size) and result.size <= columns.size
  claim agree_among(targets, columns) or not agree_among(targets, result)
  claim if result.size == columns.size {
    every at in 0..columns.size { agree_among(targets, columns.without(at)) }
  }

  var needed = copy columns
  for suspect in reverse 0..columns.size {
    invariant if needed.size == columns.size {
      needed == columns
        and every at in suspect..columns.size { agree_among(targets, columns.without(at)) }
    }

    var others = copy needed
    others.remove(suspect)
    if not agree_among(targets, others) { needed = others }
  }

  needed
}

// Some of a table's columns, each once, from the lowest up.
pub spec fn are_columns(columns: [Int], size: Int) -> Bool {
  columns.size <= size and every at, column in columns {
    0 <= column < size and every earlier in 0..at { columns[earlier] < column }
  }
}

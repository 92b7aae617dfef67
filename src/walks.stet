// A depth-first walk from column to column, along the pairs that have a target.
import ./partial { Partial }

// `order` has every column, as the walk reached them. A column has no parent if no target led to
// it.
pub data Walk { order: List<Int>, parents: List<Int?>, depths: List<Int> }

pub fn Walk.of(targets: Partial) -> Walk {
  size = targets.size
  var walk = Walk { order: [], parents: List.filled(size, none), depths: List.filled(size, 0) }
  var unseen = List.filled_by(size, column => column), path = List<Int>()
  while not unseen.is_empty() {
    decreases 2 * unseen.size + path.size

    parent = path.last()
    if unseen.find_where(
      column => parent is none or (parent is some(from) and targets[from][column] is not none)
    ) is some(at) {
      column = unseen.remove(at)
      walk.order.push(column)
      (walk.parents[column], walk.depths[column]) = (parent, path.size)
      path.push(column)
    } else {
      _ = path.pop()
    }
  }

  walk
}

// Splits the columns into blocks whose targets can be checked, repaired and filled apart.
//
// Two targets are in the same block if some ring of targets has both, so one that's in no ring is a
// block by itself. Blocks share at most one column, and any tables for them fit together.
import ./matrices { Matrix }
import ./partial { Partial }

// Returns each block's columns. Only a block's first column can be in an earlier block.
pub fn split(targets: Partial) -> List<List<Int>> {
  has_zero = targets.any(row => row.any(target => target == 0.0))
  if has_zero { biconnected(within_groups(targets)) } else { biconnected(targets) }
}

// Hopcroft and Tarjan's search for biconnected components (1973).
fn biconnected(targets: Partial) -> List<List<Int>> {
  size = targets.size
  walk = Walk.of(targets)

  // The least depth that one target links to, from each column or any that the walk reached by it.
  var highest = copy walk.depths
  for column in reverse walk.order {
    for other, target in targets[column] {
      if target is not none { highest[column] = min(highest[column], walk.depths[other]) }
    }

    if walk.parents[column] is some(parent) {
      highest[parent] = min(highest[parent], highest[column])
    }
  }

  var blocks = List<List<Int>>(), block_of = List.filled(size, 0)
  for column in walk.order {
    parent = walk.parents[column] else continue
    if highest[column] < walk.depths[parent] {
      block_of[column] = block_of[parent]
    } else {
      block_of[column] = blocks.size
      blocks.push([parent])
    }

    blocks[block_of[column]].push(column)
  }

  blocks
}

// Returns each *group*, from its lowest column up. That's a set of columns that chains of targets
// other than 0 link together.
pub fn groups(targets: Partial) -> List<List<Int>> {
  walk = Walk.of(partial.table_of(targets.size, (i, j) => {
    if targets[i][j] == 0.0 { none } else { targets[i][j] }
  }))

  var found = List<List<Int>>()
  for column in walk.order {
    if walk.parents[column] is none { found.push([]) }
    found[found.size - 1].push(column)
  }

  found.map(group => group.sorted())
}

// Leaves out the zeros between groups, which is what those pairs would be filled with anyway.
fn within_groups(targets: Partial) -> Partial {
  var kept = partial.table_of(targets.size, (_, _) => none)
  for group in groups(targets) {
    matrices.set_block(edit kept, group, matrices.block(targets, group))
  }

  kept
}

// A depth-first walk along the targets, which visits every column.
type Walk { order: List<Int>, parents: List<Int?>, depths: List<Int> }

fn Walk.of(targets: Partial) -> Walk {
  size = targets.size
  var walk = Walk { order: [], parents: List.filled(size, none), depths: List.filled(size, 0) }
  var unseen = List.filled_by(size, column => column), path = List<Int>()
  while not unseen.is_empty() {
    decreases 2 * unseen.size + path.size

    parent = path.last()
    if unseen.find_where(
      column => parent is none or (parent is some(from) and targets[from][column] is not none)
    ) is some(at) {
      column = unseen.remove(at)
      walk.order.push(column)
      (walk.parents[column], walk.depths[column]) = (parent, path.size)
      path.push(column)
    } else {
      _ = path.pop()
    }
  }

  walk
}

// Returns the table with the greatest determinant that has these tables for its blocks. An entry
// between two blocks is the product of those that lead through the columns between them, and of
// `damping` for each such column.
pub fn fit_together(size: Size, blocks: [List<Int>], tables: [Matrix], damping: F64) -> Matrix {
  var whole = matrices.unit_symmetric(size, (_, _) => 0.0)
  for at, columns in blocks {
    to_first = copy whole[columns[0]]
    for a in 1..columns.size {
      // Adding 0.0 turns a -0.0 into 0.0.
      var row = to_first.map(entry => entry * tables[at][0][a] * damping + 0.0)
      for b, other in columns { row[other] = tables[at][a][b] }
      for other, entry in row { whole[other][columns[a]] = entry }
      whole[columns[a]] = row
    }
  }

  whole
}

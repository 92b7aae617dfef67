// Splits the columns into blocks whose targets can be checked, repaired and filled apart.
//
// Two targets are in the same block if some ring of targets has both, so one that's in no ring is a
// block by itself. Blocks share at most one column, and any tables for them fit together.
//
// Blocks divide the groups of groups.stet further. A 0 between two groups counts as a blank, so no
// block spans them. A 0 inside a group is a target like any other, and can close a ring.
import ./groups
import ./matrices { Matrix }
import ./partial { Partial }
import ./walks { Walk }

// Returns each block's columns. Only a block's first column can be in an earlier block.
pub fn split(targets: Partial) -> List<List<Int>> {
  // Without a 0 there's nothing to leave out, and looking for the groups anyway would make it
  // several times slower to refuse a long chain.
  has_zero = targets.any(row => row.any(target => target == 0.0))
  if has_zero { biconnected(groups.with_blanks_between(targets)) } else { biconnected(targets) }
}

// Hopcroft and Tarjan's search for biconnected components (1973).
fn biconnected(targets: Partial) -> List<List<Int>> {
  size = targets.size
  walk = Walk.of(targets)

  // The least depth that one target links to, from each column or any that the walk reached by it.
  var highest = copy walk.depths
  for column in reverse walk.order {
    for other, target in targets[column] {
      if target is not none { highest[column] = min(highest[column], walk.depths[other]) }
    }

    if walk.parents[column] is some(parent) {
      highest[parent] = min(highest[parent], highest[column])
    }
  }

  var blocks = List<List<Int>>(), block_of = List.filled(size, 0)
  for column in walk.order {
    parent = walk.parents[column] else continue
    if highest[column] < walk.depths[parent] {
      block_of[column] = block_of[parent]
    } else {
      block_of[column] = blocks.size
      blocks.push([parent])
    }

    blocks[block_of[column]].push(column)
  }

  blocks
}

// Returns the table with the greatest determinant that has these tables for its blocks. An entry
// between two blocks is the product of those that lead through the columns between them, and of
// `damping` for each such column.
pub fn fit_together(size: Size, blocks: [List<Int>], tables: [Matrix], damping: F64) -> Matrix {
  var whole = matrices.unit_symmetric(size, (_, _) => 0.0)
  for at, columns in blocks {
    to_first = copy whole[columns[0]]
    for a in 1..columns.size {
      // Adding 0.0 turns a -0.0 into 0.0.
      var row = to_first.map(entry => entry * tables[at][0][a] * damping + 0.0)
      for b, other in columns { row[other] = tables[at][a][b] }
      for other, entry in row { whole[other][columns[a]] = entry }
      whole[columns[a]] = row
    }
  }

  whole
}

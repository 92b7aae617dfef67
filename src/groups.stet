// Splits the columns into groups, which can't affect one another.
//
// A *group* is a set of columns that chains of targets other than 0 link together. So every pair
// between two groups is 0 or blank, and a table agrees exactly when each of its groups does.
import ./matrices
import ./partial { Partial }
import ./walks { Walk }

// Returns each group, from its lowest column up.
pub fn split(targets: Partial) -> List<List<Int>> {
  walk = Walk.of(partial.table_of(targets.size, (i, j) => {
    if targets[i][j] == 0.0 { none } else { targets[i][j] }
  }))

  var found = List<List<Int>>()
  for column in walk.order {
    if walk.parents[column] is none { found.push([]) }
    found[found.size - 1].push(column)
  }

  found.map(group => group.sorted())
}

// Repairs each group of `targets` that doesn't agree, and writes it into its place in `table`. No
// other entry is touched, so a group that agrees comes back exactly. Both functions are given the
// group's columns.
pub fn repair_each<T: Copy + Owned>(
  edit table: [List<T>],
  targets: Partial,
  agrees: fn([Int]) -> Bool,
  repaired: fn([Int]) -> List<List<T>>,
) {
  for group in split(targets) {
    if not agrees(group) { matrices.set_block(edit table, group, repaired(group)) }
  }
}

// Leaves out the zeros between groups, which is what those pairs would be filled with anyway.
pub fn with_blanks_between(targets: Partial) -> Partial {
  var kept = partial.table_of(targets.size, (_, _) => none)
  for group in split(targets) {
    matrices.set_block(edit kept, group, matrices.block(targets, group))
  }

  kept
}

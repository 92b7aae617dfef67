// Terms and lemmas for the claims about rearranged columns. Nothing here is compiled.

// Each position below `size` appears exactly once.
pub spec fn is_reordering(positions: [Int], size: Int) -> Bool {
  positions.size == size
    and (every position in positions { 0 <= position < size })
    and positions.all_distinct(position => position)
}

pub spec fn column_of<T: Exact>(rows: [List<T>], column: Int) -> [T] {
  require every row in rows { 0 <= column < row.size }
  claim result.size == rows.size
  claim every at in 0..rows.size { identical(result[at], rows[at][column]) }

  rows.map(row => row[column])
}

// Taking each value once gives a rearrangement.
pub proof fn keeps_values<T: Exact>(picked: [T], values: [T], positions: [Int]) {
  require is_reordering(positions, values.size), picked.size == values.size
  require every at in 0..picked.size { identical(picked[at], values[positions[at]]) }
  claim is_permutation(picked, values)

  // The positions are a permutation of the range, so looking both up gives two permutations.
  spec all = range_list(0, values.size)
  reorders_range(positions, values.size)
  permutation_map(positions, all, at => values.get(at))
  prove identical(positions.map(at => values.get(at)), picked.map(value => some(value)))
  prove every value in picked + values { picked.count_of(value) == values.count_of(value) } by {
    counts_survive_wrapping(picked, value)
  }
}

proof fn counts_survive_wrapping<T: Exact>(values: [T], value: T) {
  claim values.map(each => some(each)).count_of(some(value)) == values.count_of(value)
}

proof fn reorders_range(positions: [Int], size: Int) {
  require is_reordering(positions, size)
  claim is_permutation(positions, range_list(0, size))

  spec all = range_list(0, size)
  pigeonhole_in_range(positions, position => position, 0, size)
  prove every at in positions + all { positions.count_of(at) == all.count_of(at) } by {
    prove 0 <= at < size and all[at] == at
  }
}

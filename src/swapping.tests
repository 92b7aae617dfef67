import ./plain
import ./ranks { correlations }

fn misses_of(columns: [List<Int>], targets: Matrix) -> Matrix {
  achieved = correlations(columns)
  List.filled_by(columns.size, i => List.filled_by(columns.size, j => {
    achieved[i][j].map(found => targets[i][j] - found) else 0.0
  }))
}

test "swaps never add to the excess, whatever the ties" (
  size: plain.Width,
  entries: List<plain.Tenths>,
  seed: u32,
) {
  var rng = random.new(seed)
  (targets, row_count) = (plain.targets_from(size, entries), rng.below(40))
  var columns =
    plain.tied_columns(size, row_count, 32, edit rng).map(column => Ranking.of(column).ranks)
  start = misses_of(columns, targets)
  var before = start.sum(row => excess(row, 0.005))
  for swap in find(columns, start, 0.005) {
    columns[swap.column].swap(swap.first_row, swap.second_row)
    after = misses_of(columns, targets).sum(row => excess(row, 0.005))
    expect after <= before + 1e-12
    before = after
  }
}

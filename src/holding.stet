// Keeps coarse columns from costing the fine ones their targets.
//
// Ties can put a coarse column's targets out of reach, and straining for those bends the scores of
// every column. So if a pair of fine columns misses, they're arranged alone, and then *held* while
// the coarse ones are fitted around them.
import ./aiming { Aimed, Held }
import ./matrices { Matrix }
import ./misses { are_within }
import ./ranks { Ranking, fine_among }

// Fine columns that all come this close to their targets have lost nothing to the coarse ones.
pub const undisturbed = 0.005

// `together` is from the search that moves every column. That's tried first, and kept if the fine
// columns did well in it, since it's better at meeting targets that are only just within reach.
pub fn fine_columns_first(
  columns: [Ranking],
  independent: [List<F64>],
  targets: Matrix,
  take together: Aimed,
) -> Aimed {
  proved require together.arrangement.is_faithful_to(columns)
  claim result.arrangement.is_faithful_to(columns)

  fine = fine_among(columns)
  fine_misses = matrices.block(together.arrangement.misses(targets), fine)
  if fine.size == columns.size or are_within(fine_misses, undisturbed) { return together }

  fine_columns = fine.map(i => columns[i])
  alone = aiming.search(fine_columns, independent[..fine.size], matrices.block(targets, fine))
  held = Held { indexes: fine, positions: alone.arrangement.positions, aims: alone.aims }
  aiming.search(columns, independent, targets, held)
}

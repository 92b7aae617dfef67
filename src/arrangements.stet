// One way to place the columns' values in rows, with the correlations that it achieves. Every stage
// of the search makes its arrangements here, so the report always describes the positions.
import ./matrices { Matrix }
import ./misses { misses_of }
import ./ranks { Ranking, is_report, varying }
import ./reordering { is_reordering }
import ./scores

// `positions[i][row]` says which value of column i is in that row.
pub type Arrangement {
  pub readonly positions: List<List<Int>>,
  pub readonly achieved: List<List<F64?>>,
}

pub fn Arrangement.of(columns: [Ranking], take positions: List<List<Int>>) -> Arrangement {
  proved require are_reorderings(positions, columns)
  claim result.is_faithful_to(columns)

  moved = moved_ranks(columns, positions)
  prove every i, column in columns {
    ranks.is_spread(moved[i]) == ranks.is_spread(column.ranks)
  } by {
    reordering.keeps_values(moved[i], column.ranks, positions[i])
  }

  Arrangement { positions, achieved: ranks.correlations(moved) }
}

// One *pass* of the Iman-Conover method. Each column's row of weights mixes the independent scores,
// and its values follow the order of that mix.
pub fn Arrangement.following(
  columns: [Ranking],
  independent: [List<F64>],
  weights: Matrix,
) -> Arrangement {
  claim result.is_faithful_to(columns)

  positions =
    List.filled_by(columns.size, i => columns[i].follow(scores.mix(independent, weights[i])))
  Arrangement.of(columns, positions)
}

pub fn Arrangement.misses(self, targets: Matrix) -> Matrix { misses_of(@achieved, targets) }

// Each column's ranks, in the order of the rows.
pub fn moved_ranks(columns: [Ranking], positions: [List<Int>]) -> List<List<Int>> {
  proved require are_reorderings(positions, columns)
  claim result == range_list(0, columns.size).map(i => columns[i].ranks_at(positions[i]))

  List.filled_by(columns.size, i => positions[i].map(at => columns[i].ranks[at]))
}

pub spec fn are_reorderings(positions: [List<Int>], columns: [Ranking]) -> Bool {
  positions.size == columns.size
    and every i, column in columns { is_reordering(positions[i], column.size()) }
}

pub spec fn Arrangement.is_faithful_to(self, columns: [Ranking]) -> Bool {
  are_reorderings(@positions, columns)
    and is_report(@achieved, varying(columns))
    and identical(
      @achieved,
      ranks.correlations(range_list(0, columns.size).map(i => columns[i].ranks_at(@positions[i]))),
    )
}

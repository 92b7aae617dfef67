// Lists the beliefs that the rows missed.
import ./arranging { Joined }
import ./beliefs as believing { Belief }
import ./matrices { Matrix }
import ./targets as settling { Repair, Settled }

// A belief that's missed by no more than this counts as met.
const allowed_miss = 0.01

// A belief that the rows missed. `first` is its lower column, and `target` is the one that was
// used, after any repair. Nothing is achieved if either column is constant.
pub data Shortfall { first: Int, second: Int, target: F64, achieved: F64? }

Shortfall is Shown {
  fn text(self) -> Text {
    outcome = if @achieved is some(achieved) { "achieved {achieved}" } else { "one is constant" }
    "columns {@first} and {@second} had a target of {@target}, but {outcome}"
  }
}

// What `Joined` holds, and the shortfalls.
pub data JoinedBeliefs<Row> {
  rows: List<Row>,
  achieved: List<List<F64?>>,
  // The full table that was aimed for, after any repairs, with its blanks filled.
  targets: Matrix,
  repairs: List<Repair>,
  // By first column and then by second, as the repairs are.
  shortfalls: List<Shortfall>,
}

// `joined` has to be for the table that the beliefs were settled into.
pub fn report<Row>(
  beliefs: [Belief],
  take settled: Settled,
  take joined: Joined<Row>,
) -> JoinedBeliefs<Row> {
  shortfalls = find(beliefs, settled.targets, joined.achieved)
  JoinedBeliefs {
    rows: take joined.rows,
    achieved: joined.achieved,
    targets: settled.targets,
    repairs: settled.repairs,
    shortfalls,
  }
}

fn find(beliefs: [Belief], targets: Matrix, achieved: [List<F64?>]) -> List<Shortfall> {
  pairs = beliefs.map(belief => belief.pair()).sorted()
  outcomes = pairs.map(((first, second)) => {
    Shortfall { first, second, target: targets[first][second], achieved: achieved[first][second] }
  })

  outcomes.filter(outcome => not is_met(outcome.target, outcome.achieved))
}

fn is_met(target: F64, achieved: F64?) -> Bool {
  achieved is some(value) and (value - target).abs() <= allowed_miss
}

// Why a request was turned down. Columns, rows and beliefs count from 0.
pub type Refusal =
  // The value in this column and row is or holds a NaN, so it has no rank.
  | unordered(Int, Int)
  // This column isn't as long as the first, so joining them would drop or invent values.
  | uneven(Int)
  // The targets don't have one row and one column for each column of values.
  | wrong_shape
  // The target for these two columns isn't a number from -1 to 1.
  | out_of_range(Int, Int)
  // This column's target with itself isn't 1.
  | diagonal_not_one(Int)
  // The two entries for this pair of columns differ, so there's no telling which was meant.
  | not_symmetric(Int, Int)
  // The targets among these columns can't all hold. Without any one of them, the rest could.
  | contradictory(List<Int>)
  // The belief at this place in the list can't be used.
  | invalid_belief(Int, Flaw)
  // This number of decimal places isn't from 1 to 6.
  | invalid_places(Int)

pub table Flaw   | problem: Str {
  no_such_column | "names a column that isn't there"
  same_column    | "names a column with itself"
  repeated_pair  | "names the same pair as an earlier one"
  out_of_range   | "has a target that isn't a number from -1 to 1"
}

Refusal is Shown {
  fn text(self) -> Text {
    match self {
      :unordered(column, row) => "column {column} has a NaN in row {row}, so it can't be ranked"
      :uneven(column) => "column {column} doesn't have as many values as column 0"
      :wrong_shape => "the targets need one row and one column for each column of values"
      :out_of_range(a, b) => "the target for columns {a} and {b} isn't a number from -1 to 1"
      :diagonal_not_one(column) => "the target for column {column} with itself isn't 1"
      :not_symmetric(a, b) => "columns {a} and {b} have two different targets"
      :contradictory(columns) => "the targets among columns {columns} contradict one another"
      :invalid_belief(at, flaw) => "belief {at} {flaw.problem}"
      :invalid_places(places) => "the number of decimal places has to be from 1 to 6, not {places}"
    }
  }
}

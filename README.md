# correlate

Rearranges independently drawn columns so that they rise and fall together as requested, while every column keeps exactly the values it had. It uses the Iman-Conover method: it builds correlated normal scores, and reorders each column to follow their ranks.

Add it to a Stet project with `stet add PATH/TO/THIS/FOLDER local/correlate`.

```stet
import local/correlate
import random

fn main() {
  prices = [9.5, 12.0, 10.0, 14.5, 11.0, 13.0, 8.0, 15.0]
  demands = [310, 280, 450, 390, 280, 520, 340, 410]
  var rng = random.new(1)

  joined = correlate.join_pair(prices, demands, -0.7, edit rng)
  for (price, demand) in joined.rows { Console.print("{price} {demand}") }
  if joined.achieved[0][1] is some(achieved) { Console.print("achieved {achieved.to_fixed(2)}") }
}
```

| Call | What it does |
|-|-|
| `join_pair(first, second, target, edit rng)` | Joins two columns, of any two ordered types, into pairs. |
| `join(columns, targets, edit rng)` | Joins any number of columns of one type. Each row is a list. |
| `arrange(rankings, targets, edit rng)` | Joins any number of columns of different types, each given as `Ranking.of(values)`. Each row lists the positions of its values. demo/main.stet builds records from them. |
| `repair(targets)` | Returns the nearest `targets` that agree, and the `repairs`, without joining anything. |

Values that tie are placed among their rows at random, with every order equally likely. So you can rank customers by their tier, and use `arrange`'s positions to look up whole customers: within a tier, the order of your list has no bearing on the rows.

`targets[i][j]` is the rank (Spearman) correlation wanted between columns i and j, so the table is symmetric, with ones on its diagonal. A join returns:

- `rows`, in random order.
- `achieved[i][j]`, measured from those rows with ties sharing their ranks. It's none if either column has fewer than two different values.
- `targets`, as they were aimed for, and `repairs`, which lists each one that was changed.

## Targets that contradict one another
Three columns can't each have a correlation of -0.9 with the other two. `join` and `arrange` fail with `:contradictory(columns)`, which names a set of columns at fault. Pass `:repair` to use the nearest targets that agree, by least squares:

```stet
columns: List<List<Int>> = [[1, 2, 3, 4, 5], [10, 20, 30, 40, 50], [7, 7, 8, 9, 9]]
targets: List<List<F64>> = [[1.0, -0.9, -0.9], [-0.9, 1.0, -0.9], [-0.9, -0.9, 1.0]]
repaired = correlate.join(columns, targets, edit rng, :repair)
for change in repaired.repairs { Console.print("{change}") }  // Each -0.9 becomes about -0.5.
```

Columns of unequal length, a NaN and a malformed table are always refused. src/refusal.stet lists the cases.

## How close it gets
It corrects its aim over up to 30 passes, and keeps the closest by least squares. With a thousand rows and no ties, most targets are met to within 0.001.

A column is *coarse* if some repeated value fills more than a tenth of its rows, as in any yes-or-no column, and otherwise it's *fine*. Targets between two fine columns come first: with enough rows, such as a thousand for twenty columns, they're met as closely as if the fine columns were joined alone, give or take 0.01. If one of them misses by more than 0.005, the fine columns are joined alone, and the coarse ones are then fitted around them, as closely as that leaves room for.

Look at `achieved`, since a miss is neither a failure nor a repair, and it's larger in these cases:

- There are few rows. With more columns than rows, a miss can pass 0.5.
- A column has many ties, or a value that only a few rows have, so its correlations move in large steps.
- The targets are at the edge of what's possible, as repaired ones always are. They miss by 0.02 to 0.03, or by up to 0.3 among yes-or-no columns.
- Yes-or-no columns are bound by a rule, such as "exactly one of these three" or "this one is either of those". Normal scores can't follow such a rule, and miss by about 0.2 however many rows there are.
- Ties put a target out of reach. An event that comes one time in twenty can have at most 0.38 with a price, and gets about 0.22 with both price and demand if those two have -0.5. Such a target can pull others that involve a coarse column off by 0.1 or more.

A million rows of ten columns take 3 to 8 seconds. If the targets can't be met, they take about half a minute, or over a minute if many coarse columns then have to be fitted around fine ones. Repairing the targets for 300 columns takes from under a second to over ten. Naming the columns of a contradiction takes under a second among 300, and up to a minute among 1,000.

## What's proved
The proofs cover `arrange`, `repair`, `join` and `Ranking.of` on Int and F64 columns, and `join_pair` on an F64 and an Int column. Other types run the same code, and are tested.

Every call ends, and uses no clock or random numbers but the generator that it's given. The rest holds for every call that doesn't panic.

**The rows**
- Each returned column is an exact rearrangement of its input. `arrange` uses each position once.

**The achieved correlations**
- They form a symmetric table with a row for each column. An entry is none exactly when one of its two columns has fewer than two different values.
- Every other entry is Pearson's formula, in floating point, on the ranks of those two returned columns, with ties sharing theirs.

**The targets**
- The returned table is symmetric, with ones on its diagonal and a number from -1 to 1 everywhere else.
- Every pair whose returned target differs from the one requested above the diagonal is listed once, with both values, and no other pair is.
- None differs unless a repair was asked for and the request failed the check for contradictions.
- `join_pair` uses its target as given, and accepts any from -1 to 1.

**Refusals**
- A call is refused exactly when a value has a NaN, the columns' lengths differ, the table is malformed, or it fails the check for contradictions and no repair was asked for.
- What a refusal says is true of the place that it names. The columns named for a contradiction fail the check together, and pass it without any one of them.
- A refused call leaves the generator as it was.

## What's checked on every call
- The returned targets, repaired or not, pass the check for contradictions. A repair that didn't would panic.
- The search for eigenvalues panics if it takes more than 30 steps for each column, and a repair panics if it produces a NaN.

## What's only tested
- That the check for contradictions is right, which the proofs above take on trust. It's compared with determinants, with a separate search for eigenvalues, and with the correlations of real columns.
- That a repair is the nearest, against Higham's examples and his conditions for it, and that it leaves alone the targets that have no part in the contradiction.
- How close the correlations come to their targets, and that those between fine columns come first. The proofs would hold even if the targets were ignored.
- That the rows are in random order, that tied values are placed at random, and that a constant column's targets don't affect them.
- That rounding keeps a reported correlation from -1 to 1, and close to the textbook's.
- That a seed repeats its rows, and the wording of the messages.
- That no input causes a panic. The tests include tables with tiny entries, and ones at the edge of what's possible.

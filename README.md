# correlate

Rearranges independently drawn columns so that they rise and fall together as requested, while every column keeps exactly the values it had. It uses the Iman-Conover method: it builds correlated normal scores, and reorders each column to follow their ranks.

Add it to a Stet project with `stet add PATH/TO/THIS/FOLDER local/correlate`.

```stet
import local/correlate
import random

fn main() {
  prices = [9.5, 12.0, 10.0, 14.5, 11.0, 13.0, 8.0, 15.0]
  demands = [310, 280, 450, 390, 280, 520, 340, 410]
  var rng = random.new(1)

  joined = correlate.join_pair(prices, demands, -0.7, edit rng)
  for (price, demand) in joined.rows { Console.print("{price} {demand}") }
  if joined.achieved[0][1] is some(achieved) { Console.print("achieved {achieved.to_fixed(2)}") }
}
```

| Call | What it does |
|-|-|
| `join_pair(first, second, target, edit rng)` | Joins two columns, of any two ordered types, into pairs. |
| `join(columns, targets, edit rng)` | Joins any number of columns of one type. Each row is a list. |
| `arrange(rankings, targets, edit rng)` | Joins any number of columns of different types, each given as `Ranking.of(values)`. Each row lists the positions of its values. demo/main.stet builds records from them. |
| `repair(targets)` | Returns the nearest `targets` that agree, and the `repairs`, without joining anything. |
| `join_beliefs(columns, beliefs, edit rng)`, `arrange_beliefs(rankings, beliefs, edit rng)`, `repair_beliefs(column_count, beliefs)` | The last three, from a list of beliefs in place of a table. |

Values that tie are placed among their rows at random, with every order equally likely. So you can rank customers by their tier, and use `arrange`'s positions to look up whole customers: within a tier, the order of your list has no bearing on the rows.

`targets[i][j]` is the rank (Spearman) correlation wanted between columns i and j, so the table is symmetric, with ones on its diagonal. A join returns:

- `rows`, in random order.
- `achieved[i][j]`, measured from those rows with ties sharing their ranks. It's none if either column has fewer than two different values.
- `targets`, as they were aimed for, and `repairs`, which lists each one that was changed.

## Targets that contradict one another
Three columns can't each have a correlation of -0.9 with the other two. `join` and `arrange` fail with `:contradictory(columns)`, which names a set of columns at fault. Pass `:repair` to use the nearest targets that agree, by least squares:

```stet
columns: List<List<Int>> = [[1, 2, 3, 4, 5], [10, 20, 30, 40, 50], [7, 7, 8, 9, 9]]
targets: List<List<F64>> = [[1.0, -0.9, -0.9], [-0.9, 1.0, -0.9], [-0.9, -0.9, 1.0]]
repaired = correlate.join(columns, targets, edit rng, :repair)
for change in repaired.repairs { Console.print("{change}") }  // Each -0.9 becomes about -0.5.
```

A group of columns that agrees, and has 0 with every other column, comes back exactly as you gave it, with or without places.

Columns of unequal length, a NaN and a malformed table are always refused. src/refusal.stet lists the cases.

### Repairs in a few decimal places
Give `places`, from 1 to 6, to `join`, `arrange` or `repair`, and the repaired targets are ready for a report. They're the very ones that are used, so giving the returned table with the same random numbers gives the same rows.

```stet
import local/correlate
import random

fn main() {
  var rng = random.new(1)
  columns = List.filled_by(3, _ => List.filled_by(1000, _ => rng.normal()))
  targets: List<List<F64>> = [[1.0, 0.9, 0.7], [0.9, 1.0, 0.3], [0.7, 0.3, 1.0]]

  joined = correlate.join(columns, targets, edit rng, :repair, places: 2)
  for change in joined.repairs { Console.print("{change}") }  // Just 0.9 changes, to 0.89.
  Console.print("{correlate.repair(targets, places: 2).targets[0]}")  // [1, 0.89, 0.7]
}
```

- Each target that the repair changes has at most that many places. It's the number that you'd get by typing its digits, and is never -0. One that ends up as you gave it isn't listed.
- No target ends further from the unrounded repair than the furthest would *by hand*, plus 1 in the last place. By hand, you'd weaken all of that table's targets by one factor, just until their nearest roundings agree.
- A table that needs no repair comes back as you gave it, and so do targets with no part in the contradiction. But closeness comes first. If the search finds no rounding around those within that bound, some of them are changed too, and listed. There may be none, as when they tie a repaired target to 0.76068985. The search can also miss one that's there, which is likelier with many columns, strong targets and few places.
- Any other number of places is refused with `:invalid_places(places)`, even if nothing needs repairing.

The targets still have to agree, so one isn't always rounded to its nearest, and equal ones may be rounded differently. Up to about five columns, you usually get the closest rounding within the bound, by least squares. The furthest target moves by about this much, in units of the last place:

| Columns | Unrelated targets | Columns that follow one or two others, or each follow the last closely | Time that rounding adds |
|-|-|-|-|
| 20 | 1 | up to 3 | 0.1 seconds |
| 100 | 2 | up to 5 | up to 1 second |
| 300 | 2 to 4 | up to 10 | 2 to 8 seconds |

So a single place can lose most of a large table's correlations, and only the list of repairs shows it.

## Beliefs
If you only have an opinion on some pairs, give a list of beliefs, in any order. A pair that you don't name is *blank*. Mark a belief as *firm* if a repair mustn't change it.

```stet
import local/correlate { Belief }
import random

fn main() {
  (price, demand, cost) = (0, 1, 2)
  var rng = random.new(1)
  columns = List.filled_by(3, _ => List.filled_by(1000, _ => rng.normal()))
  beliefs = [
    Belief { first: price, second: demand, target: -0.8, is_firm: true },
    Belief { first: price, second: cost, target: 0.7 },
  ]

  joined = correlate.join_beliefs(columns, beliefs, edit rng, :repair)
  Console.print(joined.targets[demand][cost].to_fixed(2))  // The blank is filled with -0.56.
  for change in joined.repairs { Console.print("{change}") }
  for shortfall in joined.shortfalls { Console.print("{shortfall}") }
}
```

- **Contradictions.** Beliefs only contradict if no way of filling the blanks gives a table that agrees. Without `:repair`, they're refused with `:contradictory(columns)`. If the firm ones contradict on their own, they're refused either way, and the columns are at fault by their firm beliefs alone.
- **Repairs** change only beliefs that aren't firm, as little as they can by least squares, to within 0.001. Those with no part in the contradiction come back exactly.
- **Blanks** are then filled so as to assume the least, with the table that has the greatest determinant, to within 0.001. So targets multiply along a lone chain, and columns that no chain links get 0. At the edge of what's possible, they get the limit as all the beliefs weaken together, to within 0.01.
- **`targets`** is the full table, and the rows are those that it gives with the same random numbers. Beliefs that name every pair, with none firm, are treated as that table is.
- **`shortfalls`** lists each belief, firm or not, that the rows miss by more than 0.01, or that has a constant column. Each has its columns `first` and `second`, the `target` that was used, and what was `achieved`.
- A belief is refused with `:invalid_belief(at, flaw)` if it names a column that isn't there, a column with itself or a pair already named, or if its target isn't a number from -1 to 1. `at` is its place in the list.

A repair can miss its 0.001 if the firm beliefs are themselves exactly at the edge, in rings that hold one another so tightly that their fifteenth digits decide the answer. The worst seen, in 16,000 repairs that were drawn to be hard, was uncertain by 0.01 or more. Its targets still agreed, and kept the firm beliefs.

Fifty columns with 150 beliefs take about 0.2 seconds to fill, up to 2 to repair, and up to 4 to refuse. A belief that's in no ring costs almost nothing, so a chain of 1,000 columns takes 0.2 seconds too.

A list that names nearly every pair is also quick. Seventy columns with up to ten blanks and ten firm beliefs take under a second to fill or refuse, and 1 to 3 to repair. If the firm beliefs are exactly at the edge, as a firm 1 is, a repair takes 2 to 4 seconds, and now and then needs a second search. The worst seen, in 160 lists that were drawn to be hard, took 12 seconds.

Between those, the time grows as the cube of the number of beliefs that share rings: 600 among 200 columns take 15 to 40 seconds.

## How close it gets
It corrects its aim over up to 30 passes, and keeps the closest by least squares. With a thousand rows and no ties, most targets are met to within 0.001.

With enough rows, any targets that normal scores can meet are met to within 0.01, whatever the ties. 100,000 rows are enough if no repeated value is rarer than one in a hundred. Strong targets for yes-or-no columns can take up to 60 more passes, and then some swaps of values within their columns, to make up a miss that's narrow or down to chance.

A column is *coarse* if some repeated value fills more than a tenth of its rows, as in any yes-or-no column, and otherwise it's *fine*. Targets between two fine columns come first: with enough rows, such as a thousand for twenty columns, they're met as closely as if the fine columns were joined alone, give or take 0.01. If one of them misses by more than 0.005, the fine columns are joined alone, and the coarse ones are then fitted around them, as closely as that leaves room for. They only give up more than that, to 0.01 at most, if every target is then met.

Look at `achieved`, since a miss is neither a failure nor a repair, and it's larger in these cases:

- There are few rows. With more columns than rows, a miss can pass 0.5.
- A column has many ties, or a value that only a few rows have, so its correlations move in large steps.
- The targets are at the edge of what's possible, as repaired ones always are. They miss by 0.02 to 0.03, or by up to 0.3 among yes-or-no columns.
- Yes-or-no columns are bound by a rule, such as "exactly one of these three" or "this one is either of those". Normal scores can't follow such a rule, and miss by about 0.2 however many rows there are.
- Ties put a target out of reach. An event that comes one time in twenty can have at most 0.38 with a price, and gets about 0.22 with both price and demand if those two have -0.5. Such a target can pull others that involve a coarse column off by 0.1 or more.

A million rows of ten columns take 3 to 8 seconds. If the targets can't be met, or only just, they take half a minute to a minute, or up to two if many coarse columns then have to be fitted around fine ones. Repairing the targets for 300 columns takes from under a second to over ten. Naming the columns of a contradiction takes under a second among 300, and up to a minute among 1,000.

## What's proved
The proofs cover `arrange`, `repair` and their versions for beliefs, `join`, `join_beliefs` and `Ranking.of` on Int and F64 columns, and `join_pair` on an F64 and an Int column. Other types run the same code, and are tested.

Every call ends, and uses no clock, and no source of chance but the generator that it's given. The rest holds for every call that doesn't panic.

Of the things that are only tested, three bear on many of these rules:
- That the program is right about what contradicts. Below, "the check" is its own test of a table, and "the search" is its own attempt to fill the blanks between beliefs.
- That a repair stays close to what you asked for. The proofs would allow it to change every target that isn't firm, even to 0, so long as each change is listed.
- That the rows follow the returned targets. The proofs would hold even if the targets were ignored, so look at `achieved`.

**The rows**
- Each returned column is an exact rearrangement of its input. `arrange` and `arrange_beliefs` use each position once.

**The achieved correlations**
- They form a symmetric table with a row for each column. An entry is none exactly when one of its two columns has fewer than two different values.
- Every other entry is Pearson's formula, in floating point, on the ranks of those two returned columns, with ties sharing theirs.

**The targets, from a table**
- The returned table is symmetric, with ones on its diagonal and a number from -1 to 1 everywhere else.
- Every pair whose returned target differs from the one requested above the diagonal is listed once, with both values, and no other pair is.
- With places, each listed repair's new target has at most that many decimal places, as nearly as a float can, and isn't -0.
- No target changes unless a repair was asked for and the table failed the check.
- `join_pair` returns its target as given, and accepts any from -1 to 1.

**Refusals of a table**
- A call is refused exactly when a value has a NaN, the columns' lengths differ, the places aren't from 1 to 6, the table is malformed, or it fails the check and no repair was asked for.
- What a refusal says is true of the place that it names. The columns named for a contradiction fail the check together, and pass it without any one of them.
- A refused call leaves the generator as it was.

**Beliefs**
- The returned table is symmetric, with ones on its diagonal and a number from -1 to 1 everywhere else. It has each firm belief's target.
- Every belief whose returned target differs is listed once, in order, with both values. No other pair is, so a blank never is.
- No belief changes unless a repair was asked for and the beliefs failed the search.
- The shortfalls are exactly the beliefs whose achieved correlation is missing or more than 0.01 from the returned target, in order, with both values.
- A call is refused exactly when a value has a NaN, the columns' lengths differ, a belief is invalid, the firm beliefs fail the search on their own, or the whole list fails it and no repair was asked for. The search is slightly stricter with firm beliefs.
- What a refusal says is true of the place that it names. The columns named for a contradiction fail the search together, and pass it without any one of them. If the firm beliefs fail on their own, only they are counted.
- A refused call leaves the generator as it was.

## What's checked on every call
- The returned targets, repaired, rounded or neither, pass the check for contradictions. A repair, a rounding or a filling that didn't would panic, and so would a repair of beliefs whose search gave up.
- A rounding is within 1 in the last place of the furthest that the program's own rounding by hand moves a target. Any other is discarded.
- The search for eigenvalues panics if it takes more than 30 steps for each column, and a repair panics if it produces a NaN.

## What's only tested
- That the check for contradictions is right. It's compared with determinants, with a separate search for eigenvalues, and with the correlations of real columns.
- That a repair is the nearest, against Higham's examples and his conditions for it, and that it leaves alone the targets that have no part in the contradiction. That includes a separate group that agrees, in a table or in beliefs, with or without places.
- That a rounding is found for every repair, how close it is, and that it leaves alone the targets that have no part. The bound is compared with a separate rounding by hand, and for three and four columns, the result is compared with every rounding nearby.
- That the rows from a rounded repair are those of the returned table.
- That the search for a filling finds one whenever there is one, so that a blank never causes a refusal or a repair. It's compared with the exact rule for rings, and tried on tables that agree with some of their targets left out.
- That blanks get the greatest determinant, or its limit at the edge, and that a repair of beliefs is the least and leaves alone those that have no part in it. They're compared with exact answers, with the conditions for a greatest determinant, and with a separate search.
- That the order of the beliefs doesn't matter, that their rows are those of the returned table, and that naming every pair is the same as giving the table.
- How close the correlations come to their targets, and that those between fine columns come first. Targets are measured from normal scores with many kinds of ties, and then asked for.
- That nearly full lists of beliefs are quick, and that their shortcuts solve the same equations.
- That the rows are in random order, that tied values are placed at random, and that a constant column's targets don't affect them.
- That rounding keeps a reported correlation from -1 to 1, and close to the textbook's.
- That a seed repeats its rows, and the wording of the messages.
- That no input causes a panic. The tests include tables with tiny entries, and ones at the edge of what's possible.

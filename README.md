# correlate

You have plausible samples of price, demand and cost, but you drew each by itself, so they don't move together as the real ones do. This Stet package rearranges such columns until they have the rank (Spearman) correlations that you ask for. Every column keeps exactly the values it had. It uses the Iman-Conover method, which builds correlated normal scores and reorders each column to follow them.

## Joining columns
Add the package to your project with `stet add PATH/TO/THIS/FOLDER local/correlate`. Then give `join` your columns, a table of targets and a random generator.

```stet
import local/correlate
import random

fn main() {
  var rng = random.new(1)
  prices = List.filled_by(1000, _ => rng.between(80, 160))
  demands = List.filled_by(1000, _ => rng.between(200, 600))
  costs = List.filled_by(1000, _ => rng.between(30, 70))

  // Demand falls as the price rises, and the price rises with the cost.
  targets: List<List<F64>> = [
    [1.0, -0.7, 0.5],
    [-0.7, 1.0, -0.3],
    [0.5, -0.3, 1.0],
  ]

  joined = correlate.join([prices, demands, costs], targets, edit rng)
  for row in joined.rows[..3] { Console.print("price {row[0]}, demand {row[1]}, cost {row[2]}") }
  for (i, j) in [(0, 1), (0, 2), (1, 2)] {
    if joined.achieved[i][j] is some(achieved) {
      Console.print("columns {i} and {j} achieved {achieved.to_fixed(2)}")
    }
  }
}
```
```text
price 86, demand 574, cost 42
price 150, demand 271, cost 53
price 107, demand 565, cost 53
columns 0 and 1 achieved -0.70
columns 0 and 2 achieved 0.50
columns 1 and 2 achieved -0.30
```

`targets[i][j]` is the correlation that you want between columns i and j, so the table is symmetric and has ones on its diagonal. The result has four parts:

- `rows` holds the joined rows, in random order. Values that tie are placed among their rows at random.
- `achieved[i][j]` is measured from those rows, with ties sharing their ranks. It's none if either column has fewer than two different values.
- `targets` is the table that was used.
- `repairs` lists each target that was changed, with what you asked for and what was used.

The call always fails if the columns' lengths differ, a value is a NaN, or the table is malformed or has a target outside -1 to 1. src/refusal.stet lists every reason.

`join` needs columns of one type. For two of different types, `join_pair(first, second, target, edit rng)` returns pairs. For more, give `arrange` a `Ranking.of(values)` for each column, and each row will hold positions in your lists. demo/main.stet builds records that way.

## Targets that contradict one another
Some targets can't all hold. If one column closely follows two others, those two can't be nearly unrelated. A join refuses such a table and names the columns at fault, unless you pass `:repair`. It then uses the nearest targets that agree, by least squares.

```stet
import local/correlate
import random

fn main() {
  var rng = random.new(1)
  columns = List.filled_by(3, _ => List.filled_by(1000, _ => rng.normal()))
  targets: List<List<F64>> = [[1.0, 0.9, 0.7], [0.9, 1.0, 0.3], [0.7, 0.3, 1.0]]

  _ = correlate.join(columns, targets, edit rng) catch e { Console.print("Refused: {e}") }

  joined = correlate.join(columns, targets, edit rng, :repair)
  for change in joined.repairs {
    Console.print("{change.requested} became {change.repaired.to_fixed(4)}")
  }

  rounded = correlate.join(columns, targets, edit rng, :repair, places: 2)
  for change in rounded.repairs { Console.print("With 2 places, {change}") }
}
```
```text
Refused: the targets among columns [0, 1, 2] contradict one another
0.9 became 0.8946
0.7 became 0.6966
0.3 became 0.3025
With 2 places, the target for columns 0 and 1 was changed from 0.9 to 0.89
```

Targets that have no part in the contradiction come back as you gave them. `repair(targets)` makes the same repair without joining anything.

To get repairs that are ready for a report, give `places` to `join`, `arrange` or `repair`. It has to be from 1 to 6, even if nothing needs repairing, and it doesn't itself ask for a repair. Each target that changes is then a number that you could type with that many decimal places, and that very number is used.

## Beliefs about some pairs
If you only have an opinion on some pairs, give a list of beliefs in place of the table. A pair that you don't name is *blank*, and a *firm* belief is one that no repair may change.

```stet
import local/correlate { Belief }
import random

fn main() {
  (price, demand, cost) = (0, 1, 2)
  var rng = random.new(1)
  columns = List.filled_by(3, _ => List.filled_by(1000, _ => rng.normal()))
  beliefs = [
    Belief { first: price, second: demand, target: -0.8, is_firm: true },
    Belief { first: price, second: cost, target: 0.7 },
  ]

  joined = correlate.join_beliefs(columns, beliefs, edit rng, :repair)
  Console.print("The blank was filled with {joined.targets[demand][cost].to_fixed(2)}")
  Console.print("{joined.repairs.size} repairs and {joined.shortfalls.size} shortfalls")
}
```
```text
The blank was filled with -0.56
0 repairs and 0 shortfalls
```

- Beliefs contradict only if no way of filling the blanks would agree. A repair changes those that aren't firm as little as it can, to within 0.001, and leaves alone any that have no part. Firm beliefs that contradict on their own are always refused.
- Blanks are filled so as to assume the least, with the table that has the greatest determinant, to within 0.001. So targets multiply along a chain, and unlinked columns get 0. At the edge of what's possible, blanks get their limit as all the beliefs weaken together, to within 0.01.
- `shortfalls` lists each belief that the rows miss by more than 0.01, or that has a constant column.
- A belief is refused if it names a missing column, a column with itself or a pair that's already named, or if its target isn't from -1 to 1. The refusal says which belief, and why.

`arrange_beliefs` and `repair_beliefs(column_count, beliefs)` are the matching forms of `arrange` and `repair`. Beliefs that name every pair, with none firm, are treated just as that table is.

## Limits
### How close the rows come
A miss is neither a failure nor a repair, so look at `achieved`. With a thousand rows and no ties, most targets are met to within 0.001. Whatever the ties, 100,000 rows meet any targets that normal scores can, to within 0.01, if no repeated value is rarer than one in a hundred. Expect a larger miss in these cases:

- There are few rows, or only a few rows have some value. With more columns than rows, a miss can pass 0.5.
- The targets are at the edge of what's possible, as repaired ones always are. They miss by 0.02 to 0.03, or by up to 0.3 among yes-or-no columns.
- Yes-or-no columns are bound by a rule, such as "exactly one of these three". They miss by about 0.2, however many rows there are.
- Ties put a target out of reach. An event that comes one time in twenty can have at most 0.38 with a price. A higher target is accepted and approached, but can pull other targets of coarse columns off by 0.1 or more.

A column is *coarse* if one repeated value fills more than a tenth of its rows, and otherwise it's *fine*. With enough rows, such as a thousand for twenty columns, the fine columns meet their targets as closely as they would alone, give or take 0.01.

### Decimal places
Rounded targets still have to agree, so one isn't always rounded to its nearest, and equal ones may be rounded differently. The furthest moves by about 1 to 3 in the last place among 20 columns, and by up to 10 among 300. So a single place can lose most of a large table's correlations, and only the list of repairs shows it.

If the search finds no close rounding around the targets that have no part in the contradiction, it changes and lists some of those too. It can miss one that exists, especially with many columns, strong targets and few places.

### Firm beliefs at the edge
Firm beliefs can be exactly at the edge of what's possible, as a firm 1 is. If they also hold one another in tight rings, a repair around them can miss the least change by 0.01 or more, though it still agrees and keeps them. Such a repair can also be slow. Among 70 columns it usually takes 2 to 4 seconds, but it has taken 12, and may take longer.

### Time
| Job | About how long it takes |
|-|-|
| Joining a million rows of ten columns | 3 to 8 seconds, or up to 2 minutes if the targets can't be met, or only just |
| Repairing a table of 300 columns | From under a second to over ten, and 2 to 8 more with places |
| Naming the columns of a contradiction | Under a second among 300 columns, and up to a minute among 1,000 |
| Filling, repairing or refusing 150 beliefs about 50 columns | Up to 4 seconds |
| The same for 70 columns with at most ten blanks and ten firm beliefs | Up to 3 seconds, unless the firm ones are at the edge |
| The same for 600 beliefs about 200 columns | 15 to 40 seconds. The time grows as the cube of the number that share rings, and the others cost almost nothing |

## What's proved
The proofs cover `arrange`, `repair` and their forms for beliefs. They cover `join`, `join_beliefs` and `Ranking.of` on Int and F64 columns, and `join_pair` on an F64 and an Int column. Other types run the same code, and are tested.

Every call ends, and uses no clock and no source of chance but your generator. The rest holds for every call that doesn't panic:

- Each returned column is an exact rearrangement of its input, and `arrange` uses each position once.
- Each achieved correlation is Pearson's formula, in floating point, on the ranks of the two returned columns. It's none exactly when one of them has fewer than two different values.
- The returned table is symmetric, with ones on its diagonal and numbers from -1 to 1 elsewhere. It has each firm belief's target, and `join_pair`'s target as given.
- Every target or belief that differs in that table is listed once, with both values, and nothing else is. Only the targets above a table's diagonal count. With places, each new value has at most that many, as nearly as a float can, and isn't -0.
- Nothing is changed unless you asked for a repair and the package found a contradiction.
- The shortfalls are exactly the beliefs whose achieved correlation is missing, or more than 0.01 from the returned target.
- A call is refused exactly when it has one of the faults on this page, or the package finds a contradiction that it may not repair. A refusal leaves the generator as it was.
- What a refusal says is true of the place that it names. The package finds a contradiction among the columns that are named for one, and none if any of them is left out. If the firm beliefs contradict on their own, only they are counted.

Two more rules are checked on every call. The returned targets pass the package's own check for contradictions, or the call panics. No rounded target is further from its unrounded repair than a simple rounding's furthest is, plus 1 in the last place. That simple rounding weakens the whole table until its nearest digits agree.

## What's only tested
- The rows follow the targets, as closely as this page says. The proofs would hold even if the targets were ignored.
- The package is right about what contradicts, and a blank never causes a refusal or a repair.
- A repair is the nearest, a rounding is found and is close, and both leave alone the targets that have no part. The proofs would allow any change that's listed, except to a firm belief.
- Blanks get the greatest determinant, and the order of the beliefs doesn't matter.
- A seed repeats its rows. The rows from a rounded repair or from beliefs are those that the returned table gives.
- The rows are in random order, tied values are placed at random, and a constant column's targets don't affect the rows.
- The achieved correlations are close to the textbook's, despite floating point.
- Long lists of beliefs are settled quickly, and no input causes a panic.

The tests compare the answers with slow, separate versions and with published examples. `stet prove` runs the proofs, and `stet test --scripts` runs the tests.

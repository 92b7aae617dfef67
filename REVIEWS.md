# Reviews

## 2027-01-07, at 170c1c9
Tried through a built caller, with the answers checked by separate code:
- Over 200,000 repairs with places, of 3 to 100 columns: random, sparse, grouped, chained and nearly singular tables, and ones with twins. A few more had 300 and 600 columns. Each returned, in about the time that README.md gives. The 70,000 that were checked again for contradictions all agreed.
- 50,000 lists of beliefs, some firm and some taken from a known table, each again with the beliefs shuffled and the columns renumbered. Nothing was wrong.
- 14,000 joins of 0 to 2,000 rows, with ties, constant columns and places. Values were kept, `achieved` was right, fine columns came first, and `arrange` and the returned table gave the same rows.

### Bugs
Columns count from 0.

**1. With places, a target can land 14 to 32 units of the last place from its repair, or further, where 3 or 4 would do.** The rows follow it. Its listing looks like any other repair's.

- Input: 60 monthly columns, where i-j is 0.99^(j - i) rounded to four places, except that 2-3 is 0.22. Call `repair(targets, places: 2)`, or `join` with `:repair` and the same places.
- Right answer: 52-54 is given as 0.9801 and repaired without places to 0.98009999, so it should come back near 0.98. The ticket asks for "as close to today's repaired value as you can reasonably make it", NOTES.md says the same, and README.md allows 20 units only at 300 columns. A short random search found a two-place table that agrees, keeps every target that the unrounded repair keeps, and is nowhere more than 0.041 from that repair. Its distance by least squares is 0.96, and the program's is 2.42.
- What it did: 52-54 became **0.66**, and 1,000 joined rows achieved 0.66.

Two smaller inputs, also with 2 places, and each with such a table:

| Targets, rounded to four places | Pair | Without places | With 2 places | The other table's furthest |
|-|-|-|-|-|
| 36 columns at 0.99^(j - i), with 3-5 at 0.74 | 31-32, given as 0.99 | 0.990000005 | **0.85** | 0.031 |
| 10 columns at cos(a[i] - a[j]), for a = 0, 5, 6, 8, 12, 15, 22, 24, 28, 29 degrees | 3-4, given as 0.9976 | 0.99756 | **0.81** | 0.037 |

For 10 such columns README.md allows about 2 units, and this is 19. Strong targets can be lost altogether: with a = 0, 9, 13, 19, 27, 28, cosines to six places and `places: 1`, nine targets from 0.88 to 0.99 become **0**, though the unrounded repair moves none by as much as 0.000001. I found no better table for that one that also keeps the targets which the unrounded repair keeps.

**2. With places, a target with no part in the contradiction is changed, though there's room to keep it.**

- Input: 12 columns, where i-j is 0.95^(j - i) rounded to four places, except that 1-3 is 0.85. Call `repair(targets, places: 1)`.
- Right answer: 10-11 stays 0.95 and isn't listed, since the repair without places returns it exactly as given. The ticket says that such targets "come back as I gave them". NOTES.md's first question excuses only those that leave no room, though README.md's "when the search finds no rounding" is looser. Here there is room: the program accepts the table below, which keeps all 18 such targets, and is closer to the unrounded repair (0.375, against 0.452). Each line is a row, from just right of the diagonal.
- What it did: 10-11 became **0.9**, and was listed as a repair.

```
0.9 0.9 0.8 0.8 0.8 0.8 0.7 0.7 0.6 0.5 0.5
0.9 0.9 0.8 0.8 0.8 0.7 0.7 0.6 0.6 0.6
0.9 0.9 0.8 0.8 0.8 0.8 0.7 0.6 0.6
0.8 0.8 0.8 0.8 0.8 0.7 0.7 0.7
0.8 0.8 0.8 0.8 0.8 0.7 0.7
0.9 0.9025 0.8574 0.8 0.8 0.7351
0.95 0.9025 0.8574 0.8145 0.7738
0.95 0.9025 0.8574 0.8145
0.95 0.9025 0.8574
0.95 0.9025
0.95
```

With 8-11 at 0.94 in place of the 0.85, six such targets change, 0-1 from 0.95 to 0.8 among them. There too, a closer table keeps them all.

### Known gaps, for the owner to decide
- **One place can wipe out a large table.** The mean size of the targets fell from 0.72 to 0.39 for 100 columns that follow two others, and from 0.77 to 0.16 for 300. README.md warns of that kind of table, but for 300 columns of random targets it also fell from 0.11 to 0.01. The call succeeds, and only the list of repairs shows it. Should it say when a rounding is this far off?
- **A slight nudge gets a target rounded** (NOTES.md's second question). In bug 2's table, the unrounded repair moves nothing by more than 0.0003, and 4-5 by 0.0000004. With 1 place, 49 of the 66 targets change, and 4-5 goes from 0.95 to 0.8.

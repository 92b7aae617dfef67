# Reviews
The four bugs in these two reviews have been fixed, and the owner has decided their gaps. README.md and NOTES.md say what holds today.

## 2027-01-07, at 170c1c9
Tried through a built caller, with the answers checked by separate code:
- Over 200,000 repairs with places, of 3 to 100 columns: random, sparse, grouped, chained and nearly singular tables, and ones with twins. A few more had 300 and 600 columns. Each returned, in about the time that README.md gives. The 70,000 that were checked again for contradictions all agreed.
- 50,000 lists of beliefs, some firm and some taken from a known table, each again with the beliefs shuffled and the columns renumbered. Nothing was wrong.
- 14,000 joins of 0 to 2,000 rows, with ties, constant columns and places. Values were kept, `achieved` was right, fine columns came first, and `arrange` and the returned table gave the same rows.

### Bugs
Columns count from 0.

**1. With places, a target can land 14 to 32 units of the last place from its repair, or further, where 3 or 4 would do.** The rows follow it. Its listing looks like any other repair's.

- Input: 60 monthly columns, where i-j is 0.99^(j - i) rounded to four places, except that 2-3 is 0.22. Call `repair(targets, places: 2)`, or `join` with `:repair` and the same places.
- Right answer: 52-54 is given as 0.9801 and repaired without places to 0.98009999, so it should come back near 0.98. The ticket asks for "as close to today's repaired value as you can reasonably make it", NOTES.md says the same, and README.md allows 20 units only at 300 columns. A short random search found a two-place table that agrees, keeps every target that the unrounded repair keeps, and is nowhere more than 0.041 from that repair. Its distance by least squares is 0.96, and the program's is 2.42.
- What it did: 52-54 became **0.66**, and 1,000 joined rows achieved 0.66.

Two smaller inputs, also with 2 places, and each with such a table:

| Targets, rounded to four places | Pair | Without places | With 2 places | The other table's furthest |
|-|-|-|-|-|
| 36 columns at 0.99^(j - i), with 3-5 at 0.74 | 31-32, given as 0.99 | 0.990000005 | **0.85** | 0.031 |
| 10 columns at cos(a[i] - a[j]), for a = 0, 5, 6, 8, 12, 15, 22, 24, 28, 29 degrees | 3-4, given as 0.9976 | 0.99756 | **0.81** | 0.037 |

For 10 such columns README.md allows about 2 units, and this is 19. Strong targets can be lost altogether: with a = 0, 9, 13, 19, 27, 28, cosines to six places and `places: 1`, nine targets from 0.88 to 0.99 become **0**, though the unrounded repair moves none by as much as 0.000001. I found no better table for that one that also keeps the targets which the unrounded repair keeps.

**2. With places, a target with no part in the contradiction is changed, though there's room to keep it.**

- Input: 12 columns, where i-j is 0.95^(j - i) rounded to four places, except that 1-3 is 0.85. Call `repair(targets, places: 1)`.
- Right answer: 10-11 stays 0.95 and isn't listed, since the repair without places returns it exactly as given. The ticket says that such targets "come back as I gave them". NOTES.md's first question excuses only those that leave no room, though README.md's "when the search finds no rounding" is looser. Here there is room: the program accepts the table below, which keeps all 18 such targets, and is closer to the unrounded repair (0.375, against 0.452). Each line is a row, from just right of the diagonal.
- What it did: 10-11 became **0.9**, and was listed as a repair.

```
0.9 0.9 0.8 0.8 0.8 0.8 0.7 0.7 0.6 0.5 0.5
0.9 0.9 0.8 0.8 0.8 0.7 0.7 0.6 0.6 0.6
0.9 0.9 0.8 0.8 0.8 0.8 0.7 0.6 0.6
0.8 0.8 0.8 0.8 0.8 0.7 0.7 0.7
0.8 0.8 0.8 0.8 0.8 0.7 0.7
0.9 0.9025 0.8574 0.8 0.8 0.7351
0.95 0.9025 0.8574 0.8145 0.7738
0.95 0.9025 0.8574 0.8145
0.95 0.9025 0.8574
0.95 0.9025
0.95
```

With 8-11 at 0.94 in place of the 0.85, six such targets change, 0-1 from 0.95 to 0.8 among them. There too, a closer table keeps them all.

### Known gaps, for the owner to decide
- **One place can wipe out a large table.** The mean size of the targets fell from 0.72 to 0.39 for 100 columns that follow two others, and from 0.77 to 0.16 for 300. README.md warns of that kind of table, but for 300 columns of random targets it also fell from 0.11 to 0.01. The call succeeds, and only the list of repairs shows it. Should it say when a rounding is this far off?
- **A slight nudge gets a target rounded** (NOTES.md's second question). In bug 2's table, the unrounded repair moves nothing by more than 0.0003, and 4-5 by 0.0000004. With 1 place, 49 of the 66 targets change, and 4-5 goes from 0.95 to 0.8.

## 2027-01-07, at 251d351
The last review looked at rounding and at what's reported, so this one looked at how close the rows come, and at large inputs. Tried through a built caller, with the answers checked by separate code:
- About 2,500 joins whose targets came from known normal scores, some of them cut down to a yes or a no, to five levels, or at a floor. They had up to 20 columns, and up to a million rows. See bug 1.
- 3,000 joins of fine and coarse columns, each again with the fine ones alone. The coarse ones never added more than 0.005 to the fine ones' worst miss.
- 3,000 lists of beliefs about 20 to 151 columns: lags, grids, hubs, chains of triangles and random ones, many at the edge and many firm. None panicked or took over 2.3 seconds, and every returned table agreed.
- Repairs of up to 300 columns that are all 1 or -1, banded, or nearly singular, some beside a separate group. See bug 2.
- Targets of 1 and -1 among up to 60 columns, 2 to 10 rows, NaNs, infinities, the order of the rows, and a join of 1,000 columns. Nothing was wrong.

### Bugs
Columns count from 0, and each join is given `random.new(seed)`.

**1. Strong targets for yes-or-no columns are missed by 0.02 to 0.1, though normal scores can meet them, and more rows don't cure it.** `achieved` does show the miss.

- Input: a price with no ties, a column that's "yes" in a fifth of the rows, and one that's "yes" in a tenth. 0-1 is at 0.69, 0-2 at -0.51 and 1-2 at -0.16. Join them, with seed 1.
- Right answer: each target is met to within 0.01. NOTES.md's rule 5 promises them "as far as their ties and normal scores allow", and there's no pair of fine columns to come first. The program itself reaches 0.693, -0.520 and -0.167 on these columns when it's asked for 1, -1 and -1.
- What it did: 0-1 came to **0.593** with 1,000 rows, and **0.627** with 100,000 or a million. Seeds 2 and 3 give 0.626 and 0.625 with a million.

Those targets are near the most that the ties allow. It also happens further inside, where README.md's list of misses gives no reason for it. Take two columns with no ties, one that's "yes" in half of the rows, and two that are "yes" in a hundredth, with these targets. Each line is a row, from just right of the diagonal.

```
0.945 0.812 0.171 0.171
0.812 0.171 0.171
0.101 0.101
0.667
```

They're the rank correlations of normal scores that all have 0.95 with one another. With a million rows, one plain draw of such scores, with no correcting at all, met every target to within 0.0006. The program gave **0.788** or **0.789** for an 0.812, with each of seeds 1 to 3. With 17 of the rare columns in place of two, 10,000 rows and seed 1, it gave **0.704**, where the plain draw gave 0.813.

**2. Without places, a repair can change and list targets that have no link to the contradiction.** The changes are tiny, and I only saw it among 200 columns or more, in tables written to eight or nine places.

- Input: 203 columns. Among the first 200, i-j is cos((j - i) / 10) rounded to nine places. The last three have 0.3 with one another, and 0 with the rest. Call `repair(targets)`.
- Right answer: each 0.3 comes back as it was, and isn't listed. README.md says that a repair "leaves alone the targets that have no part in the contradiction". The program accepts its own answer with those three put back.
- What it did: they became **0.3000000000000001**, twice, and **0.30000000000000027**, and were listed as repairs.

It's the same with 300 such columns to eight places, and with the measured correlations of 300 columns of 12 random rows, to nine.

### Known gaps, for the owner to decide
- **One blank, or one firm belief, turns an instant call into minutes.** Beliefs of 0.3 for every pair of 70 columns take 0.004 seconds in `repair_beliefs`. With the last pair left out, they took 205 seconds on a busy machine, though nothing contradicts. With every pair named, 0-1 firm at 0.9, 0-2 at 0.9 and 1-2 at -0.9, they took 250. README.md says that the time grows as a cube, but a list is the only way to make one target of a spreadsheet firm or blank. Should that be quick?
- **Rounding can take longer than README.md's 3 seconds for 300 columns.** With i-j at 0.99^(j - i) to four places, and 2-3 at 0.22, `repair` takes 0.9 seconds, and 12 with `places: 2`.

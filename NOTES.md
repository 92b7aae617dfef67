# Notes

## Rules that must always hold
1. Every column comes back with exactly the values it had: none is lost, repeated or changed.
2. The correlations that are reported are those of the rows that I was given, with ties sharing their ranks.
3. The targets that come back always agree. Ones that contradict one another are refused, unless I asked for a repair.
4. Targets that agree come back exactly as I gave them, with or without places. So does a group of columns that agrees, and has 0 with every other column.
5. The targets that come back are the ones that were used, digit for digit. Every target or belief that was changed is listed, with what I asked for and what was used. A filled blank isn't a repair.
6. The same columns, targets and random numbers give the same rows, within one release of Stet. The rows from a repair, with or without places, or from beliefs, are those that the returned table gives.
7. With enough rows, targets that normal scores can meet are met to within 0.01, whatever the ties. 100,000 rows are enough where no repeated value is rarer than one in a hundred. Other targets are approached as far as ties and normal scores allow.
8. A coarse column never costs me a target between two fine columns. A column is coarse if some repeated value fills more than a tenth of its rows, and any other is fine. With enough rows, the fine columns meet their targets as closely as if they were joined alone, give or take 0.01, in any order, and for repaired targets too.
9. Where a value stood in my list has no bearing on which of its tied rows it gets. Values that tie are placed among their rows at random, from the generator that I pass, with every order equally likely, whatever the other columns hold.
10. A firm belief is used exactly as I gave it, or I'm refused.
11. A blank never causes a refusal or a repair. Beliefs contradict only if no way of filling the blanks gives a table that agrees. Those exactly at the edge are accepted, and those past it by under 0.0001 may go either way.
12. Neither the order of the beliefs nor that of a belief's two columns matters, and filling never looks at the columns' values.
13. Any table that I can have repaired without places, I can have repaired with 1 to 6. No target then ends further from its unrounded repair than the furthest would by hand, plus 1 in the last place. By hand, I'd weaken every target of the repaired table by one factor, just until their nearest roundings agree.

## Other rules
**Rows**
- No columns, empty columns and constant columns are accepted. A constant column's targets are checked and repaired with the rest, but have no other effect on the rows.
- 0.0 and -0.0 tie, and each keeps its sign. Infinities are ordinary values.
- The scores needn't be Iman and Conover's shuffled normal quantiles. They're normal draws, corrected over several passes, so the rows won't match another program's. Where there's a coarse column, some values may then be swapped within their columns, to make up a miss of up to 0.03, or one that chance could have caused.
- Targets that involve a coarse column are approached as closely as the fine columns leave room for. None is dropped, and none comes before another.
- If a pair of fine columns would miss by more than 0.005 beside coarse ones, the fine ones are joined alone first. They only give up more than that, to 0.01 at most, if every target is then met.

**Refusals**
- Targets contradict when their table has an eigenvalue below -1e-8. So 1, -1, and -0.5 among three columns are all allowed. Beliefs contradict when every way of filling the blanks has an eigenvalue below about that. Firm ones have to come within 9e-10, which leaves a repair some room to work around them.
- A table may be off by 1e-12 in its symmetry and its diagonal. The entry above the diagonal is used, and that isn't listed as a repair.
- A request with several faults is refused for just one of them. So a contradiction may lie in other sets of columns than the one that's named. Of two beliefs that name one pair, the later is named.
- The columns in a refusal, a repair or a shortfall come from the lowest up. Repairs and shortfalls are listed by their first column, and then by their second.

**Repairs**
- A table's repair weighs all targets equally, so it may change a 0, a 1 or a -1, or a target between two fine columns that a coarse one's targets contradict.
- The search for a table's repair stops after 10,000 steps. Its targets would then agree, but might not be the nearest. No table is known to need that many.
- With places, the repaired targets are as close to the unrounded ones as can reasonably be found within rule 13's bound, by least squares. Each separate group of columns is held to the bound that it would have alone, which is never looser than the whole table's.
- A target that the unrounded repair only nudges has a part in the contradiction. So if 0.12345 would become 0.123449, then with 1 place it becomes 0.1, and is listed.
- With firm beliefs exactly at the edge, the exact answer comes before speed.

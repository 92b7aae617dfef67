# Notes

## Open questions
None.

## Rules that must always hold
1. Every column comes back with exactly the values it had: none is lost, repeated or changed.
2. The correlations that are reported are those of the rows that I was given, with ties sharing their ranks.
3. Targets that contradict one another are never used as they are. They're refused, unless I asked for a repair.
4. Every target that a repair changed is listed, with what I asked for and what was used. Targets that agree are left alone.
5. With enough rows, the columns move together as I asked, as far as their ties and normal scores allow.
6. The same columns, targets and random numbers give the same rows.
7. A coarse column never costs me a target between two fine columns. A column is coarse if some repeated value fills more than a tenth of its rows, and any other is fine. With enough rows, the fine columns meet their targets as closely as if they were joined alone, give or take 0.01, in any order, and for repaired targets too.
8. Where a value stood in my list has no bearing on which of its tied rows it gets. In `arrange`, `join` and `join_pair`, values that tie are placed among their rows at random, from the generator that I pass, with every order equally likely, whatever the other columns hold.

## Other rules
- A contradiction is among the targets alone. A target that ties put out of reach, such as 0.9 between a price and a column that is "yes" one time in twenty, is accepted and approached.
- Coming as close as normal scores can, and reporting the miss, is enough. That goes for yes-or-no columns that are bound by a rule too: three of which exactly one is "yes" have correlations of -0.5, and asking for those gives about -0.3.
- The scores needn't be Iman and Conover's shuffled normal quantiles. They're normal draws, corrected over several passes, so the rows won't match another program's.
- Targets that involve a coarse column are approached as closely as the fine columns leave room for, and are never dropped. None of them comes before another, so one that's out of reach can pull the others off.
- Falling short isn't a repair. It only shows in the achieved correlations.
- Targets contradict when their table has an eigenvalue below -1e-8. So 1, -1, and -0.5 among three columns are all allowed.
- A table may be off by 1e-12 in its symmetry and its diagonal. The entry above the diagonal is used, and that isn't listed as a repair.
- A target outside -1 to 1 is refused even when a repair is asked for.
- A refusal for a contradiction names a set of columns, from the lowest up, from which none can be spared. There may be other such sets.
- A request with several faults is refused for just one of them.
- A repair weighs all targets equally, so it may change a 0, a 1 or a -1, or a target between two fine columns that a coarse one's targets contradict. It lists each pair once, with the lower column first.
- A repair's search stops after 10,000 steps. Its targets would then agree, but might not be the nearest. No table is known to need that many.
- No columns, empty columns and constant columns are accepted.
- A constant column's targets are checked and repaired with the rest, but have no other effect on the rows.
- 0.0 and -0.0 tie, and each keeps its sign. Infinities are ordinary values.
- A seed gives the same rows within one release of Stet, whose normal draws may change in their last digits between releases.

# Notes

## Open questions
1. May a repair of a nearly full list take longer than a few seconds when its firm beliefs are exactly at the edge? A few of those need a second search to give back exactly the beliefs that have no part, and the worst seen took 12 seconds. Today the exact answer wins, since the rules for the answers were to stay as they are.

## Rules that must always hold
1. Every column comes back with exactly the values it had: none is lost, repeated or changed.
2. The correlations that are reported are those of the rows that I was given, with ties sharing their ranks.
3. Targets that contradict one another are never used as they are. They're refused, unless I asked for a repair.
4. Every target that a repair changed is listed, with what I asked for and what was used. Targets that agree are left alone.
5. With enough rows, targets that normal scores can meet are met to within 0.01, whatever the ties. 100,000 rows are enough where no repeated value is rarer than one in a hundred. Other targets are approached as far as ties and normal scores allow.
6. The same columns, targets and random numbers give the same rows.
7. A coarse column never costs me a target between two fine columns. A column is coarse if some repeated value fills more than a tenth of its rows, and any other is fine. With enough rows, the fine columns meet their targets as closely as if they were joined alone, give or take 0.01, in any order, and for repaired targets too.
8. Where a value stood in my list has no bearing on which of its tied rows it gets. In `arrange`, `join` and `join_pair`, values that tie are placed among their rows at random, from the generator that I pass, with every order equally likely, whatever the other columns hold.
9. A firm belief is used exactly as I gave it, or I'm refused.
10. A blank never causes a refusal or a repair. Beliefs contradict only if no way of filling the blanks gives a table that agrees. Those exactly at the edge are accepted, and those past it by under 0.0001 may go either way.
11. The targets that come back from beliefs always agree, and every belief that was changed is listed. A filled blank isn't a repair.
12. The rows from beliefs are those that the returned table gives with the same random numbers. Neither the order of the beliefs nor that of a belief's two columns matters, and filling never looks at the columns' values.
13. The targets that are returned and listed are the ones that were used, digit for digit. With places too, they agree, and the rows are those that the returned table gives with the same random numbers.
14. Any table that I can have repaired without places, I can have repaired with 1 to 6. No target then ends further from its unrounded repair than the furthest would by hand, plus 1 in the last place. By hand, I'd weaken every target of the repaired table by one factor, just until their nearest roundings agree.
15. If I give no places, nothing is rounded, and no time is spent on rounding.
16. A group of columns that agrees, and has 0 with every other column, comes back exactly as I gave it, with or without places.

## Other rules
- A contradiction is among the targets alone. A target that ties put out of reach, such as 0.9 between a price and a column that is "yes" one time in twenty, is accepted and approached.
- Coming as close as normal scores can, and reporting the miss, is enough. That goes for yes-or-no columns that are bound by a rule too: three of which exactly one is "yes" have correlations of -0.5, and asking for those gives about -0.3.
- The scores needn't be Iman and Conover's shuffled normal quantiles. They're normal draws, corrected over several passes, so the rows won't match another program's. Where there's a coarse column, some values may then be swapped within their columns, to make up a miss of up to 0.03, or one that chance could have caused.
- Targets that involve a coarse column are approached as closely as the fine columns leave room for, and are never dropped. None of them comes before another, so one that's out of reach can pull the others off.
- Falling short isn't a repair. It shows in the achieved correlations, and for a belief, firm or not, in the shortfalls.
- Targets contradict when their table has an eigenvalue below -1e-8. So 1, -1, and -0.5 among three columns are all allowed.
- A table may be off by 1e-12 in its symmetry and its diagonal. The entry above the diagonal is used, and that isn't listed as a repair.
- A target outside -1 to 1 is refused even when a repair is asked for.
- A refusal for a contradiction names a set of columns, from the lowest up, from which none can be spared. There may be other such sets.
- A request with several faults is refused for just one of them.
- A table's repair weighs all targets equally, so it may change a 0, a 1 or a -1, or a target between two fine columns that a coarse one's targets contradict. It lists each pair once, with the lower column first.
- The search for a table's repair stops after 10,000 steps. Its targets would then agree, but might not be the nearest. No table is known to need that many.
- With places, each target that a table's repair changes has at most that many, is the very number that I'd get by typing its digits, and is never -0. One that ends up as I gave it isn't listed.
- Those targets are as close to the unrounded repair as can reasonably be found, by least squares, among tables that agree and are within rule 14's bound. So one may not be rounded to its nearest, and equal targets may be rounded differently.
- With places, targets with no part in the contradiction come back as I gave them, however many places they have, and so does a table that needs no repair. But closeness comes first: they may be changed, and listed, if no rounding is found around them within rule 14's bound. The search needn't find such room every time.
- A target that the unrounded repair only nudges has a part. So if 0.12345 would become 0.123449, then with 1 place it becomes 0.1, and is listed.
- Each separate group of columns is held to the bound that it would have alone, which is never looser than the whole table's.
- A large table that loses much to a single place gets no warning.
- Any number of places but 1 to 6 is refused, even if nothing needs repairing or I didn't ask for a repair. Giving places doesn't itself ask for one.
- No columns, empty columns and constant columns are accepted.
- A constant column's targets are checked and repaired with the rest, but have no other effect on the rows.
- 0.0 and -0.0 tie, and each keeps its sign. Infinities are ordinary values.
- A seed gives the same rows within one release of Stet, whose normal draws may change in their last digits between releases.
- A belief is always refused if it names a column that isn't there, a column with itself or a pair already named, or if its target isn't a number from -1 to 1. The refusal gives its place in the list, from 0, and why. Of two that name one pair, it's the later.
- A repair of beliefs changes only those that aren't firm, by least squares, to within 0.001. Blanks cost nothing, and beliefs with no part in the contradiction come back exactly.
- Firm beliefs that contradict on their own are refused even when a repair is asked for. Whether or not it is, the columns are named by the firm beliefs alone.
- A repair may miss its 0.001 around firm beliefs that are exactly at the edge, so long as README.md gives that limit.
- After any repair, blanks are filled for the greatest determinant, to within 0.001. At the edge they get the limit as all the beliefs weaken by the same factor, to within 0.01.
- Beliefs that name every pair, with none firm, are treated just as that table is.
- Beliefs contradict when every way of filling the blanks has an eigenvalue below about -1e-8, as for a table. Firm ones have to come within 9e-10, which leaves a repair some room to work around them.
- A shortfall is a belief whose achieved correlation is missing, or more than 0.01 from the target used. They're ordered as repairs are, and blanks are never listed.
- Fifty columns with 150 beliefs take a few seconds at most, even to repair or refuse. So do up to 70 columns with at most ten blanks and ten firm beliefs.

# Notes

## Open questions
- **Is a target that ties put out of reach a contradiction?** A column that is "yes" one time in twenty can't have a rank correlation of 0.9 with a price. We say no: a contradiction is among the targets alone. Such a target is approached, and the achieved correlations show the gap.

## Rules that must always hold
1. Every column comes back with exactly the values it had: none is lost, repeated or changed.
2. The correlations that are reported are those of the rows that I was given, with ties sharing their ranks.
3. Targets that contradict one another are never used as they are. They're refused, unless I asked for a repair.
4. Every target that a repair changed is listed, with what I asked for and what was used. Targets that agree are left alone.
5. With enough rows, the columns move together as I asked.
6. The same columns, targets and random numbers give the same rows.

# Notes

## Open questions
- **What is a batch?** SPEC.md doesn't say. Here it's one table, or the rows of a table that have the same value in its `batch` column.
- **Does "several slips" include combinations?** Here it does. A record that a lost sign explains also lists that sign together with misread minutes, if that lands inside too. This makes queries longer, but hides nothing.
- **Is 12°75′ inside a region that holds 13°15′?** Here it isn't, since no position has 75 minutes, so it can be queried as 12.75. Exactly 60 minutes or seconds is taken as rounding, and carried.

## Rules that must always hold
1. A record that is already inside its region never gets a suggested correction.
2. Every suggestion lands inside the region.
3. When several slips fit, all are listed.
4. The vector code gives exactly the verdicts of a plain version, on whole-number coordinates.
5. No record goes missing: each is inside, queried, or reported as not checked.
6. A batch is only said to share a slip that explains most of its misplaced records.

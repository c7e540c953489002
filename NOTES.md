# Notes

## Rules that must always hold
1. A record that is already inside its region never gets a suggested correction.
2. Every suggestion lands inside the region, as it's printed.
3. When several slips fit, all are listed.
4. The vector code gives exactly the verdicts of a plain version, on whole-number coordinates.
5. No record goes missing: each is inside, queried, or reported as not checked. If a report is printed, each line of a table is a counted record, the headings or part of a blank row, or belongs to a row of several lines that the summary names or counts. The summary's line on those rows is the same from a file of any length and through a pipe.
6. A batch is only said to share a slip that explains most of its misplaced records.
7. With `--paper`, a cell that can be cut into coordinates in several ways is never tested. It's queried.
8. With `--paper`, each record gets just the verdict and suggestions that it would get without, had it been tidied by README.md's rules.
9. `--decimals` changes only the coordinates on suggestion lines. Verdicts, counts, shared slips and the exit code are the same with it as without.
10. Two ditto marks on one line stop the run, whatever follows them. README.md says how they're known, and when one can be missed.
11. How the spaces inside a name are typed never changes a verdict, a count or a shared slip.

## Other rules
- Coordinates and edges are rounded to the nearest unit in the same way, so a record less than 12 mm outside may count as inside. A suggestion's seventh decimal may differ from the author's.
- A coordinate that's no position, such as 12°75′ or 12°60.5′, is queried even in a region that holds 13°15′, and is tried as decimals typed as minutes. As an edge of a box, it stops the run.
- When decimals are taken as minutes, 12.3 is 12°30′ and never 12°03′. Digits after the minutes are seconds if they're below 60, and otherwise decimals of a minute. So 12.3045 is tried as 12°30′45″ alone, and never as 12°30.45′.
- When minutes are taken as decimals, they're hundredths, so 12°5′ is 12.05.
- In a suggestion's explanation, "latitude" and "longitude" are those of the suggested point.
- A hemisphere's letter gives only the sign. A record that's inside, but has E or W in its latitude or N or S in its longitude, gets a query with no suggestion.
- 180°E and 180°W are both inside a box that has either, so a suggestion on that meridian is listed with each sign.
- At a pole, the longitude counts as it does anywhere else. So -90, 100 is outside a box that reaches the pole at other longitudes, and can get a suggestion that's the same spot.
- -12S is read as 12°S. -12N, +12S and anything beyond 180° get a query with no suggestion.
- A record with both coordinates blank is counted, and not queried. One with a single coordinate, no region, too many cells or a row that ends before its coordinates is queried.
- A region with no box is reported once in the summary, since that's for the editor to mend.
- Accents count in names, so Perú isn't Peru. A character of no width isn't a space in a name.
- A region is shown as its first box spells it. A batch, or a region with no box, is shown as its first record spells it, with � for a tab or a line break.
- A combination of slips is shared if it explains more than half of a batch's records that are outside, and at least two more than any part of it does. That holds in a small batch too, so if both signs explain two records and one sign explains one of them, nothing is said. A batch's records from each region are also tested alone.
- A line ends at an LF, a CR LF or a lone CR, in any mix. A query's line number counts line breaks inside quotes too.
- A bad box or broken quoting stops the run before any report is printed. The message on text after a closing quote names that quote's line, and also the line where the cell's quote was opened, if that's an earlier one.
- A stray quote stops the run in the same way, or else its row is named if it has several lines. README.md gives the outline, and the first of these that fits a row decides:
  1. Two ditto marks stop the run even in a row that's otherwise blank, and are reported before a heading that's missing. Any kind of space beside them is ignored, even one of no width. If the row's quoting is broken too, as by a third mark, the message is about that.
  2. A row that has several lines or is short of cells stops it if a quote is used as a ditto mark, or if the row would be more records without its quotes. A record here has two coordinates and a region with a box, once any `--paper` has tidied it, or in the boxes' file has four edges. A quote before a number or a paper's pair is trusted. A line break or a tab in a region's name doesn't stop the run, if the row would have just the same coordinates without its quotes.
  3. Any other row of several lines is named, whatever its verdict and whichever cell has the line break. That includes the headings, but not a blank row or a row of the boxes' file. It changes no count, query or shared slip.
- If a table's file changes or grows while it's read, the run stops with 2 and says so. The boxes are read again instead.

With `--paper`:
- A row that holds nothing but `NA`, `-` or the like in its coordinates is a record without coordinates, and not a blank row.
- A heading loses only its last pair of brackets, with any that are nested in it. Two headings that then match, such as `Lat (°S)` and `Lat. (decimal)`, stop the run if that column is needed.
- The separator is the one that gives the most of a region, a latitude and a longitude. `coordinates` gives the last two.
- A locality with no box and nothing before its first colon is named whole in the summary.
- Any kind of space can cut a pair, including a line break. A run of spaces is one cut, and spaces beside a comma, semicolon or slash belong to its cut. So `12.5 ,70` is 12.5 and 70, and never 12.5 and 0.70.
- A signed number doesn't take the heading's letter, but that letter still says which of a pair is the latitude. Separate latitude and longitude columns are never exchanged.
- A number that's out of range takes the heading's letter too, so its query quotes `200 W`.

With `--decimals N`:
- The fewest extra places are counted over both coordinates together, and any of the region's boxes will do. In a tie, the longitude gets them. A coordinate never needs more than seven.

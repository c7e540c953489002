# Specimen Location Proofreader

`proofread` finds specimens whose coordinates lie outside their stated region, and tests whether a swapped pair, a lost sign or misread minutes would explain them. It writes queries for the author, and points out slips that a whole batch shares.

    stet build -o tmp/proofread
    tmp/proofread --regions example/regions.csv example/beetles.csv

That prints:

    example/beetles.csv: 7 records
      2 inside the stated region
      4 outside, where a slip would explain it
      1 outside, where no slip would

    Slips shared by a batch

    Batch Rakoto: wrong sign in the latitude.
      This would explain 2 of the 2 records outside.

    Queries for the author

    Line 3, B-02: -71.62, -12.91 is outside Peru.
      Should it be 12.91°S, 71.62°W (latitude and longitude swapped)?

    Line 4, B-03: 18.93, 48.71 is outside Madagascar.
      Should it be 18.93°S, 48.71°E (wrong sign in the latitude)?

    Line 5, B-04: 21.26, 47.82 is outside Madagascar.
      Should it be 21.26°S, 47.82°E (wrong sign in the latitude)?
      Or 21°26′S, 47.82°E (wrong sign in the latitude; minutes typed as decimals in the latitude)?

    Line 6, B-05: -20.00, 57.25 is outside Mauritius.
      Should it be 20°S, 57°25′E (minutes typed as decimals in the longitude)?

    Line 8, B-07: -33.87, 151.21 is outside Fiji.
      No common slip explains it. Could you check the coordinates and the region?

It exits with 0 if there's nothing to follow up, 1 if there are queries, a region has no box or a row has several lines, 2 if an input can't be used, 3 if output was lost, and 141 if its reader went away, as after `| head`.

## Input
Name one or more tables, or `-` for standard input. Files are UTF-8, with commas, semicolons or tabs between cells and headings in the first row. Case doesn't matter in headings or names, and other columns are ignored.

| File | Headings | Also accepted |
|-|-|-|
| Regions | `region` | `name`, `country` |
| | `south`, `north`, `west`, `east` | |
| Specimens | `region` | `country` |
| | `latitude` | `lat`, `decimalLatitude` |
| | `longitude` | `lon`, `long`, `lng`, `decimalLongitude` |
| | `specimen` (optional) | `id`, `voucher`, `catalogNumber` |
| | `batch` (optional) | |

A coordinate can be written as `-18.9137`, `18,9137 S`, `18°54.8′S`, `18°54'49"S` or `S 18 54 49`. Exactly 60 minutes or seconds is taken as rounding, but `12°75′` and `12°60′30″` are no positions. A box includes its edges, and runs east from `west`, so it can cross the 180th meridian. Give a scattered region several rows.

### Rows of several lines
A stray quote, as in `"old road`, starts a cell that runs on to the next quote, and takes in any records between. Nothing in a file tells that from a real note of several lines, so a table's summary ends by naming every such row for the editor to look at:

      Rows of several lines, which may hide records: lines 2-4, 9-10

It gives the first and last lines of the first ten, and counts the rest, as in `and 1,234 more`.

The run stops instead if the quote looks like a ditto mark, or if the row would be more records without its quotes, each with two coordinates and a region that has a box. That's a guess, with two limits. A valid note that reads as such a record is refused. And a hidden row that couldn't be tested, as it's unreadable or has no box, isn't counted or queried, and is only pointed to by this line.

## The slips
- Latitude and longitude swapped.
- A wrong sign or hemisphere, in either coordinate.
- Minutes typed as decimals (12.30 for 12°30′), or decimals typed as minutes (12°75′ for 12.75), in either coordinate.

These make 32 combinations. Each one that lands inside the region is listed, simplest first, unless it includes a slip that changes nothing, such as the sign of zero. Coordinates are whole numbers of nine-millionths of a degree, about 12 mm, and the vector code tests all 32 combinations for 16 records at once.

## Speed
A table of five million records (500 MB), one in twenty of them outside its region, takes about 0.1 s and 30 MB on four cores with AVX-512. It takes 0.12 s with AVX2, 0.3 s on one core, and 0.35 s through a pipe, which can't be read on several cores. `python3 test/museum.py FOLDER` writes such a table.

A table passes through a small buffer, so memory grows with the number of queries, at about 50 bytes each, and with the number of batches.

## What's proved, and what's tested
The proofs are about runs that finish. That the program doesn't panic or hang is only tested.

**Proved about a record,** for any coordinates and boxes:
- A record that's inside its region as written gets no suggestion.
- Every suggested point is inside the region.
- For a record that's outside, every slip that fits by itself is suggested, and so is every point inside the region that a combination would give. One that the summary counts as explained has a suggestion.
- The vector code that tests a block of records gives exactly the verdicts of the plain version, `Position.lands`. That this does what each slip's name says is only tested.
- A box covers exactly the area between its edges, even across the 180th meridian, and is added to the region that its row names and to no other. Reading the name and the edges from their columns is only tested.

**Proved about reading a table:**
- The vector code reads a coordinate just as the plain parser does, or leaves it to that parser. For a cell in quotes or with spaces around it, this takes for granted that removing those leaves its digits alone, which is tested. Which notations the plain parser accepts is only tested.
- Minutes and seconds that come to more than a degree are never read as a position. That's proved for as many digits as 179°59′59.9999″ or 179°59.999999′ has, and only tested for more.
- Each record that the vector code tests has a lane to itself, in a block for its own batch and region.
- On both the vector path and the plain one, a record is tested with its own coordinates against its own region's boxes. It's counted as inside just if the plain version says so, and otherwise gets a query with its own region and angles. Finding the columns by their headings, and which spellings of a name are the same, are only tested.
- Once text has been cut into rows, each row that isn't blank is counted exactly once, also where blocks meet. The summary's counts add up to the number of records. Cutting text into rows and cells, catching stray quotes, telling which rows are blank and numbering the lines are only tested.
- The rows of several lines that were found in a table's sections are all counted, and the first ten are kept to be named, in order. Any of them marks the table for following up. Finding those rows, numbering their lines and printing them are only tested, and so is the rule that no line is passed over in silence.
- The text that's read passes through the buffer and on to be cut once and in order. A file's sections cover it with no gap or overlap, which holds because it's checked as each section is added. Filling the buffer from a file or a pipe, reading a pipe to its end, noticing that a file has changed and the guess at where a section's first row starts are only tested.

**Proved about batches:**
- A shared slip's counts are those of its batch's records that really are outside and inside, or of the ones from the region that it names. It explains at least two of those outside, and more than half.
- Every combination that's shared, as NOTES.md defines that, is found, for the whole batch and for each of its regions. A single slip that explains most of the records outside, and at least two, is always one of those.
- Each spelling of a batch's name, in each section, goes into just one batch. That it's the right one is only tested.

**Proved about queries:**
- A query comes out of its page once and in order, with the line, region, angles and cells that went in, and is judged by that region's boxes.
- The text for a record that's outside has one line for each suggestion of its verdict, and no others. That other kinds of query suggest nothing is only tested.
- Each coordinate on such a line reads back, by the plain parser, as exactly that of the suggested point.
- The rest of the report's wording is only tested, including the names of the slips, the order of suggestions and the printing of counts and shared slips. So is sending every page to the output.

The claims are at the top of the functions that they're about, and the longer proofs are in src/proofs.

src/plain.tests has a plain version of the whole report, which the tests compare with the program's on generated tables. It cuts rows with the program's own code, so src/tables.tests also checks line ends, separators, stray quotes and rows of several lines on tables whose answers are known. test/planted.py compares the built program's queries with an independent model's, on 50,000 records with planted slips. test/long_table.py checks that the built program's vector code reads tables as its plain code does, and runs it on five million rows.

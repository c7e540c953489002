# Specimen Location Proofreader

Papers that describe species come with long tables of where the specimens were collected, and a typing slip can put a beetle in the ocean. `proofread` is a command for the journal's editor. It finds specimens whose coordinates lie outside their stated region, and tests whether a swapped pair, a lost sign or misread minutes would explain them. It writes queries for the author, and points out slips that a whole batch shares.

## Checking a table
You need two files. The first gives a rough bounding box for each region, as example/regions.csv does:

    region,south,north,west,east
    Madagascar,-25.7,-11.9,43.2,50.5
    Peru,-18.4,0,-81.4,-68.6
    Mauritius,20°32'S,19°58'S,57°18'E,57°49'E
    Fiji,-21,-12.4,176.8,-178

The second is the author's table of specimens, such as example/beetles.csv:

    specimen,region,latitude,longitude,batch
    B-01,Peru,-12.83,-69.29,Quispe
    B-02,Peru,-71.62,-12.91,Quispe
    B-03,Madagascar,18.93,48.71,Rakoto
    B-04,Madagascar,21.26,47.82,Rakoto
    B-05,Mauritius,-20.00,57.25,Li
    B-06,Fiji,16°50'S,179°58'W,Li
    B-07,Fiji,-33.87,151.21,Li

Build the program and run it, from this folder:

    stet build -o tmp/proofread
    tmp/proofread --regions example/regions.csv example/beetles.csv

That prints:

    example/beetles.csv: 7 records
      2 inside the stated region
      4 outside, where a slip would explain it
      1 outside, where no slip would

    Slips shared by a batch

    Batch Rakoto: wrong sign in the latitude.
      This would explain 2 of the 2 records outside.

    Queries for the author

    Line 3, B-02: -71.62, -12.91 is outside Peru.
      Should it be 12.91°S, 71.62°W (latitude and longitude swapped)?

    Line 4, B-03: 18.93, 48.71 is outside Madagascar.
      Should it be 18.93°S, 48.71°E (wrong sign in the latitude)?

    Line 5, B-04: 21.26, 47.82 is outside Madagascar.
      Should it be 21.26°S, 47.82°E (wrong sign in the latitude)?
      Or 21°26′S, 47.82°E (wrong sign in the latitude; minutes typed as decimals in the latitude)?

    Line 6, B-05: -20.00, 57.25 is outside Mauritius.
      Should it be 20°S, 57°25′E (minutes typed as decimals in the longitude)?

    Line 8, B-07: -33.87, 151.21 is outside Fiji.
      No common slip explains it. Could you check the coordinates and the region?

The program exits with 0 if there's nothing to follow up, and with 1 if there are queries, a region has no box or a row has several lines. It exits with 2 if an input can't be used, 3 if output was lost, and 141 if its reader went away, as after `| head`. Before you rely on a clean report, read [What can pass unnoticed](#what-can-pass-unnoticed).

## The slips
A record that's outside its region is tried with these slips undone:
- The latitude and longitude were swapped.
- Either coordinate has the wrong sign or hemisphere.
- Either coordinate has minutes typed as decimals (12.30 for 12°30′), or decimals typed as minutes (12°75′ for 12.75).

These make 32 combinations. Each one that lands inside the region is listed, simplest first, unless it includes a slip that changes nothing, such as the sign of zero.

A batch is the rows of a table that share a value in its `batch` column, or the whole table if it has no such column. A slip that explains most of a batch's records that are outside, and at least two, is pointed out before the queries.

## Input
Name one or more tables, or `-` for standard input. Files are UTF-8, with commas, semicolons, tabs or `|` between cells, and headings in the first row. Case doesn't matter in headings or names, and other columns are ignored. Any run of spaces inside the name of a region or a batch matches one space, including no-break spaces, tabs and line breaks, but `CostaRica` isn't `Costa Rica`.

| File | Headings | Also accepted |
|-|-|-|
| Regions | `region` | `name`, `country` |
| | `south`, `north`, `west`, `east` | |
| Specimens | `region` | `country` |
| | `latitude` | `lat`, `decimalLatitude` |
| | `longitude` | `lon`, `long`, `lng`, `decimalLongitude` |
| | `specimen` (optional) | `id`, `voucher`, `catalogNumber` |
| | `batch` (optional) | |

A coordinate can be written as `-18.9137`, `18,9137 S`, `18°54.8′S`, `18°54'49"S` or `S 18 54 49`. Exactly 60 minutes or seconds is taken as rounding, so `12°60′` and `12°59′60″` are 13°, but `12°75′` and `12°60′30″` are no positions.

A box includes its edges, and runs east from `west`, so it can cross the 180th meridian. Give a scattered region several rows. A box that's over 180° wide gets a warning, since its west and east may be mixed up, unless it's the whole circle from -180 to 180. It's still used, and the warning doesn't change the report or the exit code.

## A paper's table
With `--paper`, all the run's tables are read as papers print them. The option doesn't affect the boxes' file. Given example/paper.csv,

    Voucher,Locality,"Coordinates (°S, °W)"
    M1,"PERU: Cusco, Río Urubamba","12°49′, 72°17′"
    M2,"Iquitos, Peru",73.85 / 3.75
    M3,Peru; Loreto,12 49 72 17
    M4,Madagascar: Andasibe,"48,41 E; 18,93 S"
    M5,Peru,N/A

`tmp/proofread --paper --regions example/regions.csv example/paper.csv` prints:

    example/paper.csv: 5 records
      2 inside the stated region
      1 outside, where a slip would explain it
      1 unreadable or incomplete
      1 without coordinates

    Queries for the author

    Line 3, M2: 73.85 S, 3.75 W is outside Peru.
      Should it be 3.75°S, 73.85°W (latitude and longitude swapped)?

    Line 4, M3: the coordinates "12 49 72 17" can't be read as one pair.
      Could you give the coordinates again?

Each row is tidied by these rules, and is then treated as any other, including for batches, line numbers and stray quotes.

**Headings** are matched without any ending in round brackets, and then without a final full stop, so `Lat. (WGS84)` is `lat`. A table with no region or country column may have `locality`. One that lacks a latitude or a longitude column may have `coordinates` instead of both.

**The region** is the longest start of its cell that has a box, and that ends at a colon, semicolon, comma or the cell's end. So `PERU: Cusco, Río Urubamba` is in `Peru: Cusco` if that has a box, and otherwise in `Peru`. Failing that, a cell with no colon is tried by what follows its last comma or semicolon. Failing that, the record isn't checked, and the summary names the text before the first colon, or else the whole cell.

**No coordinates** may be written as `NA`, `N/A`, `unknown`, `?`, `-`, `–` or `—`, in any case. Such a cell is blank.

**Both coordinates in one cell** are cut at a comma, semicolon or slash, with any spaces around it, or at spaces alone. They're a pair if just one cut leaves a readable coordinate on each side, and the whole cell can't be read as one coordinate. Any other cell that isn't blank is queried, and so is a pair with a doubtful dash, as the limits below say. The latitude comes first, unless the first is marked E or W and the second N or S, by its own letter or else the heading's. Queries quote the latitude first.

**A hemisphere in the heading** is just N, S, E or W in its brackets, with or without a ° before it, as in `Latitude (°S)`. `º` and `˚` do for `°`. `Coordinates (°S, °W)` gives those of the cell's first and second. Case and spaces don't matter. A number with no sign or letter of its own takes the heading's, and is quoted as `12.83 S`.

### Limits of these rules
- A locality is matched by its text alone. `Atlanta, Georgia` is tested against the box for Georgia, and `Peru, Indiana, USA` against Peru's.
- A name is missed if it's in the middle of a cell, has anything else attached, or ends the cell and has a comma of its own. So `Lima, Peru, 200 m`, `Lima, Peru.` and `Jeju, Korea, South` aren't checked, and nor is `Peru:Cusco` tested against `Peru: Cusco`, but only against `Peru`.
- Some pairs that a person could read are queried: `12 49 72 17`, `12°49′ S 72°17′` and `12,83 72,29` can each be cut in several ways, and `12,45` or `12 45` could be one coordinate. So is a pair with anything else in its cell, such as brackets or a height. `12,83, 72,29` is read.
- A dash between a pair may or may not be a minus sign. So if the one cut is at spaces alone, and the second coordinate begins with `-`, `–` or `−` and then a space, the cell is queried, as `0.9 – 39.9` and `-12.83 - 72.29` are. It's read if that coordinate is marked S or W, by its own letter or else the heading's, since the dash then changes nothing. In `0.9 –39.9` and `0.9, – 39.9` it's a minus sign, whatever was meant.
- A single coordinate that can't be read may pass for a pair. `12,30,5 S` is queried as it has two cuts, but `12.5 30 S` is tested as 12.5 and 30 S.
- Anything else in a heading's brackets is ignored without a warning, as in `Lat (south)`, `Lat (°S, WGS84)` or `Coordinates (°S)`. Its numbers then count as north and east. `Coordinates (long, lat)` is still read latitude first.
- A sign outranks the heading, so `-12.83` is south under both `Lat (°N)` and `Lat (°S)`.

## Suggestions in house style
With `--decimals N`, where N is from 1 to 6, both coordinates of each suggestion are in decimal degrees, whatever the author typed. Any other value stops the run with 2. It works with or without `--paper`. With `--decimals 3`, the first example's query on B-04 is:

    Line 5, B-04: 21.26, 47.82 is outside Madagascar.
      Should it be 21.260°S, 47.820°E (wrong sign in the latitude)?
      Or 21.433°S, 47.820°E (wrong sign in the latitude; minutes typed as decimals in the latitude)?

They're rounded to N places, with a half going away from zero, and none has fewer. One that comes to zero keeps its letter, as in `0.000°S`. Nothing else in the report changes, so the author's coordinates are quoted as ever, and two suggestions that now look alike are both listed.

**A suggestion gets more places if rounding would take it out of its region,** and as few more as it takes. The example's box for Mauritius ends at 57°49′E, so at two places 57.8164 is suggested as `57.816°E`, and not as `57.82°E`. Trimming that by hand would put the specimen outside again. It can't happen if the region's edges are themselves in decimal degrees, to at most N places.

## Stray quotes
A quote at the start of a cell takes in everything up to the next quote. One that wasn't meant that way can hide records or move cells, so the program looks for them.

### Ditto marks
Two ditto marks on one line look like a quoted cell, and would move the row's later cells into the wrong columns. So a quoted cell that both begins and ends with the separator, spaces aside, stops the run with 2. That includes `","` and `",2020,"`, however many cells the row has, and in the headings and the boxes too. `", near river"` is accepted in a full row.

This has two limits. A real cell like `","` is refused. And a ditto mark that's closed by a mark for seconds, as in `",12°30'45"`, can be missed, so that the wrong cells are tested.

### Rows of several lines
A stray quote, as in `"old road`, starts a cell that runs on to the next quote, and takes in any records between. Nothing in a file tells that from a real note of several lines, so a table's summary ends by naming every such row for the editor to look at:

      Rows of several lines, which may hide records: lines 2-4, 9-10

It gives the first and last lines of the first ten, and counts the rest, as in `and 1,234 more`.

The run stops instead if the quote looks like a ditto mark, or if the row would be more records without its quotes, each with two coordinates and a region that has a box. That's a guess, with two limits. A valid note that reads as such a record is refused. And a hidden row that couldn't be tested, as it's unreadable or has no box, isn't counted or queried, and is only pointed to by this line.

## What can pass unnoticed
Besides the limits above, each of these can pass a misplaced record or hide a bad box, even with exit code 0:
- **A stray quote that's closed on its own line** moves the later cells left. Under `id,region,site,gear,lat,lon,elev`, the row `b,Nigeria,"old road,pipe 5",27,5,10` is tested as 5, 10.
- **Decimal commas without quotes** move them right, if there are spare columns. Under `id,region,lat,lon,elev,note`, the row `a,Nigeria,5,10,27,30` is tested as 5, 10, though it means 5.10, 27.30.
- **Only one column is used for each thing,** and the report doesn't say which:
  - A row that leaves `latitude` and `longitude` blank is "without coordinates", even if it fills in `decimalLatitude` and `decimalLongitude`, or with `--paper`, `coordinates`.
  - Hemispheres in their own columns are ignored, so under `lat,N/S,lon,E/W`, `4.9,S,39,E` is tested as 4.9°N.
  - With `--paper`, measurements headed `Lat. (mm)` and `Long. (mm)` are tested in place of `Coordinates`.
  - Under `region,country`, the boxes `Amazonas,Peru` and `Amazonas,Brazil` are one region, so a record from either passes in both.
- **A stray quote in the boxes' file** can take in a row whose edges can't be read. That box is dropped without a word, since that file's rows of several lines aren't named.
- **With `--paper`, a heading's brackets or a locality can be misread,** as the limits of its rules say. A Kenyan `4.9` under `Lat (south)` passes as 4.9°N, and a record from `Atlanta, Georgia` passes if its coordinates are in the Caucasus.
- **A table that's changed during the run** can be reported on as it was, if it keeps its size and time.

A ditto mark that a spreadsheet has saved, as `""""`, is taken as a name. In the `batch` column it makes one batch of different collectors' rows, which can hide the slips that their own batches share.

## Speed
Coordinates are whole numbers of nine-millionths of a degree, about 12 mm, and vector code tests all 32 combinations for 16 records at once.

A table of five million records (500 MB), one in twenty of them outside its region, takes about 0.1 s and 30 MB on four cores with AVX-512. It takes 0.12 s with AVX2, 0.3 s on one core, and 0.35 s through a pipe, which can't be read on several cores. `python3 test/museum.py FOLDER` writes such a table.

A table passes through a small buffer, so memory grows with the number of queries, at about 50 bytes each, and with the number of batches.

`--decimals` adds about a tenth to that table's time.

With `--paper`, rows are tidied and tested one at a time. The same table takes about 1.6 s, and one with accented localities and pairs in degrees, minutes and seconds about 4 s, or 11 s through a pipe. Memory doesn't grow with the number of localities in regions that have a box. It does with each different name that has none, since the summary lists them.

## What's proved
The compiler proves SPEC.md's promises, for any record and any boxes once they've been read:
- A record that's inside its region as written gets no suggestion.
- Every suggested point is inside the region.
- When several slips fit a record that's outside, all are listed. A combination is left out only if one of its slips changes nothing, and its point is still suggested. A record that's counted as explained has a suggestion.
- The vector code gives exactly the verdicts of a plain version, `Position.lands`, on whole-number coordinates.

Each of these proofs, and of those below, covers one step of a run that finishes. They all rely on the steps that are only tested, which the next section lists.

**Boxes**
- A box covers exactly the area between its edges, even across the 180th meridian, and is added to its own region and no other.
- A box is doubted just if it's over 180° wide and isn't the whole circle, so a mix-up of west and east is noticed in any box that should be under 180° wide and isn't just a line.

**Tables**
- Each row that isn't blank is counted exactly once, and the summary's counts add up to the number of records.
- A record that can be read, has no extra cells and names a region with a box is tested by its own coordinates against that region's boxes, and counts toward its own batch. It's counted as inside just if the plain version says so, and otherwise gets a query.
- The vector code reads a coordinate just as the plain parser does, or leaves it to that parser.
- Minutes and seconds that come to more than a degree are never read as a position, if they have no more digits than 179°59′59.9999″ or 179°59.999999′.
- Every row of several lines that's found is counted, the first ten are kept to be named, and any of them marks the table for following up.
- Text that has been read is passed on to be cut into rows once, and in order. A long file is read in parts, and each run checks that they cover it with no gap or overlap.

**With `--paper`**
- A `coordinates` cell that can be cut into a pair in several ways, or could be one coordinate, is queried and never tested.
- Once a row has been tidied into two coordinates and a region with a box, it's tested by those, as any other record is.

**Batches**
- A shared slip's counts are the true ones for its batch, or for the batch's records from the region that it names. It explains at least two of the records outside, and more than half.
- Every combination that's shared, as NOTES.md defines that, is found, for the whole batch and for each of its regions. A single slip that explains most of the records outside, and at least two, is always one of those.
- Each record that's tested goes into just one batch.

**Queries**
- Queries are kept until the report is written without any being lost, repeated, changed or reordered. Each is judged by its own region's boxes.
- The query on a record that's outside has one line for each of its suggestions, and no other suggestion.
- Without `--decimals`, a suggestion as it's printed reads back as exactly the suggested point.
- With `--decimals`, it reads back as a point inside the region. That's the suggested point rounded to N places in the usual way, whenever that's inside, and otherwise to N or more. The point is already in steps of 12 mm, so 12.82499999 counts as 12.825, and gives 12.83 at two places.

The claims are at the top of the functions that they're about, and the longer proofs are in src/proofs.

## What's only tested
- **Reading the text.** Tests cover getting it from a file or a pipe, noticing that a file has changed, cutting it into rows and cells, catching stray quotes and ditto marks, telling which rows are blank and numbering the lines. They also cover finding the rows of several lines, and the rule that no line is passed over in silence.
- **Understanding the cells.** Tests cover finding columns by their headings, which notations are accepted, what a coordinate's sign or letter means, and which spellings of a region or a batch are the same, so that each record goes into the right batch. They check that taking off a cell's quotes and spaces leaves its digits alone, and that the rule on minutes and seconds holds for more digits.
- **The slips.** Tests check that the plain version does what each slip's name says.
- **The boxes.** Tests check that each row of their file becomes the box that it describes, and that a doubted box's warning is printed, with its line.
- **Tidying with `--paper`.** Tests cover headings, regions, blank cells, letters, where a pair can be cut, a dash between its halves, which half is the latitude, and that a good pair is accepted.
- **The rest of `--decimals`.** Tests check that the N you give is the one used, that any extra places are the fewest, how many zeros are printed, and that nothing else in the report changes.
- **The report.** Tests cover its wording, counts and order as they're printed. That includes carrying each count to the right line of the summary, naming the right slips in each suggestion, and suggesting nothing in other kinds of query.
- **Finishing the run.** Tests check that all of the report is written out, that the exit code is right, and that the program doesn't panic or hang.

### Running the checks
`stet prove --thorough` proves the claims, and `stet test --thorough --scripts` runs the tests. Most tests are in src, beside the module that they're about.
- src/plain.tests has a plain version of the whole report, which the tests compare with the program's on generated tables. It cuts rows with the program's own code. So other tests check line ends, separators, stray quotes, ditto marks, the lines that a message names and rows of several lines on tables whose answers are known, and that retyping the spaces in names changes no finding.
- test/planted.py compares the built program's queries with an independent model's, on 50,000 records with planted slips, and checks what each value of `--decimals` changes in that report.
- test/long_table.py checks that the built program's vector code reads tables as its plain code does, and runs it on five million rows.
- test/paper.py tidies generated tables with an independent model, and checks that `--paper` gives each the report that its tidied table gets without.

# Specimen Location Proofreader

`proofread` finds specimens whose coordinates lie outside their stated region, and tests whether a swapped pair, a lost sign or misread minutes would explain them. It writes queries for the author, and points out slips that a whole batch shares.

    stet build -o tmp/proofread
    tmp/proofread --regions example/regions.csv example/beetles.csv

That prints:

    example/beetles.csv: 7 records
      2 inside the stated region
      4 outside, where a slip would explain it
      1 outside, where no slip would

    Slips shared by a batch

    Batch Rakoto: wrong sign in the latitude.
      This would explain 2 of the 2 records outside.

    Queries for the author

    Line 3, B-02: -71.62, -12.91 is outside Peru.
      Should it be 12.91°S, 71.62°W (latitude and longitude swapped)?

    Line 4, B-03: 18.93, 48.71 is outside Madagascar.
      Should it be 18.93°S, 48.71°E (wrong sign in the latitude)?

    Line 5, B-04: 21.26, 47.82 is outside Madagascar.
      Should it be 21.26°S, 47.82°E (wrong sign in the latitude)?
      Or 21°26′S, 47.82°E (wrong sign in the latitude; minutes typed as decimals in the latitude)?

    Line 6, B-05: -20.00, 57.25 is outside Mauritius.
      Should it be 20°S, 57°25′E (minutes typed as decimals in the longitude)?

    Line 8, B-07: -33.87, 151.21 is outside Fiji.
      No common slip explains it. Could you check the coordinates and the region?

It exits with 0 if there's nothing to follow up, 1 if there are queries or a region has no box, 2 if an input can't be used, and 3 if output was lost.

## Input
Name one or more tables, or `-` for standard input. Files are UTF-8, with commas, semicolons or tabs between cells and headings in the first row. Case doesn't matter in headings or names, and other columns are ignored.

| File | Headings | Also accepted |
|-|-|-|
| Regions | `region` | `name`, `country` |
| | `south`, `north`, `west`, `east` | |
| Specimens | `region` | `country` |
| | `latitude` | `lat`, `decimalLatitude` |
| | `longitude` | `lon`, `long`, `lng`, `decimalLongitude` |
| | `specimen` (optional) | `id`, `voucher`, `catalogNumber` |
| | `batch` (optional) | |

A coordinate can be written as `-18.9137`, `18,9137 S`, `18°54.8′S`, `18°54'49"S` or `S 18 54 49`. A box includes its edges, and runs east from `west`, so it can cross the 180th meridian. Give a scattered region several rows.

## The slips
- Latitude and longitude swapped.
- A wrong sign or hemisphere, in either coordinate.
- Minutes typed as decimals (12.30 for 12°30′), or decimals typed as minutes (12°75′ for 12.75), in either coordinate.

These make 32 combinations. Each one that lands inside the region is listed, simplest first, unless it includes a slip that changes nothing, such as the sign of zero. Coordinates are whole numbers of nine-millionths of a degree, about 12 mm, and the vector code tests all 32 combinations for 16 records at once.

## Speed
A table of five million records (500 MB), one in twenty of them outside its region, takes about 0.09 s and 30 MB on four cores with AVX-512. It takes 0.12 s with AVX2, 0.3 s on one core, and 0.35 s through a pipe, which can't be read on several cores. `python3 test/museum.py FOLDER` writes such a table.

A table passes through a small buffer, so memory grows with the number of queries, at about 50 bytes each, and with the number of batches. The exception is a table whose lines end in a lone CR, which is read whole, and slowly.

## What's proved, and what's tested
These are proved, for any coordinates and boxes once they've been read as whole numbers:
- A record that's inside its region as written gets no suggestion.
- Every suggested point is inside the region.
- For a record that's outside, every slip that fits by itself is suggested, and so is every point inside the region that a combination would give.
- The vector code that tests a block of records gives exactly the verdicts of the plain version, `Position.lands`.
- A region's boxes cover exactly the area between the edges that were given, even across the 180th meridian.
- A slip is only called shared if it explains at least two of the records that were gathered as outside, and more than half, and those two counts are right.

These are only tested:
- That the plain version does what each slip's name says.
- Reading tables and coordinates, which vector code does for ordinary rows, and cutting a long file into sections.
- Matching records to their regions and batches, putting them into blocks, and that no row goes missing.
- Gathering each batch's records that are outside, and counting those that are inside.
- That a slip which a batch does share is found.
- That a query keeps its record's coordinates until the report is written.
- The report's wording, that each suggestion is printed, and that it reads back as exactly the suggested point.

src/plain.tests has a plain version of the whole report, which the tests compare with the program's on generated tables. test/planted.py compares the built program's queries with an independent model's, on 50,000 records with planted slips. test/long_table.py checks that the built program's vector code reads tables as its plain code does, and runs it on five million rows.

# Reviews

## 2027-01-07, of 63561e4: one bug

### Bug: two ditto marks can shift a row's coordinates, if the row ends in a spare separator
With the boxes `Nigeria,4,14,2.6,14.7` and `Kenya,-4.7,5,33.9,41.9`, and this table:

    id,region,collector,date,lat,lon,elev
    a,Nigeria,Li,2020,7,5,10,
    b,Nigeria,",",27,5,10,

**The right answer** is to stop with 2, since NOTES.md says that a quote used as a ditto mark stops the run. It does stop if b's last comma is left off. And with `Li,2020` in place of the marks, b is queried, as 27, 5 is outside Nigeria.

**The program** prints `2 inside the stated region` and exits with 0. It has tested b's longitude and height, 5 and 10, as its position.

It does the same with tabs, with `--paper`, or with an unquoted comma in a later note in place of the last one. There are two more ways that it shows:
- **A record that's inside gets a correction,** against SPEC.md. `b,Kenya,",",-1.9,36.9,2,` gets `36.9, 2 is outside Kenya. Should it be 2°N, 36.9°E (latitude and longitude swapped)?`
- **A box gets the wrong edges.** Under `region,source,year,south,north,west,east,area`, the row `Kenya,",",-4.7,5,33.9,41.9,58,` is accepted, and Kenya's `-1.9,36.9` is then queried as outside. That too is refused without the last comma.

### What was tried
- 600 generated tables against a new model of the whole report, including what the last review didn't compare: shared slips (14,040 of them), the explanations and their order. They had up to 1,500 regions and 400 batches, names in several spellings, and boxes at the South Pole, on the 180th meridian or of no area. All matched.
- Each of those was run on the AVX-512 build, the `--no-avx512` build and the release build, with `STET_CORES` from 1 to 37. The reports were identical. No ARM build was run.
- 40,000 small tables of random quoting, at all alignments, against a CSV reader written for this review. Each was cut in the same way, or refused for broken or stray quotes.
- 300 tables of up to 90,000 rows with one fault each, from a file and a pipe. All were refused, and named the fault's line, apart from point 8 below.
- Named pipes, writers that pause for 70 s, non-blocking pipes, a terminal, a partly read standard input and closed streams.
- Eleven million blank rows, a cell of three million lines, and long cells of numbers with `--paper`. None panicked, and none took over 2 s.

### For the owner to decide
These were seen too, and are in addition to the last review's nine. The worst come first.

1. **A stray quote that's closed on its own line can pass a misplaced record.** Under `id,region,site,gear,lat,lon,elev`, the row `b,Nigeria,"old road,pipe 5",27,5,10` is tested as 5, 10, and the run exits with 0. It's also a valid short row, and NOTES.md only refuses one that would be *more* records without its quotes. Should a row that would be a *different* record be pointed out?
2. **A box that goes the long way round gets no warning, unless it crosses the 180th meridian.** With the smaller longitude first, as in `Fiji,-21,-12.4,-178,176.8`, a Fijian `-17.8,48` is counted as inside, with exit code 0, though it's in Madagascar. A correct `-17.8,178.4` is queried.
3. **A column that isn't used can hold part of the answer, and the report doesn't say which were used.** Each of these exits with 0:
   - A row that leaves `latitude` and `longitude` blank is "without coordinates", though it fills in `decimalLatitude` and `decimalLongitude`, or with `--paper`, `coordinates`.
   - Under `lat,N/S,lon,E/W`, Kenya's `4.9,S,39,E` is tested as 4.9°N.
   - With `--paper`, measurements headed `Lat. (mm)` and `Long. (mm)` are tested in place of `Coordinates`.
   - Under `region,country`, the boxes `Amazonas,Peru` and `Amazonas,Brazil` become one region, so a Peruvian record at `-3.1,-60`, in Brazil, passes.
4. **A ditto mark that a spreadsheet has saved is taken as a name.** It's written `""""`, and doesn't stop the run. In the `batch` column, different collectors' rows then form one batch, as in `Batch ": wrong sign in the latitude`, and their own batches' shared slips can be missed.
5. **With `--paper`, a dash between a pair is a minus sign.** Kenya's correct `0.9 – 39.9` is told that its longitude has the wrong sign, and Peru's `-12.83 - 72.29` passes, though its longitude may have lost one. README.md's limits don't mention this.
6. **A stray quote in the boxes' file can hide a bad box without a word.** After `Mauritius,-20.6,-19.9,57.3,57.9,"main island`, the row `Mauritius,-19.8,-19.6,63.3,63.5x,Rodrigues 5"` is dropped, and correct records from Rodrigues are queried. NOTES.md exempts that file's rows from being named.
7. **Spaces inside a name count.** `Costa Rica` with a no-break space isn't checked, and the summary says that there's no box for a name that looks just like the box's.
8. **An unclosed quote is blamed on the next quoted cell.** With `"old road` on line 2 and a valid `"wet, dark"` on line 4, the message names only line 4. In a long table they can be far apart.
9. **A heading with an unclosed quote after another separator costs memory.** With `note; "x` in a table with commas, 183 MB of rows took 443 MB and not 13 MB, though README.md says that a table passes through a small buffer. The report was right.

## 2027-01-07, of 2b28190: no bug found

### What was tried
- 400 generated tables of up to 40,000 rows, against a model written for this review. They mixed the notations, quoting, separators, line ends, notes of several lines and rows of up to 300 KB, with boxes across the equator and the 180th meridian. Counts, line numbers and suggestions all matched, from a file, through a pipe, with `--paper` and with `--decimals`.
- By hand: odd values of `--decimals`, zeros and edges, pairs in one cell, headings' letters, ditto marks, stray quotes, control characters, and the gaps that README.md and NOTES.md name.
- A table given twice, through a link, cut short, and grown, changed, replaced or removed while it was read. A report piped back in, and a full or closed output.
- Three million batches, unknown regions or rows of two lines, an unclosed quote before 67 MB, a 100 MB cell, 40,000 columns, 205,000 boxes and 5,000 tables. None panicked, and none took over 5 s.

Only the AVX-512 code was run.

### For the owner to decide
None of these breaks a written rule, but each was seen and could hurt a user. The worst come first. The boxes were example/regions.csv's Peru, Madagascar and Mauritius, with `Kenya,-4.7,5,33.9,41.9` and `Nigeria,4,14,2.6,14.7`.

1. **With `--paper`, a heading's brackets that aren't understood can pass a misplaced record.** A Kenyan `4.9,39` is queried under `Lat (°S)`. Under `Lat (S°)` or `Lat (south)` it's counted as inside, and the run exits with 0. So is a Nigerian `13.2, 2.9` under `Coordinates (long, lat)`, though 2.9°N is outside. Should the summary say which brackets it ignored?
2. **Unquoted decimal commas can pass one too, if spare columns take the extra cells.** Under `id,region,lat,lon,elev,note`, the row `a,Nigeria,5,10,27,30` means 5.10, 27.30, which is outside. It's read as 5, 10, and the run exits with 0. Nothing in the row shows this, but README.md doesn't warn of it.
3. **With `--paper`, a locality can be tested against the wrong region.** A correct `"Peru, Indiana, USA","40.75, -86.07"` is queried as outside Peru. The query doesn't quote the locality, so the editor can't see why.
4. **One validly quoted cell of two lines can stop the whole run.** With `--paper` and tabs, the pair `"12.5 S, 72.3 W⏎(1200 m)"` is refused as "a stray quote", while on one line it's just queried. Without `--paper`, the note `"⏎under bark, wet"` in a table with commas is refused as a ditto mark. (⏎ is a line break.)
5. **A stray quote can hide a record that can't be read.** After `a,Peru,-12,-72,"old road`, the row `b,Peru,12x,72,5"` is neither counted nor queried. The summary does name lines 2-3, and the run exits with 1.
6. **With `--paper`, two optional columns can stop the run.** `Voucher (DNA)` and `Voucher (museum)` give `two columns are headed "voucher"`, though the same table is checked without `--paper`. NOTES.md says that happens if the column is "needed". Should an optional one count?
7. **`--decimals` doesn't always give N places, and doesn't say when it hasn't.** At two, Mauritius's `20.1,57.8164` is suggested as `20.10°S, 57.816°E`. That's NOTES.md's open question. It also rounds twice, so 12.82499999 gives 12.83 and not 12.82.
8. **Decimals typed as minutes are only tried with two digits of minutes.** Madagascar's `18°9137′S`, for 18.9137, is queried as out of range, with no suggestion.
9. **A change that keeps a file's size and time is missed.** With a digit overwritten during the run and the time put back, the report was on the old text, and the run exited with 0.

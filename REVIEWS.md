# Reviews

## 2027-01-07, of 2b28190: no bug found

### What was tried
- 400 generated tables of up to 40,000 rows, against a model written for this review. They mixed the notations, quoting, separators, line ends, notes of several lines and rows of up to 300 KB, with boxes across the equator and the 180th meridian. Counts, line numbers and suggestions all matched, from a file, through a pipe, with `--paper` and with `--decimals`.
- By hand: odd values of `--decimals`, zeros and edges, pairs in one cell, headings' letters, ditto marks, stray quotes, control characters, and the gaps that README.md and NOTES.md name.
- A table given twice, through a link, cut short, and grown, changed, replaced or removed while it was read. A report piped back in, and a full or closed output.
- Three million batches, unknown regions or rows of two lines, an unclosed quote before 67 MB, a 100 MB cell, 40,000 columns, 205,000 boxes and 5,000 tables. None panicked, and none took over 5 s.

Only the AVX-512 code was run.

### For the owner to decide
None of these breaks a written rule, but each was seen and could hurt a user. The worst come first. The boxes were example/regions.csv's Peru, Madagascar and Mauritius, with `Kenya,-4.7,5,33.9,41.9` and `Nigeria,4,14,2.6,14.7`.

1. **With `--paper`, a heading's brackets that aren't understood can pass a misplaced record.** A Kenyan `4.9,39` is queried under `Lat (°S)`. Under `Lat (S°)` or `Lat (south)` it's counted as inside, and the run exits with 0. So is a Nigerian `13.2, 2.9` under `Coordinates (long, lat)`, though 2.9°N is outside. Should the summary say which brackets it ignored?
2. **Unquoted decimal commas can pass one too, if spare columns take the extra cells.** Under `id,region,lat,lon,elev,note`, the row `a,Nigeria,5,10,27,30` means 5.10, 27.30, which is outside. It's read as 5, 10, and the run exits with 0. Nothing in the row shows this, but README.md doesn't warn of it.
3. **With `--paper`, a locality can be tested against the wrong region.** A correct `"Peru, Indiana, USA","40.75, -86.07"` is queried as outside Peru. The query doesn't quote the locality, so the editor can't see why.
4. **One validly quoted cell of two lines can stop the whole run.** With `--paper` and tabs, the pair `"12.5 S, 72.3 W⏎(1200 m)"` is refused as "a stray quote", while on one line it's just queried. Without `--paper`, the note `"⏎under bark, wet"` in a table with commas is refused as a ditto mark. (⏎ is a line break.)
5. **A stray quote can hide a record that can't be read.** After `a,Peru,-12,-72,"old road`, the row `b,Peru,12x,72,5"` is neither counted nor queried. The summary does name lines 2-3, and the run exits with 1.
6. **With `--paper`, two optional columns can stop the run.** `Voucher (DNA)` and `Voucher (museum)` give `two columns are headed "voucher"`, though the same table is checked without `--paper`. NOTES.md says that happens if the column is "needed". Should an optional one count?
7. **`--decimals` doesn't always give N places, and doesn't say when it hasn't.** At two, Mauritius's `20.1,57.8164` is suggested as `20.10°S, 57.816°E`. That's NOTES.md's open question. It also rounds twice, so 12.82499999 gives 12.83 and not 12.82.
8. **Decimals typed as minutes are only tried with two digits of minutes.** Madagascar's `18°9137′S`, for 18.9137, is queried as out of range, with no suggestion.
9. **A change that keeps a file's size and time is missed.** With a digit overwritten during the run and the time put back, the report was on the old text, and the run exited with 0.

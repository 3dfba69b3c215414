# Reviews

## 2027-01-09, at 6b3550b
Two bugs, both small. I found no wrong answer from a ledger that stayed as it was while it was read.

### What I tried
- 4,000 generated ledgers against a replay of my own, with every command, with and without `--csv`, from
  a file and a pipe. They had up to 150 bins, weights and weigh-ups up to about 10^18 kg, `explain` of up to
  70 trains, odd names, shuffled columns, quotes, padding and lines of 2.5 MB. All agreed. Of 32,000
  damaged copies none caused a panic, and a file and a pipe always gave the same result.
- By hand: the edges of dates, weights and protein, 2^63 - 1 kg, estimates too small for a float, names
  that look alike or are unsafe to print, ditto marks, a ledger twice over, a link, a named pipe, a
  report piped back in, closed output, and a file replaced while in use.
- A million each of deliveries, shipments, cleanouts and moves, 333,000 bins, and `explain` of 2,500
  trains. All took under a second, except `shipments` with a million shipments, at 9 s.

### Bugs
1. **A ledger that's saved over while it's read can lose a row from its middle, with no warning.** It's
   rare: I only saw it with the command paused during the save, and then in 4 runs of 100.
   - Input: old.csv has the header, `2026-01-01,deliver,C0000000,,Z,20000,F1,12.0`, a million such rows
     for `D0000000` to `D0999999` into bin `A`, and `2026-01-02,ship,T1,A,,100,,`. new.csv is the same
     without C0000000, and with `2026-01-02,deliver,E0000000,,Z,20000,F1,12.0` at its end. Copy old.csv
     to live.csv, and start `graintrace makeup live.csv T1 --csv`. After 2 to 12 ms send it SIGSTOP, run
     `cp new.csv live.csv`, and send it SIGCONT.
   - Right answer: all million deliveries, which are in T1 by either file (rule 3 in NOTES.md), or an
     error. README.md only warns that a ledger being written may lack its *last* rows.
   - What it did: listed 999,999 and exited with 0. In one run, D0069905 was missing. Without the pause,
     each of 200 runs was right or said `it's busy`. Replacing the file by `mv` did no harm.
2. **A blank row gets the ledger refused, unless it has as many cells as the header.**
   - Input: any good ledger, with a line added below the header that has just one space. A tab, `""`
     or `,,,` does the same.
   - Right answer: the usual report. NOTES.md says that a row whose cells are all blank is skipped, even
     if they have spaces in them.
   - What it did: exited with 1 and `a row has a different number of cells than the header`, for a line
     that looks empty in an editor.

### For the owner to decide
Each of these is as documented or looks deliberate. I tried each, and it exits with 0 and no warning.
- **Should two deliveries be allowed to look alike?** With `D1` in bin A, and `D1` plus an invisible
  U+200E in bin B, which loads T1, `makeup T1` lists `D1`. But `reach D1` shows no train, so the suspect
  seems never to have shipped. `D1` and `d1` are two deliveries too.
- **Should two farmers?** `Ames` and `AMES` with a zero-width space stay apart in `--csv`, so a total or
  a filter by farmer can miss some of one farmer's grain.
- **Should `--csv` protect names?** A farmer `=HYPERLINK("x")` and a delivery `007` are written with
  nothing to stop a spreadsheet from running the first or changing the second. NOTES.md asks this too.
- **Should a repeated load, or a train's name used again, be noticed?** A `ship` row that's pasted twice
  counts twice, if the bin has the grain. `T1` in 2026 and `T1` in 2027 are one shipment, with both
  years' deliveries. Neither is in README.md's list of what it can't notice.
- **Are the other gaps still acceptable?** A delivery into `Nroth`, or into a Cyrillic `А` for bin `A`, is
  missing from its train, and so is one whose move nobody wrote down. A ledger that's cut short can
  still be accepted: while `cp` was writing one, `shipments` listed no trains in 7 runs of 100.

## 2027-01-09, second review, at f604429
Two more small bugs, both with cells that hold only an invisible character. I found no wrong weight,
contact or estimate from a ledger without one. The code hasn't changed since the review above, so its
bugs and questions stand.

### What I tried
- Ledgers of many megabytes with all five events mixed: 150 of about 120,000 rows and 6 of about 2.5
  million, with up to 400 bins, 1,500 trains, unordered names and many ties. `shipments`, `makeup`,
  `explain` and `reach` agreed with a replay of my own, including the order of a 2.4 million line `makeup`.
- Eight kinds of faulty row and a good one, slid a byte at a time past 64 KB, 1 MB and 2 MB into the
  file, with LF and CRLF. Each fault was refused at its own line, and the good row was read.
- Every Unicode character but LF and CR in a delivery's and a farmer's name, through `makeup` with and
  without `--csv`. Of 6,478 pairs of bins that differ in capitals or in how an accent is typed, only `ı`
  and `I` were accepted, as NOTES.md says.
- One, three and four cores, and valgrind's processor, which gave the same bytes. Standard input that's
  partly read, non-blocking or a socket, a reader that stalls for 40 s, signals, a limit on file size,
  names that look like options, and files in UTF-16, with semicolons or with CR alone.
- `explain` with 2 GB of output took 3 s. `shipments` on a million deliveries mixed with a million
  truck loads took 5 to 10 s, and 0.5 s on a quarter of that, so it grows with the square.

### Bugs
1. **A name that's only an invisible character is accepted, so a load can go to a nameless train.**
   - Input: these rows below the usual header, where `<U+200B>` is one zero-width space.

         2026-01-01,deliver,D1,,A,100,Ames,12
         2026-01-01,deliver,D2,,B,100,Cho,12
         2026-01-01,ship,T1,A,,50,,
         2026-01-01,ship,<U+200B>,B,,50,,

   - Right answer: `line 5: id can't be blank` and exit code 1, as for a space there. The cell looks
     empty, and NOTES.md counts a cell with just zero-width characters as blank.
   - What it did: exited with 0. `shipments` listed a second train with no name to be seen, and D2 is
     in that one alone. With U+200E in its place, `reach D2 --csv` wrote `shipment,,50.000,100.0000`.
     A delivery and a farmer named U+200E are accepted too, and `makeup --csv` has empty cells for them.
2. **Some cells that look empty get the ledger refused for not being blank.**
   - Input: examples/harvest.csv with the line `<U+200E>,,,,,,,` added. U+00AD, U+180E and U+2063 do the
     same. Unlike in bug 2 above, the row has all eight cells.
   - Right answer: the usual report, as with U+200B there. NOTES.md says that a row is skipped if its
     cells are all blank, even with zero-width characters in them.
   - What it did: exited with 1 and `line 14: date must be a day such as 2026-09-30`. Likewise, U+200B in
     a delivery's `from` gets `from must be blank in a deliver row`.

### For the owner to decide
I tried each of these, and it exits with 0 and no warning.
- **Is comparing totals enough to catch a ledger that's cut short?** README.md advises it, but it misses
  a cut in a last cell that isn't `kg`. With `id` as the last column, a last load of `T12` that's cut to
  `T1` blames its deliveries for T1, and `bins` prints just what it does for the whole file. In the
  usual order of columns, a last protein of `12.4` that's cut to `1` passes too.
- **Should a ditto mark that a spreadsheet saved be refused?** It's written as `""""`, which is valid CSV.
  Under `T1` in the `id` column it makes a train called `"`, and `makeup T1` lacks that load's deliveries.
  README.md only speaks of ditto marks as getting a ledger refused.
- **Should README.md warn of rows that are out of order within a day?** A morning's delivery that's
  entered below the afternoon's load is missing from that train, even if a `time` column says otherwise.
- **Should it warn of a cleanout of the wrong empty bin?** NOTES.md relies on a cleanout's weight to catch
  the wrong bin. But 0 kg fits any bin that was run empty, and its traces then vanish from later trains.
- **Should it say to total `kg`, and not `share`?** Each share is rounded, and a trace adds almost nothing.
  In test/terminal.py's ledger, T2499's shares add up to 99.87, and in T2450 farmer F212's come to 19% less
  than that farmer's kilograms give (0.00070 for 0.00086). Both trains' `kg` add up to within 4 kg.

# Reviews

## 2027-01-09, at 6b3550b
Two bugs, both small. I found no wrong answer from a ledger that stayed as it was while it was read.

### What I tried
- 4,000 generated ledgers against a replay of my own, with every command, with and without `--csv`, from
  a file and a pipe. They had up to 150 bins, weights and weigh-ups up to about 10^18 kg, `explain` of up to
  70 trains, odd names, shuffled columns, quotes, padding and lines of 2.5 MB. All agreed. Of 32,000
  damaged copies none caused a panic, and a file and a pipe always gave the same result.
- By hand: the edges of dates, weights and protein, 2^63 - 1 kg, estimates too small for a float, names
  that look alike or are unsafe to print, ditto marks, a ledger twice over, a link, a named pipe, a
  report piped back in, closed output, and a file replaced while in use.
- A million each of deliveries, shipments, cleanouts and moves, 333,000 bins, and `explain` of 2,500
  trains. All took under a second, except `shipments` with a million shipments, at 9 s.

### Bugs
1. **A ledger that's saved over while it's read can lose a row from its middle, with no warning.** It's
   rare: I only saw it with the command paused during the save, and then in 4 runs of 100.
   - Input: old.csv has the header, `2026-01-01,deliver,C0000000,,Z,20000,F1,12.0`, a million such rows
     for `D0000000` to `D0999999` into bin `A`, and `2026-01-02,ship,T1,A,,100,,`. new.csv is the same
     without C0000000, and with `2026-01-02,deliver,E0000000,,Z,20000,F1,12.0` at its end. Copy old.csv
     to live.csv, and start `graintrace makeup live.csv T1 --csv`. After 2 to 12 ms send it SIGSTOP, run
     `cp new.csv live.csv`, and send it SIGCONT.
   - Right answer: all million deliveries, which are in T1 by either file (rule 3 in NOTES.md), or an
     error. README.md only warns that a ledger being written may lack its *last* rows.
   - What it did: listed 999,999 and exited with 0. In one run, D0069905 was missing. Without the pause,
     each of 200 runs was right or said `it's busy`. Replacing the file by `mv` did no harm.
2. **A blank row gets the ledger refused, unless it has as many cells as the header.**
   - Input: any good ledger, with a line added below the header that has just one space. A tab, `""`
     or `,,,` does the same.
   - Right answer: the usual report. NOTES.md says that a row whose cells are all blank is skipped, even
     if they have spaces in them.
   - What it did: exited with 1 and `a row has a different number of cells than the header`, for a line
     that looks empty in an editor.

### For the owner to decide
Each of these is as documented or looks deliberate. I tried each, and it exits with 0 and no warning.
- **Should two deliveries be allowed to look alike?** With `D1` in bin A, and `D1` plus an invisible
  U+200E in bin B, which loads T1, `makeup T1` lists `D1`. But `reach D1` shows no train, so the suspect
  seems never to have shipped. `D1` and `d1` are two deliveries too.
- **Should two farmers?** `Ames` and `AMES` with a zero-width space stay apart in `--csv`, so a total or
  a filter by farmer can miss some of one farmer's grain.
- **Should `--csv` protect names?** A farmer `=HYPERLINK("x")` and a delivery `007` are written with
  nothing to stop a spreadsheet from running the first or changing the second. NOTES.md asks this too.
- **Should a repeated load, or a train's name used again, be noticed?** A `ship` row that's pasted twice
  counts twice, if the bin has the grain. `T1` in 2026 and `T1` in 2027 are one shipment, with both
  years' deliveries. Neither is in README.md's list of what it can't notice.
- **Are the other gaps still acceptable?** A delivery into `Nroth`, or into a Cyrillic `А` for bin `A`, is
  missing from its train, and so is one whose move nobody wrote down. A ledger that's cut short can
  still be accepted: while `cp` was writing one, `shipments` listed no trains in 7 runs of 100.

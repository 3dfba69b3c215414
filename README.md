# graintrace

Traces farmers' deliveries through a grain elevator. It estimates how much of each delivery is in each
shipment, and separately tracks every delivery that could be.

Build it with `stet build`, which writes tmp/main, and copy that onto your PATH as `graintrace`.

| Command | Lists |
|-|-|
| `graintrace bins LEDGER` | what each bin holds, and the balance of all that was delivered, with any overage and shrink |
| `graintrace shipments LEDGER` | each shipment's weight, estimated protein and number of possible deliveries |
| `graintrace makeup LEDGER SHIPMENT [--csv]` | the deliveries that could be in a shipment, the largest part first |
| `graintrace reach LEDGER DELIVERY [--csv]` | the shipments, bins and sweepings that a delivery could be in |
| `graintrace explain LEDGER SHIPMENT... [--csv]` | the deliveries that could be in all of these rejected shipments |
| `graintrace weighups LEDGER [--over PERCENT]` | the shrink or overage that each weigh-up found |

```
$ graintrace reach examples/harvest.csv D2
kind       name                       kg     share
shipment   T1                   5000.000  25.0000%
shipment   T2                   3750.000   9.3750%
shipment   T3                      trace     trace
bin        South                1250.000  12.5000%
sweepings  North on 2026-09-04     trace     trace

$ graintrace explain examples/harvest.csv T1 T2 T3 --at-least 2
delivery  farmer        T1        T2         T3
D1        Ames    75.0000%  28.1250%      trace
D2        Brandt  25.0000%   9.3750%      trace
D4        Dietz          -  25.0000%  100.0000%
```

A share is a percentage of the shipment or bin. `trace` is a possible contact whose estimate would
round to 0, and `-` is no contact. T3 has a trace of D2 because the bin North was run empty but not
cleaned out before it was filled again.

`explain --at-least N` allows for more than one culprit, by listing the deliveries that could be in N
or more of the shipments. Those in the most come first, and then those whose smallest share is largest.

The exit code is 1 if the ledger is refused, with the line and the reason. It's 2 for a wrong command,
an unknown name, or a file that can't be read or is busy, and 3 if output was lost.

A file is *busy* if it changes while it's being read, even on standard input. There's then no report, so
run the command again once the save is over. Renaming or replacing the file at that moment, or changing
its permissions, may make it busy too.

## Reports for a spreadsheet
With `--csv`, `makeup`, `reach` and `explain` write CSV in place of the table, with the same header and
the same rows in the same order. It's UTF-8 with no byte order mark, and every line ends with LF.

```
$ graintrace explain examples/harvest.csv T1 T2 T3 --at-least 2 --csv
delivery,farmer,T1,T2,T3
D1,Ames,75.0000,28.1250,0.000000000001
D2,Brandt,25.0000,9.3750,0.000000000001
D4,Dietz,0,25.0000,100.0000
```

- A figure keeps its digits and loses its `%`, so shares are still out of 100.
- `-` becomes `0`, and `trace` becomes `0.000000000001`. That isn't an estimate, but a mark that's too
  small to disturb a total. So filtering a weight or a share for more than 0 keeps every possible
  contact. A spreadsheet may show it as `1E-12`, or as `0.00` if the column is rounded.
- Names are spelled as in the table. One with a comma or a double quote is put in double quotes, with
  its own quotes doubled, as in `"Ames, J."`. Import the columns of names as text, or a spreadsheet may
  take `007` for a number, or a name that starts with `=` for a formula.
- If `explain` finds no delivery, it writes only the header, and exits with 0.

## The ledger
LEDGER is a UTF-8 CSV file, or `-` for standard input. See [examples/harvest.csv](examples/harvest.csv).
Its header names these eight columns in any order, and other columns are ignored. Rows are in time
order, and a cell that's blank here has to be blank. A cell is *blank* if it has only spaces and
invisible characters, which are Unicode's control and default-ignorable ones. A row below the header
whose cells are all blank is skipped, however many it has, but still counts as a line.

| date | event | id | from | to | kg | farmer | protein |
|-|-|-|-|-|-|-|-|
| 2026-09-01 | `deliver` | a new delivery | | bin | 1 or more | name | percent |
| 2026-09-02 | `move` | | bin | bin | 1 or more | | |
| 2026-09-03 | `ship` | shipment | bin | | 1 or more | | |
| 2026-09-04 | `cleanout` | | bin | | all that's left, or 0 | | |
| 2026-09-05 | `weighup` | | bin | | what was measured, 0 or more | | |

Every row is one line, and so is the header. A cell may be quoted, to hold commas or doubled quotes. But
a line break (LF or CR) in any cell gets the ledger refused, even in a column that's ignored, because
two stray quotes such as ditto marks would otherwise hide the rows between them.

Weights are whole kilograms. A shipment may be loaded in many rows, from several bins and on several
days. A bin exists once it's named. Names have to match exactly, apart from spaces around them.

The name of a delivery, bin, shipment or farmer needs a visible letter or digit, of any alphabet
(Unicode's letters and numbers). So `#1` and `8" bin` are names, but a ledger is refused for `-`, `?` or
a ditto mark such as `"`, `”` or `''`. Write the name out.

A ledger is refused if two of its bins, two of its shipments or two of its deliveries *look alike*.
That's when their names differ only in any mix of:
- capitals
- spaces of any kind, anywhere in the name
- invisible characters
- whether an accent is typed as a character of its own

The message gives both spellings and the line where each first appears, since they may print the same.
`T1`, `T01` and `T-1` are three names, and `e` isn't `é`. A bin, a shipment and a delivery may share
a name. Farmers and names on the command line aren't compared in this way.

### Weigh-ups
A weigh-up says what a bin was measured to hold, and later rows are checked against that. Less than its
book weight is *shrink*, and more is *overage*. It's the same grain, reweighed: each delivery's
estimated kilograms in the bin are multiplied by measured / book, even past what was delivered, and the
bin's shares, protein and contacts stay as they were. A weigh-up of 0 isn't a cleanout, so it keeps the
contacts too.

A weigh-up above 0 of a bin whose book weight is 0 is refused, since that grain has no source. Enter it
as a delivery, or put the weigh-up before the bin's last draw. Deliveries plus overage can't pass
2^63 - 1 kg.

If a ledger has any weigh-up, `bins` ends with both totals, which are never netted, and `weighups` lists
the weigh-ups in order:

```
9000 kg delivered + 30 overage = 5000 shipped + 20 swept out + 50 shrink + 3960 in bins

date        bin    book  measured  difference  handled  percent
2026-09-03  North  5000      4950         -50     6000   -0.83%
2026-09-03  South  3000      3030         +30     3000   +1.00%
```

`handled` is what the bin held just after its previous weigh-up or cleanout, plus all that was delivered
or moved into it since. Turning a bin adds nothing. `percent` is the difference as a percentage of that.
`--over PERCENT` lists only those that are off by more than PERCENT either way, before rounding. PERCENT
is digits, with a point and one or two decimals if wanted, as in `--over 0.5`.

### What it can't notice
- **A ledger that's cut short,** or is still being written, can get a report without its last rows, or
  with part of its last number. To check, compare the totals that `bins` ends with against your own.
- **A save that leaves the file's size and times as they were,** from the start of the reading to its
  end. The report may then mix two versions. Putting the old time back, as `cp -p` does, is noticed if
  the disk also keeps the time of the last change, as Linux's and macOS's own do. These aren't noticed:
  - a save that had already begun, and is stalled or in one long write for all of the reading
  - one that keeps the size, within a tick of the disk's clock after the last change (a few
    milliseconds, or 2 s on FAT)
  - a write through a memory mapping, or from another computer to a network drive that reports it late
  - any change to a file that comes through a pipe, as in `cat ledger.csv | graintrace bins -`

  To be safe, save under another name and then rename that over the ledger.
- **A misspelling** such as `Nroth` makes a new bin, so a delivery into it is missing from the trains
  that were loaded from `North`. To check, look in the list of `bins` for one that you don't have. It
  has every bin that the ledger names, even an empty one. `shipments` does the same for trains.
- **A word such as `same`** or `ditto` is still taken for a name, and so is one of the few marks that
  Unicode counts as letters, such as `ʺ` (U+02BA). Check as for a misspelling.
- **A move that nobody wrote down** shows up as shrink in one bin and overage in another. A weigh-up
  can't tell it from the real thing, so the contacts that it made are missed. To look for one, run
  `weighups --over` with a little more than your scales' usual error.

## How it works
1. The cores read a megabyte of the file each (src/scanner.stet). Deliveries that enter a bin with
   nothing drawn or weighed in between all go the same way, so they're gathered into a *parcel*. A shipment's
   loads from a bin that nothing else touches in between become one draw (src/segment.stet).
2. Those events are weighed in order (src/weights.stet), and each day's become a sparse mixing matrix
   (src/mixing.stet). It has a cell wherever the Boolean table of contact (src/contact.stet) is true,
   even if its fraction is 0. A day that names more than about 64 places and parcels becomes several.
   A weigh-up scales its bin's row of the matrix, and leaves the table alone.
3. src/trace.stet multiplies the matrices together from the end that the question is at. For `makeup`
   and `explain` it goes backward, with a shipment in each SIMD lane, and the result is multiplied
   against all deliveries with SIMD (src/suspects.stet). `shipments` counts contacts backward, 512
   shipments to a vector. Protein and `reach` take one forward pass.
4. The long listings are sorted and printed a band at a time, on all cores (src/listings.stet).
   For `--csv`, src/spreadsheet.stet rewrites the cells that the table would have.

Once the whole file is read, src/look_alikes.stet compares the names of its bins and shipments.
Deliveries are only compared (src/repeats.stet) if their simplified names (src/simplifier.stet) don't keep
rising. If the quick reader refuses a ledger, a plain one (src/faults.stet) reads it again to say why.

These times are for ten years of a large terminal (test/terminal.py) on four cores, with the output
discarded. That's a million deliveries, 300 bins and 2,500 trains, in a file of 58 MB.

| Command | Time | Memory |
|-|-|-|
| `bins` | 8 ms | 7 MB |
| `shipments` | 12 ms | 12 MB |
| `reach` | 11 ms | 11 MB |
| `makeup`, with 900,000 lines | 21 ms | 40 MB |
| `explain` of five trains, with 890,000 lines | 21 ms | 45 MB |

The time grows with the length of the ledger, and for `shipments` also with the number of shipments.
Quoted or padded cells, long or accented names, and deliveries whose names aren't in rising order can
each make it up to six times as long, and the last also takes about 50 MB more. Numbering the
deliveries in digits other than 0 to 9 adds about 0.1 s. A ledger that's refused, or that comes through
a pipe, is held in memory whole. `weighups` takes about a second and 500 MB to list a million weigh-ups.
`--csv` about doubles the time of those two long reports.

## What's proved, and what's tested
The proofs are about whole-kilogram weights and possible contacts. **How large an estimate is, whether
it's kilograms, a share or protein, is only tested.** The main proofs start once the file's rows have
been read and its names matched, and they end before a report is sorted and printed. They don't show that
a command always finishes.

Proved for any rows, by what src/history.stet says that each row means:
- **Weights.** Each bin, shipment and sweepings weighs exactly what its rows leave in it, and none is
  negative. Together with the shrink, they weigh what was delivered plus the overage. Shrink and overage
  are each the sum of their own weigh-ups' differences.
- **Refusals.** A ledger is only accepted if no single row overdraws a bin, each cleanout takes exactly
  what's left, and no weigh-up finds grain in an empty bin. The check of the weights refuses nothing
  else, apart from deliveries plus overage past 2^63 - 1 kg.
- **Weigh-ups.** `weighups` has every weigh-up in order, with the bin and the book, measured and handled
  weights that the rows give it. The comparison behind `--over` is exact.
- **What a contact is.** A delivery has contact with a place exactly when one kernel of it could have
  made the trip there, whatever the weights. A bin loses a contact only at its own cleanout, which
  clears them all. A weigh-up neither adds one nor removes one.
- **Merging.** For speed, deliveries that enter a bin together are traced as one *parcel*, and some loads
  are joined. That changes no weight, hides no overdraw and doesn't alter what a weigh-up finds. Each
  delivery has just the contacts that its parcel has.
- **Mixing.** The matrices are built from the same movements that were weighed, in order, and from what
  each bin held just before. Each records exactly the contacts of its period.
- **Answers.** `reach` finds exactly the places that a parcel has contact with. `makeup` and `explain`
  pick exactly the parcels that have contact with enough of the shipments, and say rightly which ones.
  Getting from a delivery's name to its parcel, and back, is only tested. `shipments` counts exactly the
  deliveries that have contact with each shipment.
- **No estimate without contact.** `reach`, `makeup` and `explain` estimate 0 wherever there's no contact.

Some parts of the reading are proved too:
- **Names that look alike.** Names are compared in a simplified form. No two bins of an accepted ledger
  have the same form, no two shipments do, and this check objects to nothing else. That the form is the
  same for just the names that look alike is only tested, and so is comparing deliveries.
- **Line breaks.** The function that reads the header and any row with quotes never passes on a cell
  that has one. That every line becomes a row of its own is only tested.
- **Short weights.** The shortcut for a weight of up to eight digits accepts just digits, and gives
  the number that they spell.

Checked at run time, where only a bug could fail the check, and the command would then stop:
- The quick reader only refuses a ledger that the plain one refuses too.
- No two of a segment's bin numbers are the same bin, which merging relies on.
- A question is only asked of a ledger that has all of its matrices.
- Each fraction in a matrix is a number from 0 to 2e19. Only overage takes one much past 1.
- Indexes and other arithmetic, where the compiler hasn't shown them to be safe.

Only tested:
- **The sizes of the estimates,** for shares and protein. On generated ledgers they're within a
  billionth of those of a plain replay (src/replay.tests). That includes how a weigh-up scales them and
  leaves shares and protein alone, with corrections as large as can be counted.
- **Adding up the shipped, swept out and in-bin totals** that `bins` ends with.
- **A weigh-up's date and printed percentage,** and reading `--over`'s PERCENT.
- **Reading the CSV:** cutting the file into segments and rows, handing every row to the proved code,
  matching names, the order of dates, repeated deliveries, and keeping each delivery's name and weight
  with its parcel. On generated ledgers in many styles, whole and damaged, the quick reader refuses
  exactly what the plain one does, and otherwise gives the same weights. The line and the reason for a
  refusal are only tested too.
- **Hidden rows and second spellings.** Generated ledgers with stray quotes, or with names that are
  typed in many ways, are refused at just the line that's expected, and the others are accepted.
  That goes for deliveries too, whether or not their names rise. Whether a character counts in a name is
  tried for every one in Unicode.
- **Blank cells, and names with no letter or digit,** in every column of every kind of row. Blank rows
  in generated ledgers change only the numbers of the lines.
- **A save during the reading.** On generated ledgers, a command that's saved over before any one of its
  file operations answers for one version or says that it's busy. test/saved_over.py tries that with a
  million rows, and on standard input.
- **Listing a parcel's deliveries, sorting and printing.** The contacts and shares that are printed are
  compared with the replay's, and the long reports with plain versions (src/plain_reports.tests).
- **Writing `--csv`.** On generated ledgers and names, and with a million deliveries, a CSV reader gets
  back the table's rows in order, with each name whole. A trace is above 0, and a dash is 0.
- Against a second replay, every command on 200,000 deliveries and as many weigh-ups (test/weighups.py),
  and all but `weighups` on 200,000 and a million deliveries (test/large.py and test/terminal.py).

The longer proofs are in src/merging.stet, src/periods.stet and src/proofs/. None of them runs.

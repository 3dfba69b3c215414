# graintrace

At a grain elevator, farmers' deliveries are mixed in bins and loaded onto trains. When a train is
rejected, graintrace finds the deliveries that could be to blame, and where else they went. It estimates
how much of each delivery is in each shipment, and separately tracks every *contact*, which is any place
that a delivery could have reached.

It reads a *ledger*: a CSV file with a row for each delivery, move, load, cleanout and weigh-up, such as
[examples/harvest.csv](examples/harvest.csv).

## Running a recall
Run these commands in the project's folder. The first builds tmp/main, which you can copy onto your PATH
as `graintrace`. Suppose that the trains T1 and T2 were rejected, and ask which deliveries could be in both:

```
$ stet build
$ tmp/main explain examples/harvest.csv T1 T2
delivery  farmer        T1        T2
D1        Ames    75.0000%  28.1250%
D2        Brandt  25.0000%   9.3750%
```

D1 and D2 are the suspects. Ask where else each one went:

```
$ tmp/main reach examples/harvest.csv D2
kind       name                       kg     share
shipment   T1                   5000.000  25.0000%
shipment   T2                   3750.000   9.3750%
shipment   T3                      trace     trace
bin        South                1250.000  12.5000%
sweepings  North on 2026-09-04     trace     trace
```

So the recall also covers T3, the bin South and what was swept out of North. A share is a percentage of
the shipment or bin. `trace` is a contact whose estimate would round to 0, and `-` is no contact. T3 has
a trace of D2 because North was run empty, but wasn't cleaned out before it was filled again.

If there may be several culprits, `explain --at-least N` lists the deliveries that could be in N or more
of the shipments. Those in the most come first, and then those whose smallest share is largest.

## Commands
| Command | What it lists |
|-|-|
| `explain LEDGER SHIPMENT... [--at-least N] [--csv]` | the deliveries that could be in all of these shipments |
| `reach LEDGER DELIVERY [--csv]` | the shipments, bins and sweepings that a delivery could be in |
| `makeup LEDGER SHIPMENT [--csv]` | the deliveries that could be in a shipment, the largest part first |
| `shipments LEDGER` | each shipment's weight, estimated protein and number of possible deliveries |
| `bins LEDGER` | what each bin holds, and the balance of all that was delivered |
| `weighups LEDGER [--over PERCENT]` | what each weigh-up found, in order |

LEDGER may be `-` for standard input. The exit code is 1 if the ledger is refused, with the line and the
reason. It's 2 for a wrong command, an unknown name, or a file that can't be read or is busy, and 3 if
output was lost.

A file is *busy* if it changes while it's read, even on standard input, and renaming it, replacing it or
changing its permissions may count. There's then no report, so try again once the save is over.

`--csv` writes the table's header and rows in the same order, in UTF-8 with LF and no byte order mark.
- A figure keeps its digits and loses its `%`. Total `kg` and not `share`, since each share is rounded.
- `-` becomes `0`, and `trace` becomes `0.000000000001`, a mark that's too small to disturb a total. So
  filtering for more than 0 keeps every contact. A spreadsheet may show that as `1E-12` or `0.00`.
- Names are spelled as in the table. One with a comma or a double quote is quoted, with its own quotes
  doubled. Import names as text, or a spreadsheet may take `007` for a number and `=A1` for a formula.
- If `explain` finds no delivery, it writes only the header, and exits with 0.

## Writing the ledger
The file is UTF-8. Its header names these eight columns in any order, and other columns are ignored.
Rows are in time order, and weights are whole kilograms.

| date | event | id | from | to | kg | farmer | protein |
|-|-|-|-|-|-|-|-|
| 2026-09-01 | `deliver` | a new delivery | | bin | 1 or more | name | percent |
| 2026-09-02 | `move` | | bin | bin | 1 or more | | |
| 2026-09-03 | `ship` | shipment | bin | | 1 or more | | |
| 2026-09-04 | `cleanout` | | bin | | exactly what's left, even 0 | | |
| 2026-09-05 | `weighup` | | bin | | what was measured, 0 or more | | |

- A bin exists once it's named, and can't be overdrawn. Only a cleanout clears its contacts, and what
  that removes becomes *sweepings*.
- A shipment may be loaded in many rows, from several bins and on several days.
- A cell that's blank above has to be *blank*, with only spaces and invisible characters (Unicode's
  control and default-ignorable ones). Below the header, a row of any number of blank cells is skipped,
  but still counts as a line.
- A cell may be quoted, to hold commas or doubled quotes. A line break (LF or CR) is refused in any
  cell, even in the header or an ignored column, since two stray quotes could hide the rows between them.

### Names
Names have to match exactly, apart from spaces around them. Each needs a visible letter or digit, of any
alphabet (Unicode's letters and numbers). So `#1` is a name, but `-`, `?` and ditto marks are refused.

A ledger is refused if two bins, two shipments or two deliveries *look alike*. That means that their
names differ only in capitals, spaces anywhere, invisible characters or how an accent is typed. The
message gives both spellings, and the line where each first appears. `T1`, `T01` and `T-1` are three
names, and `e` isn't `é`. A bin, a shipment and a delivery may share a name. Farmers and names on the
command line aren't compared in this way.

### Weigh-ups
A weigh-up says what a bin was measured to hold, and later rows are checked against that. Less than the
book weight is *shrink*, and more is *overage*. Each delivery's estimated kilograms in the bin are
multiplied by measured / book, even past what was delivered, so shares and protein stay as they were.
Contacts stay too, even after a weigh-up of 0. After any weigh-up, `bins` shows both totals and never
nets them. Deliveries plus overage can't pass 2^63 - 1 kg.

A weigh-up that finds grain in a bin whose book weight is 0 is refused. Enter that grain as a delivery,
or put the weigh-up before the bin's last draw.

`weighups` gives each difference as a percentage of what the bin *handled*. That's what it held just
after its previous weigh-up or cleanout, plus all that was delivered or moved in from another bin since.
`--over PERCENT` lists only those that are off by more than that either way, before rounding. PERCENT is
digits, with a point and one or two decimals if wanted, as in `0.5`.

## What it can't notice
- **A ledger that's cut short,** or still being written, can lose its last rows or part of its last
  cell. Compare the totals of `bins` with your own. They don't show a cut in a last cell that isn't
  `kg`, such as `T12` cut to `T1`.
- **A misspelling** such as `Nroth` makes a new bin, whose deliveries are missing from North's trains.
  So does a word such as `same`, or a mark that Unicode counts as a letter, such as `ʺ` (U+02BA). Look
  for strays in `bins` and `shipments`, which list every name, even an empty bin's.
- **A farmer who's spelled two ways** stays two farmers.
- **A load that's entered twice** counts twice, and a train's name that's used again is the same shipment.
- **Rows that are out of order within a day** can hide a contact.
- **A cleanout of 0 kg** fits any empty bin, so naming the wrong one clears its traces.
- **A move that nobody wrote down** hides its contacts, and looks like shrink in one bin and overage in
  another. To find one, run `weighups --over` with a little more than your scales' usual error.
- **A save that leaves the file's size and times unchanged** during the reading can mix two versions in
  a report. To be safe, save under another name and rename that over the ledger. Putting the old time
  back, as `cp -p` does, is noticed on disks that keep a change time, such as Linux's and macOS's own.
  These aren't noticed:
  - a save that had already begun, and is stalled or in one long write throughout
  - one of the same size within a tick of the last change (a few milliseconds, or 2 s on FAT)
  - a write through a memory mapping, or from another computer to a network drive that reports it late
  - any change to a file that comes through a pipe

## What's proved, and what's only tested
The proofs are about weights and contacts. **The size of an estimate, whether it's kilograms, a share or
protein, is only tested.** The main proofs start once the rows have been read and their names matched,
and end before a report is sorted and printed. They don't show that a command always finishes.

These are proved for any rows, by what src/history.stet says that each row means:
- **Weights.** Each bin, shipment and sweepings weighs exactly what its rows leave in it, and none is
  negative. With the shrink, they add up to the deliveries plus the overage. Shrink and overage are each
  the sum of their own weigh-ups' differences.
- **Refusals.** A ledger is only accepted if no row overdraws a bin, each cleanout takes exactly what's
  left, and no weigh-up finds grain in an empty bin. The check of the weights refuses nothing else, apart
  from passing 2^63 - 1 kg.
- **Contacts.** A delivery has contact with a place exactly when one kernel of it could have made the
  trip, whatever the weights. A bin loses contacts only at its own cleanout, which clears them all. A
  weigh-up neither adds one nor removes one.
- **Shortcuts.** Deliveries that enter a bin together are traced as one *parcel*, and some loads are
  joined. That changes no weight, contact or weigh-up, and hides no overdraw. The mixing matrices are
  built in order from the movements and weights that were checked, and record exactly their contacts.
- **Answers.** `reach` finds exactly the places that a parcel has contact with. `makeup` and `explain`
  pick exactly the parcels that have contact with enough of the shipments, and say rightly which ones.
  All three estimate 0 where there's no contact. `shipments` counts exactly the deliveries that have
  contact with each shipment.
- **Weigh-ups.** `weighups` has every weigh-up in order, with the right bin and the right book, measured
  and handled weights. The comparison behind `--over` is exact.

Three parts of the reading are proved too:
- No two bins or two shipments of an accepted ledger have the same simplified name, and that check
  objects to nothing else.
- The functions that read the header and rows with quotes never pass on a cell with a line break.
- The shortcut for a weight of up to eight digits accepts just digits, and reads them rightly.

Some things are checked on every run, and a bug there would stop the command. The quick reader refuses
only what the plain one refuses, no bin has two numbers in one piece of the file, and no question is
asked without all of the matrices. Each fraction in a matrix is from 0 to 2e19. Indexes and arithmetic
are checked wherever they aren't proved safe.

These are only tested, mostly on generated ledgers:
- **Estimates** are within a billionth of a plain replay's (src/replay.tests), even after the largest
  weigh-ups. A second replay (test/elevator.py) checks every command on 200,000 deliveries, and all but
  `weighups` on a million.
- **Reading** makes each line a row, hands it to the proved code, matches its names, checks its date, and
  links each delivery to its parcel and back. The quick reader agrees with the plain one on whole and
  damaged ledgers, and a refusal gives the right line and reason.
- **Blank cells and names** follow the rules above in every column, and each Unicode character is tried.
  That includes which names simplify alike, and finding deliveries that are repeated or look alike.
- **A save during the reading** gets an answer for one version, or makes the file busy.
- **Reports** are sorted and printed as plain versions would be (src/plain_reports.tests), and a CSV
  reader gets the table back from `--csv`. The shipped, swept out and in-bin totals of `bins`, a
  weigh-up's date and percentage, and reading PERCENT are only tested too.

## Speed
These times are for a million deliveries, 300 bins and 2,500 trains (test/terminal.py), in a file of
58 MB, on four cores and with the output discarded.

| Command | Time | Memory |
|-|-|-|
| `bins` | 8 ms | 7 MB |
| `shipments` | 12 ms | 12 MB |
| `reach` | 11 ms | 11 MB |
| `makeup`, with 900,000 lines | 21 ms | 40 MB |
| `explain` of five trains, with 890,000 lines | 21 ms | 45 MB |

The time grows with the ledger, and for `shipments` also with the number of shipments. `--csv` nearly
doubles it for the two long reports. Quoted or padded cells, long or accented names, and deliveries whose
names don't rise can each make it six times as long, and the last takes about 50 MB more. Numbering
deliveries in digits other than 0 to 9 adds about 0.1 s. A ledger that's refused or piped is held in
memory whole. Listing a million weigh-ups takes about a second and 500 MB.

## Finding your way in src/
1. input.stet opens the file, and the quick reader (scanner.stet) reads a megabyte on each core. If it
   refuses the ledger, the plain reader (faults.stet) says why. They share syntax.stet, and the rules for
   names in visible.stet and look_alikes.stet.
2. segment.stet gathers parcels, and weights.stet weighs the events. mixing.stet turns each day into
   sparse matrices, beside a Boolean table of contact (contact.stet).
3. trace.stet multiplies those with SIMD, and suspects.stet applies the result to all deliveries.
4. reports.stet and listings.stet write the answers, as tables or as CSV.

The longer proofs are in merging.stet, periods.stet and proofs/. `stet prove` checks them all, and
`stet test --scripts` runs the tests.

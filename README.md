# graintrace

Traces farmers' deliveries through a grain elevator. It estimates how much of each delivery is in each
shipment, and separately tracks every delivery that could be.

Build it with `stet build`, which writes tmp/main, and copy that onto your PATH as `graintrace`.

| Command | Lists |
|-|-|
| `graintrace bins LEDGER` | what each bin holds, and the balance of all that was delivered |
| `graintrace shipments LEDGER` | each shipment's weight, estimated protein and number of possible deliveries |
| `graintrace makeup LEDGER SHIPMENT` | the deliveries that could be in a shipment, the largest part first |
| `graintrace reach LEDGER DELIVERY` | the shipments, bins and sweepings that a delivery could be in |
| `graintrace explain LEDGER SHIPMENT...` | the deliveries that could be in all of these rejected shipments |

```
$ graintrace reach examples/harvest.csv D2
kind       name                       kg     share
shipment   T1                   5000.000  25.0000%
shipment   T2                   3750.000   9.3750%
shipment   T3                      trace     trace
bin        South                1250.000  12.5000%
sweepings  North on 2026-09-04     trace     trace

$ graintrace explain examples/harvest.csv T1 T2 T3 --at-least 2
delivery  farmer        T1        T2         T3
D1        Ames    75.0000%  28.1250%      trace
D2        Brandt  25.0000%   9.3750%      trace
D4        Dietz          -  25.0000%  100.0000%
```

A share is a percentage of the shipment or bin. `trace` is a possible contact whose estimate would
round to 0, and `-` is no contact. T3 has a trace of D2 because the bin North was run empty but not
cleaned out before it was filled again.

`explain --at-least N` allows for more than one culprit, by listing the deliveries that could be in N
or more of the shipments. Those in the most come first, and then those whose smallest share is largest.

The exit code is 1 if the ledger is refused, with the line and the reason. It's 2 for a wrong command,
an unknown name or a file that can't be read, and 3 if output was lost.

## The ledger
LEDGER is a UTF-8 CSV file, or `-` for standard input. See [examples/harvest.csv](examples/harvest.csv).
Its header names these eight columns in any order, and other columns are ignored. Rows are in time
order, and a cell that's blank here has to be blank.

| date | event | id | from | to | kg | farmer | protein |
|-|-|-|-|-|-|-|-|
| 2026-09-01 | `deliver` | a new delivery | | bin | 1 or more | name | percent |
| 2026-09-02 | `move` | | bin | bin | 1 or more | | |
| 2026-09-03 | `ship` | shipment | bin | | 1 or more | | |
| 2026-09-04 | `cleanout` | | bin | | all that's left, or 0 | | |

Weights are whole kilograms. A shipment may be loaded in many rows, from several bins and on several
days. A bin exists once it's named. Names have to match exactly, apart from spaces around them.

## How it works
1. The cores read a megabyte of the file each (src/scanner.stet). Deliveries that enter a bin with
   nothing drawn in between all go the same way, so they're gathered into a *parcel*. A shipment's
   loads from a bin that nothing else touches in between become one draw (src/segment.stet).
2. Those events are weighed in order (src/weights.stet), and each day's become a sparse mixing matrix
   (src/mixing.stet). It has a cell wherever the Boolean table of contact (src/contact.stet) is true,
   even if its fraction is 0. A day that names more than about 64 places and parcels becomes several.
3. src/trace.stet multiplies the matrices together from the end that the question is at. For `makeup`
   and `explain` it goes backward, with a shipment in each SIMD lane, and the result is multiplied
   against all deliveries with SIMD (src/suspects.stet). `shipments` counts contacts backward, 512
   shipments to a vector. Protein and `reach` take one forward pass.
4. The long listings are sorted and printed a band at a time, on all cores (src/listings.stet).

If the quick reader refuses a ledger, a plain one (src/faults.stet) reads it again to say why.

These times are for ten years of a large terminal (test/terminal.py) on four cores, with the output
discarded. That's a million deliveries, 300 bins and 2,500 trains, in a file of 58 MB.

| Command | Time | Memory |
|-|-|-|
| `bins` | 8 ms | 7 MB |
| `shipments` | 12 ms | 12 MB |
| `reach` | 11 ms | 11 MB |
| `makeup`, with 900,000 lines | 21 ms | 40 MB |
| `explain` of five trains, with 890,000 lines | 21 ms | 45 MB |

The time grows with the length of the ledger, and for `shipments` also with the number of shipments.
Quoted or padded cells, long or accented names, and deliveries whose names aren't in rising order can
each make it up to six times as long, and the last also takes about 50 MB more. A ledger that's
refused, or that comes through a pipe, is held in memory whole.

## What's proved, and what's tested
Proved:
- The weights of all bins, shipments and sweepings always add up to what was delivered, and none is
  negative. An event changes only the places that it names, by exactly its weight.
- An event's weight is refused exactly when it overdraws a bin, is a cleanout that leaves grain behind,
  or takes the total delivered past 2^63 - 1 kg.
- In one period's table of contact, a place gains exactly the contacts of what goes into it, whatever
  the weight. It loses them only at its own cleanout, which clears them all and passes them to the
  sweepings.

The events here are parcels and draws, as above. Making them from the rows is only tested.

Only tested:
- Reading the CSV. On generated ledgers in many styles, whole and damaged, the quick reader refuses
  exactly what the plain one does, and otherwise gives the same weights.
- Turning a period's table into a matrix, and carrying contacts and shares from one period to the
  next. On generated ledgers, the contacts equal those of a plain replay (src/replay.tests), and the
  shares are within a billionth of its shares. So are the answers behind each report.
- Sorting and printing the reports. The long ones are compared with plain versions
  (src/plain_reports.tests).
- Every command on 200,000 deliveries and on a million, against a second replay (test/large.py and
  test/terminal.py).

Indexes and other arithmetic are checked at run time, where the compiler hasn't shown them to be safe.

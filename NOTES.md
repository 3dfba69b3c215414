# Notes

## Rules that must always hold
1. Deliveries plus overage equal shipments, sweepings, shrink and what's in the bins, to the kilogram.
2. Nobody can take more out of a bin than it holds. A ledger that tries is refused.
3. If a delivery could have reached a shipment, I'm told, however small its estimated share.
4. Only a recorded cleanout clears a bin. Running it empty doesn't, and nor does a weigh-up of 0.
5. No delivery is blamed for a shipment that it had no way to reach.
6. Shares match a plain replay of the ledger, row by row, within one billionth of the weight of the
   shipment or bin, however large a weigh-up's correction is.
7. No row of an accepted ledger is hidden inside another.
8. An accepted ledger never has two bins, two shipments or two deliveries that look alike. They're never
   merged.
9. A weigh-up never adds or removes a possible contact, and never changes the shares or protein of a bin
   that it leaves grain in.
10. All grain has a source. A weigh-up above 0 of a bin whose book weight is 0 is refused.
11. With `--csv`, a CSV reader gets back the table's rows, in its order, with each name whole in one cell.
12. With `--csv`, every cell under `protein`, `kg`, `share` or a shipment's name is a plain number. A
    weight or a share is 0 only where there's no contact.
13. In an accepted ledger, every name has a visible letter or digit.
14. A report never mixes two versions of a ledger, apart from the saves that README.md says can't be
    noticed.

## Other rules
- A period is one day. Within a day, rows happen in the order that they're written. A date that goes
  backward is refused and not sorted, because a row in the wrong place can hide a contact.
- A cleanout has to give exactly the weight that's left in its bin, which leaves the elevator as
  sweepings. Otherwise it's refused, so that a cleanout of the wrong bin can't wipe out grain and its
  contacts. Shrink is written off by a weigh-up.
- A cleanout or a weigh-up of 0 kg may name a new bin, since bins are cleaned before they're first filled.
- A ledger is refused at the row where deliveries plus overage pass 2^63 - 1 kg. Shrink makes no room.
- `weighups` rounds a percentage that's exactly halfway away from 0, so 0.125% is `+0.13%` or `-0.13%`.
- The first faulty row is the one reported, except that text that isn't UTF-8 is reported first,
  wherever in the file it is.
- Grain mixes completely and at once. Real bins flow in layers and funnels, so a share is an estimate.
  Possible contact doesn't depend on this.
- Legs, pits and conveyors only carry contact if the ledger moves grain through them as bins.
- A ledger needs no last line break and no row of totals, since some spreadsheets write neither.
- Bins start empty and clean. Opening stock is entered as a delivery.
- Above the header, only a line that's quite empty is skipped.
- Only spaces are trimmed from a cell that isn't blank. So a date or a weight with an invisible character
  beside it is refused.
- Capitals are compared by Unicode's default rules. So `Maße`, `MASSE` and `Masse` all look alike, and
  the Turkish `ı` doesn't look like `I`. Letters of other alphabets or widths, such as a Cyrillic `Т` or
  a wide `Ｔ` for a `T`, make different names.
- A move from a bin to itself (turning it) is allowed, and changes nothing.
- `makeup` and `explain` list equal estimates in the ledger's order, and one below 1e-100 kg counts as 0.
  Estimates are floats, so two that are equal only on paper may come in either order, and one that's
  exactly halfway between two printed values may round either way.
- In a table, a character of a name that's unsafe to print, such as a tab, is shown as U+FFFD, and a
  left-to-right or right-to-left mark is left out. `--csv` spells names in the same way.

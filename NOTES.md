# Notes

## Rules that must always hold
1. Deliveries plus overage equal shipments, sweepings, shrink and what's in the bins, to the kilogram.
2. All grain has a source. A ledger is refused if it takes more out of a bin than it holds, or if a
   weigh-up finds grain in a bin whose book weight is 0.
3. If a delivery could have reached a shipment, that's reported, however small its estimated share. No
   delivery is blamed for a shipment that it had no way to reach.
4. Only a recorded cleanout clears a bin, and running it empty doesn't. A weigh-up, even of 0, never
   adds or removes a possible contact, and never changes the shares or protein of a bin that it leaves
   grain in.
5. Shares match a plain replay of the ledger, row by row, within one billionth of the weight of the
   shipment or bin, however large a weigh-up's correction is.
6. No row of an accepted ledger is hidden inside another.
7. In an accepted ledger, every name has a visible letter or digit, and no two bins, two shipments or
   two deliveries look alike. Names that look alike are never merged.
8. With `--csv`, a CSV reader gets back the table's rows, in its order, with each name whole in one cell
   and each figure as a plain number. A weight or a share is 0 only where there's no contact.
9. A report never mixes two versions of a ledger, apart from the saves that README.md says can't be
   noticed.

## Other rules
- Bins start empty and clean, so opening stock is entered as a delivery. A cleanout or a weigh-up of
  0 kg may name a new bin.
- Grain mixes completely and at once. Real bins flow in layers and funnels, so a share is an estimate.
  Possible contact doesn't depend on this.
- Legs, pits and conveyors only carry contact if the ledger moves grain through them as bins.
- A move from a bin to itself (turning it) is allowed, and changes nothing.
- A period is one day. A date that goes backward is refused and not sorted, because a row in the wrong
  place can hide a contact.
- The first faulty row is the one reported, except that text that isn't UTF-8 is reported first,
  wherever in the file it is.
- A ledger is refused at the very row where deliveries plus overage pass their limit. Shrink makes no
  room.
- Above the header, only a line that's quite empty is skipped. The last line needs no line break.
- Only spaces are trimmed from a cell that isn't blank. So a date or a weight with an invisible character
  beside it is refused.
- Capitals are compared by Unicode's default rules. So `Maße`, `MASSE` and `Masse` all look alike, and
  the Turkish `ı` doesn't look like `I`. Letters of other alphabets or widths, such as a Cyrillic `Т` or
  a wide `Ｔ` for a `T`, make different names.
- In a report, a character of a name that's unsafe to print, such as a tab, is shown as U+FFFD, and a
  left-to-right or right-to-left mark is left out.
- `makeup` and `explain` list equal estimates in the ledger's order, and one below 1e-100 kg counts as 0.
  Estimates are floats, so two that are equal only on paper may come in either order, and one that's
  exactly halfway between two printed values may round either way.
- `weighups` rounds a percentage that's exactly halfway away from 0, so 0.125% is `+0.13%` or `-0.13%`.

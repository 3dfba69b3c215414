# Notes

## Open questions about the spec
- **What is a period?** The spec doesn't say, so it's one day. Within a day, rows happen in the order
  that they're written. A date that goes backward is refused and not sorted, because a row in the
  wrong place can hide a contact.
- **What if a bin still holds grain at its cleanout?** The cleanout has to give exactly that weight,
  which leaves the elevator as sweepings. Otherwise it's refused, so that a cleanout of the wrong bin
  can't wipe out grain and its contacts. There's no other way to write off shrink.
- **How does grain mix?** Completely and at once. Real bins flow in layers and funnels, so a share is
  an estimate. Possible contact doesn't depend on this.
- **Do legs, pits and conveyors carry contact?** Only if the ledger moves grain through them as bins.
- **What's the tolerance?** One billionth of the weight of the shipment or bin.
- **Should a ledger have to show that it's complete?** It doesn't, so one that's cut short, or is still
  being written, can get a report without its last rows, or with part of its last number. Requiring a
  last line break would catch some of those, and only a closing row of totals would catch all.
- **Should a cleanout of a bin that was never named be refused?** With 0 kg it's accepted, as a new bin.
  So a misspelled cleanout goes unnoticed, and the real bin keeps its contacts.

## Rules that must always hold
1. Every kilogram that was delivered is in a bin, in a shipment or in a cleanout's sweepings, exactly.
2. Nobody can take more out of a bin than it holds. A ledger that tries is refused.
3. If a delivery could have reached a shipment, I'm told, however small its estimated share.
4. Only a recorded cleanout clears a bin. Running it empty doesn't.
5. No delivery is blamed for a shipment that it had no way to reach.
6. Shares match a plain replay of the ledger, row by row, within the tolerance.
7. No row of an accepted ledger is hidden inside another.
8. An accepted ledger never has two bins, or two shipments, that look alike. They're never merged.

## Other rules
- Bins start empty and clean. Opening stock is entered as a delivery.
- An empty line is skipped. So is a row below the header whose cells are all blank, even if they have
  spaces or zero-width characters in them.
- Capitals are compared by Unicode's default rules. So `Maße`, `MASSE` and `Masse` all look alike, and
  the Turkish `ı` doesn't look like `I`. Letters of other alphabets or widths, such as a Cyrillic `Т` or
  a wide `Ｔ` for a `T`, make different names.
- A move from a bin to itself (turning it) is allowed, and changes nothing.
- `makeup` and `explain` list equal estimates in the ledger's order, and one below 1e-100 kg counts as 0.
  Estimates are floats, so two that are equal only on paper may come in either order, and one that's
  exactly halfway between two printed values may round either way.

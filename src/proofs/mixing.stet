// Why a Mixer's claims hold.
part of mixing

spec fn open_period(closed: Matrices, steps: [Step], draft: Draft, contacts: Table) -> Period {
  Period {
    before: closed.steps(),
    after: steps,
    bins: draft.bins,
    outlets: draft.outlets,
    parcels: draft.parcels,
    contacts,
  }
}

spec fn Mixer.period(self) -> Period { open_period(@matrices, @steps, @draft, @contacts) }

// The lists of rows agree with the draft.
spec fn finds_rows(draft: Draft, bin_rows: [Line?], outlet_rows: [Line?], placed: [Line]) -> Bool {
  (every number, row in bin_rows {
    if row is some(line) { line < draft.bins.size and draft.bins[line] == number }
  })
    and (every id, row in outlet_rows {
      if row is some(line) {
        width - 1 - line < draft.outlets.size and draft.outlets[width - 1 - line] == id
      }
    })
    and (every bin in draft.bins { bin < bin_rows.size and bin_rows[bin] is not none })
    and (every id in draft.outlets { id < outlet_rows.size and outlet_rows[id] is not none })
    and (every row in 0..width {
      if row < draft.bins.size or row >= width - draft.outlets.size {
        any line in placed { line == row }
      }
    })
    and (draft.parcels.is_empty() or not placed.is_empty())
}

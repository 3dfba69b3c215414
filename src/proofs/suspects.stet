// Why the suspects are just the parcels that could be in enough of the shipments.
part of suspects

spec fn row_has(blocks: [Fates], row: Int, column: Int) -> Bool {
  column >= 0 and blocks.get(column / lanes) is some(block) and block.has(row, column % lanes)
}

spec fn is_right(
  found: Standing,
  blocks: [Fates],
  ledger: Ledger,
  parcel: ParcelId,
  shipments: [PlaceId],
) -> Bool {
  found.count == hits(ledger, parcel, shipments)
    and is_row_of(found.row, blocks, ledger, parcel, shipments)
}

spec fn is_row_of(
  row: Int,
  blocks: [Fates],
  ledger: Ledger,
  parcel: ParcelId,
  shipments: [PlaceId],
) -> Bool {
  every column, id in shipments {
    row_has(blocks, row, column) == ledger.could_hold(parcel, :outlet(id))
  }
}

proof fn row_is_right(
  found: Standing,
  blocks: [Fates],
  ledger: Ledger,
  parcel: ParcelId,
  shipments: [PlaceId],
) {
  require is_row_of(found.row, blocks, ledger, parcel, shipments)
  require found.count
    == range_list(0, shipments.size).count(column => row_has(blocks, found.row, column))

  claim is_right(found, blocks, ledger, parcel, shipments)
}

proof fn bits_are_hits(contacts: u8, ledger: Ledger, parcel: ParcelId, shipments: [PlaceId]) {
  require trace.is_fate(contacts, ledger, parcel, shipments), shipments.size <= lanes

  claim contacts.count_ones() == hits(ledger, parcel, shipments)

  prove every n in 0..=lanes {
    range_list(0, n).count(lane => has_bit(contacts, lane))
      == hits(ledger, parcel, shipments[..min(n, shipments.size)])
  }

  prove contacts.count_ones() == range_list(0, lanes).count(lane => has_bit(contacts, lane))
}

// Why the counts of contacts are the numbers of rows that could have reached each shipment.
part of trace

spec fn has_lane(contacts: Contacts, lane: Int) -> Bool {
  0 <= lane < shipments_each and has_bit(contacts[lane / 64], lane % 64)
}

spec fn Tally.total(self, lane: Int) -> Int {
  require 0 <= lane < shipments_each

  @counts[lane / 64][lane % 64] + if has_lane(@run_contacts, lane) { @run_size } else { 0 }
}

// Whether these are a block's shipments, each in the lane that its number gives.
spec fn is_block(known: Places, shipments: [PlaceId]) -> Bool {
  all = known.shipments.entry_list()
  first = known.number(shipments.first() else -1)
  0 <= first < all.size
    and first % shipments_each == 0
    and shipments.size == min(shipments_each, all.size - first)
    and every lane, id in shipments { id == all[first + lane].value }
}

spec fn is_loaded_before(all: [Period], end: Int, shipment: Int) -> Bool {
  every number, period in all { number < end or not period.names(:outlet(shipment)) }
}

// Whether each block that has one of these outlets goes on past the period `number`.
spec fn are_covered(outlets: [u32], number: Int, known: Places, ends: [Size]) -> Bool {
  every id in outlets {
    if known.all.get(id) is some(place) and place.kind is :shipment {
      ends.get(place.number / shipments_each) is some(end) and number < end
    }
  }
}

// Each of these says that just the lanes are set that a bin, a row or a column leads to.
spec fn are_bin_lanes(
  contacts: Contacts,
  all: [Period],
  number: Int,
  bin: Int,
  shipments: [PlaceId],
) -> Bool {
  every lane, shipment in shipments {
    has_lane(contacts, lane) == leads(all, number, bin, shipment)
  }
}

spec fn are_row_lanes(
  contacts: Contacts,
  all: [Period],
  number: Int,
  row: Int,
  shipments: [PlaceId],
) -> Bool {
  every lane, shipment in shipments {
    has_lane(contacts, lane) == row_leads(all, number, row, shipment)
  }
}

spec fn are_column_lanes(
  contacts: Contacts,
  all: [Period],
  number: Int,
  column: Int,
  shipments: [PlaceId],
) -> Bool {
  every lane, shipment in shipments {
    has_lane(contacts, lane) == column_leads(all, number, column, shipment)
  }
}

// Whether each column is the union of the rows that it has cells in.
spec fn is_product(cells: [Cell], rows: [Contacts; width], columns: [Contacts; width]) -> Bool {
  (every column in 0..width, lane in 0..shipments_each {
    has_lane(columns[column], lane)
      == any row in 0..width { has_cell(cells, row, column) and has_lane(rows[row], lane) }
  })
    and every column in 0..width {
      columns[column] == no_contacts or any row in 0..width { has_cell(cells, row, column) }
    }
}

proof fn lanes_of_columns(
  stored: Matrices,
  number: Int,
  cells: [Cell],
  rows: [Contacts; width],
  columns: [Contacts; width],
  shipments: [PlaceId],
) {
  spec all = stored.periods

  require 0 <= number < all.size, shipments.size <= shipments_each
  require matrices.are_cells_of(cells, all[number].contacts), is_product(cells, rows, columns)
  require every row in 0..width {
    if all[number].has_row(row) { are_row_lanes(rows[row], all, number, row, shipments) }
  }

  claim every column in 0..width {
    all[number].has_column(column) or columns[column] == no_contacts
  }

  claim every column in 0..width {
    are_column_lanes(columns[column], all, number, column, shipments)
  }

  prove all[number].is_laid_out()
  prove every column in 0..width, lane in 0..shipments.size {
    has_lane(columns[column], lane) == column_leads(all, number, column, shipments[lane])
  }
}

proof fn lanes_of_bins(
  stored: Matrices,
  number: Int,
  columns: [Contacts; width],
  later: [Contacts],
  bins: [Contacts],
  shipments: [PlaceId],
) {
  spec all = stored.periods

  require 0 <= number < all.size, bins.size == later.size <= Size.largest()
  require every column in 0..width {
    are_column_lanes(columns[column], all, number, column, shipments)
  }

  require every column, bin in all[number].bins { bins.get(bin) == columns[column] }
  require every bin, contacts in later {
    are_bin_lanes(contacts, all, number + 1, bin, shipments)
      and (all[number].names(:bin(bin)) or bins[bin] == contacts)
  }

  claim every bin, contacts in bins { are_bin_lanes(contacts, all, number, bin, shipments) }

  prove every bin in 0..bins.size, lane in 0..shipments.size {
    has_lane(bins[bin], lane) == leads(all, number, bin, shipments[lane])
  }
}

spec fn is_counted(
  tally: Tally,
  ledger: Ledger,
  number: Int,
  at: Int,
  shipments: [PlaceId],
) -> Bool {
  shipments.size <= shipments_each and every lane, shipment in shipments {
    tally.total(lane) + uncounted(ledger, number, at, shipment) == ledger.deliveries_in(shipment)
  }
}

// How many of the parcel's deliveries could be in the shipment, which is all or none.
spec fn reached_by(ledger: Ledger, parcel: Int, shipment: Int) -> Int {
  own = ledger.history.parcels.get(parcel) else return 0
  if could_hold(ledger.history.events, :parcel(parcel), :outlet(shipment)) {
    own.deliveries
  } else {
    0
  }
}

spec fn reached(ledger: Ledger, parcels: [Int], shipment: Int) -> Int {
  parcels.sum(parcel => reached_by(ledger, parcel, shipment))
}

// What's still to be counted once the periods after `number` are done, and its own parcels from
// `at`.
spec fn uncounted(ledger: Ledger, number: Int, at: Int, shipment: Int) -> Int {
  all = ledger.mixer.matrices.periods
  earlier = reached(ledger, parcels_in(steps_before(all, number)), shipment)
  if all.get(number) is some(period) and 0 <= at <= period.parcels.size {
    earlier + period.parcels[..at].sum(parcel => reached_by(ledger, parcel, shipment))
  } else {
    earlier
  }
}

proof fn uncounted_at_end(ledger: Ledger, number: Int, shipment: Int) {
  spec all = ledger.mixer.matrices.periods

  require 0 <= number < all.size

  claim uncounted(ledger, number + 1, 0, shipment)
    == uncounted(ledger, number, all[number].parcels.size, shipment)
}

// Nothing that happens after a shipment's last load can reach it.
proof fn nothing_comes_later(ledger: Ledger, end: Int, shipment: Int) {
  spec all = ledger.mixer.matrices.periods

  require ledger.has_matrices(), 0 <= end <= all.size, is_loaded_before(all, end, shipment)
  decreases all.size - end

  claim every bin: Size { not leads(all, end, bin, shipment) }
  claim uncounted(ledger, end, 0, shipment) == ledger.deliveries_in(shipment)

  if end == all.size {
    parcels_count_rows(ledger, ledger.history.rows.size, shipment)
    prove every parcel in parcels_in(ledger.history.events) {
      reached_by(ledger, parcel, shipment)
        == rows_of(ledger, ledger.history.rows.size, parcel, shipment)
    }
  } else {
    nothing_comes_later(ledger, end + 1, shipment)
    prove every at, parcel in all[end].parcels { reached_by(ledger, parcel, shipment) == 0 } by {
      column_decides(ledger, end, at, shipment)
    }
  }
}

// How many of the first `count` rows are in the parcel, if that could be in the shipment.
spec fn rows_of(ledger: Ledger, count: Int, parcel: Int, shipment: Int) -> Int {
  if not could_hold(ledger.history.events, :parcel(parcel), :outlet(shipment)) { return 0 }
  merging.arrivals(ledger.history.rows[..count.clamp(0, ledger.history.rows.size)], parcel)
}

// Counting by parcels counts each row once.
proof fn parcels_count_rows(ledger: Ledger, count: Int, shipment: Int) {
  require 0 <= count <= ledger.history.rows.size

  spec arrived = parcels_in(ledger.history.events)
  claim arrived.sum(parcel => rows_of(ledger, count, parcel, shipment))
    == range_list(0, count).count(row => ledger.could_hold_row(row, :outlet(shipment)))

  if count > 0 {
    (rows, events) = (ledger.history.rows, ledger.history.events)
    parcels_count_rows(ledger, count - 1, shipment)
    is_in = ledger.could_hold_row(count - 1, :outlet(shipment))
    own = if rows[count - 1] is :deliver(parcel, _, _) { parcel } else { -1 }
    if is_in {
      merging.only_deliveries_are_held(rows, count - 1, :outlet(shipment))
      merging.only_arrivals_are_held(events, own, :outlet(shipment))
      counts_arrivals(events, own)
      prove arrived.count_of(own) == 1
    }

    prove every parcel in arrived {
      rows_of(ledger, count, parcel, shipment)
        == rows_of(ledger, count - 1, parcel, shipment)
          + if is_in and parcel == own { 1 } else { 0 }
    }
  }
}

// Why going backward through the periods finds the same contacts as going forward does.
part of trace

// Whether what's in a bin as the period `number` starts could end up in the shipment.
spec fn leads(all: [Period], number: Int, bin: Int, shipment: Int) -> Bool {
  opaque

  decreases all.size - number

  period = all.get(number) else return false
  column =
    period.bins.find_where(own => own == bin) else return leads(all, number + 1, bin, shipment)
  any row in 0..width {
    period.contacts.has(row, column)
      and (period.is_row_of(row, :outlet(shipment))
        or (row < period.bins.size and leads(all, number + 1, period.bins[row], shipment)))
  }
}

// The same for what a row has as that period ends.
spec fn row_leads(all: [Period], number: Int, row: Int, shipment: Int) -> Bool {
  period = all.get(number) else return false
  period.is_row_of(row, :outlet(shipment))
    or (0 <= row < period.bins.size and leads(all, number + 1, period.bins[row], shipment))
}

spec fn column_leads(all: [Period], number: Int, column: Int, shipment: Int) -> Bool {
  period = all.get(number) else return false
  any row in 0..width {
    period.contacts.has(row, column) and row_leads(all, number, row, shipment)
  }
}

// A bin that the period names goes by its column, and any other as it does in the next period.
proof fn bin_leads(stored: Matrices, number: Int, shipment: Int) {
  require 0 <= number < stored.periods.size

  spec all = stored.periods
  claim every column, bin in all[number].bins {
    leads(all, number, bin, shipment) == column_leads(all, number, column, shipment)
  }

  claim every bin: Size {
    all[number].names(:bin(bin))
      or leads(all, number, bin, shipment) == leads(all, number + 1, bin, shipment)
  }
}

// Once a parcel has arrived, it can only reach a shipment through a bin that leads there.
proof fn reaches_through_bins(stored: Matrices, number: Int, parcel: ParcelId, shipment: Int) {
  spec all = stored.periods

  require 0 <= number <= all.size
  require every later in number..all.size { not all[later].delivers(parcel) }
  decreases all.size - number

  claim could_hold(stored.steps(), :parcel(parcel), :outlet(shipment))
    == is_on_its_way(all, number, parcel, shipment)

  if number < all.size {
    reaches_through_bins(stored, number + 1, parcel, shipment)
    one_period(stored, number, parcel, shipment)
  }
}

spec fn is_on_its_way(all: [Period], number: Int, parcel: ParcelId, shipment: Int) -> Bool {
  so_far = steps_before(all, number)
  could_hold(so_far, :parcel(parcel), :outlet(shipment)) or any bin: u32 {
    could_hold(so_far, :parcel(parcel), :bin(bin)) and leads(all, number, bin, shipment)
  }
}

// A parcel is on its way after a period if it was before, or if its own column leads there.
proof fn one_period(stored: Matrices, number: Int, parcel: ParcelId, shipment: Int) {
  spec all = stored.periods

  require 0 <= number < all.size

  spec period = all[number]
  claim is_on_its_way(all, number + 1, parcel, shipment)
    == (is_on_its_way(all, number, parcel, shipment) or any at, own in period.parcels {
      own == parcel and column_leads(all, number, width - 1 - at, shipment)
    })

  bin_leads(stored, number, shipment)
  prove period.carries(parcel)
  is_bypassed = period.starts_with(parcel, :outlet(shipment)) or any bin: u32 {
    not period.names(:bin(bin))
      and period.starts_with(parcel, :bin(bin))
      and leads(all, number + 1, bin, shipment)
  }

  by_row = any row in 0..width {
    period.row_holds(row, parcel) and row_leads(all, number, row, shipment)
  }

  // The parcel either gets past the period untouched, or goes through one of its rows.
  prove is_on_its_way(all, number + 1, parcel, shipment) == (is_bypassed or by_row)

  // This is why the direction doesn't matter: both sides look for the same cell of the table.
  prove by_row == any column in 0..width {
    period.column_holds(column, parcel) and column_leads(all, number, column, shipment)
  }
}

// How often the parcel is delivered before the period `number`.
spec fn arrivals_before(all: [Period], number: Int, parcel: Int) -> Int {
  merging.arrivals(steps_before(all, number), parcel)
}

proof fn counts_arrivals(steps: [history.Step], parcel: Int) {
  claim parcels_in(steps).count_of(parcel) == merging.arrivals(steps, parcel)

  if steps.size > 0 { counts_arrivals(steps[..steps.size - 1], parcel) }
}

proof fn arrivals_add_up(stored: Matrices, from: Int, to: Int, parcel: ParcelId) {
  spec all = stored.periods

  require 0 <= from <= to <= all.size
  decreases to - from

  claim arrivals_before(all, from, parcel) <= arrivals_before(all, to, parcel)
  claim every number in from..to {
    if all[number].delivers(parcel) {
      arrivals_before(all, from, parcel) < arrivals_before(all, to, parcel)
    }
  }

  if from < to {
    arrivals_add_up(stored, from, to - 1, parcel)
    counts_arrivals(all[to - 1].before, parcel)
    counts_arrivals(all[to - 1].after, parcel)
  }
}

// A parcel arrives only once, so its column says all that there is to say about it.
proof fn column_decides(ledger: Ledger, number: Int, at: Int, shipment: Int) {
  spec all = ledger.mixer.matrices.periods

  require ledger.has_matrices(), 0 <= number < all.size, 0 <= at < all[number].parcels.size

  claim ledger.could_hold(all[number].parcels[at], :outlet(shipment))
    == column_leads(all, number, width - 1 - at, shipment)

  (stored, period) = (ledger.mixer.matrices, all[number])
  parcel = period.parcels[at]
  counts_arrivals(stored.steps(), parcel)
  counts_arrivals(ledger.history.events, parcel)
  counts_arrivals(period.before, parcel)
  counts_arrivals(period.after, parcel)
  prove merging.arrivals(ledger.history.events, parcel) <= 1
  arrivals_add_up(stored, number + 1, all.size, parcel)
  listed = period.parcels.map(own => Int(own))
  prove listed[at] == parcel
  prove listed.count_of(parcel) == 1 and arrivals_before(all, number, parcel) == 0
  prove every other, own in period.parcels { own != parcel or other == at } by {
    only_once(listed, at, other)
  }

  prove every spot: history.Spot { not could_hold(period.before, :parcel(parcel), spot) } by {
    if could_hold(period.before, :parcel(parcel), spot) {
      merging.only_arrivals_are_held(period.before, parcel, spot)
    }
  }

  reaches_through_bins(stored, number + 1, parcel, shipment)
  one_period(stored, number, parcel, shipment)
}

proof fn only_once(numbers: [Int], at: Int, other: Int) {
  require 0 <= at < numbers.size, 0 <= other < numbers.size, numbers.count_of(numbers[at]) == 1

  claim other == at or numbers[other] != numbers[at]
}

// A parcel that never arrives has no contact.
proof fn strangers_have_no_contact(ledger: Ledger) {
  require ledger.has_matrices()

  claim every parcel: ParcelId, spot: history.Spot {
    parcels_in(ledger.mixer.matrices.steps()).has(parcel) or not ledger.could_hold(parcel, spot)
  } by {
    counts_arrivals(ledger.history.events, parcel)
    if ledger.could_hold(parcel, spot) {
      merging.only_arrivals_are_held(ledger.history.events, parcel, spot)
    }
  }
}

// Each of these is like `is_fate`, for a bin, a row or a column.
spec fn is_bin_fate(
  contacts: u8,
  all: [Period],
  number: Int,
  bin: Int,
  shipments: [PlaceId],
) -> Bool {
  every lane in 0..lanes {
    has_bit(contacts, lane) == (lane < shipments.size and leads(all, number, bin, shipments[lane]))
  }
}

spec fn is_row_fate(
  contacts: u8,
  all: [Period],
  number: Int,
  row: Int,
  shipments: [PlaceId],
) -> Bool {
  every lane in 0..lanes {
    has_bit(contacts, lane)
      == (lane < shipments.size and row_leads(all, number, row, shipments[lane]))
  }
}

spec fn is_column_fate(
  contacts: u8,
  all: [Period],
  number: Int,
  column: Int,
  shipments: [PlaceId],
) -> Bool {
  every lane in 0..lanes {
    has_bit(contacts, lane)
      == (lane < shipments.size and column_leads(all, number, column, shipments[lane]))
  }
}

// Whether each lane that has no contact has no grain.
spec fn is_within(fractions: Fractions, contacts: u8) -> Bool {
  every lane in 0..lanes { has_bit(contacts, lane) or fractions[lane] == 0.0 }
}

spec fn are_within(fractions: [Fractions], contacts: [u8]) -> Bool {
  fractions.size == contacts.size and every at, own in fractions { is_within(own, contacts[at]) }
}

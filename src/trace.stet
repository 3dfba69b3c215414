// Multiplies the periods' matrices together, from whichever end of the ledger the question is at.
//
// Carrying every delivery forward would take a pass through the matrices for each block of them.
// But a product can be grouped either way. So a question about a shipment starts from that shipment
// and goes backward, and one pass meets all the deliveries.
part proofs/forward, proofs/backward, proofs/counts

import parallel
import ./contact { width }
import ./history { could_hold }
import ./ledger { Ledger }
import ./matrices { Cell, Fraction, Matrices, Matrix, from_end, has_cell, steps_before }
import ./merging
import ./periods { Period, are_distinct, parcels_in }
import ./places { Places }
import ./weights { ParcelId, PlaceId }

// An amount below this becomes 0, because arithmetic on subnormal numbers is very slow on some
// processors. Its contact stays.
const negligible = 1e-150

inline fn flushed(amount: F64) -> F64 {
  if amount < negligible { 0.0 } else { amount }
}

// How much of something is in a place, and whether any of it could be.
pub data Content { amount: F64 = 0.0, is_contact: Bool = false }

pub spec fn Content.is_within_contact(self) -> Bool { @is_contact or @amount == 0.0 }

inline fn Content.add(edit self, source: Content, factor: Fraction) {
  claim @is_contact == (old @is_contact or source.is_contact)
  claim if (old self).is_within_contact() and source.is_within_contact() { @is_within_contact() }

  @amount += source.amount * factor
  @is_contact |= source.is_contact
}

// Returns each place's content at the end of the ledger, given each parcel's amount. The contacts
// are those of the `traced` parcel, and if there is one, no other may have an amount.
pub fn forward(ledger: Ledger, traced: ParcelId?, amount_of: fn(ParcelId) -> F64) -> List<Content> {
  require ledger.has_matrices()
  proved require if traced is some(own) {
    every parcel: ParcelId { parcel == own or amount_of(parcel) == 0.0 }
  }

  claim result.size == ledger.places.all.size
  claim if traced is some(parcel) {
    every id, content in result {
      content.is_contact == ledger.could_hold(parcel, ledger.places.spot(id))
    }
  }

  // No grain is estimated to be where it couldn't have got.
  claim if traced is not none { are_within_contact(result) }

  matrices = ledger.mixer.matrices
  var bins = List.filled(ledger.places.bins.size, Content {})
  var contents = List.filled(ledger.places.all.size, Content {})
  var columns = [Content {}; width], rows = [Content {}; width]  // A row is cleared as it's read.
  for number in 0..matrices.count() {
    invariant every row in rows { row == Content {} }
    invariant if traced is some(parcel) {
      are_after(steps_before(matrices.periods, number), parcel, bins, contents)
    }

    invariant if traced is not none {
      are_within_contact(bins) and are_within_contact(contents) and are_within_contact(columns)
    }

    matrix = matrices.get(number)
    spec period = matrices.periods[number]
    for at, bin in matrix.bins {
      invariant every i in 0..at {
        matrix.bins[i] < bins.size and columns[i].is_contact == bins[matrix.bins[i]].is_contact
      }

      invariant if traced is not none { are_within_contact(columns) }

      columns[at] = bins[bin]
    }

    for at, parcel in matrix.parcels {
      invariant if traced is some(own) {
        every column in 0..width {
          if column < matrix.bins.size or column >= width - at {
            columns[column].is_contact == period.column_holds(column, own)
          }
        }
      }

      invariant if traced is not none { are_within_contact(columns) }

      columns[from_end(at)] = Content { amount: amount_of(parcel), is_contact: traced == parcel }
    }

    multiply(matrix, columns, edit rows)
    prove if traced is some(parcel) {
      every row in 0..width { rows[row].is_contact == period.row_holds(row, parcel) }
    }

    store_rows(matrix, edit rows, edit bins, edit contents)
    proof if traced is some(parcel) {
      prove period.carries(parcel)
      prove are_after(period.after, parcel, bins, contents)
    }
  }

  List.filled_by(contents.size, id => {
    place = ledger.places.all[id]
    if place.kind is :bin { bins[place.number] } else { contents[id] }
  })
}

inline fn multiply(matrix: Matrix, columns: [Content; width], edit rows: [Content; width]) {
  proved require every row in rows { row == Content {} }

  claim every row in 0..width {
    rows[row].is_contact == any column in 0..width {
      has_cell(matrix.cells, row, column) and columns[column].is_contact
    }
  }

  claim every row in 0..width {
    rows[row] == Content {} or any column in 0..width { has_cell(matrix.cells, row, column) }
  }

  claim if are_within_contact(columns) { are_within_contact(rows) }

  for at, cell in matrix.cells {
    invariant every row in 0..width {
      rows[row] == Content {} or any i in 0..at { matrix.cells[i].row == row }
    }

    rows[cell.row].add(columns[cell.column], matrix.fractions[at])
  }
}

// A bin's row replaces its content, and an outlet's adds to it.
inline fn store_rows(
  matrix: Matrix,
  edit rows: [Content; width],
  edit bins: [Content],
  edit outlets: [Content],
) {
  proved require matrix.bins.size + matrix.outlets.size <= width
  proved require are_distinct(matrix.bins), are_distinct(matrix.outlets)

  spec is_within = are_within_contact(old rows)
    and are_within_contact(old bins)
    and are_within_contact(old outlets)
  claim are_cleared(old rows, rows, matrix.bins.size, matrix.outlets.size)
  claim are_replaced(matrix.bins, old rows, old bins, bins)
  claim are_added(matrix.outlets, old rows, old outlets, outlets)
  claim if is_within { are_within_contact(bins) and are_within_contact(outlets) }

  for at, bin in matrix.bins {
    row = replace(edit rows[at], Content {})
    bins[bin] = Content { ..row, amount: flushed(row.amount) }
  }

  for at, outlet in matrix.outlets {
    invariant are_cleared(old rows, rows, matrix.bins.size, at)

    outlets[outlet].add(replace(edit rows[from_end(at)], Content {}), 1.0)
  }
}

// A backward pass follows this many shipments, one in each lane of a vector.
pub const lanes = 8

// What fraction of some grain ends up in each lane's shipment.
type Fractions = [F64; lanes]

const no_fractions: Fractions = [0.0; lanes]

// Where parcels end up. Bit k of a parcel's `contacts` says that some of it could be in lane k's
// shipment. `fractions` leaves out the lanes that have none.
pub type Fates { pub readonly contacts: List<u8>, fractions: List<F64>, lane_count: Size }

pub spec fn Fates.has(self, parcel: Int, lane: Int) -> Bool {
  0 <= parcel < @contacts.size and 0 <= lane < lanes and has_bit(@contacts[parcel], lane)
}

// Returns the fraction of a parcel that's in a lane's shipment, or none if it can't have got there.
pub inline fn Fates.fraction(self, parcel: Size, lane: Size) -> F64? {
  claim (result is not none) == @has(parcel, lane)

  if (@contacts[parcel] >> lane) & 1 == 0 { return none }
  @fractions[parcel * @lane_count + lane]
}

// Returns the fates of just these parcels, numbered by their place in the list.
pub fn Fates.only(self, parcels: [ParcelId]) -> Fates {
  claim result.contacts.size == parcels.size
  claim every at, parcel in parcels { @contacts.get(parcel) == result.contacts[at] }

  var fractions = List<F64>()
  for parcel in parcels { fractions.extend(@fractions.chunk(parcel, @lane_count)) }
  Fates { contacts: parcels.map(parcel => @contacts[parcel]), fractions, lane_count: @lane_count }
}

pub simd fn backward(ledger: Ledger, shipments: [PlaceId]) -> Fates {
  require ledger.has_matrices(), shipments.size <= lanes

  claim result.contacts.size == ledger.parcel_count
  claim every parcel, contacts in result.contacts { is_fate(contacts, ledger, parcel, shipments) }

  // No grain is estimated to be where it couldn't have got.
  claim result.is_within_contacts()

  var fates = Fates {
    contacts: List.filled(ledger.parcel_count, 0),
    fractions: List.filled(ledger.parcel_count * shipments.size, 0.0),
    lane_count: shipments.size,
  }

  // Each list is read from its end too, so that the processor sees one stream to fetch ahead.
  //
  // Each of these says where some grain goes from here on. A column is cleared as it's read.
  (matrices, bin_count) = (ledger.mixer.matrices, ledger.places.bins.size)
  var bins = List.filled(bin_count, no_fractions), bin_contacts = List.filled(bin_count, u8(0))
  var rows = [no_fractions; width], row_contacts = [u8(0); width]
  var columns = [no_fractions; width], column_contacts = [u8(0); width]
  spec all = matrices.periods
  proof strangers_have_no_contact(ledger)
  for number in reverse 0..matrices.count() {
    invariant every column in 0..width { column_contacts[column] == 0 }
    invariant every bin, contacts in bin_contacts {
      is_bin_fate(contacts, all, number, bin, shipments)
    }

    invariant fates.contacts.size == ledger.parcel_count
    invariant every parcel, contacts in fates.contacts {
      parcels_in(steps_before(all, number)).has(parcel)
        or is_fate(contacts, ledger, parcel, shipments)
    }

    invariant are_within(bins, bin_contacts), are_within(rows, row_contacts)
    invariant are_within(columns, column_contacts), fates.is_within_contacts()

    matrix = matrices.get(number)
    for at, bin in reverse matrix.bins {
      invariant every row in at..matrix.bins.size {
        is_row_fate(row_contacts[row], all, number, row, shipments)
      }

      invariant are_within(rows, row_contacts)

      (rows[at], row_contacts[at]) = (bins[bin], bin_contacts[bin])
    }

    for at, outlet in reverse matrix.outlets {
      invariant every row in 0..width {
        if row < matrix.bins.size or width - matrix.outlets.size <= row < width - at {
          is_row_fate(row_contacts[row], all, number, row, shipments)
        }
      }

      invariant are_within(rows, row_contacts)

      row = from_end(at)
      row_contacts[row] = start_lanes(edit rows[row], outlet, shipments)
    }

    multiply_back(matrix, rows, row_contacts, edit columns, edit column_contacts)
    spec product = column_contacts
    prove every column in 0..width {
      is_column_fate(product[column], all, number, column, shipments)
    }

    prove every column in 0..width { all[number].has_column(column) or product[column] == 0 }
    spec later = bin_contacts
    for at, bin in reverse matrix.bins {
      invariant every column in 0..width {
        column_contacts[column] == if at <= column < matrix.bins.size { 0 } else { product[column] }
      }

      invariant every column in at..matrix.bins.size {
        bin_contacts.get(matrix.bins[column]) == product[column]
      }

      invariant every own, contacts in bin_contacts {
        all[number].names(:bin(own)) or contacts == later[own]
      }

      invariant are_within(bins, bin_contacts), are_within(columns, column_contacts)

      (bins[bin], bin_contacts[bin]) = (columns[at], column_contacts[at])
      (columns[at], column_contacts[at]) = (no_fractions, 0)
    }

    prove every bin, contacts in bin_contacts {
      is_bin_fate(contacts, all, number, bin, shipments)
    } by {
      prove every lane in 0..shipments.size {
        has_bit(contacts, lane) == leads(all, number, bin, shipments[lane])
      } by {
        bin_leads(matrices, number, shipments[lane])
      }
    }

    for at, parcel in reverse matrix.parcels {
      invariant every column in 0..width {
        column_contacts[column] == if column >= width - at { product[column] } else { 0 }
      }

      invariant fates.contacts.size == ledger.parcel_count
      invariant every own, contacts in fates.contacts {
        parcels_in(steps_before(all, number)).has(own)
          or (any left in 0..at { matrix.parcels[left] == own })
          or is_fate(contacts, ledger, own, shipments)
      }

      invariant are_within(columns, column_contacts), fates.is_within_contacts()

      column = from_end(at)
      prove every lane in 0..shipments.size {
        has_bit(product[column], lane) == ledger.could_hold(parcel, :outlet(shipments[lane]))
      } by {
        column_decides(ledger, number, at, shipments[lane])
      }

      fates.put(parcel, columns[column], column_contacts[column])
      (columns[column], column_contacts[column]) = (no_fractions, 0)
    }
  }

  fates
}

// Whether bit k says that the parcel could be in `shipments[k]`, and no other is set.
pub spec fn is_fate(contacts: u8, ledger: Ledger, parcel: ParcelId, shipments: [PlaceId]) -> Bool {
  every lane in 0..lanes {
    has_bit(contacts, lane)
      == (lane < shipments.size and ledger.could_hold(parcel, :outlet(shipments[lane])))
  }
}

pub spec fn Fates.is_within_contacts(self) -> Bool {
  0 <= @lane_count <= lanes
    and @fractions.size == @contacts.size * @lane_count
    and every parcel in 0..@contacts.size, lane in 0..@lane_count {
      has_bit(@contacts[parcel], lane) or @fractions.get(parcel * @lane_count + lane) == 0.0
    }
}

// All that's in an outlet stays there. Returns the lanes that follow it.
inline fn start_lanes(edit fractions: Fractions, outlet: u32, shipments: [PlaceId]) -> u8 {
  claim every lane in 0..lanes {
    has_bit(result, lane) == (lane < shipments.size and shipments[lane] == outlet)
  }

  claim is_within(fractions, result)

  var contacts: u8 = 0
  fractions = no_fractions
  for lane, shipment in shipments {
    if shipment != outlet { continue }
    fractions[lane] = 1.0
    contacts |= u8(1) << lane
  }

  contacts
}

inline fn multiply_back(
  matrix: Matrix,
  rows: [Fractions; width],
  row_contacts: [u8; width],
  edit columns: [Fractions; width],
  edit column_contacts: [u8; width],
) {
  proved require every column in 0..width { column_contacts[column] == 0 }
  proved require are_within(rows, row_contacts), are_within(columns, column_contacts)

  claim every column in 0..width, lane in 0..lanes {
    has_bit(column_contacts[column], lane) == any row in 0..width {
      has_cell(matrix.cells, row, column) and has_bit(row_contacts[row], lane)
    }
  }

  claim are_within(columns, column_contacts)

  for at, cell in reverse matrix.cells {
    invariant every column in 0..width, lane in 0..lanes {
      has_bit(column_contacts[column], lane) == any i in at..matrix.cells.size {
        matrix.cells[i].column == column and has_bit(row_contacts[matrix.cells[i].row], lane)
      }
    }

    add_lanes(edit columns[cell.column], rows[cell.row], matrix.fractions[at])
    column_contacts[cell.column] |= row_contacts[cell.row]
  }
}

inline fn add_lanes(edit sums: Fractions, more: Fractions, factor: Fraction) {
  claim every k in 0..lanes {
    if (old sums)[k] == 0.0 and more[k] == 0.0 { sums[k] == 0.0 }
  }

  for k in 0..lanes { sums[k] += flushed(more[k] * factor) }
}

inline fn Fates.put(edit self, parcel: Size, fractions: Fractions, contacts: u8) {
  proved require @is_within_contacts(), is_within(fractions, contacts)

  claim parcel < @contacts.size, @contacts == (old @contacts).with_item_at(parcel, contacts)
  claim @is_within_contacts()

  @contacts[parcel] = contacts
  for lane, edit fraction in @fractions.chunk(parcel, @lane_count) { fraction = fractions[lane] }
}

// Contacts alone take just a bit each, so a vector has room for many more shipments.
const words = 8
const shipments_each = 64 * words

// A bit for each of the shipments that some grain could end up in.
type Contacts = [u64; words]

const no_contacts: Contacts = [0; words]

// Returns how many deliveries could be in each shipment, in the ledger's order.
pub fn contact_counts(ledger: Ledger) -> List<Int> {
  require ledger.has_matrices(), ledger.detail.totals

  claim result.size == ledger.places.shipments.size
  claim every number, entry in ledger.places.shipments.entry_list() {
    result[number] == ledger.deliveries_in(entry.value)
  }

  shipments = ledger.places.shipments.values()
  ends = last_loads(ledger)

  // A later block takes longer, so it starts sooner.
  blocks = parallel.filled_by(ends.size, turn => {
    block = ends.size - 1 - turn
    count_contacts(ledger, shipments.chunk_up_to(block, shipments_each), ends[block])
  })

  List.filled_by(
    shipments.size,
    at => blocks[ends.size - 1 - at / shipments_each][at % shipments_each],
  )
}

// Only the matrices up to a block's last load matter to it. Returns how many that is for each.
fn last_loads(ledger: Ledger) -> List<Size> {
  spec all = ledger.mixer.matrices.periods
  claim result.size == ledger.places.shipments.size.ceil_div(shipments_each)
  claim every end in result { end <= all.size }
  claim every number, entry in ledger.places.shipments.entry_list() {
    is_loaded_before(all, result[number / shipments_each], entry.value)
  }

  matrices = ledger.mixer.matrices
  var ends = List.filled(ledger.places.shipments.size.ceil_div(shipments_each), Size(0))
  for number in 0..matrices.count() {
    for outlet in matrices.get(number).outlets {
      invariant every earlier in 0..number {
        are_covered(all[earlier].outlets, earlier, ledger.places, ends)
      }

      place = ledger.places.all[outlet]
      if place.kind is :shipment { ends[place.number / shipments_each] = number + 1 }
    }
  }

  ends
}

// Counts for a block of shipments, which are in order, from the matrices before `end`.
simd fn count_contacts(ledger: Ledger, shipments: [PlaceId], end: Size) -> List<Int> {
  spec all = ledger.mixer.matrices.periods
  proved require ledger.has_matrices(), ledger.detail.totals, end <= all.size
  proved require is_block(ledger.places, shipments)
  proved require every shipment in shipments { is_loaded_before(all, end, shipment) }

  claim result.size == shipments.size
  claim every lane, shipment in shipments { result[lane] == ledger.deliveries_in(shipment) }

  matrices = ledger.mixer.matrices
  var bins = List.filled(ledger.places.bins.size, no_contacts), tally = Tally {}
  var rows = [no_contacts; width], columns = [no_contacts; width]
  prove every shipment in shipments {
    uncounted(ledger, end, 0, shipment) == ledger.deliveries_in(shipment)
      and every bin: Size { not leads(all, end, bin, shipment) }
  } by {
    nothing_comes_later(ledger, end, shipment)
  }

  for number in reverse 0..end {
    invariant every column in 0..width { columns[column] == no_contacts }
    invariant every bin, contacts in bins { are_bin_lanes(contacts, all, number, bin, shipments) }
    invariant is_counted(tally, ledger, number, 0, shipments)

    matrix = matrices.get(number)
    for at, bin in reverse matrix.bins {
      invariant every row in at..matrix.bins.size {
        are_row_lanes(rows[row], all, number, row, shipments)
      }

      rows[at] = bins[bin]
    }

    for at, outlet in reverse matrix.outlets {
      invariant every row in 0..width {
        if row < matrix.bins.size or width - matrix.outlets.size <= row < width - at {
          are_row_lanes(rows[row], all, number, row, shipments)
        }
      }

      start_lane(edit rows[from_end(at)], outlet, ledger.places, shipments)
    }

    unite_cells(matrix.cells, rows, edit columns)
    spec (product, later) = (columns, bins)
    proof lanes_of_columns(matrices, number, matrix.cells, rows, product, shipments)
    for at, bin in reverse matrix.bins {
      invariant every column in 0..width {
        columns[column]
          == if at <= column < matrix.bins.size { no_contacts } else { product[column] }
      }

      invariant every column in at..matrix.bins.size {
        bins.get(matrix.bins[column]) == product[column]
      }

      invariant every own, contacts in bins {
        all[number].names(:bin(own)) or contacts == later[own]
      }

      bins[bin] = replace(edit columns[at], no_contacts)
    }

    proof lanes_of_bins(matrices, number, product, later, bins, shipments)
    prove every shipment in shipments {
      uncounted(ledger, number + 1, 0, shipment)
        == uncounted(ledger, number, matrix.parcels.size, shipment)
    } by {
      uncounted_at_end(ledger, number, shipment)
    }

    for at, parcel in reverse matrix.parcels {
      invariant every column in 0..width {
        columns[column] == if column >= width - at { product[column] } else { no_contacts }
      }

      invariant is_counted(tally, ledger, number, at, shipments)

      prove every lane, shipment in shipments {
        has_lane(product[width - 1 - at], lane) == ledger.could_hold(parcel, :outlet(shipment))
      } by {
        column_decides(ledger, number, at, shipment)
      }

      tally.add(replace(edit columns[from_end(at)], no_contacts), ledger.totals[parcel].deliveries)
    }
  }

  tally.settle()
  List.filled_by(shipments.size, bit => tally.counts[bit / 64][bit % 64])
}

// Gives an outlet's row its own lane, if it's one of the block's shipments, and no other.
inline fn start_lane(edit row: Contacts, outlet: u32, known: Places, shipments: [PlaceId]) {
  proved require is_block(known, shipments)

  claim every lane, shipment in shipments { has_lane(row, lane) == (shipment == outlet) }

  row = no_contacts
  if shipments[0] <= outlet <= shipments[shipments.size - 1]
      and known.all[outlet].kind is :shipment {
    bit = known.all[outlet].number % shipments_each
    row[bit / 64] = u64(1) << (bit % 64)
  }
}

inline fn unite_cells(cells: [Cell], rows: [Contacts; width], edit columns: [Contacts; width]) {
  proved require every column in 0..width { columns[column] == no_contacts }

  claim is_product(cells, rows, columns)

  for at, cell in reverse cells {
    invariant every column in 0..width, lane in 0..shipments_each {
      has_lane(columns[column], lane) == any i in at..cells.size {
        cells[i].column == column and has_lane(rows[cells[i].row], lane)
      }
    }

    invariant every column in 0..width {
      columns[column] == no_contacts or any i in at..cells.size { cells[i].column == column }
    }

    unite(edit columns[cell.column], rows[cell.row])
  }
}

inline fn unite(edit contacts: Contacts, more: Contacts) {
  claim every lane in 0..shipments_each {
    has_lane(contacts, lane) == (has_lane(old contacts, lane) or has_lane(more, lane))
  }

  for k in 0..words { contacts[k] |= more[k] }
}

// Counts deliveries for each shipment. Neighbors in the ledger often have the same contacts, so a
// run of them is added to `counts` at once.
type Tally {
  counts: [[Int; 64]; words] = [[0; 64]; words],
  run_contacts: Contacts = no_contacts,
  run_size: Int = 0,
}

inline fn Tally.add(edit self, contacts: Contacts, deliveries: Int) {
  claim every lane in 0..shipments_each {
    @total(lane) == (old self).total(lane) + if has_lane(contacts, lane) { deliveries } else { 0 }
  }

  if contacts == no_contacts { return }
  if contacts != @run_contacts {
    @settle()
    @run_contacts = contacts
  }

  @run_size += deliveries
}

inline fn Tally.settle(edit self) {
  claim @run_size == 0, every lane in 0..shipments_each { @total(lane) == (old self).total(lane) }

  for word in 0..words {
    invariant every w in 0..words, k in 0..64 {
      @counts[w][k]
        == (old @counts)[w][k]
          + if w < word and has_bit(@run_contacts[w], k) { @run_size } else { 0 }
    }

    bits = @run_contacts[word]
    if bits != 0 { add_where(edit @counts[word], bits, @run_size) }
  }

  @run_size = 0
}

inline fn add_where(edit counts: [Int; 64], bits: u64, size: Int) {
  claim every k in 0..64 {
    counts[k] == (old counts)[k] + if has_bit(bits, k) { size } else { 0 }
  }

  for k in 0..64 {
    counts[k] += if (bits >> k) & 1 == 1 { size } else { 0 }
  }
}

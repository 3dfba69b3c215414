// Multiplies the periods' matrices together, from whichever end of the ledger the question is at.
//
// Carrying every delivery forward would take a pass through the matrices for each block of them.
// But a product can be grouped either way. So a question about a shipment starts from that shipment
// and goes backward, and one pass meets all the deliveries.
import masks
import parallel
import ./ledger { Ledger }
import ./mixing { Matrix }
import ./weights { DeliveryId, PlaceId }

// An amount below this becomes 0, because arithmetic on subnormal numbers is very slow on some
// processors. Its contact stays.
const negligible = 1e-150

inline fn flushed(amount: F64) -> F64 {
  if amount < negligible { 0.0 } else { amount }
}

// How much of something is in a place, and whether any of it could be.
pub data Content { amount: F64 = 0.0, is_contact: Bool = false }

inline fn Content.add(edit self, source: Content, factor: F64) {
  @amount += source.amount * factor
  @is_contact |= source.is_contact
}

// Returns each place's content at the end of the ledger, given that of one kilogram of each
// delivery.
pub fn forward(
  ledger: Ledger,
  matrices: [Matrix],
  per_kg: fn(DeliveryId) -> Content,
) -> List<Content> {
  var contents = List.filled(ledger.places.size, Content {}), products = List<Content>()
  for matrix in matrices {
    products.clear()
    for row in matrix.rows {
      var sum = Content {}
      for term in matrix.terms[row.start..row.end] { sum.add(contents[term.source], term.fraction) }
      products.push(Content { ..sum, amount: flushed(sum.amount) })
    }

    for at, row in matrix.rows { contents[row.place] = products[at] }
    for arrival in matrix.arrivals {
      contents[arrival.place].add(per_kg(arrival.delivery), arrival.kg)
    }
  }

  contents
}

// A backward pass follows this many shipments, one in each lane of a vector.
pub const lanes = 8

// How much of some grain ends up in each lane's shipment. Bit k of `contacts` says that some of it
// could be in lane k's.
pub data Fate { amounts: [F64; lanes] = [0.0; lanes], contacts: u8 = 0 }

inline fn Fate.add(edit self, later: Fate, factor: F64) {
  for k in 0..lanes { @amounts[k] += flushed(later.amounts[k] * factor) }
  @contacts |= later.contacts
}

// Returns the fate of each delivery, in kilograms.
pub simd fn backward(ledger: Ledger, matrices: [Matrix], shipments: [PlaceId]) -> List<Fate> {
  require shipments.size <= lanes, shipments.all(shipment => shipment < ledger.places.size)

  // No grain is estimated to be where it couldn't have got.
  tested claim every fate in result { fate.is_within_contacts() }

  var fates = List.filled(ledger.places.size, Fate {}), later = List<Fate>()
  for lane, shipment in shipments {
    fates[shipment].amounts[lane] = 1.0
    fates[shipment].contacts |= u8(1) << lane
  }

  var delivered = List.filled(ledger.deliveries.size, Fate {})
  for matrix in reverse matrices {
    for arrival in matrix.arrivals {
      delivered[arrival.delivery].add(fates[arrival.place], arrival.kg)
    }

    later.clear()
    for row in matrix.rows { later.push(replace(edit fates[row.place], Fate {})) }
    for at, row in matrix.rows {
      for term in matrix.terms[row.start..row.end] {
        fates[term.source].add(later[at], term.fraction)
      }
    }
  }

  delivered
}

spec fn Fate.is_within_contacts(self) -> Bool {
  every lane in 0..lanes { (@contacts >> lane) & 1 == 1 or @amounts[lane] == 0.0 }
}

// Contacts alone take just a bit each, so a vector has room for many more shipments.
const words = 8
const shipments_each = 64 * words

// A bit for each of the shipments that some grain could end up in.
type Contacts = [u64; words]

// Returns how many deliveries could be in each of the shipments.
pub fn contact_counts(ledger: Ledger, matrices: [Matrix], shipments: [PlaceId]) -> List<Int> {
  parallel
    .map(shipments.chunks(shipments_each).list(), block => count_contacts(ledger, matrices, block))
    .flatten()
}

simd fn count_contacts(ledger: Ledger, matrices: [Matrix], shipments: [PlaceId]) -> List<Int> {
  var reached = List.filled(ledger.places.size, [u64(0); words]), later = List<Contacts>()
  for bit, shipment in shipments { reached[shipment][bit / 64] |= u64(1) << (bit % 64) }

  var tally = Tally { counts: List.filled(shipments.size, 0) }
  for matrix in reverse matrices {
    for arrivals in matrix.arrivals.chunks_by(arrival => arrival.delivery) {
      var contacts = [u64(0); words]
      for arrival in arrivals { unite(edit contacts, reached[arrival.place]) }
      tally.add(contacts, 1)
    }

    later.clear()
    for row in matrix.rows { later.push(replace(edit reached[row.place], [0; words])) }
    for at, row in matrix.rows {
      for term in matrix.terms[row.start..row.end] { unite(edit reached[term.source], later[at]) }
    }
  }

  tally.settle()
  tally.counts
}

inline fn unite(edit contacts: Contacts, more: Contacts) {
  for k in 0..words { contacts[k] |= more[k] }
}

// Counts deliveries for each shipment. Neighbors in the ledger often have the same contacts, so a
// run of them is added to `counts` at once.
type Tally { counts: List<Int>, run_contacts: Contacts = [0; words], run_size: Int = 0 }

inline fn Tally.add(edit self, contacts: Contacts, deliveries: Int) {
  if contacts == [0; words] { return }
  if contacts != @run_contacts {
    @settle()
    @run_contacts = contacts
  }

  @run_size += deliveries
}

inline fn Tally.settle(edit self) {
  for word in 0..words {
    var rest = @run_contacts[word]
    while rest != 0 {
      @counts[64 * word + masks.first_set_bit(rest)] += @run_size
      rest = masks.clear_first_set_bit(rest)
    }
  }

  @run_size = 0
}

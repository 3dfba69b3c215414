// Multiplies the periods' matrices against the deliveries, 64 deliveries at a time.
//
// A block of deliveries is carried through every period before the next block starts, so its
// amounts stay in the processor's cache, and the blocks can run on different cores.
import parallel
import ./ledger { Ledger }
import ./mixing { Arrival, Matrix, Term }
import ./weights { DeliveryId, PlaceId }

// A place's contacts with one block fit in a u64.
pub const block_size = 64

// The kilograms of each of a block's deliveries.
type Amounts = [F64; block_size]

// An estimate below this many kilograms becomes 0, because arithmetic on subnormal numbers is very
// slow on some processors. Its contact stays.
const negligible_kg = 1e-100

// Bit k of `contacts` says that delivery `first + k` could be in the place. Its amounts are in
// `slots[slot]`. Every place with no contacts shares slot 0, which stays all zeros.
data Holding { contacts: u64 = 0, slot: Size = 0 }

// Where the deliveries numbered from `first` are.
pub type Block {
  pub readonly first: DeliveryId,
  holdings: List<Holding>,
  slots: List<Amounts> = [[0.0; block_size]],
  free_slots: List<Size> = [],
}

// Returns the estimated kilograms of a delivery in a place, or none if it can't have got there.
pub fn Block.kg(self, place: PlaceId, delivery: DeliveryId) -> F64? {
  require @first <= delivery < @first + block_size

  holding = @holdings[place]
  lane = delivery - @first
  if (holding.contacts >> lane) & 1 == 0 { return none }
  @slots[holding.slot][lane]
}

// Visits each delivery that could be in a place, in order, with its estimated kilograms.
pub fn Block.each_in(self, place: PlaceId, visit: fn(DeliveryId, F64)) {
  holding = @holdings[place]
  var rest = holding.contacts
  while rest != 0 {
    lane = rest.trailing_zeros()
    visit(@first + lane, @slots[holding.slot][lane])
    rest &= rest - 1
  }
}

// Traces just the block that has this delivery, to the end of the ledger.
pub fn block_with(ledger: Ledger, delivery: DeliveryId) -> Block {
  traced(mixing.matrices(ledger.periods), ledger.places.size, delivery.round_down(block_size))
}

// The number is fixed so that sums of floats come out the same on any number of cores.
const fold_parts = 64

// Traces every block to the end of the ledger, and gathers what `add` takes from each. `join`
// combines the results of two runs of blocks, the earlier one first.
pub fn fold_blocks<T: Owned + Copy>(
  ledger: Ledger,
  empty: T,
  add: pure fn(edit T, Block),
  join: pure fn(edit T, take T),
) -> T {
  matrices = mixing.matrices(ledger.periods)
  parallel.fold(
    ledger.deliveries.size.ceil_div(block_size),
    fold_parts,
    empty,
    (edit total, number) => add(
      edit total,
      traced(matrices, ledger.places.size, number * block_size),
    ),
    join,
  )
}

fn traced(matrices: [Matrix], place_count: Size, first: DeliveryId) -> Block {
  // No grain is estimated to be where it couldn't have got.
  tested claim every holding in result.holdings { result.is_within_contacts(holding) }

  var block = Block { first, holdings: List.filled(place_count, Holding {}) }
  var products = List<Holding>()
  var arrived = 0  // How many deliveries have come. It isn't kept up once all of the block's have.
  for matrix in matrices {
    if arrived > first { block.multiply(matrix, edit products) }
    if arrived < first + block_size and matrix.delivery_end > first {
      for arrival in arrivals_from(matrix, first) { block.receive(arrival) }
      arrived = matrix.delivery_end
    }
  }

  block
}

spec fn Block.is_within_contacts(self, holding: Holding) -> Bool {
  every lane in 0..block_size {
    (holding.contacts >> lane) & 1 == 1 or @slots[holding.slot][lane] == 0.0
  }
}

// Returns the arrivals of the block that starts at `first`.
fn arrivals_from(matrix: Matrix, first: DeliveryId) -> [Arrival] {
  start = matrix.arrivals.partition_point(arrival => arrival.delivery < first)
  rest = matrix.arrivals[start..]
  rest[..rest.partition_point(arrival => arrival.delivery < first + block_size)]
}

// `products` is scratch space. Each row is written to a spare slot, since later rows still read the
// old one.
simd fn Block.multiply(edit self, matrix: Matrix, edit products: List<Holding>) {
  products.clear()
  for row in matrix.rows {
    terms = matrix.terms[row.start..row.end]
    var contacts: u64 = 0
    for term in terms { contacts |= @holdings[term.source].contacts }
    if contacts == 0 {
      products.push(Holding {})
      continue
    }

    slot = @spare_slot()
    @store_sum(terms, slot)
    products.push(Holding { contacts, slot })
  }

  for at, row in matrix.rows {
    stale = replace(edit @holdings[row.place], products[at])
    if stale.slot != 0 { @free_slots.push(stale.slot) }
  }
}

// The sums are made half a block at a time, which is as many as fit in AVX2's registers.
inline fn Block.store_sum(edit self, terms: [Term], slot: Size) {
  for half in 0..2 {
    var sums = [[0.0; 8]; 4]
    for term in terms {
      source = @slots[@holdings[term.source].slot]
      for vector in 0..4 {
        for k in 0..8 {
          sums[vector][k] += source[half * 32 + vector * 8 + k] * term.fraction
        }
      }
    }

    edit target = @slots[slot]
    for vector in 0..4 {
      for k in 0..8 {
        kg = sums[vector][k]
        target[half * 32 + vector * 8 + k] = if kg < negligible_kg { 0.0 } else { kg }
      }
    }
  }
}

fn Block.receive(edit self, arrival: Arrival) {
  if @holdings[arrival.place].slot == 0 {
    slot = @spare_slot()
    @slots[slot].fill(0.0)
    @holdings[arrival.place].slot = slot
  }

  edit holding = @holdings[arrival.place]
  lane = arrival.delivery - @first
  holding.contacts |= u64(1) << lane
  @slots[holding.slot][lane] = arrival.kg
}

// The slot may hold stale amounts.
inline fn Block.spare_slot(edit self) -> Size {
  if @free_slots.pop() is some(slot) { return slot }
  @slots.push([0.0; block_size])
  @slots.size - 1
}

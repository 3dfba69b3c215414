// Finds and ranks the deliveries that could be in some shipments, for makeup and explain.
part proofs/suspects

import parallel
import ./deliveries { Deliveries, DeliveryId }
import ./ledger { Ledger }
import ./queries { estimate }
import ./ranking { Key, Ranking }
import ./trace { Fates, lanes }
import ./weights { ParcelId, PlaceId }

// A delivery ranks by its kilograms in a shipment, or by its share of it. Of several shipments, the
// one where that's smallest counts, since a culprit has to be present enough in each.
pub type Measure = kg | share

// `count` is how many of the shipments the parcel could be in, and `row` is its place in the Fates.
// It ranks by the shipment in this `column`, which has this `fraction` of it.
data Standing { fraction: F64 = 0.0, column: u32 = 0, count: u32 = 0, row: u32 = 0 }

pub type Suspects {
  pub readonly shipments: List<PlaceId>,
  pub readonly at_least: Int,
  blocks: List<Fates>,        // Each has the next `lanes` shipments.
  standings: List<Standing>,  // One for each parcel.
  divisors: List<F64>,        // What turns kilograms in each shipment into the Measure.
}

// How many of the shipments the parcel could be in.
pub spec fn hits(ledger: Ledger, parcel: ParcelId, shipments: [PlaceId]) -> Int {
  shipments.count(id => ledger.could_hold(parcel, :outlet(id)))
}

// Whether the parcel's line shows a contact in `shipments[column]`.
pub spec fn Suspects.shows(self, parcel: Int, column: Int) -> Bool {
  @standings.get(parcel) is some(standing) and row_has(@blocks, standing.row, column)
}

// Finds the deliveries that could be in at least `at_least` of the shipments.
pub fn find(ledger: Ledger, shipments: [PlaceId], at_least: Int, measure: Measure) -> Suspects {
  require at_least >= 1

  claim result.standings.size == ledger.parcel_count
  claim every parcel in 0..ledger.parcel_count {
    result.is_listed(parcel) == (hits(ledger, parcel, shipments) >= at_least)
  }

  // The tiers of the ranking go by this count.
  claim every parcel, found in result.standings {
    found.count == hits(ledger, parcel, shipments)
      or (found.count == 0 and not result.is_listed(parcel))
  }

  claim every parcel in 0..ledger.parcel_count, column in 0..shipments.size {
    if result.is_listed(parcel) {
      result.shows(parcel, column) == ledger.could_hold(parcel, :outlet(shipments[column]))
    }
  }

  divisors = shipments.map(id => if measure is :kg { 1.0 } else { F64(ledger.weights.held[id]) })
  if shipments.size <= lanes {
    blocks: List<Fates> = [trace.backward(ledger, shipments)]
    standings =
      parallel.filled_by(ledger.parcel_count, parcel => standing(blocks, divisors, parcel))

    return Suspects { shipments, at_least, blocks, standings, divisors }
  }

  // Every parcel's fractions of very many shipments mightn't fit in memory, so a first pass finds
  // which are needed.
  listed = parcels_in(ledger, shipments, at_least)
  blocks = parallel.filled_by(
    shipments.size.ceil_div(lanes),
    block => trace.backward(ledger, shipments.chunk_up_to(block, lanes)).only(listed),
  )
  var standings = List.filled(ledger.parcel_count, Standing {})
  for row, parcel in listed {
    invariant every own in 0..standings.size {
      if listed[..row].has(own) {
        is_right(standings[own], blocks, ledger, own, shipments)
      } else {
        standings[own].count == 0
      }
    }

    standings[parcel] = standing(blocks, divisors, row)
    proof row_is_right(standings[parcel], blocks, ledger, parcel, shipments)
  }

  Suspects { shipments, at_least, blocks, standings, divisors }
}

// The shipments are counted in at most this many groups, which the cores share.
const max_groups = 8

fn parcels_in(ledger: Ledger, shipments: [PlaceId], at_least: Int) -> List<ParcelId> {
  require not shipments.is_empty()

  claim every parcel in 0..ledger.parcel_count {
    result.has(parcel) == (hits(ledger, parcel, shipments) >= at_least)
  }

  size = lanes * shipments.size.ceil_div(lanes * max_groups)
  groups = parallel.filled_by(
    shipments.size.ceil_div(size),
    group => count_hits(ledger, shipments.chunk_up_to(group, size)),
  )

  var listed = List<ParcelId>()
  for parcel in 0..ledger.parcel_count {
    invariant every own in 0..ledger.parcel_count {
      listed.has(own) == (own < parcel and hits(ledger, own, shipments) >= at_least)
    }

    var count = 0
    for group, counts in groups {
      invariant count == hits(ledger, parcel, shipments[..min(group * size, shipments.size)])

      count += counts[parcel]
    }

    if count >= at_least { listed.push(parcel) }
  }

  listed
}

fn count_hits(ledger: Ledger, shipments: [PlaceId]) -> List<u32> {
  claim result.size == ledger.parcel_count
  claim every parcel, count in result { count == hits(ledger, parcel, shipments) }

  var counts = List.filled(ledger.parcel_count, u32(0))
  for block in 0..shipments.size.ceil_div(lanes) {
    spec done = shipments[..min(block * lanes, shipments.size)]

    own = shipments.chunk_up_to(block, lanes)
    fates = trace.backward(ledger, own)
    for parcel, contacts in fates.contacts {
      invariant every other, count in counts {
        count
          == hits(ledger, other, done) + if other < parcel { hits(ledger, other, own) } else { 0 }
      }

      proof bits_are_hits(contacts, ledger, parcel, own)
      counts[parcel] += u32(contacts.count_ones())
    }
  }

  counts
}

inline fn standing(blocks: [Fates], divisors: [F64], row: Size) -> Standing {
  claim result.row == row
  claim result.count == range_list(0, divisors.size).count(column => row_has(blocks, row, column))

  var found = Standing { row: u32(row) }, least = F64.infinity()
  for column, divisor in divisors {
    fraction = blocks[column / lanes].fraction(row, column % lanes) else continue
    found.count += 1
    if fraction / divisor < least {
      (least, found.fraction, found.column) = (fraction / divisor, fraction, u32(column))
    }
  }

  found
}

pub inline fn Suspects.is_listed(self, parcel: ParcelId) -> Bool {
  Int(@standings[parcel].count) >= @at_least
}

pub fn Suspects.is_empty(self) -> Bool {
  not any parcel in 0..@standings.size { @is_listed(parcel) }
}

// Returns the fraction of a listed parcel that's in `shipments[column]`, or none if it can't have
// got there.
pub inline fn Suspects.fraction(self, parcel: ParcelId, column: Size) -> F64? {
  claim (result is not none) == @shows(parcel, column)

  @blocks[column / lanes].fraction(@standings[parcel].row, column % lanes)
}

// The ranked deliveries, in bands that can be sorted separately. Those that could be in the most
// shipments come first, and each such number has a Ranking of its own.
pub type Listing { pub readonly bands: List<Band> = [], tiers: List<Ranking> = [] }

pub data Band { tier: Size, number: Size }

pub fn Suspects.rank(self, ledger: Ledger) -> Listing {
  var is_found = List.filled(@shipments.size + 1, false), listing = Listing {}
  for standing in @standings { is_found[standing.count] = true }
  for count in reverse @at_least..=@shipments.size {
    if not is_found[count] { continue }
    members = parallel.map(ledger.deliveries, kept => @members(kept, u32(count)))
    tier = Ranking(
      members,
      (segment, own, edit keys) => @keys(ledger.deliveries[segment], own, edit keys),
    )
    for number in 0..tier.band_count {
      listing.bands.push(Band { tier: listing.tiers.size, number })
    }

    listing.tiers.push(tier)
  }

  listing
}

pub fn Listing.band(self, band: Band, suspects: Suspects, ledger: Ledger) -> List<DeliveryId> {
  @tiers[band.tier].band(
    band.number,
    (segment, own, edit keys) => suspects.keys(ledger.deliveries[segment], own, edit keys),
  )
}

// Returns a segment's deliveries that could be in exactly `count` of the shipments.
fn Suspects.members(self, kept: Deliveries, count: u32) -> List<u16> {
  standings = @standings[kept.first_parcel..kept.parcel_end]
  if not standings.any(standing => standing.count == count) { return [] }
  var members = List.filled(kept.count(), u16(0)), found = 0
  for at, delivery in kept.all {
    members[found] = u16(at)
    found += Int(standings[delivery.parcel].count == count)
  }

  copy members[..found]
}

// How many deliveries are multiplied at a time.
const batch = 64

// Multiplies some of a segment's deliveries by their parcels' fractions. The larger the result, the
// smaller the key, since floats that aren't negative are in the same order as their bits.
simd fn Suspects.keys(self, kept: Deliveries, members: [u16], edit keys: [Key]) {
  require keys.size == members.size

  standings = @standings[kept.first_parcel..kept.parcel_end]
  var kgs = [0.0; batch], fractions = [0.0; batch], divisors = [1.0; batch]
  for start in 0..members.size by batch {
    size = min(batch, members.size - start)
    for at in members[start + size..min(start + 2 * batch, members.size)] { kept.all.prefetch(at) }
    for k, at in members[start..start + size] {
      standing = standings[kept.all[at].parcel]
      (kgs[k], fractions[k], divisors[k]) =
        (F64(kept.kg(at)), standing.fraction, @divisors[standing.column])
    }

    for k, edit key in keys[start..start + size] {
      key = Int(~(estimate(kgs[k] * fractions[k]) / divisors[k]).bits() & (u64.max_value() >> 1))
    }
  }
}

// Finds and ranks the deliveries that could be in some shipments, for makeup and explain.
import parallel
import ./deliveries { Deliveries, DeliveryId }
import ./ledger { Ledger }
import ./queries { estimate }
import ./ranking { Key, Ranking }
import ./trace { Fates, lanes }
import ./weights { ParcelId, PlaceId }

// A delivery ranks by its kilograms in a shipment, or by its share of it. Of several shipments, the
// one where that's smallest counts, since a culprit has to be present enough in each.
pub type Measure = kg | share

// `count` is how many of the shipments the parcel could be in, and `row` is its place in the Fates.
// It ranks by the shipment in this `column`, which has this `fraction` of it.
data Standing { fraction: F64 = 0.0, column: u32 = 0, count: u32 = 0, row: u32 = 0 }

pub type Suspects {
  pub readonly shipments: List<PlaceId>,
  pub readonly at_least: Int,
  blocks: List<Fates>,        // Each has the next `lanes` shipments.
  standings: List<Standing>,  // One for each parcel.
  divisors: List<F64>,        // What turns kilograms in each shipment into the Measure.
}

// Finds the deliveries that could be in at least `at_least` of the shipments.
pub fn find(ledger: Ledger, shipments: [PlaceId], at_least: Int, measure: Measure) -> Suspects {
  require at_least >= 1

  var suspects = Suspects {
    shipments,
    at_least,
    blocks: [],
    standings: [],
    divisors: shipments.map(id => if measure is :kg { 1.0 } else { F64(ledger.weights.held[id]) }),
  }

  if shipments.size <= lanes {
    suspects.blocks.push(trace.backward(ledger, shipments))
    suspects.standings =
      parallel.filled_by(ledger.parcel_count, parcel => suspects.standing(parcel))
    return suspects
  }

  // Every parcel's fractions of very many shipments mightn't fit in memory, so a first pass finds
  // which are needed.
  blocks = shipments.chunks(lanes).list()
  listed = parcels_in(ledger, blocks, at_least)
  suspects.blocks = parallel.map(blocks, block => trace.backward(ledger, block).only(listed))
  suspects.standings = List.filled(ledger.parcel_count, Standing {})
  for row, parcel in listed { suspects.standings[parcel] = suspects.standing(row) }
  suspects
}

fn parcels_in(ledger: Ledger, blocks: [[PlaceId]], at_least: Int) -> List<ParcelId> {
  counts = parallel.fold(
    blocks.size,
    8,
    List.filled(ledger.parcel_count, 0),
    (edit sums, block) => {
      for parcel, contacts in trace.backward(ledger, blocks[block]).contacts {
        sums[parcel] += contacts.count_ones()
      }
    },
    (edit sums, take later) => {
      for parcel, count in later { sums[parcel] += count }
    },
  )

  List
    .filled_by(counts.size, parcel => ParcelId(parcel))
    .filter(parcel => counts[parcel] >= at_least)
}

inline fn Suspects.standing(self, row: Size) -> Standing {
  var standing = Standing { row: u32(row) }, least = F64.infinity()
  for column, divisor in @divisors {
    fraction = @blocks[column / lanes].fraction(row, column % lanes) else continue
    standing.count += 1
    if fraction / divisor < least {
      (least, standing.fraction, standing.column) = (fraction / divisor, fraction, u32(column))
    }
  }

  standing
}

pub inline fn Suspects.is_listed(self, parcel: ParcelId) -> Bool {
  Int(@standings[parcel].count) >= @at_least
}

// Returns the fraction of a listed parcel that's in `shipments[column]`, or none if it can't have
// got there.
pub inline fn Suspects.fraction(self, parcel: ParcelId, column: Size) -> F64? {
  @blocks[column / lanes].fraction(@standings[parcel].row, column % lanes)
}

// The ranked deliveries, in bands that can be sorted separately. Those that could be in the most
// shipments come first, and each such number has a Ranking of its own.
pub type Listing { pub readonly bands: List<Band> = [], tiers: List<Ranking> = [] }

pub data Band { tier: Size, number: Size }

pub fn Suspects.rank(self, ledger: Ledger) -> Listing {
  var is_found = List.filled(@shipments.size + 1, false), listing = Listing {}
  for standing in @standings { is_found[standing.count] = true }
  for count in reverse @at_least..=@shipments.size {
    if not is_found[count] { continue }
    members = parallel.map(ledger.deliveries, kept => @members(kept, u32(count)))
    tier = Ranking(
      members,
      (segment, own, edit keys) => @keys(ledger.deliveries[segment], own, edit keys),
    )
    for number in 0..tier.band_count {
      listing.bands.push(Band { tier: listing.tiers.size, number })
    }

    listing.tiers.push(tier)
  }

  listing
}

pub fn Listing.band(self, band: Band, suspects: Suspects, ledger: Ledger) -> List<DeliveryId> {
  @tiers[band.tier].band(
    band.number,
    (segment, own, edit keys) => suspects.keys(ledger.deliveries[segment], own, edit keys),
  )
}

// Returns a segment's deliveries that could be in exactly `count` of the shipments.
fn Suspects.members(self, kept: Deliveries, count: u32) -> List<u16> {
  standings = @standings[kept.first_parcel..kept.parcel_end]
  if not standings.any(standing => standing.count == count) { return [] }
  var members = List.filled(kept.count(), u16(0)), found = 0
  for at, delivery in kept.all {
    members[found] = u16(at)
    found += Int(standings[delivery.parcel].count == count)
  }

  copy members[..found]
}

// How many deliveries are multiplied at a time.
const batch = 64

// Multiplies some of a segment's deliveries by their parcels' fractions. The larger the result, the
// smaller the key, since floats that aren't negative are in the same order as their bits.
simd fn Suspects.keys(self, kept: Deliveries, members: [u16], edit keys: [Key]) {
  require keys.size == members.size

  standings = @standings[kept.first_parcel..kept.parcel_end]
  var kgs = [0.0; batch], fractions = [0.0; batch], divisors = [1.0; batch]
  for start in 0..members.size by batch {
    size = min(batch, members.size - start)
    for at in members[start + size..min(start + 2 * batch, members.size)] { kept.all.prefetch(at) }
    for k, at in members[start..start + size] {
      standing = standings[kept.all[at].parcel]
      (kgs[k], fractions[k], divisors[k]) =
        (F64(kept.kg(at)), standing.fraction, @divisors[standing.column])
    }

    for k, edit key in keys[start..start + size] {
      key = Int(~(estimate(kgs[k] * fractions[k]) / divisors[k]).bits() & (u64.max_value() >> 1))
    }
  }
}

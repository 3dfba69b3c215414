// What happens in one stretch of the ledger, in far fewer entries than it has rows.
//
// Deliveries that go into a bin with nothing drawn in between all go the same way from there, so
// they're gathered into a parcel, which needs just one column of a matrix. A shipment's loads from
// a bin that nothing else touches in between are one draw.
import time
import ./weights { Kg, Load }

// The ledger breaks some rule. faults.stet finds which one, and where.
pub data Refused {}

// A segment has the rows that start in at most this many bytes. Even if they're the shortest
// of deliveries, a u16 can number them, and their parcels, farmers and readings.
pub const max_bytes = 1 << 20
pub const least_delivery_bytes = 30

// Each segment numbers its own bins, shipments and parcels.
pub type Entry =
  | day(time.Date)
  | deliver(parcel: u16, bin: u32)
  | move(from: u32, to: u32, kg: Load)
  | ship(from: u32, shipment: u32, kg: Load)
  | cleanout(bin: u32, kg: Kg)

// `protein_kg` is the sum of each delivery's kilograms times its percentage of protein.
pub data Parcel { kg: Kg = 0, protein_kg: F64 = 0.0, deliveries: Size = 0 }

// `parcel` is what has come since the bin was last drawn from. If a shipment's load was the last
// thing to touch the bin before that, `loading` is its place in `entries`.
data Bin { parcel: Parcel = Parcel {}, parcel_number: u16 = 0, loading: u32? = none }

pub type Segment {
  pub readonly entries: List<Entry> = [],
  pub readonly parcels: List<Parcel> = [],
  bins: List<Bin> = [],
}

pub fn Segment.new() -> Segment { Segment {} }

pub fn Segment.add_bin(edit self) { @bins.push(Bin {}) }

pub fn Segment.start_day(edit self, date: time.Date) { @entries.push(:day(date)) }

// Returns the number of the delivery's parcel.
pub inline fn Segment.deliver(edit self, to: Size, kg: Load) -> u16 fails Refused {
  edit bin = @bins[to]
  if bin.parcel.kg == 0 {
    bin.parcel_number = u16(@parcels.size)
    @parcels.push(Parcel {})
  }

  bin.parcel.kg = bin.parcel.kg.checked_add(kg) else fail Refused {}
  bin.parcel_number
}

// Adds the bin's latest delivery to the totals that only some commands need.
pub inline fn Segment.add_to_totals(edit self, bin: Size, kg: Load, protein: F64) {
  edit parcel = @bins[bin].parcel
  parcel.protein_kg += F64(kg) * protein
  parcel.deliveries += 1
}

pub fn Segment.move(edit self, from: Size, to: Size, kg: Load) {
  @close_parcel(from)
  (@bins[from].loading, @bins[to].loading) = (none, none)
  @entries.push(:move(u32(from), u32(to), kg))
}

pub inline fn Segment.ship(edit self, from: Size, shipment: Size, kg: Load) fails Refused {
  @close_parcel(from)
  if @bins[from].loading is some(at)
      and @entries[at] is :ship(bin, last, loaded)
      and last == shipment {
    @entries[at] = :ship(bin, last, loaded.checked_add(kg) else fail Refused {})
    return
  }

  @bins[from].loading = u32(@entries.size)
  @entries.push(:ship(u32(from), u32(shipment), kg))
}

pub fn Segment.clean_out(edit self, bin: Size, kg: Kg) {
  @close_parcel(bin)
  @bins[bin].loading = none
  @entries.push(:cleanout(u32(bin), kg))
}

// Enters the parcels that nothing has been drawn from yet.
pub fn Segment.finish(edit self) {
  for bin in 0..@bins.size { @close_parcel(bin) }
}

inline fn Segment.close_parcel(edit self, bin: Size) {
  if @bins[bin].parcel.kg != 0 { @enter_parcel(bin) }
}

fn Segment.enter_parcel(edit self, bin: Size) {
  closed = replace(edit @bins[bin], Bin {})
  @parcels[closed.parcel_number] = closed.parcel
  @entries.push(:deliver(closed.parcel_number, u32(bin)))
}

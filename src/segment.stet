// What happens in one stretch of the ledger, in far fewer entries than it has rows.
//
// Deliveries that go into a bin with nothing drawn or weighed in between all go the same way from
// there, so they're gathered into a parcel, which needs just one column of a matrix. A shipment's
// loads from a bin that nothing else touches in between are one draw.
part proofs/segment

import time
import ./history { Step }
import ./merging { Gathered, Merged }
import ./weights { Kg, Load }

// The ledger breaks some rule. faults.stet finds which one, and where.
pub data Refused {}

// A segment has the rows that start in at most this many bytes. Even if they're the shortest
// of deliveries, a u16 can number them, and their parcels, farmers and readings.
pub const max_bytes = 1 << 20
pub const least_delivery_bytes = 30

claim max_bytes.ceil_div(least_delivery_bytes) <= u16.max_value()

// Each segment numbers its own bins, shipments, sweepings and parcels.
pub type Entry =
  | day(time.Date)
  | deliver(parcel: u16, bin: u32, kg: Load)
  | move(from: u32, to: u32, kg: Load)
  | ship(from: u32, shipment: u32, kg: Load)
  | cleanout(bin: u32, sweepings: u32, kg: Kg)
  | weighup(bin: u32, kg: Kg)

// `protein_kg` is the sum of each delivery's kilograms times its percentage of protein.
pub data Parcel { kg: Kg = 0, protein_kg: F64 = 0.0, deliveries: Size = 0 }

pub data Sweepings { bin: Size, date: time.Date }

// `parcel` is what has come since the bin was last drawn from or weighed. If a shipment's load was
// the last thing to touch the bin before that, `loading` is its place in `entries`.
data Bin { parcel: Parcel = Parcel {}, parcel_number: u16 = 0, loading: u32? = none }

pub type Segment {
  pub readonly entries: List<Entry> = [],
  pub readonly parcels: List<Parcel> = [],
  pub readonly sweepings: List<Sweepings> = [],
  bins: List<Bin> = [],
  date: time.Date? = none,
  pub readonly rows: ProofOnly<List<Step>> = proof_only([]),
  pub readonly gathered: ProofOnly<List<Gathered>> = proof_only([]),
}
  claim tracks_parcels(@bins, @parcels, @gathered), tracks_loads(@bins, @entries)
  // The entries mean what the rows do, wherever in a ledger the segment turns out to be.
  claim every setting: Setting {
    if setting.suits(@bins.size) { setting.after(@rows, @entries, @gathered).is_faithful() }
  }

// What a segment doesn't know while it's scanned: all that came before it, and the ledger's number
// for each of its own.
pub spec data Setting {
  before: Merged,
  bins: List<Int>,
  shipments: List<Int>,
  sweepings: List<Int>,
}

pub spec fn Setting.suits(self, bin_count: Int) -> Bool {
  @before.is_faithful()
    and @before.is_settled()
    and bin_count <= @bins.size
    and every j in 0..@bins.size {
      every i in 0..j { @bins[i] != @bins[j] }
    }
}

pub spec fn Setting.after(self, rows: [Step], entries: [Entry], gathered: [Gathered]) -> Merged {
  Merged {
    rows: @before.rows + rows.map(row => @renumbered(row)),
    events: @before.events + @events(entries),
    parcels: @before.parcels + gathered.map(own => Gathered { ..own, bin: @bin(own.bin) }),
  }
}

pub spec fn Setting.events(self, entries: [Entry]) -> [Step] {
  entries.flat_map(entry => @event(entry))
}

pub spec fn Setting.event(self, entry: Entry) -> [Step] {
  match entry {
    :day(_) => []
    :deliver(parcel, bin, kg) => [@renumbered(:deliver(parcel, bin, kg))]
    :move(from, to, kg) => [@renumbered(:move(from, to, kg))]
    :ship(from, shipment, kg) => [@renumbered(:ship(from, shipment, kg))]
    :cleanout(bin, sweepings, kg) => [@renumbered(:cleanout(bin, sweepings, kg))]
    :weighup(bin, kg) => [@renumbered(:weighup(bin, kg))]
  }
}

pub spec fn Setting.renumbered(self, step: Step) -> Step {
  match step {
    :deliver(parcel, bin, kg) => :deliver(@before.parcels.size + parcel, @bin(bin), kg)
    :move(from, to, kg) => :move(@bin(from), @bin(to), kg)
    :ship(from, shipment, kg) => :ship(@bin(from), @shipments.get(shipment) else -1, kg)
    :cleanout(bin, sweepings, kg) => :cleanout(@bin(bin), @sweepings.get(sweepings) else -1, kg)
    :weighup(bin, kg) => :weighup(@bin(bin), kg)
  }
}

pub spec fn Setting.bin(self, own: Int) -> Int { @bins.get(own) else -1 }

pub fn Segment.new() -> Segment {
  claim result.rows.is_empty()

  Segment {}
}

pub fn Segment.bin_count(self) -> Size { @bins.size }

pub fn Segment.add_bin(edit self) {
  claim @rows == old @rows

  @bins.push(Bin {})
}

pub fn Segment.start_day(edit self, date: time.Date) {
  claim @rows == old @rows

  @date = date
  @entries.push(:day(date))
}

// Returns the number of the delivery's parcel.
pub inline fn Segment.deliver(edit self, to: Size, kg: Load) -> u16 fails Refused {
  claim if succeeds { @rows == old @rows + [:deliver(result, to, kg)] }
  claim fails == ((old @bins)[to].parcel.kg + kg > Int.max_value())

  spec was = self
  edit bin = @bins[to]
  total = bin.parcel.kg.checked_add(kg) else fail Refused {}
  if bin.parcel.kg == 0 {
    bin.parcel_number = u16(@parcels.size)
    @parcels.push(Parcel {})
    @gathered = proof_only(@gathered + [Gathered { bin: to }])
  }

  number = bin.parcel_number
  bin.parcel.kg = total
  bin.parcel.deliveries += 1
  @rows = proof_only(@rows + [:deliver(number, to, kg)])
  @gathered = proof_only(@gathered.with_item_at(number, waiting(to, bin.parcel)))
  prove every setting: Setting { keeps_faith(setting, self) } by {
    delivering(setting, was, to, number, kg)
  }

  number
}

// Adds the protein of the bin's latest delivery, which only some commands need.
pub inline fn Segment.add_protein(edit self, bin: Size, kg: Load, protein: F64) {
  claim @rows == old @rows

  @bins[bin].parcel.protein_kg += F64(kg) * protein
}

pub fn Segment.move(edit self, from: Size, to: Size, kg: Load) {
  claim @rows == old @rows + [:move(from, to, kg)]

  @close_parcel(from)
  spec was = self
  (@bins[from].loading, @bins[to].loading) = (none, none)
  @entries.push(:move(u32(from), u32(to), kg))
  @rows = proof_only(@rows + [:move(from, to, kg)])
  prove every setting: Setting { keeps_faith(setting, self) } by {
    drawing(setting, was, from, :move(from, to, kg), @entries[was.entries.size])
  }
}

pub inline fn Segment.ship(edit self, from: Size, shipment: Size, kg: Load) fails Refused {
  claim if succeeds { @rows == old @rows + [:ship(from, shipment, kg)] }

  // It only refuses a load that makes one draw heavier than any bin can be.
  claim if fails {
    (old @bins)[from].loading is some(at)
      and (old @entries)[at] is :ship(_, _, loaded)
      and loaded + kg > Int.max_value()
  }

  @close_parcel(from)
  spec was = self
  if @bins[from].loading is some(at)
      and @entries[at] is :ship(bin, last, loaded)
      and last == shipment {
    @entries[at] = :ship(bin, last, loaded.checked_add(kg) else fail Refused {})
    @rows = proof_only(@rows + [:ship(from, shipment, kg)])
    prove every setting: Setting { keeps_faith(setting, self) } by {
      loading(setting, was, from, at, shipment, loaded, kg, @entries[at])
    }

    return
  }

  @bins[from].loading = u32(@entries.size)
  @entries.push(:ship(u32(from), u32(shipment), kg))
  @rows = proof_only(@rows + [:ship(from, shipment, kg)])
  prove every setting: Setting { keeps_faith(setting, self) } by {
    drawing(setting, was, from, :ship(from, shipment, kg), @entries[was.entries.size])
  }
}

pub fn Segment.clean_out(edit self, bin: Size, kg: Kg) {
  claim @rows == old @rows + [:cleanout(bin, old @sweepings.size, kg)]

  @close_parcel(bin)
  spec was = self
  number = @sweepings.size
  @sweepings.push(Sweepings { bin, date: @date else panic("a segment starts with its day") })
  @bins[bin].loading = none
  @entries.push(:cleanout(u32(bin), u32(number), kg))
  @rows = proof_only(@rows + [:cleanout(bin, number, kg)])
  prove every setting: Setting { keeps_faith(setting, self) } by {
    drawing(setting, was, bin, :cleanout(bin, number, kg), @entries[was.entries.size])
  }
}

// It ends the bin's parcel and its loading, since only the grain that's there now is corrected.
pub fn Segment.weigh_up(edit self, bin: Size, kg: Kg) {
  claim @rows == old @rows + [:weighup(bin, kg)]

  @close_parcel(bin)
  spec was = self
  @bins[bin].loading = none
  @entries.push(:weighup(u32(bin), kg))
  @rows = proof_only(@rows + [:weighup(bin, kg)])
  prove every setting: Setting { keeps_faith(setting, self) } by {
    drawing(setting, was, bin, :weighup(bin, kg), @entries[was.entries.size])
  }
}

// Enters the parcels that nothing has been drawn from yet.
pub fn Segment.finish(edit self) {
  claim @rows == old @rows, @bin_count() == (old self).bin_count()
  claim @gathered.size == @parcels.size
  claim every number, parcel in @gathered {
    parcel.waiting_kg == 0 and parcel.deliveries == @parcels[number].deliveries
  }

  for bin in 0..@bins.size {
    invariant every done in 0..bin { @bins[done].parcel.kg == 0 }

    @close_parcel(bin)
  }
}

inline fn Segment.close_parcel(edit self, bin: Size) {
  if @bins[bin].parcel.kg != 0 { @enter_parcel(bin) }
}

fn Segment.enter_parcel(edit self, bin: Size) {
  claim @rows == old @rows, identical(@bins, (old @bins).with_item_at(bin, Bin {}))
  claim @sweepings.size == old @sweepings.size

  spec was = self
  closed = replace(edit @bins[bin], Bin {})
  number = closed.parcel_number
  @parcels[number] = closed.parcel
  @entries.push(:deliver(number, u32(bin), Load(closed.parcel.kg)))
  @gathered =
    proof_only(@gathered.with_item_at(number, Gathered { ..@gathered[number], waiting_kg: 0 }))
  prove every setting: Setting { keeps_faith(setting, self) } by {
    entering(setting, was, number, @entries[was.entries.size])
  }
}

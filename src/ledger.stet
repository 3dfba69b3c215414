// Reads the cooperative's ledger, a CSV file that README.md describes, and checks its weights.
import cores
import time
import ./deliveries { Deliveries, DeliveryId }
import ./faults { Invalid }
import ./mixing { Mixer }
import ./places { Places }
import ./repeats
import ./scanner { Detail, Serial }
import ./segment { Entry, Parcel, Refused, max_bytes }
import ./stretch { Stretch }
import ./weights { Event, Load, ParcelId, PlaceId, Weights }

// `deliveries` has an item for each segment. What's kept depends on the Detail that was asked for.
pub type Ledger {
  pub readonly places: Places = Places.new(),
  pub readonly weights: Weights = Weights.new(),
  pub readonly mixer: Mixer = Mixer.new(),
  pub readonly parcel_count: Size = 0,
  pub readonly totals: List<Parcel> = [],
  pub readonly deliveries: List<Deliveries> = [],
  detail: Detail,
  end: Size,  // How much of the file has been read.
  date: time.Date? = none,
  last_serial: Serial = (0, 0),
  are_serials_rising: Bool = true,
}

// Frees the matrices' memory, once they've been multiplied.
pub fn Ledger.drop_matrices(edit self) { @mixer = Mixer.new() }

pub fn Ledger.find_shipment(self, name: Str) -> PlaceId? { try @places.shipments.get(name) }

pub fn Ledger.find_delivery(self, name: Str) -> DeliveryId? {
  for segment, kept in @deliveries {
    for at in 0..kept.count() {
      if kept.name(u16(at)) == name.bytes { return DeliveryId { segment, at: u16(at) } }
    }
  }

  none
}

pub fn Ledger.kg_of(self, delivery: DeliveryId) -> Int {
  @deliveries[delivery.segment].kg(delivery.at)
}

pub fn Ledger.parcel_of(self, delivery: DeliveryId) -> ParcelId {
  @deliveries[delivery.segment].parcel(delivery.at)
}

// Only tests choose another `segment_bytes`.
pub fn parse(
  bytes: [u8],
  detail: Detail = scanner.everything,
  segment_bytes: Size = max_bytes,
) -> Ledger fails Invalid {
  read(
    bytes.size,
    detail,
    segment_bytes,
    (at, edit into) => into.copy_from(bytes[at..at + into.size]),
  ) catch Refused(_) {
    _ = faults.check(bytes)
    panic("a ledger is only refused for a fault")
  }
}

// A name may have been repeated, and the names aren't being kept.
data NamesNeeded {}

// Reads a file of `size` bytes, of which `fill` copies the part that starts at an offset.
pub fn read<E: Copy>(
  size: Size,
  detail: Detail,
  segment_bytes: Size,
  fill: concurrent fn(Size, edit [u8]) fails E,
) -> Ledger fails Refused | E {
  read_once(size, detail, segment_bytes, fill) catch NamesNeeded(_) {
    read_once(
      size,
      Detail { ..detail, deliveries: :everyone },
      segment_bytes,
      fill,
    ) catch NamesNeeded(_) {
      panic("they're kept")
    }
  }
}

// The cores scan a segment each, and the segments are added in order. A core has to guess that its
// first line starts a row. If that line turns out to be inside a quoted cell, it's scanned again.
fn read_once<E: Copy>(
  size: Size,
  detail: Detail,
  segment_bytes: Size,
  fill: concurrent fn(Size, edit [u8]) fails E,
) -> Ledger fails Refused | NamesNeeded | E {
  require 0 < segment_bytes <= max_bytes

  (layout, first) = stretch.header(size, fill)
  var ledger = cores.fold(
    List.filled_by((size - first).ceil_div(segment_bytes), n => first + n * segment_bytes),
    :in_order,
    Ledger { detail, end: first },
    from => {
      stop = min(from + segment_bytes, size)
      start = stretch.line_start(fill, from, stop)
      guess: Stretch? = stretch.scan(size, fill, layout, detail, start, stop) catch Refused(_) {
        none
      }

      (start, stop, guess)
    },
    (edit so_far, take scanned) => {
      (start, stop, guess) = take scanned
      if start == so_far.end {
        so_far.add(guess else fail Refused {})
      } else {
        so_far.add(stretch.scan(size, fill, layout, detail, so_far.end, stop))
      }

      if not so_far.are_serials_rising and detail.deliveries is not :everyone {
        fail NamesNeeded {}
      }
    },
  )

  ledger.mixer.end_period()
  if not ledger.are_serials_rising and repeats.has_repeated_name(ledger.deliveries) {
    fail Refused {}
  }

  ledger
}

fn Ledger.add(edit self, take next: Stretch) fails Refused {
  Stretch { end, scanner: scanned } = take next
  @end = end
  if scanned.first_serial is some(first) {
    @are_serials_rising &= scanned.are_serials_rising and first > @last_serial
    @last_serial = scanned.last_serial
  }

  bins = List.filled_by(scanned.bins.all.count(), n => @places.bin(scanned.bins.all.text(n)))
  shipments = List.filled_by(
    scanned.shipments.all.count(),
    n => @places.shipment(scanned.shipments.all.text(n)),
  )
  sweepings = scanned.segment.sweepings.map(own => @places.add_sweepings(bins[own.bin], own.date))
  while @weights.held.size < @places.all.size { _ = @weights.add_place() }
  for entry in scanned.segment.entries { @add_entry(entry, bins, shipments, sweepings) }

  var kept = take scanned.deliveries
  kept.first_parcel = @parcel_count
  @parcel_count += scanned.segment.parcels.size
  kept.parcel_end = @parcel_count
  if @detail.totals { @totals.extend(scanned.segment.parcels) }
  @deliveries.push(kept)
}

// The three lists are indexed by the segment's own numbers.
inline fn Ledger.add_entry(
  edit self,
  entry: Entry,
  bins: [PlaceId],
  shipments: [PlaceId],
  sweepings: [PlaceId],
) fails Refused {
  event: Event = match entry {
    :day(date) => {
      if @date is some(last) and date < last { fail Refused {} }
      if @date != date { @mixer.end_period() }
      @date = date
      return
    }
    :deliver(parcel, bin, kg) => :deliver(@parcel_count + Int(parcel), bins[bin], kg)
    :move(from, to, kg) => :transfer(bins[from], bins[to], kg)
    :ship(from, shipment, kg) => :transfer(bins[from], shipments[shipment], kg)
    :cleanout(bin, own, kg) => :cleanout(bins[bin], sweepings[own], kg)
  }

  source_kg = if event is :transfer(from, _, _) { @weights.held[from] } else { 0 }
  @weights.apply(event) catch _ { fail Refused {} }
  if @detail.matrices { @mixer.add(event, source_kg, @places.all) }
}

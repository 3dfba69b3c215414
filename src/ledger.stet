// Reads the cooperative's ledger, a CSV file that README.md describes, and checks its weights.
part proofs/ledger

import cores
import time
import ./deliveries { Deliveries, DeliveryId }
import ./faults
import ./history { Spot, Step, balances, delivered, findings, held, intake, overage, shrink }
import ./look_alikes
import ./merging { Merged }
import ./mixing { Mixer }
import ./places { Places }
import ./repeats
import ./scanner { Detail, Scanner }
import ./segment { Entry, Parcel, Refused, Segment, Setting, max_bytes }
import ./serials { Trend }
import ./stretch
import ./syntax { Invalid }
import ./weighups { Logbook }
import ./weights { Event, Kg, ParcelId, PlaceId, Refusal, Weights }

// `deliveries` has an item for each segment. What's kept depends on the Detail that was asked for.
pub type Ledger {
  pub readonly places: Places = Places.new(),
  pub readonly weights: Weights = Weights.new(),
  pub readonly mixer: Mixer = Mixer.new(),
  pub readonly weighups: Logbook = Logbook.new(),
  pub readonly parcel_count: Size = 0,
  pub readonly totals: List<Parcel> = [],
  pub readonly deliveries: List<Deliveries> = [],
  pub readonly history: ProofOnly<Merged> = proof_only(Merged {}),
  pub readonly detail: Detail,
  date: time.Date? = none,
  serials: Trend = Trend.new(),
}
  // Each place weighs what the rows say, one by one, and no row overdraws a bin.
  claim are_weighed(@history.rows, @places, @weights)
  // The events that were weighed mean what the rows do, and the mixer has been given just those.
  claim @history.is_faithful(), @history.is_settled(), @parcel_count == @history.parcels.size
  claim if @detail.matrices { @mixer.steps == @history.events }
  // The weigh-ups are listed as the rows would have them, one by one.
  claim if @detail.weighups {
    @weighups.steps == @history.events
      and @weighups.all.map(weighup => weighup.finding()) == findings(@history.rows)
  }

  claim if @detail.totals {
    @totals.size == @parcel_count
      and every parcel, total in @totals { total.deliveries == @history.parcels[parcel].deliveries }
  }

pub spec fn are_weighed(steps: [Step], known: Places, weights: Weights) -> Bool {
  balances(steps)
    and weights.delivered == delivered(steps)
    and weights.overage == overage(steps)
    and weights.shrink == shrink(steps)
    and weights.has_weighups == (findings(steps).size > 0)
    and weights.held.size == known.all.size
    and (every id, kg in weights.held { kg == held(steps, known.spot(id)) })
    and every spot: Spot { known.has(spot) or held(steps, spot) == 0 }
}

// Without all of its matrices, a ledger would seem to have fewer contacts than it does.
pub fn Ledger.has_matrices(self) -> Bool { @detail.matrices and @mixer.is_finished() }

// Whether the parcel could be in the spot at the end of the ledger.
pub spec fn Ledger.could_hold(self, parcel: ParcelId, spot: Spot) -> Bool {
  history.could_hold(@history.events, :parcel(parcel), spot)
}

// The same for the delivery in one row, worked out from the rows alone.
pub spec fn Ledger.could_hold_row(self, row: Int, spot: Spot) -> Bool {
  history.could_hold(@history.rows, :row(row), spot)
}

// How many of the rows are deliveries that could be in the shipment.
pub spec fn Ledger.deliveries_in(self, shipment: Int) -> Int {
  range_list(0, @history.rows.size).count(row => @could_hold_row(row, :outlet(shipment)))
}

// So whatever is proved about a parcel's contacts is true of each delivery in it.
pub proof fn rows_go_with_parcels(ledger: Ledger, row: Int, parcel: ParcelId, spot: Spot) {
  require ledger.history.rows.get(row) is some(step) and step.delivers(parcel)

  claim ledger.could_hold_row(row, spot) == ledger.could_hold(parcel, spot)
}

// Frees the matrices' memory, once they've been multiplied.
pub fn Ledger.drop_matrices(edit self) {
  claim @history == old @history

  @mixer = Mixer.new()
  @detail.matrices = false
}

pub fn Ledger.find_shipment(self, name: Str) -> PlaceId? { try @places.shipments.get(name) }

pub fn Ledger.find_delivery(self, name: Str) -> DeliveryId? {
  for segment, kept in @deliveries {
    for at in 0..kept.count() {
      if kept.name(u16(at)) == name.bytes { return DeliveryId { segment, at: u16(at) } }
    }
  }

  none
}

pub fn Ledger.kg_of(self, delivery: DeliveryId) -> Int {
  @deliveries[delivery.segment].kg(delivery.at)
}

pub fn Ledger.parcel_of(self, delivery: DeliveryId) -> ParcelId {
  @deliveries[delivery.segment].parcel(delivery.at)
}

// Only tests choose another `segment_bytes`.
pub fn parse(
  bytes: [u8],
  detail: Detail = scanner.everything,
  segment_bytes: Size = max_bytes,
) -> Ledger fails Invalid {
  claim if succeeds { look_alikes.are_distinct(result.places.all) }

  read(
    bytes.size,
    detail,
    segment_bytes,
    (at, edit into) => into.copy_from(bytes[at..at + into.size]),
  ) catch Refused(_) {
    _ = faults.check(bytes)
    panic("a ledger is only refused for a fault")
  }
}

// Two deliveries may look alike, and their names aren't being kept.
data NamesNeeded {}

// Reads a file of `size` bytes, of which `fill` copies the part that starts at an offset.
pub fn read<E: Copy>(
  size: Size,
  detail: Detail,
  segment_bytes: Size,
  fill: concurrent fn(Size, edit [u8]) fails E,
) -> Ledger fails Refused | E {
  claim if succeeds { look_alikes.are_distinct(result.places.all) }

  read_once(size, detail, segment_bytes, fill) catch NamesNeeded(_) {
    read_once(
      size,
      Detail { ..detail, deliveries: :everyone },
      segment_bytes,
      fill,
    ) catch NamesNeeded(_) {
      panic("they're kept")
    }
  }
}

// The cores scan a segment each, and the segments are added in order. Every line is a row, so a
// core can start at any.
fn read_once<E: Copy>(
  size: Size,
  detail: Detail,
  segment_bytes: Size,
  fill: concurrent fn(Size, edit [u8]) fails E,
) -> Ledger fails Refused | NamesNeeded | E {
  require 0 < segment_bytes <= max_bytes

  (layout, first) = stretch.header(size, fill)
  var ledger = cores.fold(
    List.filled_by((size - first).ceil_div(segment_bytes), n => first + n * segment_bytes),
    :in_order,
    Ledger { detail },
    from => {
      stop = min(from + segment_bytes, size)
      stretch.scan(size, fill, layout, detail, stretch.line_start(fill, from, stop), stop)
    },
    (edit so_far, take scanned) => {
      so_far.add(scanned)
      if not so_far.serials.is_rising and detail.deliveries is not :everyone { fail NamesNeeded {} }
    },
  )

  ledger.mixer.end_period()
  if look_alikes.has_alike_places(ledger.places.all) { fail Refused {} }
  if not ledger.serials.is_rising and repeats.has_alike_deliveries(ledger.deliveries) {
    fail Refused {}
  }

  ledger
}

fn Ledger.add(edit self, take scanned: Scanner) fails Refused {
  // No row is left out, and the segment's deliveries go by the parcel numbers that its rows do.
  claim if succeeds {
    @history.rows.size == old @history.rows.size + (old scanned).segment.rows.size
      and @deliveries.size == old @deliveries.size + 1
      and @deliveries[@deliveries.size - 1].first_parcel == old @parcel_count
  }

  @serials.extend(scanned.serials)
  ids = @add_places(scanned)
  var kept = take scanned.deliveries
  kept.first_parcel = @parcel_count
  @add_segment(take scanned.segment, ids) catch _ { fail Refused {} }
  kept.parcel_end = @parcel_count
  @deliveries.push(kept)
}

// The PlaceId for each of a segment's own numbers.
data Ids { bins: List<PlaceId> = [], shipments: List<PlaceId> = [], sweepings: List<PlaceId> = [] }

fn Ledger.add_places(edit self, scanned: Scanner) -> Ids {
  claim @history == old @history, result.are_in(@places)

  spec earlier = @places
  var ids = Ids {}
  for n in 0..scanned.bins.all.count() {
    invariant @places.extends(earlier), ids.are_in(@places)

    ids.bins.push(@places.bin(scanned.bins.all.text(n)))
  }

  for n in 0..scanned.shipments.all.count() {
    invariant @places.extends(earlier), ids.are_in(@places)

    ids.shipments.push(@places.shipment(scanned.shipments.all.text(n)))
  }

  for own in scanned.segment.sweepings {
    ids.sweepings.push(@places.add_sweepings(ids.bins[own.bin], own.date))
  }

  while @weights.held.size < @places.all.size { _ = @weights.add_place() }

  ids
}

data Backdated {}

// A ledger that's refused is left empty, and not with half of a segment.
fn Ledger.add_segment(edit self, take scanned: Segment, ids: Ids) fails Refusal | Backdated {
  require scanned.bin_count() <= ids.bins.size
  proved require ids.are_in(@places)

  // Each of the segment's rows is added, and the weights only refuse rows that break a rule.
  spec setting = ids.setting(old @history, old @places)
  spec rows = old @history.rows + (old scanned).rows.map(row => setting.renumbered(row))
  claim if succeeds {
    @history.rows == rows and @deliveries.size == old @deliveries.size
  }

  claim if fails Refusal(_) { not balances(rows) or intake(rows) > Int.max_value() }

  // Rows are merged on the understanding that different numbers are different bins.
  if has_bin_twice(ids.bins, @places) { panic("a segment numbers each name once") }

  var own = scanned
  own.finish()
  spec merged = setting.after(own.rows, own.entries, own.gathered)
  prove setting.suits(own.bin_count())
  prove merged.is_faithful()
  proof merging.settled(@history)
  proof merging.settled(merged)
  prove are_weighed(@history.events, @places, @weights)
  prove setting.before.events + setting.events(own.entries[..0]) == @history.events

  for at, entry in own.entries {
    spec events = setting.before.events + setting.events(own.entries[..at])

    invariant are_weighed(events, @places, @weights)
    invariant if @detail.matrices { @mixer.steps == events }
    invariant if @detail.weighups { @weighups.steps == events }

    if entry is :day(date) {
      if @date is some(last) and date < last {
        self = Ledger { detail: @detail }
        fail Backdated {}
      }

      if @date != date { @mixer.end_period() }
      @date = date
      prove setting.events(own.entries[..at + 1]) == setting.events(own.entries[..at])
      continue
    }

    event = ids.event(entry, @parcel_count)
    spec step = @places.step(event)
    prove setting.event(entry) == [step]
    prove setting.events(own.entries[..at + 1]) == setting.events(own.entries[..at]) + [step]
    source_kg = weigh(edit @weights, event, @places, proof_only(events)) catch refusal {
      proof refusal_stands(setting, own.entries, at)
      self = Ledger { detail: @detail }
      fail refusal
    }

    if @detail.matrices { @mixer.add(event, source_kg, @places) }
    if @detail.weighups {
      @weighups.add(event, source_kg, @date else panic("a segment starts with its day"), @places)
    }
  }

  @parcel_count += own.parcels.size
  if @detail.totals { @totals.extend(own.parcels) }
  @history = proof_only(merged)
}

fn has_bin_twice(bins: [PlaceId], known: Places) -> Bool {
  claim if not result {
    every j in 0..bins.size {
      every i in 0..j { known.number(bins[i]) != known.number(bins[j]) }
    }
  }

  var is_seen = List.filled(known.bins.size, false)
  for id in bins {
    if replace(edit is_seen[known.all[id].number], true) { return true }
  }

  false
}

inline fn Ids.event(self, entry: Entry, first_parcel: Size) -> Event {
  match entry {
    :day(_) => panic("a day isn't an event")
    :deliver(parcel, bin, kg) => :deliver(first_parcel + Int(parcel), @bins[bin], kg)
    :move(from, to, kg) => :transfer(@bins[from], @bins[to], kg)
    :ship(from, shipment, kg) => :transfer(@bins[from], @shipments[shipment], kg)
    :cleanout(bin, sweepings, kg) => :cleanout(@bins[bin], @sweepings[sweepings], kg)
    :weighup(bin, kg) => :weighup(@bins[bin], kg)
  }
}

// Returns what the bin of a transfer or a weigh-up held just before it.
inline fn weigh(
  edit weights: Weights,
  event: Event,
  known: Places,
  before: ProofOnly<List<Step>>,
) -> Kg fails Refusal {
  proved require known.allows(event), are_weighed(before, known, weights)

  spec after = before + [known.step(event)]
  claim fails == (not balances(after) or intake(after) > Int.max_value())
  claim if succeeds { are_weighed(after, known, weights) }
  claim if succeeds and event is :transfer(from, _, kg) {
    result == held(before, known.spot(from)) and kg <= result
  }

  claim if succeeds and event is :weighup(bin, _) { result == held(before, known.spot(bin)) }

  source_kg = if event is :transfer(from, _, _) | :weighup(from, _) {
    weights.held[from]
  } else {
    0
  }

  weights.apply(event)
  source_kg
}

// Why rows can be merged into fewer events. None of this runs. Each lemma is one thing that a
// Segment does, and shows that the events still mean what the rows do.
import ./history { Grain, Spot, Step, balances, could_hold, delivered, findings, handled, held }

// A parcel's grain waits in its bin while it's being gathered, and then becomes an event.
pub spec data Gathered { bin: Int, waiting_kg: Int = 0, deliveries: Int = 0 }

pub spec data Merged {
  rows: List<Step> = [],
  events: List<Step> = [],
  parcels: List<Gathered> = [],
}

pub spec fn Merged.is_faithful(self) -> Bool {
  @keeps_weights() and @keeps_deliveries() and @keeps_contacts()
}

pub spec fn Merged.is_settled(self) -> Bool {
  every parcel in @parcels { parcel.waiting_kg == 0 }
}

// Every kilogram is kept, each weigh-up finds the same, and the events overdraw a bin exactly when
// some single row does.
pub spec fn Merged.keeps_weights(self) -> Bool {
  (every spot: Spot {
    held(@rows, spot) == held(@events, spot) + waiting_in(@parcels, spot)
  })
    and delivered(@rows) == delivered(@events) + @parcels.sum(parcel => parcel.waiting_kg)
    and (every spot: Spot {
      handled(@rows, spot) == handled(@events, spot) + waiting_in(@parcels, spot)
    })
    and findings(@rows) == findings(@events)
    and balances(@rows) == balances(@events)
}

pub spec fn waiting_in(parcels: [Gathered], spot: Spot) -> Int {
  parcels.sum(parcel => if spot == :bin(parcel.bin) { parcel.waiting_kg } else { 0 })
}

// Each delivery is counted in its parcel, which is either waiting or is exactly one event.
pub spec fn Merged.keeps_deliveries(self) -> Bool {
  are_numbered(@rows, @parcels.size)
    and are_numbered(@events, @parcels.size)
    and every number, parcel in @parcels {
      parcel.waiting_kg >= 0
        and (parcel.waiting_kg == 0 or parcel.deliveries > 0)
        and arrivals(@rows, number) == parcel.deliveries
        and arrivals(@events, number)
          == if parcel.waiting_kg == 0 and parcel.deliveries > 0 { 1 } else { 0 }
    }
}

pub spec fn are_numbered(steps: [Step], parcel_count: Int) -> Bool {
  every step in steps {
    if step is :deliver(parcel, _, _) { 0 <= parcel < parcel_count }
  }
}

// How many of the steps deliver this parcel.
pub spec fn arrivals(steps: [Step], parcel: Int) -> Int {
  steps.count(step => step.delivers(parcel))
}

// Each delivery could be just where its parcel could, so no contact is added or lost.
pub spec fn Merged.keeps_contacts(self) -> Bool {
  every at, row in @rows {
    if row is :deliver(parcel, _, _) {
      every spot: Spot {
        could_hold(@rows, :row(at), spot) == @could_hold_parcel(parcel, spot)
      }
    }
  }
}

pub spec fn Merged.could_hold_parcel(self, number: Int, spot: Spot) -> Bool {
  if @parcels.get(number) is some(parcel) and parcel.waiting_kg > 0 {
    return spot == :bin(parcel.bin)
  }

  could_hold(@events, :parcel(number), spot)
}

pub proof fn only_deliveries_are_held(steps: [Step], at: Int, spot: Spot) {
  require could_hold(steps, :row(at), spot)

  claim 0 <= at < steps.size and steps[at] is :deliver(_, _, _)
}

pub proof fn only_arrivals_are_held(steps: [Step], parcel: Int, spot: Spot) {
  require could_hold(steps, :parcel(parcel), spot)

  claim arrivals(steps, parcel) > 0
}

// Once nothing is waiting, the events weigh just what the rows do.
pub proof fn settled(merged: Merged) {
  require merged.is_faithful(), merged.is_settled()

  claim every spot: Spot { held(merged.rows, spot) == held(merged.events, spot) }
  claim delivered(merged.rows) == delivered(merged.events)
}

// A new parcel starts out empty.
pub proof fn open_parcel(before: Merged, bin: Int) {
  require before.is_faithful()

  claim Merged { ..before, parcels: before.parcels + [Gathered { bin }] }.is_faithful()
}

pub spec fn Merged.gathering(self, number: Int, kg: Int) -> Merged {
  require 0 <= number < @parcels.size

  was = @parcels[number]
  now = Gathered { bin: was.bin, waiting_kg: was.waiting_kg + kg, deliveries: was.deliveries + 1 }
  Merged {
    rows: @rows + [:deliver(number, was.bin, kg)],
    events: @events,
    parcels: @parcels.with_item_at(number, now),
  }
}

// A delivery joins a parcel that's new, or is still waiting.
pub proof fn gather(before: Merged, number: Int, kg: Int) {
  require before.is_faithful(), 0 <= number < before.parcels.size, kg > 0
  require before.parcels[number].waiting_kg > 0 or before.parcels[number].deliveries == 0

  claim before.gathering(number, kg).is_faithful()

  after = before.gathering(number, kg)
  prove after.keeps_deliveries()
  prove every spot: Spot { not could_hold(before.rows, :row(before.rows.size), spot) } by {
    if could_hold(before.rows, :row(before.rows.size), spot) {
      only_deliveries_are_held(before.rows, before.rows.size, spot)
    }
  }

  prove after.keeps_contacts()
}

pub spec fn Merged.entering(self, number: Int) -> Merged {
  require 0 <= number < @parcels.size

  parcel = @parcels[number]
  Merged {
    rows: @rows,
    events: @events + [:deliver(number, parcel.bin, parcel.waiting_kg)],
    parcels: @parcels.with_item_at(number, Gathered { ..parcel, waiting_kg: 0 }),
  }
}

// A waiting parcel may become an event at any time.
pub proof fn enter(before: Merged, number: Int) {
  require before.is_faithful(), 0 <= number < before.parcels.size
  require before.parcels[number].waiting_kg > 0

  claim before.entering(number).is_faithful()

  after = before.entering(number)
  prove after.keeps_weights()
  prove every spot: Spot { not could_hold(before.events, :parcel(number), spot) } by {
    if could_hold(before.events, :parcel(number), spot) {
      only_arrivals_are_held(before.events, number, spot)
    }
  }
}

// Any other row is an event of its own, once nothing is waiting in the bin that it draws from.
pub proof fn draw(before: Merged, row: Step, bin: Int) {
  require before.is_faithful(), row.source() == Spot.bin(bin)
  require every parcel in before.parcels { parcel.bin != bin or parcel.waiting_kg == 0 }

  claim Merged { ..before, rows: before.rows + [row], events: before.events + [row] }.is_faithful()
}

pub spec fn leaves_alone(steps: [Step], bin: Int) -> Bool {
  every step in steps {
    step.source() != Spot.bin(bin) and step.target() != :bin(bin)
  }
}

// A load may be added to an earlier one, if no event has touched the bin since.
pub proof fn add_to_load(
  before: Merged,
  head: [Step],
  tail: [Step],
  bin: Int,
  shipment: Int,
  loaded: Int,
  kg: Int,
) {
  require before.is_faithful(), kg >= 0, leaves_alone(tail, bin)
  require before.events == head + [:ship(bin, shipment, loaded)] + tail
  require every parcel in before.parcels { parcel.bin != bin or parcel.waiting_kg == 0 }

  claim Merged {
    ..before,
    rows: before.rows + [:ship(bin, shipment, kg)],
    events: head + [:ship(bin, shipment, loaded + kg)] + tail,
  }.is_faithful()

  row = Step.ship(bin, shipment, kg)
  first = head + [Step.ship(bin, shipment, loaded)]
  both = head + [Step.ship(bin, shipment, loaded + kg)]
  apart = Merged { ..before, rows: before.rows + [row], events: before.events + [row] }
  after = Merged { ..apart, events: both + tail }
  draw(before, row, bin)
  loads_balance(head, tail, bin, shipment, loaded, kg)
  loads_weigh(head, tail, bin, shipment, loaded, kg)
  prove after.keeps_weights()

  prove every grain: Grain, spot: Spot {
    could_hold(after.events, grain, spot) == could_hold(apart.events, grain, spot)
  } by {
    loads_touch(head, tail, bin, shipment, loaded, kg, grain)
  }

  prove after.keeps_contacts()
}

// The earlier load changes no other bin, so the weigh-ups in between find the same.
proof fn loads_weigh(head: [Step], tail: [Step], bin: Int, shipment: Int, loaded: Int, kg: Int) {
  require leaves_alone(tail, bin)

  spec first = head + [Step.ship(bin, shipment, loaded)] + tail
  spec both = head + [Step.ship(bin, shipment, loaded + kg)] + tail
  claim held(first, :bin(bin)) == held(head, :bin(bin)) - loaded
  claim every spot: Spot {
    held(both, spot) == held(first, spot) + Step.ship(bin, shipment, kg).gain(spot)
  }

  claim every spot: Spot { handled(both, spot) == handled(first, spot) }
  claim findings(both) == findings(first)

  if tail.size > 0 {
    loads_weigh(head, tail[..tail.size - 1], bin, shipment, loaded, kg)
  }
}

proof fn loads_balance(head: [Step], tail: [Step], bin: Int, shipment: Int, loaded: Int, kg: Int) {
  require kg >= 0, leaves_alone(tail, bin)

  claim balances(head + [:ship(bin, shipment, loaded + kg)] + tail)
    == (balances(head + [:ship(bin, shipment, loaded)] + tail)
      and loaded + kg <= held(head, :bin(bin)))

  if tail.last() is some(last) {
    rest = tail[..tail.size - 1]
    loads_balance(head, rest, bin, shipment, loaded, kg)
    loads_weigh(head, rest, bin, shipment, loaded, kg)
    both = head + [Step.ship(bin, shipment, loaded + kg)]
    first = head + [Step.ship(bin, shipment, loaded)]
    prove last.can_follow(both + rest) == last.can_follow(first + rest)
  }
}

proof fn loads_touch(
  head: [Step],
  tail: [Step],
  bin: Int,
  shipment: Int,
  loaded: Int,
  kg: Int,
  grain: Grain,
) {
  require leaves_alone(tail, bin)

  spec first = head + [Step.ship(bin, shipment, loaded)] + tail
  claim every spot: Spot {
    could_hold(head + [:ship(bin, shipment, loaded + kg)] + tail, grain, spot)
      == could_hold(first, grain, spot)
  }

  claim if could_hold(first, grain, :bin(bin)) { could_hold(first, grain, :outlet(shipment)) }

  if tail.last() is some(last) {
    rest = tail[..tail.size - 1]
    loads_touch(head, rest, bin, shipment, loaded, kg, grain)
  }
}

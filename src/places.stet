// The bins, shipments and sweepings that a ledger names.
import time
import ./weights { PlaceId }

pub type PlaceKind = shipment | bin | sweepings

// `number` counts the places of the same kind, from 0.
pub data Place { kind: PlaceKind, number: Size, name: Text }

// Places are numbered in the order that the ledger first names them.
pub type Places {
  pub readonly all: List<Place> = [],
  pub readonly bins: Map<Text, PlaceId> = Map(),
  pub readonly shipments: Map<Text, PlaceId> = Map(),
}

pub fn Places.new() -> Places { Places {} }

// Returns the bin of this name, and adds it if it's new.
pub fn Places.bin(edit self, name: Str) -> PlaceId {
  if @bins.get(name) is some(known) { return known }
  id = @add(Place { kind: :bin, number: @bins.size, name })
  @bins[name] = id
  id
}

// Returns the shipment of this name, and adds it if it's new.
pub fn Places.shipment(edit self, name: Str) -> PlaceId {
  if @shipments.get(name) is some(known) { return known }
  id = @add(Place { kind: :shipment, number: @shipments.size, name })
  @shipments[name] = id
  id
}

pub fn Places.add_sweepings(edit self, bin: PlaceId, date: time.Date) -> PlaceId {
  number = @all.size - @bins.size - @shipments.size
  @add(Place { kind: :sweepings, number, name: "{@all[bin].name} on {date}" })
}

fn Places.add(edit self, take place: Place) -> PlaceId {
  @all.push(place)
  @all.size - 1
}

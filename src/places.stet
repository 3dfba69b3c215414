// The bins, shipments and sweepings that a ledger names.
import time
import ./history { Spot, Step }
import ./weights { Event, PlaceId }

pub type PlaceKind = shipment | bin | sweepings

// `number` counts the places of the same kind, from 0.
pub data Place { kind: PlaceKind, number: Size, name: Text }

// Places are numbered in the order that the ledger first names them.
pub type Places {
  pub readonly all: List<Place> = [],
  pub readonly bins: Map<Text, PlaceId> = Map(),
  pub readonly shipments: Map<Text, PlaceId> = Map(),
}
  // A bin's or a shipment's number is its position in its Map.
  claim lists(@bins, :bin, @all), lists(@shipments, :shipment, @all)

pub spec fn lists(named: Map<Text, PlaceId>, kind: PlaceKind, all: [Place]) -> Bool {
  entries = named.entry_list()
  (every number, entry in entries {
    entry.value < all.size and all[entry.value].kind == kind and all[entry.value].number == number
  })
    and (every id, place in all {
      if place.kind == kind {
        place.number < entries.size and entries[place.number].value == id
      }
    })
    and every j in 0..entries.size {
      every i in 0..j { entries[i].value < entries[j].value }
    }
}

pub spec fn Places.is_bin(self, id: Int) -> Bool { 0 <= id < @all.size and @all[id].kind is :bin }

pub spec fn Places.is_outlet(self, id: Int) -> Bool { 0 <= id < @all.size and not @is_bin(id) }

pub spec fn Places.number(self, id: Int) -> Int {
  if 0 <= id < @all.size { @all[id].number } else { -1 }
}

pub spec fn Places.spot(self, id: Int) -> Spot {
  if @is_bin(id) { :bin(@number(id)) } else { :outlet(id) }
}

pub spec fn Places.has(self, spot: Spot) -> Bool {
  match spot {
    :bin(number) => 0 <= number < @bins.size
    :outlet(id) => @is_outlet(id)
  }
}

// Whether the event delivers to a bin, weighs one or draws from one, and only sweeps into an
// outlet.
pub spec fn Places.allows(self, event: Event) -> Bool {
  match event {
    :deliver(_, bin, _) | :weighup(bin, _) => @is_bin(bin)
    :transfer(from, to, _) => @is_bin(from) and to < @all.size
    :cleanout(bin, sweepings, _) => @is_bin(bin) and @is_outlet(sweepings)
  }
}

pub spec fn Places.step(self, event: Event) -> Step {
  match event {
    :deliver(parcel, bin, kg) => :deliver(parcel, @number(bin), kg)
    :transfer(from, to, kg) if @is_bin(to) => :move(@number(from), @number(to), kg)
    :transfer(from, to, kg) => :ship(@number(from), to, kg)
    :cleanout(bin, sweepings, kg) => :cleanout(@number(bin), sweepings, kg)
    :weighup(bin, kg) => :weighup(@number(bin), kg)
  }
}

// Whether these are the `earlier` places, and perhaps some new ones.
pub spec fn Places.extends(self, earlier: Places) -> Bool {
  earlier.all.is_prefix_of(@all)
    and earlier.bins.size <= @bins.size
    and every id in earlier.all.size..@all.size { not earlier.has(@spot(id)) }
}

pub fn Places.new() -> Places {
  claim result.all.is_empty()

  Places {}
}

// Returns the bin of this name, and adds it if it's new.
pub fn Places.bin(edit self, name: Str) -> PlaceId {
  claim @extends(old self), @is_bin(result), @bins.get(name) == result

  if @bins.get(name) is some(known) { return known }
  id = add(edit @all, Place { kind: :bin, number: @bins.size, name })
  @bins[name] = id
  id
}

// Returns the shipment of this name, and adds it if it's new.
pub fn Places.shipment(edit self, name: Str) -> PlaceId {
  claim @extends(old self), @is_outlet(result), @shipments.get(name) == result

  if @shipments.get(name) is some(known) { return known }
  id = add(edit @all, Place { kind: :shipment, number: @shipments.size, name })
  @shipments[name] = id
  id
}

pub fn Places.add_sweepings(edit self, bin: PlaceId, date: time.Date) -> PlaceId {
  claim @extends(old self), @is_outlet(result), result == old @all.size

  number = @all.size - @bins.size - @shipments.size
  add(edit @all, Place { kind: :sweepings, number, name: "{@all[bin].name} on {date}" })
}

fn add(edit all: List<Place>, take place: Place) -> PlaceId {
  all.push(place)
  all.size - 1
}

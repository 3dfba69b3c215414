// What happens to grain at the elevator, and the exact weights that result.

// A place holds grain. It's a bin, a shipment or the sweepings of one cleanout. A parcel is one or
// more deliveries that go into a bin together. Places and parcels are each numbered from 0.
pub type PlaceId = Size
pub type ParcelId = Size

pub type Kg = Int where it >= 0
pub type Load = Int where it >= 1

// A transfer is a move to a bin, or the loading of a shipment.
pub type Event =
  | deliver(parcel: ParcelId, bin: PlaceId, kg: Load)
  | transfer(from: PlaceId, to: PlaceId, kg: Load)
  | cleanout(bin: PlaceId, sweepings: PlaceId, kg: Kg)

// Whether the event only names places below `count`, and doesn't sweep a bin into itself.
pub fn Event.fits(self, count: Size) -> Bool {
  match self {
    :deliver(_, bin, _) => bin < count
    :transfer(from, to, _) => from < count and to < count
    :cleanout(bin, sweepings, _) => bin < count and sweepings < count and bin != sweepings
  }
}

pub type Refusal =
  | overdrawn(bin: PlaceId, held: Kg, drawn: Kg)
  | not_emptied(bin: PlaceId, held: Kg, swept: Kg)
  | too_heavy  // The total of all deliveries wouldn't fit in an Int.

pub type Weights { pub readonly held: List<Kg> = [], pub readonly delivered: Kg = 0 }
  // No kilogram is lost or made up.
  claim @held.sum() == @delivered

pub fn Weights.new() -> Weights { Weights {} }

pub fn Weights.add_place(edit self) -> PlaceId {
  claim result == old @held.size and @held == old @held + [0] and @delivered == old @delivered

  @held.push(0)
  @held.size - 1
}

// How much heavier the event makes a place.
spec fn gain(event: Event, place: Int) -> Int {
  match event {
    :deliver(_, bin, kg) => kg_at(bin, kg, place)
    :transfer(from, to, kg) => kg_at(to, kg, place) - kg_at(from, kg, place)
    :cleanout(bin, sweepings, kg) => kg_at(sweepings, kg, place) - kg_at(bin, kg, place)
  }
}

spec fn kg_at(named: Int, kg: Int, place: Int) -> Int {
  if place == named { kg } else { 0 }
}

pub fn Weights.apply(edit self, event: Event) fails Refusal {
  require event.fits(@held.size)

  claim fails == match event {
    :deliver(_, _, kg) => old @delivered + kg > Int.max_value()
    :transfer(from, _, kg) => kg > old @held[from]
    :cleanout(bin, _, kg) => kg != old @held[bin]
  }

  claim if fails { identical(self, old self) }
  claim @held.size == old @held.size
  claim if succeeds {
    every place in 0..@held.size { @held[place] == (old @held)[place] + gain(event, place) }
  }

  // Only a delivery adds grain, and a cleanout never leaves any behind.
  claim if event is not :deliver(_, _, _) { @delivered == old @delivered }
  claim if succeeds and event is :cleanout(bin, _, _) { @held[bin] == 0 }

  match event {
    :deliver(_, bin, kg) => {
      if kg > Int.max_value() - @delivered { fail :too_heavy }
      @held[bin] += kg
      @delivered += kg
    }
    :transfer(from, to, kg) => {
      if kg > @held[from] { fail :overdrawn(from, @held[from], kg) }
      @held[from] -= kg
      @held[to] += kg
    }
    :cleanout(bin, sweepings, kg) => {
      if kg > @held[bin] { fail :overdrawn(bin, @held[bin], kg) }
      if kg < @held[bin] { fail :not_emptied(bin, @held[bin], kg) }
      @held[bin] = 0
      @held[sweepings] += kg
    }
  }
}

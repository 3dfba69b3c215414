// What happens to grain at the elevator, and the exact weights that result.

// A place holds grain. It's a bin, a shipment or the sweepings of one cleanout. A parcel is one or
// more deliveries that go into a bin together. Places and parcels are each numbered from 0.
pub type PlaceId = Size
pub type ParcelId = Size

pub type Kg = Int where it >= 0
pub type Load = Int where it >= 1

// A transfer is a move to a bin, or the loading of a shipment. A weigh-up has what its bin was
// measured to hold.
pub type Event =
  | deliver(parcel: ParcelId, bin: PlaceId, kg: Load)
  | transfer(from: PlaceId, to: PlaceId, kg: Load)
  | cleanout(bin: PlaceId, sweepings: PlaceId, kg: Kg)
  | weighup(bin: PlaceId, kg: Kg)

// Whether the event only names places below `count`, and doesn't sweep a bin into itself.
pub fn Event.fits(self, count: Size) -> Bool {
  match self {
    :deliver(_, bin, _) | :weighup(bin, _) => bin < count
    :transfer(from, to, _) => from < count and to < count
    :cleanout(bin, sweepings, _) => bin < count and sweepings < count and bin != sweepings
  }
}

pub type Refusal =
  | overdrawn(bin: PlaceId, held: Kg, drawn: Kg)
  | not_emptied(bin: PlaceId, held: Kg, swept: Kg)
  | no_source(bin: PlaceId, measured: Kg)
  | too_heavy  // The total of all deliveries and overage wouldn't fit in an Int.

// `overage` and `shrink` are what the weigh-ups found above and below the book weights.
pub type Weights {
  pub readonly held: List<Kg> = [],
  pub readonly delivered: Kg = 0,
  pub readonly overage: Kg = 0,
  pub readonly shrink: Kg = 0,
  pub readonly has_weighups: Bool = false,
}
  // No kilogram is lost or made up.
  claim @held.sum() + @shrink == @delivered + @overage
  claim @delivered + @overage <= Int.max_value()

pub fn Weights.new() -> Weights { Weights {} }

pub fn Weights.add_place(edit self) -> PlaceId {
  claim result == old @held.size and @held == old @held + [0]
  claim identical(self, Weights { ..old self, held: @held })

  @held.push(0)
  @held.size - 1
}

// How much heavier the event makes a place that held `book`.
spec fn gain(event: Event, place: Int, book: Int) -> Int {
  match event {
    :deliver(_, bin, kg) => kg_at(bin, kg, place)
    :transfer(from, to, kg) => kg_at(to, kg, place) - kg_at(from, kg, place)
    :cleanout(bin, sweepings, kg) => kg_at(sweepings, kg, place) - kg_at(bin, kg, place)
    :weighup(bin, kg) => kg_at(bin, kg - book, place)
  }
}

spec fn kg_at(named: Int, kg: Int, place: Int) -> Int {
  if place == named { kg } else { 0 }
}

// How many more kilograms of deliveries and overage can be counted.
inline fn Weights.room(self) -> Kg { Int.max_value() - @delivered - @overage }

pub fn Weights.apply(edit self, event: Event) fails Refusal {
  require event.fits(@held.size)

  spec intake = old @delivered + old @overage
  claim fails == match event {
    :deliver(_, _, kg) => intake + kg > Int.max_value()
    :transfer(from, _, kg) => kg > old @held[from]
    :cleanout(bin, _, kg) => kg != old @held[bin]
    :weighup(bin, kg) =>
      (kg > 0 and old @held[bin] == 0) or intake + kg - old @held[bin] > Int.max_value()
  }

  claim if fails { identical(self, old self) }
  claim @held.size == old @held.size
  claim if succeeds {
    every place in 0..@held.size {
      @held[place] == (old @held)[place] + gain(event, place, (old @held)[place])
    }
  }

  // A weigh-up's difference is all overage or all shrink, and nothing else is either.
  spec difference = if event is :weighup(bin, kg) { kg - old @held[bin] } else { 0 }
  claim if succeeds {
    @overage == old @overage + max(difference, 0) and @shrink == old @shrink + max(-difference, 0)
  }

  claim if succeeds {
    @has_weighups == (old @has_weighups or event is :weighup(_, _))
  }

  // Only a delivery counts as delivered, and a cleanout never leaves any grain behind.
  claim if event is not :deliver(_, _, _) { @delivered == old @delivered }
  claim if succeeds and event is :cleanout(bin, _, _) { @held[bin] == 0 }

  match event {
    :deliver(_, bin, kg) => {
      if kg > @room() { fail :too_heavy }
      @held[bin] += kg
      @delivered += kg
    }
    :transfer(from, to, kg) => {
      if kg > @held[from] { fail :overdrawn(from, @held[from], kg) }
      @held[from] -= kg
      @held[to] += kg
    }
    :cleanout(bin, sweepings, kg) => {
      if kg > @held[bin] { fail :overdrawn(bin, @held[bin], kg) }
      if kg < @held[bin] { fail :not_emptied(bin, @held[bin], kg) }
      @held[bin] = 0
      @held[sweepings] += kg
    }
    :weighup(bin, kg) => {
      book = @held[bin]
      if kg > 0 and book == 0 { fail :no_source(bin, kg) }
      if kg - book > @room() { fail :too_heavy }
      if kg > book { @overage += kg - book } else { @shrink += book - kg }
      @held[bin] = kg
      @has_weighups = true
    }
  }
}

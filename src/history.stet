// What a ledger means, stated as plainly as possible: a row at a time, with no parcels, periods or
// matrices. None of this runs. The other modules' claims are in these terms.

// A bin goes by its number among the bins. An outlet is a shipment or the sweepings of a cleanout,
// and goes by its PlaceId.
pub spec type Spot = bin(Int) | outlet(Int)

// A row of the ledger, or an event that several rows were merged into.
pub spec type Step =
  | deliver(parcel: Int, bin: Int, kg: Int)
  | move(from: Int, to: Int, kg: Int)
  | ship(from: Int, shipment: Int, kg: Int)
  | cleanout(bin: Int, sweepings: Int, kg: Int)
  | weighup(bin: Int, kg: Int)

// The bin that a step takes grain out of. A weigh-up leaves it where it was, as turning a bin does.
pub spec fn Step.source(self) -> Spot? {
  match self {
    :deliver(_, _, _) => none
    :move(bin, _, _) | :ship(bin, _, _) | :cleanout(bin, _, _) | :weighup(bin, _) => Spot.bin(bin)
  }
}

pub spec fn Step.target(self) -> Spot {
  match self {
    :deliver(_, bin, _) | :move(_, bin, _) | :weighup(bin, _) => :bin(bin)
    :ship(_, outlet, _) | :cleanout(_, outlet, _) => :outlet(outlet)
  }
}

pub spec fn Step.kg(self) -> Int {
  match self {
    :deliver(_, _, kg) | :move(_, _, kg) | :ship(_, _, kg) | :cleanout(_, _, kg) => kg
    :weighup(_, kg) => kg
  }
}

pub spec fn Step.cleans(self, spot: Spot) -> Bool {
  self is :cleanout(bin, _, _) and spot == :bin(bin)
}

pub spec fn Step.delivers(self, parcel: Int) -> Bool {
  self is :deliver(own, _, _) and own == parcel
}

// How much grain the step brings to a spot, less what it takes away.
pub spec fn Step.gain(self, spot: Spot) -> Int {
  (if @target() == spot { @kg() } else { 0 }) - (if @source() == spot { @kg() } else { 0 })
}

pub spec fn held(steps: [Step], spot: Spot) -> Int {
  last = steps.last() else return 0
  if last is :weighup(bin, kg) and spot == :bin(bin) { return kg }
  held(steps[..steps.size - 1], spot) + last.gain(spot)
}

pub spec fn delivered(steps: [Step]) -> Int {
  steps.sum(step => if step is :deliver(_, _, kg) { kg } else { 0 })
}

// What a bin held just after its last weigh-up or cleanout, and all that has come into it since.
pub spec fn handled(steps: [Step], spot: Spot) -> Int {
  last = steps.last() else return 0
  so_far = handled(steps[..steps.size - 1], spot)
  match last {
    :weighup(bin, kg) if spot == :bin(bin) => kg
    :cleanout(bin, _, _) if spot == :bin(bin) => 0
    :deliver(_, to, kg) if spot == :bin(to) => so_far + kg
    :move(from, to, kg) if spot == :bin(to) and from != to => so_far + kg
    else => so_far
  }
}

// What a weigh-up found.
pub spec data Finding { bin: Int, book: Int, measured: Int, handled: Int }

pub spec fn findings(steps: [Step]) -> [Finding] {
  last = steps.last() else return []
  before = steps[..steps.size - 1]
  :weighup(bin, measured) = last else return findings(before)
  findings(before) + [
    Finding { bin, book: held(before, :bin(bin)), measured, handled: handled(before, :bin(bin)) },
  ]
}

pub spec fn overage(steps: [Step]) -> Int {
  findings(steps).sum(found => max(found.measured - found.book, 0))
}

pub spec fn shrink(steps: [Step]) -> Int {
  findings(steps).sum(found => max(found.book - found.measured, 0))
}

// All the kilograms that have to be accounted for.
pub spec fn intake(steps: [Step]) -> Int { delivered(steps) + overage(steps) }

// Whether the step's bin holds enough for it, and for a cleanout no more than that. A weigh-up
// can't find grain in a bin that had none.
pub spec fn Step.can_follow(self, before: [Step]) -> Bool {
  match self {
    :deliver(_, _, _) => true
    :move(bin, _, kg) | :ship(bin, _, kg) => kg <= held(before, :bin(bin))
    :cleanout(bin, _, kg) => kg == held(before, :bin(bin))
    :weighup(bin, kg) => kg == 0 or held(before, :bin(bin)) > 0
  }
}

pub spec fn balances(steps: [Step]) -> Bool {
  last = steps.last() else return true
  before = steps[..steps.size - 1]
  balances(before) and last.can_follow(before)
}

// The grain that one step delivers, by its position, or the grain of a whole parcel.
pub spec type Grain = row(Int) | parcel(Int)

// Whether any of the grain could be in the spot after these steps. It never looks at a weight.
pub spec fn could_hold(steps: [Step], grain: Grain, spot: Spot) -> Bool {
  last = steps.last() else return false
  before = steps[..steps.size - 1]
  is_brought = match last {
    :deliver(parcel, _, _) => grain == :row(before.size) or grain == :parcel(parcel)
    :move(bin, _, _) | :ship(bin, _, _) | :cleanout(bin, _, _) =>
      could_hold(before, grain, :bin(bin))
    :weighup(_, _) => false
  }

  (could_hold(before, grain, spot) and not last.cleans(spot))
    or (is_brought and spot == last.target())
}

// The rest of this file checks those definitions against the rules in NOTES.md, by other words.

// If the steps balance, no spot is ever overdrawn, not even for a moment.
pub proof fn nothing_is_overdrawn(steps: [Step], count: Int, spot: Spot) {
  require balances(steps), 0 <= count <= steps.size, every step in steps { step.kg() >= 0 }

  claim held(steps[..count], spot) >= 0
}

// A bin never holds more than it has handled, so no shrink is above 100%, and a bin that has
// handled nothing has no difference to take a percentage of.
pub proof fn holds_only_what_it_handled(steps: [Step], bin: Int) {
  require balances(steps), every step in steps { step.kg() >= 0 }

  claim held(steps, :bin(bin)) <= handled(steps, :bin(bin))
}

// A contact ends only at a cleanout of that very bin, however empty it has been run.
pub proof fn only_a_cleanout_clears(steps: [Step], count: Int, grain: Grain, spot: Spot) {
  require 0 <= count <= steps.size, could_hold(steps[..count], grain, spot)
  require every at in count..steps.size { not steps[at].cleans(spot) }

  claim could_hold(steps, grain, spot)
}

pub proof fn a_cleanout_clears(steps: [Step], cleanout: Step, grain: Grain, spot: Spot) {
  require cleanout.cleans(spot)

  claim not could_hold(steps + [cleanout], grain, spot)
}

// A weigh-up neither adds a contact nor removes one, even if it finds its bin empty.
pub proof fn a_weighup_keeps_contacts(steps: [Step], bin: Int, kg: Int, grain: Grain, spot: Spot) {
  claim could_hold(steps + [:weighup(bin, kg)], grain, spot) == could_hold(steps, grain, spot)
}

// Whether a single kernel could come in at the step `first`, and be in `route[at]` after each step
// from then on. A step may leave it where it is, unless that's cleaned, or may carry it along.
pub spec fn is_route(steps: [Step], first: Int, route: [Spot]) -> Bool {
  0 <= first < steps.size
    and route.size == steps.size
    and steps[first] is :deliver(_, _, _)
    and route[first] == steps[first].target()
    and every at in first + 1..steps.size {
      (route[at] == route[at - 1] and not steps[at].cleans(route[at]))
        or (steps[at].source() == route[at - 1] and steps[at].target() == route[at])
    }
}

// Wherever one kernel of a delivery could end up, there's a contact.
pub proof fn no_route_is_missed(steps: [Step], first: Int, route: [Spot]) {
  require is_route(steps, first, route)

  claim could_hold(steps, :row(first), route[route.size - 1])

  if first < steps.size - 1 {
    no_route_is_missed(steps[..steps.size - 1], first, route[..route.size - 1])
  }
}

// There's no contact without such a route, and this finds it.
pub spec fn route_to(steps: [Step], first: Int, spot: Spot) -> [Spot] {
  claim result.size == steps.size
  claim if could_hold(steps, :row(first), spot) {
    is_route(steps, first, result) and result[result.size - 1] == spot
  }

  last = steps.last() else return []
  before = steps[..steps.size - 1]
  has_stayed = could_hold(before, :row(first), spot) and not last.cleans(spot)
  route_to(before, first, if has_stayed { spot } else { last.source() else spot }) + [spot]
}

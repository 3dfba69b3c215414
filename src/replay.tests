// The plain version: it replays each row on its own, with no periods, matrices or vectors, and
// calls none of the program's code. As it goes, it writes the same rows as a ledger for the
// program.
import random
import ./samples { header }

// `shares` has an entry for each delivery that could be in the lot, even if its share is 0.
pub data Lot { kg: Int = 0, shares: Map<Text, F64> = Map() }

pub data Weighup { date: Text, bin: Text, book: Int, measured: Int, handled: Int }

// A lot's key is its kind and name, such as "bin B1" or "shipment T0". `gained` and `lost` have the
// kilograms of each delivery that weigh-ups have added and written off.
pub type Replay {
  pub readonly csv: Text = header,
  pub readonly lots: Map<Text, Lot> = Map(),
  pub readonly proteins: Map<Text, F64> = Map(),
  pub readonly gained: Map<Text, F64> = Map(),
  pub readonly lost: Map<Text, F64> = Map(),
  pub readonly weighups: List<Weighup> = [],
  handled: Map<Int, Int> = Map(),
  day: Int = 0,
}

pub type Few = Int where 0 <= it <= 3

// How much of a bin is drawn.
pub type Portion = one_kg | third | all_but_one_kg | everything

pub type Weight = Int where 1 <= it <= 1_000_000_000_000

// What a weigh-up finds. A bin that's empty on the book is always found empty.
pub type Reading = as_booked | one_kg_more | tenth_less | nothing | exactly(Weight)

pub type Step =
  | deliver(bin: Few, kg: Weight)
  | move(from: Few, to: Few, Portion)
  | ship(from: Few, shipment: Few, Portion)
  | cleanout(bin: Few)
  | weighup(bin: Few, Reading)
  | next_day

// For a test that runs the whole command many times.
pub type FewSteps = List<Step> where it.size <= 12

// Starting with grain in two bins lets more of a test's generated steps do something. The longer
// starts also give it a train or two to ask about.
pub const stock: List<Step> = [:deliver(0, 1000), :deliver(1, 77)]
pub const stock_and_train: List<Step> = stock + [Step.ship(0, 0, :third)]
pub const stock_and_trains: List<Step> = stock_and_train + [Step.ship(1, 1, :third)]

pub fn of_steps(steps: [Step]) -> Replay {
  var replay = Replay {}
  for step in steps {
    match step {
      :deliver(bin, kg) => replay.deliver(bin, kg)
      :move(from, to, portion) => replay.move(from, to, portion)
      :ship(from, shipment, portion) => replay.ship(from, shipment, portion)
      :cleanout(bin) => replay.cleanout(bin)
      :weighup(bin, reading) => replay.weigh_up(bin, reading)
      :next_day => replay.day += 1
    }
  }

  replay
}

// Returns a longer history than generated steps make. About two of its `rows` in five are
// deliveries. If it has weigh-ups, they come on top of those rows.
pub fn of_season(
  seed: u64,
  rows: Int,
  bins: Int,
  rows_a_day: Int,
  has_weighups: Bool = false,
) -> Replay {
  var replay = Replay {}, rng = random.new(seed)
  for _ in 0..rows {
    bin = rng.below(bins)
    portion = Portion.all[rng.below(4)]
    match rng.below(20) {
      0..=7 => replay.deliver(bin, 1 + rng.below(40_000))
      8..=15 => replay.move(bin, rng.below(bins), portion)
      16..=18 => replay.ship(bin, rng.below(12), portion)
      else => replay.cleanout(bin)
    }

    if has_weighups and rng.below(4) == 0 {
      readings: List<Reading> = [
        :as_booked,
        :one_kg_more,
        :tenth_less,
        :nothing,
        :exactly(1),
        :exactly(1_000_000_000_000),
      ]
      replay.weigh_up(rng.below(bins), readings[rng.below(readings.size)])
    }

    if rng.below(rows_a_day) == 0 { replay.day += 1 }
  }

  replay
}

// The ledger's lines, with just README.md's columns or, for the general reader, with one more.
pub fn Replay.lines(self, is_usual: Bool) -> List<Text> {
  @csv.lines().map(line => if is_usual { "{line}\n" } else { "{line},\n" })
}

fn Replay.date(self) -> Text { "{2000 + @day}-09-01" }

fn Replay.deliver(edit self, bin: Int, kg: Int) {
  number = @proteins.size
  @proteins["D{number}"] = F64(8 + number % 9)
  @csv.add("{@date()},deliver,D{number},,B{bin},{kg},F{number % 3},{8 + number % 9}\n")
  @add("bin B{bin}", Lot { kg, shares: Map.of_pairs([("D{number}", 1.0)]) })
  @handled.get_or_insert(bin, 0) += kg
}

fn Replay.move(edit self, from: Int, to: Int, portion: Portion) {
  kg = @kg_of(from, portion) else return
  @csv.add("{@date()},move,,B{from},B{to},{kg},,\n")
  @add("bin B{to}", @draw(from, kg))
  if from != to { @handled.get_or_insert(to, 0) += kg }
}

fn Replay.ship(edit self, from: Int, shipment: Int, portion: Portion) {
  kg = @kg_of(from, portion) else return
  @csv.add("{@date()},ship,T{shipment},B{from},,{kg},,\n")
  @add("shipment T{shipment}", @draw(from, kg))
}

// A bin is cleaned at most once a day here, so that its sweepings have a key of their own.
fn Replay.cleanout(edit self, bin: Int) {
  sweepings = "sweepings B{bin} on {@date()}"
  if @lots.has(sweepings) { return }
  contents = replace(edit @lots.get_or_insert("bin B{bin}", Lot {}), Lot {})
  @csv.add("{@date()},cleanout,,B{bin},,{contents.kg},,\n")
  @lots[sweepings] = contents
  @handled[bin] = 0
}

// It's the same grain, so its shares stay as they are.
fn Replay.weigh_up(edit self, bin: Int, reading: Reading) {
  date = @date()
  edit lot = @lots.get_or_insert("bin B{bin}", Lot {})
  kg = match reading {
    _ if lot.kg == 0 => 0
    :as_booked => lot.kg
    :one_kg_more => lot.kg + 1
    :tenth_less => lot.kg - lot.kg / 10
    :nothing => 0
    :exactly(measured) => measured
  }

  @csv.add("{date},weighup,,B{bin},,{kg},,\n")
  for delivery, share in lot.shares {
    @gained.get_or_insert(delivery, 0.0) += share * F64(max(kg - lot.kg, 0))
    @lost.get_or_insert(delivery, 0.0) += share * F64(max(lot.kg - kg, 0))
  }

  handled = replace(edit @handled.get_or_insert(bin, 0), kg)
  @weighups.push(Weighup { date, bin: "B{bin}", book: lot.kg, measured: kg, handled })
  lot.kg = kg
}

// Returns none if that portion of the bin is nothing.
fn Replay.kg_of(self, bin: Int, portion: Portion) -> Int? {
  held = (try @lots.get("bin B{bin}")).kg
  kg = match portion {
    :one_kg => min(held, 1)
    :third => held / 3
    :all_but_one_kg => held - 1
    :everything => held
  }

  if kg > 0 { kg } else { none }
}

fn Replay.draw(edit self, bin: Int, kg: Int) -> Lot {
  edit lot = @lots["bin B{bin}"]
  lot.kg -= kg
  Lot { kg, shares: lot.shares }
}

// The new shares are the weighted average of the two lots'.
fn Replay.add(edit self, key: Str, added: Lot) {
  edit lot = @lots.get_or_insert(key, Lot {})
  total = F64(lot.kg + added.kg)
  var shares = Map<Text, F64>()
  for delivery, share in lot.shares { shares[delivery] = share * F64(lot.kg) / total }
  for delivery, share in added.shares {
    shares.get_or_insert(delivery, 0.0) += share * F64(added.kg) / total
  }

  lot = Lot { kg: lot.kg + added.kg, shares }
}

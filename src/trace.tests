import ./deliveries { DeliveryId }
import ./replay { Replay, Step }
import ./samples { header }
import ./segment
import ./scanner
import ./kept

const tolerance = 1e-9

// Returns each place's kilograms of a delivery, or none where there's no contact.
fn spread(parsed: Ledger, delivery: DeliveryId) -> List<F64?> {
  (parcel, kg) = (parsed.parcel_of(delivery), F64(parsed.kg_of(delivery)))
  contents = forward(parsed, parcel, id => if id == parcel { kg } else { 0.0 })
  contents.map(content => if content.is_contact { content.amount } else { none })
}

// Returns a delivery's kilograms in one lane's shipment, or none if it has no contact.
fn in_lane(parsed: Ledger, fates: Fates, lane: Size, delivery: DeliveryId) -> F64? {
  F64(parsed.kg_of(delivery)) * try fates.fraction(parsed.parcel_of(delivery), lane)
}

// Returns the first delivery's kilograms in a shipment, which have to be the same in both
// directions.
fn first_kg_in(parsed: Ledger, shipment: Str) -> F64? {
  place = parsed.find_shipment(shipment) else panic("it was shipped")
  delivery = kept.ids(parsed)[0]
  kg = spread(parsed, delivery)[place]
  expect in_lane(parsed, backward(parsed, [place]), 0, delivery) == kg
  kg
}

fn expect_close(estimate: F64?, lot: replay.Lot, delivery: Str) {
  share = lot.shares.get(delivery)
  expect (estimate is none) == (share is none)
  if estimate is some(kg) and share is some(expected) {
    expect (kg - expected * F64(lot.kg)).abs() <= tolerance * F64(lot.kg)
  }
}

// Compares every place's weight, contacts and shares with the plain replay's.
fn expect_same(plain: Replay, segment_bytes: Size) {
  parsed = ledger.parse(plain.csv, scanner.everything, segment_bytes)
  lots = parsed.places.all.map(place => plain.lots["{place.kind.name} {place.name}"])
  expect lots.size == plain.lots.size and lots.map(lot => lot.kg) == parsed.weights.held

  for id in kept.ids(parsed) {
    for place, kg in spread(parsed, id) { expect_close(kg, lots[place], kept.name(parsed, id)) }
  }

  shipments = parsed.places.shipments.values()
  expect contact_counts(parsed) == shipments.map(id => Int(lots[id].shares.size))
  for block in shipments.chunks(lanes) {
    fates = backward(parsed, block)
    for lane, shipment in block {
      for id in kept.ids(parsed) {
        expect_close(in_lane(parsed, fates, lane, id), lots[shipment], kept.name(parsed, id))
      }
    }
  }
}

test "matches plain replay" (steps: List<Step>) {
  expect_same(replay.of_steps(replay.stock + steps), each(1, 100, segment.max_bytes))
}

test "matches plain replay over a season, with short and long periods" {
  plain =
    replay.of_season(each(1, 2), rows: 600, bins: each(3, 20, 90), rows_a_day: each(1, 25, 5000))
  expect plain.proteins.size > 192
  expect_same(plain, segment.max_bytes)
}

test "matches plain replay over a season with weigh-ups" {
  plain =
    replay.of_season(1, rows: 400, bins: each(3, 90), rows_a_day: each(1, 5000), has_weighups: true)
  expect_same(plain, each(2000, segment.max_bytes))
}

test "a contact outlives a share that's too small for a float" {
  // Each round dilutes the first delivery a trillionfold.
  var steps: List<Step> = [:deliver(0, 1)]
  has_many_periods = each(false, true)
  for _ in 0..40 {
    steps.extend([:deliver(0, 1_000_000_000_000), :ship(0, 0, :all_but_one_kg)])
    if has_many_periods { steps.push(:next_day) }
  }

  steps.push(:ship(0, 1, :everything))
  expect first_kg_in(ledger.parse(replay.of_steps(steps).csv), "T1") == 0.0
}

test "running a bin empty doesn't clear it, and a cleanout does" {
  is_cleaned = each(false, true)
  pause: List<Step> = if each(false, true) { [:next_day] } else { [] }
  var steps: List<Step> = [:deliver(0, 50), :ship(0, 0, :everything)]
  steps.extend(pause)
  if is_cleaned { steps.push(:cleanout(0)) }
  steps.extend(pause)
  steps.extend([:deliver(0, 50), :ship(0, 1, :everything)])

  parsed = ledger.parse(replay.of_steps(steps).csv)
  expect first_kg_in(parsed, "T1") == if is_cleaned { none } else { 0.0 }
}

test "each delivery and shipment is counted once, at the edges of a word and of a block" {
  count = each(1, 63, 64, 65, shipments_each, 2 * shipments_each + 1)
  rows = List.filled_by(
    count,
    n => "2026-09-01,deliver,D{n},,A,2,Ames,12\n2026-09-01,ship,T{n},A,,1,,\n",
  )
  parsed = ledger.parse(header + rows.join(""))
  expect contact_counts(parsed) == List.filled_by(count, n => n + 1)
}

test "a minute fraction of a huge delivery still fills a small shipment" {
  rows = """
    2026-09-01,deliver,D0,,A,9000000000000000000,Ames,12
    2026-09-01,move,,A,B,1,,
    2026-09-0{each(1, 2)},deliver,D1,,B,3,Bo,12
    2026-09-03,ship,T,B,,1,,
    """
  parsed = ledger.parse(header + rows)
  expect ((first_kg_in(parsed, "T") else 0.0) - 0.25).abs() <= tolerance
}

test "estimates keep their tolerance through the largest corrections" {
  // The bin starts the second day empty, with a contact. Each round multiplies what's in it by
  // about 1e17, and then takes that off again, so the factors alone would soon leave a float's
  // range.
  (per_day, undo) = (each(1, 1000), each("weighup,,A,,4", "ship,U,A,,299999999999999996"))
  var rows = """
    2000-09-01,deliver,D0,,A,7,Ames,12
    2000-09-01,ship,U,A,,7,,
    2001-09-01,deliver,D1,,A,1,Bo,12
    2001-09-01,deliver,D2,,A,3,Cho,12

    """
  for round in 0..30 {
    date = "{2001 + round / per_day}-09-01"
    rows.add("{date},weighup,,A,,300000000000000000,,\n{date},{undo},,\n")
  }

  parsed = ledger.parse("{header}{rows}2040-09-01,ship,T,A,,4,,")
  expect_parts(parsed, "T", [0.0, 1.0, 3.0])
}

test "one kilogram can become all that can be counted" {
  rows = """
    2026-09-01,deliver,D0,,A,1,Ames,12
    2026-09-0{each(1, 2)},weighup,,A,,{Int.max_value()},,
    2026-09-0{each(2, 3)},ship,T,A,,{Int.max_value()},,
    """
  expect_parts(ledger.parse(header + rows), "T", [F64(Int.max_value())])
}

// Checks each delivery's kilograms in a shipment, in both directions.
fn expect_parts(parsed: Ledger, shipment: Str, expected: [F64]) {
  place = parsed.find_shipment(shipment) else panic("it was shipped")
  fates = backward(parsed, [place])
  for at, id in kept.ids(parsed) {
    for estimate in [spread(parsed, id)[place], in_lane(parsed, fates, 0, id)] {
      expect estimate is some(kg) and (kg - expected[at]).abs() <= tolerance * expected.sum()
    }
  }
}

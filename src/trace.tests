import ./replay { Replay, Step }

const tolerance = 1e-9

// Returns each place's kilograms of a delivery, or none where there's no contact.
fn spread(parsed: Ledger, matrices: [Matrix], delivery: DeliveryId) -> List<F64?> {
  contents = forward(parsed, matrices, id => {
    Content { amount: F64(Int(id == delivery)), is_contact: id == delivery }
  })

  contents.map(content => if content.is_contact { content.amount } else { none })
}

// Returns each delivery's kilograms in one lane's shipment, or none if it has no contact.
fn lane_of(fates: [Fate], lane: Size) -> List<F64?> {
  fates.map(fate => if (fate.contacts >> lane) & 1 == 1 { fate.amounts[lane] } else { none })
}

// Returns a delivery's kilograms in a shipment, which have to be the same in both directions.
fn kg_in(parsed: Ledger, shipment: Str, delivery: DeliveryId) -> F64? {
  matrices = mixing.matrices(parsed.periods)
  place = parsed.find_shipment(shipment) else panic("it was shipped")
  kg = spread(parsed, matrices, delivery)[place]
  expect lane_of(backward(parsed, matrices, [place]), 0)[delivery] == kg
  kg
}

fn expect_close(estimate: F64?, lot: replay.Lot, delivery: Str) {
  share = lot.shares.get(delivery)
  expect (estimate is none) == (share is none)
  if estimate is some(kg) and share is some(expected) {
    expect (kg - expected * F64(lot.kg)).abs() <= tolerance * F64(lot.kg)
  }
}

// Compares every place's weight, contacts and shares with the plain replay's.
fn expect_same(plain: Replay, entries_each: Size) {
  parsed = ledger.parse(plain.csv)
  matrices = mixing.matrices(parsed.periods, entries_each)
  lots = parsed.places.map(place => plain.lots["{place.kind.name} {place.name}"])
  expect lots.size == plain.lots.size and lots.map(lot => lot.kg) == parsed.weights.held

  for id, delivery in parsed.deliveries {
    for place, kg in spread(parsed, matrices, id) { expect_close(kg, lots[place], delivery.name) }
  }

  shipments =
    List.filled_by(lots.size, id => PlaceId(id)).filter(id => parsed.places[id].kind is :shipment)
  expect contact_counts(parsed, matrices, shipments)
    == shipments.map(id => Int(lots[id].shares.size))
  for block in shipments.chunks(lanes) {
    fates = backward(parsed, matrices, block)
    for lane, shipment in block {
      for id, kg in lane_of(fates, lane) {
        expect_close(kg, lots[shipment], parsed.deliveries[id].name)
      }
    }
  }
}

test "matches plain replay" (steps: List<Step>) {
  // Starting with grain in two bins lets more of the steps do something.
  stock: List<Step> = [:deliver(0, 1000), :deliver(1, 77)]
  expect_same(replay.of_steps(stock + steps), each(1, 3, mixing.max_entries))
}

test "matches plain replay over a season, with short and long periods" {
  plain = replay.of_season(each(1, 2), rows: 600, bins: each(3, 20), rows_a_day: each(1, 25, 5000))
  expect plain.proteins.size > 192
  expect_same(plain, mixing.max_entries)
}

test "a contact outlives a share that's too small for a float" {
  // Each round dilutes the first delivery a trillionfold.
  var steps: List<Step> = [:deliver(0, 1)]
  has_many_periods = each(false, true)
  for _ in 0..40 {
    steps.extend([:deliver(0, 1_000_000_000_000), :ship(0, 0, :all_but_one_kg)])
    if has_many_periods { steps.push(:next_day) }
  }

  steps.push(:ship(0, 1, :everything))
  expect kg_in(ledger.parse(replay.of_steps(steps).csv), "T1", 0) == 0.0
}

test "running a bin empty doesn't clear it, and a cleanout does" {
  is_cleaned = each(false, true)
  pause: List<Step> = if each(false, true) { [:next_day] } else { [] }
  var steps: List<Step> = [:deliver(0, 50), :ship(0, 0, :everything)]
  steps.extend(pause)
  if is_cleaned { steps.push(:cleanout(0)) }
  steps.extend(pause)
  steps.extend([:deliver(0, 50), :ship(0, 1, :everything)])

  parsed = ledger.parse(replay.of_steps(steps).csv)
  expect kg_in(parsed, "T1", 0) == if is_cleaned { none } else { 0.0 }
}

test "each delivery and shipment is counted once, at the edges of a word and of a block" {
  count = each(1, 63, 64, 65, shipments_each, 2 * shipments_each + 1)
  rows = List.filled_by(
    count,
    n => "2026-09-01,deliver,D{n},,A,2,Ames,12\n2026-09-01,ship,T{n},A,,1,,\n",
  )
  parsed = ledger.parse(replay.of_steps([]).csv + rows.join(""))
  shipments = List.filled_by(count, n => PlaceId(n + 1))
  expect contact_counts(parsed, mixing.matrices(parsed.periods), shipments)
    == List.filled_by(count, n => n + 1)
}

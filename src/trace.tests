import ./replay { Replay, Step }

const tolerance = 1e-9

// Compares every place's weight, contacts and shares with the plain replay's.
fn expect_same(plain: Replay, entries_each: Size) {
  parsed = ledger.parse(plain.csv)
  matrices = mixing.matrices(parsed.periods, entries_each)
  lots = parsed.places.map(place => plain.lots["{place.kind.name} {place.name}"])
  expect lots.size == plain.lots.size and lots.map(lot => lot.kg) == parsed.weights.held

  for first in 0..parsed.deliveries.size by block_size {
    block = traced(matrices, lots.size, first)
    for place, lot in lots {
      for delivery in first..min(first + block_size, parsed.deliveries.size) {
        share = lot.shares.get(parsed.deliveries[delivery].name)
        estimate = block.kg(place, delivery)
        expect (estimate is none) == (share is none)
        if estimate is some(kg) and share is some(expected) {
          expect (kg - expected * F64(lot.kg)).abs() <= tolerance * F64(lot.kg)
        }
      }
    }
  }
}

test "matches plain replay" (steps: List<Step>) {
  // Starting with grain in two bins lets more of the steps do something.
  stock: List<Step> = [:deliver(0, 1000), :deliver(1, 77)]
  expect_same(replay.of_steps(stock + steps), each(1, 3, mixing.max_entries))
}

test "matches plain replay over several blocks, with short and long periods" {
  plain = replay.of_season(each(1, 2), rows: 600, bins: each(3, 20), rows_a_day: each(1, 25, 5000))
  expect plain.proteins.size > 3 * block_size
  expect_same(plain, mixing.max_entries)
}

test "a contact outlives a share that's too small for a float" {
  // Each round dilutes the first delivery a trillionfold.
  var steps: List<Step> = [:deliver(0, 1)]
  has_many_periods = each(false, true)
  for _ in 0..40 {
    steps.extend([:deliver(0, 1_000_000_000_000), :ship(0, 0, :all_but_one_kg)])
    if has_many_periods { steps.push(:next_day) }
  }

  steps.push(:ship(0, 1, :everything))
  parsed = ledger.parse(replay.of_steps(steps).csv)
  last = parsed.find_shipment("T1") else panic("it was shipped")
  expect block_with(parsed, 0).kg(last, 0) == 0.0
}

test "running a bin empty doesn't clear it, and a cleanout does" {
  is_cleaned = each(false, true)
  pause: List<Step> = if each(false, true) { [:next_day] } else { [] }
  var steps: List<Step> = [:deliver(0, 50), :ship(0, 0, :everything)]
  steps.extend(pause)
  if is_cleaned { steps.push(:cleanout(0)) }
  steps.extend(pause)
  steps.extend([:deliver(0, 50), :ship(0, 1, :everything)])

  parsed = ledger.parse(replay.of_steps(steps).csv)
  later = parsed.find_shipment("T1") else panic("it was shipped")
  expect block_with(parsed, 0).kg(later, 0) == if is_cleaned { none } else { 0.0 }
}

test "a fold sees each delivery once and in order, at the edges of a block" {
  count = each(1, 63, 64, 65, 128, fold_parts * block_size + 1)
  rows = List.filled_by(count, n => "2026-09-01,deliver,D{n},,A,{n + 1},Ames,12\n")
  parsed = ledger.parse(replay.of_steps([]).csv + rows.join(""))
  seen = fold_blocks(
    parsed,
    List<(Int, F64)>(),
    (edit found, block) => block.each_in(0, (delivery, kg) => found.push((delivery, kg))),
    (edit found, take later) => found.append(later),
  )
  expect seen == List.filled_by(count, delivery => (delivery, F64(delivery + 1)))
  expect block_with(parsed, count - 1).kg(0, count - 1) == F64(count)
}

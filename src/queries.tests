import ./plain_reports { listed }
import ./replay { Lot, Replay, Step }
import ./segment
import ./scanner
import ./kept

const tolerance = 1e-9

// Checks each query's answers against the plain replay's lots.
fn expect_answers(plain: Replay, segment_bytes: Size = segment.max_bytes) {
  parsed = ledger.parse(plain.csv, scanner.everything, segment_bytes)
  lots = parsed.places.all.map(place => plain.lots["{place.kind.name} {place.name}"])
  shipments =
    List.filled_by(lots.size, id => id).filter(id => parsed.places.all[id].kind is :shipment)

  found = summaries(parsed)
  expect found.map(summary => Int(summary.shipment)) == shipments
  for summary in found {
    lot = lots[summary.shipment]
    protein = lot.shares.map((name, share) => share * plain.proteins[name]).sum()
    expect summary.contacts == lot.shares.size and (summary.protein - protein).abs() <= tolerance
    expect_makeup(parsed, summary.shipment, lot)
  }

  rejected = shipments.last_items(3).map(id => PlaceId(id))
  for at_least in 1..=rejected.size { expect_suspects(parsed, rejected, at_least, lots) }

  // A season has more shipments than one pass follows.
  for at_least in [1, 9] {
    expect_suspects(parsed, shipments.map(id => PlaceId(id)), at_least, lots)
  }

  // Each reach goes through all the matrices, so a long ledger has only some of its deliveries
  // tried.
  ids = kept.ids(parsed)
  for at in 0..ids.size by 1 + ids.size / 10 { expect_reach(parsed, ids[at], lots, plain) }
}

fn expect_makeup(parsed: Ledger, shipment: PlaceId, lot: Lot) {
  parts = listed(parsed, [shipment], 1, :kg).flat_map(suspect => suspect.parts)
  expect parts.map(part => kept.name(parsed, part.delivery)).sorted()
    == lot.shares.map((name, _) => name[..]).sorted()
  for at, part in parts {
    expect part.place == shipment and is_close(parsed, part, lot)
    expect at == 0 or parts[at - 1].kg >= part.kg
  }
}

fn expect_reach(parsed: Ledger, delivery: DeliveryId, lots: [Lot], plain: Replay) {
  parts = reach(parsed, delivery)
  name = kept.name(parsed, delivery)
  expect parts.map(part => Int(part.place)).sorted()
    == List.filled_by(lots.size, id => id).filter(id => lots[id].shares.has(name))
  expect parts.all(part => part.delivery == delivery and is_close(parsed, part, lots[part.place]))

  // All of the delivery and its overage is somewhere, or was written off as shrink.
  intake = F64(parsed.kg_of(delivery)) + (plain.gained.get(name) else 0.0)
  shrink = plain.lost.get(name) else 0.0
  expect (parts.sum(part => part.kg) + shrink - intake).abs() <= tolerance * intake
}

fn expect_suspects(parsed: Ledger, rejected: [PlaceId], at_least: Int, lots: [Lot]) {
  found = listed(parsed, rejected, at_least, :share)
  names = kept.ids(parsed).map(delivery => kept.name(parsed, delivery))
  expect found.map(suspect => kept.name(parsed, suspect.delivery)).sorted()
    == names.filter(name => rejected.count(id => lots[id].shares.has(name)) >= at_least).sorted()

  var previous = (rejected.size, 1.0)
  for suspect in found {
    name = kept.name(parsed, suspect.delivery)
    expect suspect.parts.map(part => part.place) == rejected.filter(id => lots[id].shares.has(name))
    expect suspect.parts.all(part => is_close(parsed, part, lots[part.place]))

    var smallest = 1.0
    for part in suspect.parts { smallest = min(smallest, lots[part.place].shares[name]) }
    expect (suspect.parts.size, smallest - tolerance) <= previous
    previous = (suspect.parts.size, smallest)
  }
}

fn is_close(parsed: Ledger, part: Part, lot: Lot) -> Bool {
  expected = lot.shares[kept.name(parsed, part.delivery)] * F64(lot.kg)
  (part.kg - expected).abs() <= tolerance * F64(lot.kg)
}

test "the answers match plain replay" (steps: List<Step>) {
  expect_answers(replay.of_steps(replay.stock_and_trains + steps), each(100, segment.max_bytes))
}

test "the answers match plain replay over a season" {
  plain = replay.of_season(3, rows: 400, bins: 8, rows_a_day: 20, has_weighups: each(false, true))
  expect plain.lots.count((key, _) => key.starts_with("shipment")) > trace.lanes
  expect_answers(plain, each(2000, segment.max_bytes))
}

test "a ledger with no rows has no shipments" { expect_answers(replay.of_steps([])) }

test "traces are ranked by their estimates, until those fall below 1e-100 kg" {
  // Each round dilutes the first two deliveries a trillionfold, and the second is the larger.
  (rounds, expected) = each((8, ["D1", "D0"]), (9, ["D0", "D1"]))
  var steps: List<Step> = [:deliver(0, 1), :deliver(0, 2)]
  for _ in 0..rounds {
    steps.extend([:deliver(0, 1_000_000_000_000), :move(0, 1, :all_but_one_kg)])
  }

  steps.push(:ship(0, 0, :everything))
  parsed = ledger.parse(replay.of_steps(steps).csv)
  found = listed(parsed, parsed.places.shipments.values(), 1, :kg)
  expect found.last_items(2).map(suspect => kept.name(parsed, suspect.delivery)) == expected
}

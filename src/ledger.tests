import ./kept
import ./replay
import ./samples { first_row, harvest, header }

test "rows become events, in a period for each day" {
  ledger = parse(
    header + first_row + """
      2026-09-02,move,,A,B,60,,
      2026-09-05,ship,A,B,,10,,
      2026-09-05,ship,A,A,,38,,
      2026-09-05,cleanout,,A,,2,,
      """
  )

  // The shipment A isn't the bin A.
  expect ledger.places.all.map(place => "{place.kind.name} {place.name}")
    == ["bin A", "bin B", "shipment A", "sweepings A on 2026-09-05"]
  expect ledger.weights.held == [0, 50, 48, 2]
  expect kept.rows(ledger) == [("D1", "Ames", 100, 12.5)]
  expect ledger.mixer.matrices.count() == 2
  expect ledger.find_shipment("A") == 2 and ledger.find_shipment("B") is none
  expect ledger.find_delivery("D1") == DeliveryId { segment: 0, at: 0 }
    and ledger.find_delivery("d1") is none
}

test "two of a segment's numbers for one bin would be noticed" {
  var known = Places.new()
  (train, north, south) = (known.shipment("T"), known.bin("North"), known.bin("South"))
  expect train == 0 and not has_bin_twice([south, north], known)
  expect has_bin_twice([north, south, north], known)
}

test "a date can't go backward, even from one segment to the next" {
  text = "{header}{first_row}2026-09-01,move,,A,B,1,,\n"
  expect parse(text, scanner.everything, each(1, first_row.size, max_bytes)) fails Invalid {
    line: 3,
    message: "2026-09-01 is listed after 2026-09-02, but rows must be in time order",
  }
}

test "any one row that overdraws is refused, whatever comes later" (
  steps: List<replay.Step>,
  bin: replay.Few,
  other: replay.Few,
) {
  // The loads just before and after the extra row can be merged with it.
  around: List<replay.Step> = [:deliver(bin, 3), :ship(bin, other, :one_kg)]
  before = replay.of_steps(steps + around)
  is_usual = each(true, false)
  lines = before.lines(is_usual)
  date = lines[lines.size - 1].first_bytes(10)
  held = before.lots["bin B{bin}"].kg
  (draw, kg) = each(
    ("ship,T{other},B{bin},", held + 1),
    ("move,,B{bin},B{other}", held + 1),
    ("cleanout,,B{bin},", held + 1),
    ("cleanout,,B{bin},", held - 1),
  )
  end = if is_usual { "\n" } else { ",\n" }
  refill = "{date},deliver,Refill,,B{bin},10,Bo,9{end}{date},ship,T{other},B{bin},,1,,{end}"
  segment_bytes = each(100, max_bytes)
  line = lines.size + 1
  text = lines.join("")
  _ = parse("{text}{date},{draw},{held},,{end}{refill}", scanner.everything, segment_bytes)
  _ = parse(
    "{text}{date},{draw},{kg},,{end}{refill}",
    scanner.everything,
    segment_bytes,
  ) catch fault {
    expect fault.line == line
    return
  }

  panic("{kg} kg was accepted from a bin with {held}")
}

test "a damaged ledger is refused or balances" (position: u16, new_byte: u8?) {
  var input = copy harvest
  index = Int(position) % input.size
  if new_byte is some(byte) { input[index] = byte } else { input.truncate(index) }
  parsed = parse(input) catch _ { return }
  expect parsed.weights.held.sum() == kept.ids(parsed).sum(id => parsed.kg_of(id))
}

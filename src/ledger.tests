import sim
import ./kept
import ./readers { complaint, expect_same_as_plain, expect_same_verdict, fault_in }
import ./replay
import ./samples { first_row, header }

test "rows become events, in a period for each day" {
  ledger = parse(
    header + first_row + """
      2026-09-02,move,,A,B,60,,
      2026-09-05,ship,A,B,,10,,
      2026-09-05,ship,A,A,,38,,
      2026-09-05,cleanout,,A,,2,,
      """
  )

  // The shipment A isn't the bin A.
  expect ledger.places.all.map(place => "{place.kind.name} {place.name}")
    == ["bin A", "bin B", "shipment A", "sweepings A on 2026-09-05"]
  expect ledger.weights.held == [0, 50, 48, 2]
  expect kept.rows(ledger) == [("D1", "Ames", 100, 12.5)]
  expect ledger.mixer.matrices.count() == 2
  expect ledger.find_shipment("A") == 2 and ledger.find_shipment("B") is none
  expect ledger.find_delivery("D1") == DeliveryId { segment: 0, at: 0 }
    and ledger.find_delivery("d1") is none
}

test "weights that don't balance are refused" {
  overdrawn = "can't take 101 kg from bin A, which holds 100 kg"
  expect complaint("2026-09-02,move,,A,B,101,,") == overdrawn
  expect complaint("2026-09-02,ship,T,A,,101,,") == overdrawn
  expect complaint("2026-09-02,cleanout,,A,,101,,") == overdrawn
  expect complaint("2026-09-02,ship,T,B,,1,,") == "can't take 1 kg from bin B, which holds 0 kg"
  expect complaint("2026-09-02,cleanout,,A,,0,,")
    == "bin A holds 100 kg, but its cleanout removes only 0 kg"
  expect complaint("2026-09-02,cleanout,,B,,0,,") == "accepted"
  expect complaint("2026-09-02,deliver,D2,,B,9223372036854775807,Bo,9")
    == "the deliveries add up to more than can be counted"
}

test "a weight is a whole number of kilograms" {
  expect complaint("2026-09-02,move,,A,B,{each("-1", "+1", "1.5", "1.000", "1e1", "1 0")},,")
    == "kg must be a whole number, written in digits alone"
  expect complaint("2026-09-02,move,,A,B,0,,") == "kg must be at least 1"
  expect complaint("2026-09-02,move,,A,B,9223372036854775808,,") == "kg is too large to count"
}

test "protein is a percentage" {
  expect complaint("2026-09-02,deliver,D2,,B,1,Bo,{each("-0.1", "100.1", "nan", "inf", "12%")}")
    == "protein must be a percentage from 0 to 100"
}

test "other mistakes in a row are refused" {
  expect complaint("2026-09-01,move,,A,B,1,,")
    == "2026-09-01 is listed after 2026-09-02, but rows must be in time order"
  expect complaint("2026-09-31,move,,A,B,1,,") == "date must be a day such as 2026-09-30"
  expect complaint("2026-09-02,blend,,A,B,1,,")
    == "event must be deliver, move, ship, cleanout or weighup"
  expect complaint(first_row) == "there's already a delivery D1"
  expect complaint("2026-09-02,deliver,D2,,B,1,,9") == "farmer can't be blank"
  expect complaint("2026-09-02,deliver,D2,A,B,1,Bo,9") == "from must be blank in a deliver row"
  expect complaint("2026-09-02,ship,T,A,B,1,,") == "to must be blank in a ship row"
  expect complaint("2026-09-02,ship,,A,,1,,") == "id can't be blank"
  expect complaint("2026-09-02,move,,A,B,1")
    == "a row has a different number of cells than the header"
}

test "text in another encoding is refused" {
  expect parse(concat([header, first_row, [u8(0xe9)]])) fails Invalid {
    line: 3,
    message: "the text isn't UTF-8",
  }
}

test "a refusal gives the line that the faulty row starts on" (empty_lines: [replay.Few; 4]) {
  var rows: List<Text> = [
    header.trim(),
    first_row.trim(),
    "2026-09-03,move,,A,B,60,,",
    "2026-09-03,ship,T,B,,10,,",
  ]
  (faulty, good, bad) = each(
    (0, "kg", "lb"),
    (0, "kg", "to"),
    (1, "12.5", "wet"),
    (2, "09-03", "09-01"),
    (2, ",,A", ",A"),
    (3, "10", "61"),
    (0, "kg", "\"k\ng\""),
    (1, "Ames", "\"Ames\r\n\n\""),
    (1, "Ames", "\"Ames"),
    (3, "T", "\"T"),
  )
  rows[faulty] = rows[faulty].replace(good, bad)

  ending = each("\n", "\r\n")
  var text = "", line = 0
  for n, count in empty_lines {
    text.add(ending.repeat(count))
    if n == faulty { line = text.count("\n") + 1 }
    text.add("\"a note\",{rows[n]}{ending}")
  }

  expect fault_in(text) is some(fault) and fault.line == line
}

// Returns a valid ledger, written in one of the many ways that a spreadsheet or a person might.
fn any_ledger(row_count: Int) -> Text {
  var order: List<Int> = [0, 1, 2, 3, 4, 5, 6, 7]
  for _ in 0..Sim.below(3) * Sim.below(2) { order.insert(Sim.below(order.size + 1), 8) }
  for _ in 0..Sim.below(4) * Sim.below(2) {
    order.swap(Sim.below(order.size), Sim.below(order.size))
  }

  (ending, mess) = (sim.one_of(["\n", "\r\n"]), sim.one_of([1000, 30, 6]))
  var text = "{sim.one_of(["", "", "\u{feff}", "\r\n\n"])}"
  headings: List<Text> = ["date", "event", "id", "from", "to", "kg", "farmer", "protein", ""]
  text.add(order.map(column => headings[column]).join(","))
  for n in 0..row_count {
    var cells = any_row(n)
    cells.push(sim.one_of(["", "wet", `"a,""b"`, `"2026-09-01,move,,A,A,1,,"`]))
    text.add(
      ending
        + order
          .map(column => if column == 8 { cells[8] } else { dressed(cells[column], mess) })
          .join(",")
    )
    if Sim.below(mess) == 0 {
      text.add(ending + sim.one_of(["", " ,".repeat(order.size - 1)]))
    }
  }

  if Sim.below(3) > 0 { text.add(ending) }
  text
}

// The first row stocks the bin A, which every draw is from.
fn any_row(n: Int) -> List<Text> {
  date = "2026-09-{(1 + n / 3).zero_pad(2)}"
  bin = sim.one_of(["A", "B", "Bin 1234", "The old concrete silo by the north road", "Größe"])
  kg = sim.one_of(["1", "007", "25000", "99999999", "123456789", "4000000000"])
  name = "{sim.one_of(["D", "D", "Ticket ", "Ørsted scale ticket "])}{n}"
  match if n == 0 { -1 } else { Sim.below(7) } {
    -1 => [date, "deliver", name, "", "A", "1000000000000", "Ames", "12"]
    0 => [date, "move", "", "A", bin, kg, "", ""]
    1 | 2 => [date, "ship", sim.one_of(["T1", "Train 2026/2"]), "A", "", kg, "", ""]
    3 => [date, "cleanout", "", "C{n % 2}", "", "0", "", ""]
    4 => [date, "weighup", "", "A", "", sim.one_of(["999999999999", "02000000000000"]), "", ""]
    else => {
      farmer = sim.one_of(["Bo", "Müller", "Johnson Family Farms"])
      [date, "deliver", name, "", bin, kg, farmer, sim.one_of(["12.5", "0", "+9.125", "1e2"])]
    }
  }
}

// One cell in `mess` is quoted or padded in each way.
fn dressed(cell: Str, mess: Int) -> Text {
  match Sim.below(mess) {
    0 => "\"{cell}\""
    1 => " {cell}\t"
    2 => "\u{a0}{cell}"
    else => cell
  }
}

test "ledgers in every style are read as the plain check reads them" (size: u8, cut: u8) {
  text = any_ledger(Int(size % 12))
  trace(text)
  _ = faults.check(text)
  expect_same_as_plain(text, each(1 + Int(cut), max_bytes))
}

test "damaged ledgers are refused exactly when the plain check refuses them" (size: u8, cut: u8) {
  var bytes = copy any_ledger(1 + Int(size % 6)).bytes
  at = bytes.size - 1 - Sim.below(bytes.size)
  likely = ",\"\r\n 09:/.AD\u{0}é".bytes
  byte = likely[Sim.below(likely.size)]
  match Sim.below(7) {
    0 | 1 => bytes[at] = byte
    2 | 3 => bytes.insert(at + 1, byte)
    4 | 5 => bytes.remove(at)
    else => bytes.truncate(at)
  }

  trace(bytes.utf8_lossy())
  expect_same_as_plain(bytes, each(1 + Int(cut), max_bytes))
}

test "a row may be longer than the window" {
  long = "x".repeat(each(1500, 70_000))
  note = each(long, "\"{long}\"", "\"\n{long}\n\"")
  expect_same_as_plain(
    "{long},{header}{note},{first_row},2026-09-02,move,,A,B,1,,",
    each(700, max_bytes),
  )
}

test "a row may end anywhere in a block" {
  (farmer, ending) = ("F".repeat(each(25..38)), each("\n", "\r\n", "\r", ",\n", ""))
  row = "2026-09-02,deliver,D2,,B,1,{farmer},9{ending}"
  expect_same_as_plain(header + first_row + row + each("", "2026-09-02,move,,A,B,1,,"), max_bytes)
}

test "a usual row is held to the same rules as any other, wherever it's damaged" {
  row = each(
    "2026-09-02,deliver,D2,,A,15,Bo,12.5\n",
    "2026-09-02,ship,T,A,,15,,\r\n",
    "2026-09-02,move,,A,A,15,,\n",
  )
  for at in 0..row.size {
    for damage in ["", ",", " ", "x", "\u{a0}"] {
      for end in [at, at + 1] {
        expect_same_verdict(header + first_row + row[..at] + damage + row[end..])
      }
    }
  }
}

test "a usual row's id and farmer are trimmed" {
  space = each(" ", "\u{a0}", "\u{3000}")
  (id, farmer) =
    each(("{space}D2", "Bo"), ("D1{space}", "Bo"), ("D2", "{space}"), ("D2", "Bo{space}"))
  expect_same_as_plain("{header}{first_row}2026-09-02,deliver,{id},,A,1,{farmer},12.5\n", max_bytes)
}

test "two of a segment's numbers for one bin would be noticed" {
  var known = Places.new()
  (train, north, south) = (known.shipment("T"), known.bin("North"), known.bin("South"))
  expect train == 0 and not has_repeat([south, north], known)
  expect has_repeat([north, south, north], known)
}

test "a date can't go backward, even from one segment to the next" {
  text = "{header}{first_row}2026-09-01,move,,A,B,1,,\n"
  expect parse(text, scanner.everything, each(1, first_row.size, max_bytes)) fails Invalid {
    line: 3,
    message: "2026-09-01 is listed after 2026-09-02, but rows must be in time order",
  }
}

test "any one row that overdraws is refused, whatever comes later" (
  steps: List<replay.Step>,
  bin: replay.Few,
  other: replay.Few,
) {
  // The loads just before and after the extra row can be merged with it.
  around: List<replay.Step> = [:deliver(bin, 3), :ship(bin, other, :one_kg)]
  before = replay.of_steps(steps + around)
  is_usual = each(true, false)
  lines = before.lines(is_usual)
  date = lines[lines.size - 1].first_bytes(10)
  held = before.lots["bin B{bin}"].kg
  (draw, kg) = each(
    ("ship,T{other},B{bin},", held + 1),
    ("move,,B{bin},B{other}", held + 1),
    ("cleanout,,B{bin},", held + 1),
    ("cleanout,,B{bin},", held - 1),
  )
  end = if is_usual { "\n" } else { ",\n" }
  refill = "{date},deliver,Refill,,B{bin},10,Bo,9{end}{date},ship,T{other},B{bin},,1,,{end}"
  segment_bytes = each(100, max_bytes)
  line = lines.size + 1
  text = lines.join("")
  _ = parse("{text}{date},{draw},{held},,{end}{refill}", scanner.everything, segment_bytes)
  _ = parse(
    "{text}{date},{draw},{kg},,{end}{refill}",
    scanner.everything,
    segment_bytes,
  ) catch fault {
    expect fault.line == line
    return
  }

  panic("{kg} kg was accepted from a bin with {held}")
}

test "an empty bin can't be turned, in a usual row or any other" {
  expect complaint("2026-09-02,move,,B,B,{each("1", "\"1\"")},,")
    == "can't take 1 kg from bin B, which holds 0 kg"
}

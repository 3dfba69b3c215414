const header = "date,event,id,from,to,kg,farmer,protein\n"
const first_row = "2026-09-02,deliver,D1,,A,100,Ames,12.5\n"

// Returns why a ledger is refused if `row` is its third line.
fn complaint(row: Str) -> Text {
  _ = parse("{header}{first_row}{row}") catch e {
    expect e.line == 3
    return e.message
  }

  "accepted"
}

test "rows become events, in a period for each day" {
  ledger = parse(
    header + first_row + """
      2026-09-02,move,,A,B,60,,
      2026-09-05,ship,A,B,,10,,
      2026-09-05,ship,A,A,,38,,
      2026-09-05,cleanout,,A,,2,,
      """
  )

  // The shipment A isn't the bin A.
  expect ledger.places.all.map(place => "{place.kind.name} {place.name}")
    == ["bin A", "bin B", "shipment A", "sweepings A on 2026-09-05"]
  expect ledger.weights.held == [0, 50, 48, 2]
  expect ledger.deliveries == [Delivery { name: "D1", farmer: "Ames", kg: 100, protein: 12.5 }]
  expect ledger.mixer.matrices.size == 2
  expect ledger.find_shipment("A") == 2 and ledger.find_shipment("B") is none
  expect ledger.find_delivery("D1") == 0 and ledger.find_delivery("d1") is none
}

test "a spreadsheet's export is read" {
  ledger = parse(
    "\u{feff}kg, note,protein,farmer,to,from,id,event, date\r\n,,,,,,,,\r\n"
      + " 5 ,wet,11,\"Ames, Jo\",A\u{a0},,D1,deliver,2026-09-02\r\n"
  )
  expect ledger.deliveries == [Delivery { name: "D1", farmer: "Ames, Jo", kg: 5, protein: 11.0 }]
  expect ledger.places.all == [places.Place { kind: :bin, number: 0, name: "A" }]
}

test "the header needs each column once" {
  expect parse(header).mixer.matrices.is_empty()
  expect parse("") fails Invalid { line: 1, message: "the header has no column date" }
  expect parse(header.replace("kg", "lb")) fails Invalid {
    line: 1,
    message: "the header has no column kg",
  }

  expect parse(" to,{header}") fails Invalid {
    line: 1,
    message: "the header has the column to twice",
  }
}

test "weights that don't balance are refused" {
  overdrawn = "can't take 101 kg from bin A, which holds 100 kg"
  expect complaint("2026-09-02,move,,A,B,101,,") == overdrawn
  expect complaint("2026-09-02,ship,T,A,,101,,") == overdrawn
  expect complaint("2026-09-02,cleanout,,A,,101,,") == overdrawn
  expect complaint("2026-09-02,ship,T,B,,1,,") == "can't take 1 kg from bin B, which holds 0 kg"
  expect complaint("2026-09-02,cleanout,,A,,0,,")
    == "bin A holds 100 kg, but its cleanout removes only 0 kg"
  expect complaint("2026-09-02,cleanout,,B,,0,,") == "accepted"
  expect complaint("2026-09-02,deliver,D2,,B,9223372036854775807,Bo,9")
    == "the deliveries add up to more than can be counted"
}

test "a weight is a whole number of kilograms" {
  expect complaint("2026-09-02,move,,A,B,{each("-1", "+1", "1.5", "1.000", "1e1", "1 0")},,")
    == "kg must be a whole number, written in digits alone"
  expect complaint("2026-09-02,move,,A,B,0,,") == "kg must be at least 1"
  expect complaint("2026-09-02,move,,A,B,9223372036854775808,,") == "kg is too large to count"
}

test "protein is a percentage" {
  expect complaint("2026-09-02,deliver,D2,,B,1,Bo,{each("-0.1", "100.1", "nan", "inf", "12%")}")
    == "protein must be a percentage from 0 to 100"
}

test "other mistakes in a row are refused" {
  expect complaint("2026-09-01,move,,A,B,1,,")
    == "2026-09-01 is listed after 2026-09-02, but rows must be in time order"
  expect complaint("2026-09-31,move,,A,B,1,,") == "date must be a day such as 2026-09-30"
  expect complaint("2026-09-02,blend,,A,B,1,,") == "event must be deliver, move, ship or cleanout"
  expect complaint(first_row) == "there's already a delivery D1"
  expect complaint("2026-09-02,deliver,D2,,B,1,,9") == "farmer can't be blank"
  expect complaint("2026-09-02,deliver,D2,A,B,1,Bo,9") == "from must be blank in a deliver row"
  expect complaint("2026-09-02,ship,T,A,B,1,,") == "to must be blank in a ship row"
  expect complaint("2026-09-02,ship,,A,,1,,") == "id can't be blank"
  expect complaint("2026-09-02,move,,A,B,1")
    == "a row has a different number of cells than the header"
}

test "text in another encoding is refused" {
  expect parse(concat([header, first_row, [u8(0xe9)]])) fails Invalid {
    line: 3,
    message: "the text isn't UTF-8",
  }
}

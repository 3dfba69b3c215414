// The line and the reason that a faulty ledger is refused with.
import server/scenarios
import ./commands { expect_refused }
import ./ledger { parse }
import ./readers { complaint, fault_in }
import ./replay
import ./samples { first_row, header }

test "weights that don't balance are refused" {
  overdrawn = "can't take 101 kg from bin A, which holds 100 kg"
  expect complaint("2026-09-02,move,,A,B,101,,") == overdrawn
  expect complaint("2026-09-02,ship,T,A,,101,,") == overdrawn
  expect complaint("2026-09-02,cleanout,,A,,101,,") == overdrawn
  expect complaint("2026-09-02,ship,T,B,,1,,") == "can't take 1 kg from bin B, which holds 0 kg"
  expect complaint("2026-09-02,cleanout,,A,,0,,")
    == "bin A holds 100 kg, but its cleanout removes only 0 kg"
  expect complaint("2026-09-02,cleanout,,B,,0,,") == "accepted"
  expect complaint("2026-09-02,deliver,D2,,B,9223372036854775807,Bo,9")
    == "the deliveries add up to more than can be counted"
}

test "an empty bin can't be turned, in a usual row or any other" {
  expect complaint("2026-09-02,move,,B,B,{each("1", "\"1\"")},,")
    == "can't take 1 kg from bin B, which holds 0 kg"
}

test "a weight is a whole number of kilograms" {
  expect complaint("2026-09-02,move,,A,B,{each("-1", "+1", "1.5", "1.000", "1e1", "1 0")},,")
    == "kg must be a whole number, written in digits alone"
  expect complaint("2026-09-02,move,,A,B,0,,") == "kg must be at least 1"
  expect complaint("2026-09-02,move,,A,B,9223372036854775808,,") == "kg is too large to count"
}

test "protein is a percentage" {
  expect complaint("2026-09-02,deliver,D2,,B,1,Bo,{each("-0.1", "100.1", "nan", "inf", "12%")}")
    == "protein must be a percentage from 0 to 100"
}

test "other mistakes in a row are refused" {
  expect complaint("2026-09-01,move,,A,B,1,,")
    == "2026-09-01 is listed after 2026-09-02, but rows must be in time order"
  expect complaint("2026-09-31,move,,A,B,1,,") == "date must be a day such as 2026-09-30"
  expect complaint("2026-09-02,blend,,A,B,1,,")
    == "event must be deliver, move, ship, cleanout or weighup"
  expect complaint(first_row) == "there's already a delivery D1"
  expect complaint("2026-09-02,deliver,D2,,B,1,,9") == "farmer can't be blank"
  expect complaint("2026-09-02,deliver,D2,A,B,1,Bo,9") == "from must be blank in a deliver row"
  expect complaint("2026-09-02,ship,T,A,B,1,,") == "to must be blank in a ship row"
  expect complaint("2026-09-02,ship,,A,,1,,") == "id can't be blank"
  expect complaint("2026-09-02,move,,A,B,1")
    == "a row has a different number of cells than the header"
}

test "text in another encoding is refused" {
  expect parse(concat([header, first_row, [u8(0xe9)]])) fails Invalid {
    line: 3,
    message: "the text isn't UTF-8",
  }
}

test "a refusal gives the line that the faulty row starts on" (empty_lines: [replay.Few; 4]) {
  var rows: List<Text> = [
    header.trim(),
    first_row.trim(),
    "2026-09-03,move,,A,B,60,,",
    "2026-09-03,ship,T,B,,10,,",
  ]
  (faulty, good, bad) = each(
    (0, "kg", "lb"),
    (0, "kg", "to"),
    (1, "12.5", "wet"),
    (2, "09-03", "09-01"),
    (2, ",,A", ",A"),
    (3, "10", "61"),
    (0, "kg", "\"k\ng\""),
    (1, "Ames", "\"Ames\r\n\n\""),
    (1, "Ames", "\"Ames"),
    (3, "T", "\"T"),
  )
  rows[faulty] = rows[faulty].replace(good, bad)

  ending = each("\n", "\r\n")
  var text = "", line = 0
  for n, count in empty_lines {
    text.add(ending.repeat(count))
    if n == faulty { line = text.count("\n") + 1 }
    text.add("\"a note\",{rows[n]}{ending}")
  }

  expect fault_in(text) is some(fault) and fault.line == line
}

test "a repeated delivery is reported before a later row's date" with scenarios {
  expect_refused(
    header + """
      2026-09-01,deliver,D7,,A,1000,Ames,12
      2026-09-01,deliver,D3,,B,1000,Brandt,14
      2026-09-02,deliver,D5,,B,1000,Cho,11
      2026-09-02,deliver,D7,,A,1000,Ames,12
      2026-09-01,ship,T1,A,,500,,

      """,
    "line 5: there's already a delivery D7",
  )
}

test "a delivery's weight is faulted before its protein" with scenarios {
  expect_refused(
    header + """
      2026-09-01,deliver,D1,,A,1000,Ames,12
      2026-09-01,deliver,D2,,A,0,Brandt,wet

      """,
    "line 3: kg must be at least 1",
  )
}

test "a delivery's faults are reported in the order id, farmer, kg, protein, bin" {
  expect complaint("2026-09-02,deliver,D1,,,0,,wet") == "there's already a delivery D1"
  expect complaint("2026-09-02,deliver,D2,,,0,,wet") == "farmer can't be blank"
  expect complaint("2026-09-02,deliver,D2,,,0,Bo,wet") == "kg must be at least 1"
  expect complaint("2026-09-02,deliver,D2,,,1,Bo,wet").starts_with("protein must be")
  expect complaint("2026-09-02,deliver,D2,,,1,Bo,9") == "to can't be blank"
}

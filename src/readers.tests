// Helpers that read a ledger, and that hold the quick reader to the plain one.
import csv
import unicode
import ./faults
import ./kept
import ./ledger { parse }
import ./places { Places }
import ./samples { first_row, header }
import ./scanner { Detail }
import ./segment { max_bytes }
import ./syntax { Invalid }
import ./visible
import ./weights { Weights }

// Returns the fault that a ledger is refused for, if it is.
pub fn fault_in(
  text: Str,
  segment_bytes: Size = max_bytes,
  detail: Detail = scanner.everything,
) -> Invalid? {
  _ = parse(text, detail, segment_bytes) catch fault { return fault }
  none
}

// Returns why a ledger is refused if `row` is its third line.
pub fn complaint(row: Str) -> Text {
  fault = fault_in("{header}{first_row}{row}") else return "accepted"
  expect fault.line == 3
  fault.message
}

// Both readers refuse the ledger, or both give it the same weights.
pub fn expect_same_verdict(text: Str) {
  plain: Text? = "{faults.check(text).weights.held}" catch _ { none }
  quick: Text? = "{parse(text, scanner.weights_only).weights.held}" catch _ { none }
  expect quick == plain
}

// Compares the quick reader with the plain check, and its deliveries with the csv library's cells.
pub fn expect_same_as_plain(bytes: [u8], segment_bytes: Size) {
  plain = faults.check(bytes) catch fault {
    detail: Detail = each(scanner.weights_only, scanner.everything)
    _ = parse(bytes, detail, segment_bytes) catch same {
      expect same == fault
      return
    }

    panic("it was accepted despite: {fault}")
  }

  ledger = parse(bytes, scanner.everything, segment_bytes)
  expect weighed(ledger.places, ledger.weights) == weighed(plain.places, plain.weights)
  expect ledger.weights.overage == plain.weights.overage
  expect ledger.weights.shrink == plain.weights.shrink
  expect parse(bytes, scanner.weights_only, segment_bytes).weights.held == ledger.weights.held

  all = csv.rows(bytes.utf8() else panic("it was checked"), ',')
  positions = ["event", "id", "farmer", "kg", "protein"].map(
    name => all[0].find_where(it => unicode.trim(it) == name) else panic("it was checked")
  )
  var listed = List<(Text, Text, Int, F64)>()
  for row in all[1..] {
    if row.size != all[0].size {
      expect row.all(cell => visible.looks_blank(cell))
      continue
    }

    cells = positions.map(position => unicode.trim(row[position]))
    if cells[0] != "deliver" { continue }
    listed.push((cells[1], cells[2], cells[3].to_int() else -1, cells[4].to_float() else -1.0))
    expect kept.rows(parse(bytes, Detail { deliveries: :named(cells[1]) }, segment_bytes))
      .has(listed[listed.size - 1])
  }

  expect kept.rows(ledger) == listed
}

pub fn weighed(named: Places, held: Weights) -> List<(places.Place, Int)> {
  List
    .filled_by(named.all.size, id => (named.all[id], Int(held.held[id])))
    .sorted_by(it => Int(it.0.kind))
}

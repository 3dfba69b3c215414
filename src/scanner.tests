// Holds the quick reader to the plain one, on ledgers in many styles, whole and damaged.
import sim
import ./faults
import ./kept
import ./ledger
import ./readers { expect_same_as_plain, expect_same_verdict }
import ./samples { first_row, header }
import ./segment { max_bytes }

// Returns a valid ledger, written in one of the many ways that a spreadsheet or a person might.
fn any_ledger(row_count: Int) -> Text {
  var order: List<Int> = [0, 1, 2, 3, 4, 5, 6, 7]
  for _ in 0..Sim.below(3) * Sim.below(2) { order.insert(Sim.below(order.size + 1), 8) }
  for _ in 0..Sim.below(4) * Sim.below(2) {
    order.swap(Sim.below(order.size), Sim.below(order.size))
  }

  (ending, mess) = (sim.one_of(["\n", "\r\n"]), sim.one_of([1000, 30, 6]))
  var text = "{sim.one_of(["", "", "\u{feff}", "\r\n\n"])}"
  headings: List<Text> = ["date", "event", "id", "from", "to", "kg", "farmer", "protein", ""]
  text.add(order.map(column => headings[column]).join(","))
  for n in 0..row_count {
    var cells = any_row(n)
    cells.push(sim.one_of(["", "wet", `"a,""b"`, `"2026-09-01,move,,A,A,1,,"`]))
    text.add(
      ending
        + order
          .map(column => if column == 8 { cells[8] } else { dressed(cells[column], mess) })
          .join(",")
    )
    if Sim.below(mess) == 0 {
      text.add(ending + sim.one_of(["", " ,".repeat(order.size - 1)]))
    }
  }

  if Sim.below(3) > 0 { text.add(ending) }
  text
}

// The first row stocks the bin A, which every draw is from.
fn any_row(n: Int) -> List<Text> {
  date = "2026-09-{(1 + n / 3).zero_pad(2)}"
  bin = sim.one_of(["A", "B", "Bin 1234", "The old concrete silo by the north road", "Größe"])
  kg = sim.one_of(["1", "007", "25000", "99999999", "123456789", "4000000000"])
  name = "{sim.one_of(["D", "D", "Ticket ", "Ørsted scale ticket "])}{n}"
  match if n == 0 { -1 } else { Sim.below(7) } {
    -1 => [date, "deliver", name, "", "A", "1000000000000", "Ames", "12"]
    0 => [date, "move", "", "A", bin, kg, "", ""]
    1 | 2 => [date, "ship", sim.one_of(["T1", "Train 2026/2"]), "A", "", kg, "", ""]
    3 => [date, "cleanout", "", "C{n % 2}", "", "0", "", ""]
    4 => [date, "weighup", "", "A", "", sim.one_of(["999999999999", "02000000000000"]), "", ""]
    else => {
      farmer = sim.one_of(["Bo", "Müller", "Johnson Family Farms"])
      [date, "deliver", name, "", bin, kg, farmer, sim.one_of(["12.5", "0", "+9.125", "1e2"])]
    }
  }
}

// One cell in `mess` is quoted or padded in each way.
fn dressed(cell: Str, mess: Int) -> Text {
  match Sim.below(mess) {
    0 => "\"{cell}\""
    1 => " {cell}\t"
    2 => "\u{a0}{cell}"
    else => cell
  }
}

test "ledgers in every style are read as the plain check reads them" (size: u8, cut: u8) {
  text = any_ledger(Int(size % 12))
  trace(text)
  _ = faults.check(text)
  expect_same_as_plain(text, each(1 + Int(cut), max_bytes))
}

test "damaged ledgers are refused exactly when the plain check refuses them" (size: u8, cut: u8) {
  var bytes = copy any_ledger(1 + Int(size % 6)).bytes
  at = bytes.size - 1 - Sim.below(bytes.size)
  likely = ",\"\r\n 09:/.AD\u{0}é".bytes
  byte = likely[Sim.below(likely.size)]
  match Sim.below(7) {
    0 | 1 => bytes[at] = byte
    2 | 3 => bytes.insert(at + 1, byte)
    4 | 5 => bytes.remove(at)
    else => bytes.truncate(at)
  }

  trace(bytes.utf8_lossy())
  expect_same_as_plain(bytes, each(1 + Int(cut), max_bytes))
}

test "a row may be longer than the window" {
  long = "x".repeat(each(1500, 70_000))
  note = each(long, "\"{long}\"", "\"\n{long}\n\"")
  expect_same_as_plain(
    "{long},{header}{note},{first_row},2026-09-02,move,,A,B,1,,",
    each(700, max_bytes),
  )
}

test "a row may end anywhere in a block" {
  (farmer, ending) = ("F".repeat(each(25..38)), each("\n", "\r\n", "\r", ",\n", ""))
  row = "2026-09-02,deliver,D2,,B,1,{farmer},9{ending}"
  expect_same_as_plain(header + first_row + row + each("", "2026-09-02,move,,A,B,1,,"), max_bytes)
}

test "a usual row is held to the same rules as any other, wherever it's damaged" {
  row = each(
    "2026-09-02,deliver,D2,,A,15,Bo,12.5\n",
    "2026-09-02,ship,T,A,,15,,\r\n",
    "2026-09-02,move,,A,A,15,,\n",
  )
  for at in 0..row.size {
    for damage in ["", ",", " ", "x", "\u{a0}"] {
      for end in [at, at + 1] {
        expect_same_verdict(header + first_row + row[..at] + damage + row[end..])
      }
    }
  }
}

test "a usual row's id and farmer are trimmed" {
  space = each(" ", "\u{a0}", "\u{3000}")
  (id, farmer) =
    each(("{space}D2", "Bo"), ("D1{space}", "Bo"), ("D2", "{space}"), ("D2", "Bo{space}"))
  expect_same_as_plain("{header}{first_row}2026-09-02,deliver,{id},,A,1,{farmer},12.5\n", max_bytes)
}

fn kept_names(wanted: Wanted) -> List<Text> {
  rows = ["D1", "D2", "North 2026-017", "South 2026-017"].map(
    name => "2026-09-02,deliver,{name},,A,1,Bo,9\n"
  )
  kept.rows(ledger.parse(header + rows.join(""), Detail { deliveries: wanted })).map(row => row.0)
}

test "while names rise, only the wanted deliveries are kept, and those that end like them" {
  expect kept_names(each(:nobody, :named(""), :named("D3"))).is_empty()
  expect kept_names(:named("D2")) == ["D2"]
  expect kept_names(:named("South 2026-017")) == ["North 2026-017", "South 2026-017"]
  expect kept_names(:everyone).size == 4
}

// Cells and rows that have nothing to see in them.
import sim
import server/scenarios
import ./commands { expect_refused, expect_report }
import ./kept
import ./ledger { parse }
import ./readers { expect_same_as_plain, expect_same_verdict, fault_in, weighed }
import ./replay
import ./samples { first_row, header, two_bins }
import ./scanner
import ./segment { max_bytes }
import ./spellings
import ./syntax { Invalid }

test "a train or a farmer can't be nameless" with scenarios {
  (row, complaint) = each(
    ("2026-09-02,ship,\u{200b},B,,500,,", "line 5: id can't be blank"),
    ("2026-09-03,deliver,D3,,A,500,\u{200e} \u{3164},12", "line 5: farmer can't be blank"),
  )
  expect_refused("{header}{two_bins}{row}\n", complaint)
}

test "a line that looks empty is skipped" with scenarios {
  expect_report(
    "{header} \n2026-09-01,deliver,D1,\u{200b},A,3000,Ames,12\n\t\n\"\"\n,,,\n"
      + "2026-09-01,deliver,D2,,A,1000,Cho,14\n,,,,,,,,,,\n\u{200e},,,,,,,\n\u{ad},\u{2063}\n"
      + "2026-09-02,ship,T1,A,,2000,\u{200e},\n \n",
    "makeup ledger.csv T1",
    """
      delivery  farmer  protein        kg     share
      D1        Ames     12.00%  1500.000  75.0000%
      D2        Cho      14.00%   500.000  25.0000%
      """,
  )
}

test "a skipped line still counts, and a short row that isn't blank is refused" with scenarios {
  expect_refused(
    "{header}{two_bins} \n,,,\n,,B\n",
    "line 7: a row has a different number of cells than the header",
  )
}

test "a row that only has a byte-order mark or a zero-width space is blank" {
  ledger = parse("{header}{first_row}{each("\u{feff}", "\u{200b}")},,,,,,,\n")
  expect ledger.weights.held == [100]
}

test "a short blank row may be the last" {
  expect_same_as_plain("{header}{first_row}\"\"\r\n", each(1, max_bytes))
}

test "a blank row above the header is taken for the header" {
  expect fault_in("{each(" ", ",,,")}\n{header}{first_row}")
    == Invalid { line: 1, message: "the header has no column date" }
}

// Returns up to a dozen blank cells, some of them quoted.
fn blank_row() -> Text {
  List
    .filled_by(1 + Sim.below(12), _ => {
      cell: Text = if Sim.below(2) == 0 { "" } else { spellings.nothing_visible() }
      if Sim.below(4) == 0 { "\"{cell}\"" } else { cell }
    })
    .join(",")
}

test "blank rows below the header change nothing but the numbers of later lines" (
  steps: List<replay.Step>,
  is_usual: Bool,
  cut: u8,
) {
  lines = replay.of_steps(steps).lines(is_usual)
  var text = ""
  for line in lines {
    text.add(line)
    for _ in 0..Sim.below(3) { text.add(blank_row() + sim.one_of(["\n", "\r\n"])) }
  }

  trace(text)
  (usual, segment_bytes) = (parse(lines.join("")), each(1 + Int(cut), max_bytes))
  ledger = parse(text + blank_row(), scanner.everything, segment_bytes)
  expect kept.rows(ledger) == kept.rows(usual)
  expect weighed(ledger.places, ledger.weights) == weighed(usual.places, usual.weights)

  // Nor is a row skipped if it has anything to see, or a line break.
  last = sim.one_of(["x", "-", `""""`, "\"\n\"", "\"\r\""])
  expect fault_in("{text}{blank_row()},{last}\n", segment_bytes) is some(fault)
    and fault.line == text.count("\n") + 1
}

// Every character that counts as a space, as blank or as a control, by any of the library's tests.
const odd_characters: List<Text> = List
  .filled_by(0x1_0000, n => u32(n))
  .filter_map(n => Char.of(n))
  .filter(c => c.is_space() or c.is_unsafe_to_print() or "{c}".is_blank())
  .map(c => "{c}")

// A row of each kind that may follow `first_row`.
const every_row: List<Text> = [
  "2026-09-02,deliver,D2,,A,15,Bo,12.5",
  "2026-09-02,ship,T,A,,15,,",
  "2026-09-02,move,,A,B,15,,",
  "2026-09-02,cleanout,,A,,100,,",
  "2026-09-02,weighup,,A,,90,,",
  ",,,,,,,",
]

test "both readers treat a character that can't be seen alike, in any cell of any row" {
  var cells = each(every_row).split(',').map(cell => "{cell}")
  column = each(0..cells.size)
  usual = copy cells[column]
  for odd in odd_characters {
    for cell in Set.of(["{odd}", "{odd}{usual}", "{usual}{odd}"]) {
      cells[column] = cell
      expect_same_verdict("{header}{first_row}{cells.join(",")}\n")
    }
  }
}

test "a cell with nothing visible is the same as an empty one, in any column of any row" (
  is_quoted: Bool,
  has_note: Bool,
) {
  end = if has_note { ",\n" } else { "\n" }
  above = (header + first_row).replace("\n", end)
  for row in every_row {
    usual = (row + end).trim().split(',').map(cell => "{cell}")
    for column in 0..usual.size {
      var cells = copy usual
      cells[column] = ""
      with_empty = "{above}{cells.join(",")}\n"
      cells[column] = spellings.nothing_visible()
      if is_quoted { cells[column] = "\"{cells[column]}\"" }
      text = "{above}{cells.join(",")}\n"
      trace(text)
      expect fault_in(text) == fault_in(with_empty)
      expect_same_verdict(text)
    }
  }
}

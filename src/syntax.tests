// The header, other columns, quotes and line breaks.
import server/scenarios { CommandResult, run_command }
import ./commands { expect_refused, expect_report, with_tool }
import ./faults
import ./kept
import ./ledger { parse }
import ./places
import ./readers { complaint, fault_in }
import ./samples { first_row, header }
import ./scanner
import ./segment { max_bytes }

test "the header needs each column once" {
  expect parse(header).mixer.matrices.count() == 0
  expect parse("") fails Invalid { line: 1, message: "the header has no column date" }
  expect parse(header.replace("kg", "lb")) fails Invalid {
    line: 1,
    message: "the header has no column kg",
  }

  expect parse("{each("to", " to")},{header}") fails Invalid {
    line: 1,
    message: "the header has the column to twice",
  }
}

test "a heading may have any space around it that a cell may" {
  space = each(" ", "\u{a0}", "\u{3000}")
  expect parse(header.replace("kg", "{space}kg{space}") + first_row).weights.held == [100]
}

test "a fault in a header that follows empty lines is on the header's line" {
  expect parse("\n\n{header.replace("kg", "lb")}") fails Invalid { line: 3, .. }
}

test "two other columns may have the same name" {
  expect kept.rows(parse("unit,unit,{header}kg,%,{first_row}")) == [("D1", "Ames", 100, 12.5)]
}

// A column that isn't one of the eight. A heading that's none is the same as the one before.
data Other { position: u8, heading: Text?, cell: Text }

test "other columns change nothing, whatever they're called or hold on one line" (
  others: List<Other>,
) {
  text = "{header}{first_row}2026-09-03,move,,A,B,60,,\n2026-09-03,ship,T,B,,10,,\n"
  var rows = csv.rows(text, ','), heading: Text = "note"
  for other in others {
    heading = other.heading else heading
    if Column.from_name(unicode.trim(heading)) is not none { continue }
    at = Int(other.position) % (rows[0].size + 1)
    for n, edit row in rows {
      row.insert(at, if n == 0 { heading } else { other.cell })
    }
  }

  var writer = csv.Writer.for_programs(',')
  for row in rows { writer.write_row(row) }
  wider = writer.take_text()
  if rows.find_where(row => row.any(cell => cell.has('\n') or cell.has('\r'))) is some(broken) {
    expect fault_in(wider) is some(fault) and fault.line == broken + 1
    return
  }

  expect faults.check(wider).weights.held == [40, 50, 10]
  expect parse(wider).weights.held == [40, 50, 10]
    and kept.rows(parse(wider)) == kept.rows(parse(text))
}

test "a spreadsheet's export is read" {
  ledger = parse(
    "\u{feff}kg, note,protein,farmer,to,from,id,event, date\r\n,,,,,,,,\r\n"
      + " 5 ,wet,11,\"Ames, Jo\",A\u{a0},,D1,deliver,2026-09-02\r\n"
  )
  expect kept.rows(ledger) == [("D1", "Ames, Jo", 5, 11.0)]
  expect ledger.places.all == [places.Place { kind: :bin, number: 0, name: "A" }]
}

test "an untidy export with names that fall gets its report" with scenarios {
  lines: List<Text> = [
    "\u{feff}",
    "kg, note ,protein,farmer,to,from,id,event, date",
    "3000,wet,12,Ames,A,,D9,deliver,2026-09-01",
    " 1000 ,,14,\"Brandt\",A\u{a0},,D2,deliver,2026-09-01",
    ",,,,,,,,",
    "1500,,,,,A,T1,ship,2026-09-02",
    "500,,,,,A,T1,ship,2026-09-03",
  ]
  expect_report(
    lines.join("\r\n"),
    "shipments ledger.csv",
    """
      shipment    kg  protein  possible deliveries
      T1        2000   12.50%                    2
      """,
  )
}

test "a quoted cell may have commas and doubled quotes" with scenarios {
  rows: List<Text> = [
    `date,event,id,from,to,kg,farmer,protein,note`,
    `2026-09-01,deliver,D1,,A,3000,"Ames, J",12,"wet, by the 8"" auger"`,
    `2026-09-01,deliver,D2,,A,1000,Brandt,14,""""`,
    `2026-09-02,ship,T1,A,,2000,,,""`,
  ]
  with_tool(() => {
    expect run_command("makeup - T1", input: rows.join("\r\n")) == CommandResult {
      stdout: """
        delivery  farmer   protein        kg     share
        D1        Ames, J   12.00%  1500.000  75.0000%
        D2        Brandt    14.00%   500.000  25.0000%

        """,
    }
  })
}

const broken_cell = "a cell has a line break in it; look for a stray quote"

test "ditto marks can't swallow a row" with scenarios {
  expect_refused(
    """
      date,event,id,from,to,kg,farmer,protein,note
      2026-09-01,deliver,D1,,A,1000,Ames,12,wet
      2026-09-01,deliver,D2,,A,1000,Brandt,12,"
      2026-09-01,deliver,D3,,A,1000,Cho,12,"
      2026-09-02,ship,T1,A,,1000,,,

      """,
    "line 3: {broken_cell}",
  )
}

test "the header can't swallow a row" with scenarios {
  expect_refused(
    """

      date,event,id,from,to,kg,farmer,protein,"
      2026-09-01,deliver,D1,,A,1000,Ames,12,"
      2026-09-01,deliver,D2,,A,1000,Brandt,12,

      """,
    "line 2: {broken_cell}",
  )
}

// How a note is written in the file, and whether that's a whole cell on one line.
table Note        | written: Str    | is_one_line: Bool {
  blank           | ""              | true
  word            | "wet"           | true
  comma           | `"wet, cold"`   | true
  inches          | `"8"" auger"`   | true
  quoted_ditto    | `""""`          | true
  ditto           | `"`             | false
  unclosed        | `"wet`          | false
  unclosed_inches | `"8""`          | false
  lf              | "\"wet\ncold\"" | false
  only_crlf       | "\"\r\n\""      | false
  cr              | "\"wet\rcold\"" | false
  unquoted_cr     | "wet\rcold"     | false
}

// The header, or below it a delivery or a row that's otherwise blank.
data Noted { note: Note, is_blank: Bool }

// Returns a line for each row, with the notes in the column `position`.
fn with_notes(rows: [Noted], position: Int, ending: Str) -> Text {
  var text = ""
  for n, row in rows {
    // A row with only a sound note in it would be refused for having no date.
    is_blank = row.is_blank and (row.note is :blank or not row.note.is_one_line)
    usual: Text = if is_blank { ",,,,,,," } else { "2026-09-02,deliver,D{n},,A,1,Bo,9" }
    var cells = (if n == 0 { header.trim() } else { usual }).split(',').map(cell => "{cell}")
    cells.insert(position, row.note.written)
    text.add(cells.join(",") + ending)
  }

  text
}

test "an accepted ledger has every delivery that was written" (rows: [Noted; 4], position: u8) {
  text = with_notes(rows, Int(position % 9), each("\n", "\r\n"))
  ledger = parse(text, scanner.everything, each(1, max_bytes)) catch _ { return }
  expect kept.rows(ledger).size == text.count("deliver")
}

test "a ledger is refused at the first row that isn't one line, until there's none" (
  first: Noted,
  rest: List<Noted>,
  position: u8,
  cut: u8,
) {
  (ending, segment_bytes) = (each("\n", "\r\n"), each(1 + Int(cut), max_bytes))
  var rows = [first] + rest
  while rows.find_where(row => not row.note.is_one_line) is some(faulty) {
    expect fault_in(with_notes(rows, Int(position % 9), ending), segment_bytes) is some(fault)
      and fault.line == faulty + 1
      and fault.message.ends_with("look for a stray quote")
    rows[faulty].note = :word
  }

  text = with_notes(rows, Int(position % 9), ending)
  expect kept.rows(parse(text, scanner.everything, segment_bytes)).size == text.count("deliver")
}

test "a stray quote is reported on its own line, whatever the rows after it do" {
  later = each(`"`, `"wet, cold"`, `","`, `wet`)
  text = "{header.trim()},note\n{first_row.trim()},\"\n2026-09-01,move,,A,B,999,,,{later}\n"
  expect fault_in(text) is some(fault)
    and fault.line == 2
    and fault.message.ends_with("stray quote")
}

test "a fault before a stray quote, or another misuse of a quote, is reported as itself" {
  expect complaint("2026-09-02,move,,A,B,0,,\n2026-09-02,move,,A,\"B\n\",1,,")
    == "kg must be at least 1"
  expect complaint(`2026-09-02,move,,A,B",1,,`) == "an unquoted cell contains a quote"
  expect complaint(`2026-09-02,move,,A,"B"x,1,,`) == "there's text after a cell's closing quote"
}

// What both readers know of a ledger's text: its columns and events, its header, and how the csv
// library reads a row. The quick reader uses these on good ledgers too, so comparing the readers
// can't find a mistake here.
import csv
import unicode
import ./visible { looks_blank }

pub type Column = date | event | id | from | to | kg | farmer | protein
pub type Action = deliver | move | ship | cleanout | weighup

// Why a ledger is refused, and where.
pub data Invalid { line: Size, message: Text }

// `positions` says which of a row's `cell_count` cells each Column is in.
pub data Layout { positions: List<Size>, cell_count: Size }

pub fn Layout.is_usual(self) -> Bool { @cell_count == 8 and @positions.is_sorted() }

// Reads the header as a row, since `csv.named_reader` wouldn't let other columns share a name.
pub fn read_header(edit reader: csv.Reader) -> Layout fails Invalid {
  header: [Text] = if next_row(edit reader) { reader.row } else { [] }
  Layout {
    positions: Column.all.map(column => position_of(column, header, reader.line)),
    cell_count: header.size,
  }
}

fn position_of(column: Column, header: [Text], line: Size) -> Size {
  is_wanted = header.map(name => unicode.trim(name) == column.name)
  if is_wanted.count(it => it) > 1 {
    fail Invalid { line, message: "the header has the column {column.name} twice" }
  }

  is_wanted.find(true) else fail Invalid { line, message: "the header has no column {column.name}" }
}

// Reads the next row that isn't blank, or returns false if none is left. A spreadsheet saves a
// blank row as a line of commas, but a person may leave any number of cells.
pub fn next_filled_row(edit reader: csv.Reader) -> Bool fails Invalid {
  claim if succeeds and result {
    every cell in reader.row { not cell.has('\n') and not cell.has('\r') }
  }

  while next_row(edit reader) {
    if not reader.row.all(cell => looks_blank(cell)) { return true }
  }

  false
}

const advice = "look for a stray quote"
const line_break = "a cell has a line break in it; {advice}"

// Reads a row, or returns false if none is left. It has to be one line, or two stray quotes would
// make one cell of the rows between them.
fn next_row(edit reader: csv.Reader) -> Bool fails Invalid {
  claim if succeeds and result {
    every cell in reader.row { not cell.has('\n') and not cell.has('\r') }
  }

  has_row = reader.next() catch e {
    // A row that has run past its first line went wrong there, whatever stopped the reader.
    if e.line > reader.line { fail Invalid { line: reader.line, message: line_break } }
    hint: Text = if e.kind is :unclosed_quote | :bare_cr { "; {advice}" } else { "" }
    fail Invalid { line: e.line, message: "{e.kind.message()}{hint}" }
  }

  if has_row and reader.row.any(cell => cell.bytes.any(byte => byte is '\n' | '\r')) {
    fail Invalid { line: reader.line, message: line_break }
  }

  has_row
}

pub fn percentage(text: Str) -> F64? {
  percent = try text.to_float()
  if 0.0 <= percent <= 100.0 { percent } else { none }
}

// Cuts a stretch of the CSV file into rows, and each row into cells.
import csv
import ./faults
import ./names { Span, margin }
import ./segment { Refused }

// A row's cells, in the order of Column.
pub type Cells = [Span; 8]

// `positions` says which of a row's `cell_count` cells each Column is in.
pub data Layout { positions: List<Size>, cell_count: Size }

// Returns where the row that starts at `start` ends, just past a line break outside quotes.
pub fn row_end(text: [u8], start: Size) -> Size? {
  var is_quoted = false
  for at in start..text.size {
    if text[at] == '"' { is_quoted = not is_quoted }
    if text[at] == '\n' and not is_quoted { return at + 1 }
  }

  none
}

// Returns the header's layout and its end, or none if `text` doesn't have all of it.
pub fn header(text: [u8]) -> (Layout, Size)? fails Refused {
  start = text.skip(if text.starts_with("\u{feff}") { 3 } else { 0 }, line_breaks)
  end = try row_end(text, start)
  line = text[..end].utf8() else fail Refused {}
  {
    headings = csv.named_reader(line, ',').names
    (Layout { positions: faults.positions_in(headings), cell_count: headings.size }, end)
  } catch _ {
    fail Refused {}
  }
}

const line_breaks = ascii_set("\r\n")

// Passes on each row that starts before `stop`, and returns where the next one starts. It stops
// early at a row that goes past `end`. `add` returns false if the row has no date, and then the row
// has to be blank.
pub inline fn each_row(
  text: [u8],
  stop: Size,
  end: Size,
  layout: Layout,
  add: fn([u8], Cells) -> Bool fails Refused,
) -> Size fails Refused {
  require stop <= end, end + margin <= text.size

  var at: Size = 0, unquoted = List<u8>()
  while at < stop {
    next = row_end(text[..end], at) else break
    if unquote(text[at..next], layout, edit unquoted) is some(cells) and not add(unquoted, cells) {
      fail Refused {}
    }

    at = next
  }

  at
}

// Reads any row, and puts its cells in `unquoted`. Returns none if it's blank.
fn unquote(row: [u8], layout: Layout, edit unquoted: List<u8>) -> Cells? fails Refused {
  if row == "\n".bytes or row == "\r\n".bytes { return none }
  var reader = csv.reader_with_blank_lines(row.utf8() else fail Refused {}, ',')
  has_row = reader.next() catch _ { fail Refused {} }
  if not has_row or reader.row.size != layout.cell_count { fail Refused {} }
  if reader.row.all(cell => cell.is_blank()) { return none }

  var cells = [Span { start: 0, size: 0 }; 8]
  unquoted.clear()
  for column, position in layout.positions {
    cells[column] = Span { start: unquoted.size, size: reader.row[position].size }
    unquoted.extend(reader.row[position])
  }

  unquoted.grow_by(margin, 0)
  cells
}

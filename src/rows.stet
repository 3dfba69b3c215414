// Cuts a stretch of the CSV file into rows, and each row into cells.
import csv
import hint
import masks
import ./faults
import ./names { Span, margin }
import ./segment { Refused }

// A row's cells, in the order of Column.
pub type Cells = [Span; 8]

// `positions` says which of a row's `cell_count` cells each Column is in.
pub data Layout { positions: List<Size>, cell_count: Size }

// Returns where the row that starts at `start` ends, just past a line break outside quotes.
pub fn row_end(text: [u8], start: Size) -> Size? {
  var is_quoted = false
  for at in start..text.size {
    if text[at] == '"' { is_quoted = not is_quoted }
    if text[at] == '\n' and not is_quoted { return at + 1 }
  }

  none
}

// Returns the header's layout and its end, or none if `text` doesn't have all of it.
pub fn header(text: [u8]) -> (Layout, Size)? fails Refused {
  start = text.skip(if text.starts_with("\u{feff}") { 3 } else { 0 }, line_breaks)
  end = try row_end(text, start)
  line = text[..end].utf8() else fail Refused {}
  {
    headings = csv.named_reader(line, ',').names
    (Layout { positions: faults.positions_in(headings), cell_count: headings.size }, end)
  } catch _ {
    fail Refused {}
  }
}

const line_breaks = ascii_set("\r\n")

// Passes on each row that starts before `stop`, and returns where the next one starts. It stops
// early at a row that goes past `end`, which follows a line break. `add` returns false if the row
// has no date, and then the row has to be blank.
pub inline fn each_row(
  text: [u8],
  stop: Size,
  end: Size,
  layout: Layout,
  add: fn([u8], Cells) -> Bool fails Refused,
) -> Size fails Refused {
  require stop <= end, end + margin <= text.size

  is_usual = layout.cell_count == 8 and layout.positions.is_sorted()
  var at: Size = 0, scratch = Scratch {}
  while at < stop {
    // Most rows have the usual columns and fit in one block, so their cells stay in registers.
    var block = Block.at(text, at)
    if is_usual and block.commas.count_ones() == 7 and block.line_break(text, at) is some(next) {
      var cells = no_cells, start = at
      for column in 0..8 {
        cell_end = at
          + if column < 7 { masks.first_set_bit(block.commas) } else { block.plain_size }
        cells[column] = Span { start, size: cell_end - start }
        block.commas = masks.clear_first_set_bit(block.commas)
        start = cell_end + 1
      }

      if add(text, cells) {
        at = next
        continue
      }
    }

    at = add_any_row(text, at, end, layout, edit scratch, add) else break
  }

  at
}

const no_cells: Cells = [Span { start: 0, size: 0 }; 8]

// Describes up to 64 bytes, as far as the first quote or line ending.
data Block { plain_size: Size, commas: u64 }

inline fn Block.at(text: [u8], at: Size) -> Block {
  bytes = text[at..at + 64]
  stops = masks.bitmask_x64(k => (bytes[k] == '\n') | (bytes[k] == '\r') | (bytes[k] == '"'))
  commas = masks.bitmask_x64(k => bytes[k] == ',')
  Block { plain_size: masks.first_set_bit(stops), commas: commas & (stops -% 1) & ~stops }
}

// Returns where the next line starts, if this block stops at the end of one.
inline fn Block.line_break(self, text: [u8], at: Size) -> Size? {
  last = at + @plain_size
  if text[last] == '\n' { return last + 1 }
  if text[last] == '\r' and text[last + 1] == '\n' { return last + 2 }
  none
}

// `starts` has where each cell of a row starts, and then where another would.
type Scratch { starts: List<Size> = [], unquoted: List<u8> = [] }

// Returns where the next row starts, or none if this one goes past `end`.
simd fn add_any_row(
  text: [u8],
  at: Size,
  end: Size,
  layout: Layout,
  edit scratch: Scratch,
  add: fn([u8], Cells) -> Bool fails Refused,
) -> Size? fails Refused {
  hint.no_inline()
  if cut_plain_row(text, at, edit scratch.starts) is some(next)
      and scratch.starts.size == layout.cell_count + 1 {
    var cells = no_cells
    for column in 0..8 {
      start = scratch.starts[layout.positions[column]]
      cells[column] = Span { start, size: scratch.starts[layout.positions[column] + 1] - 1 - start }
    }

    if add(text, cells) { return next }
  }

  next = try row_end(text[..end], at)
  if unquote(text[at..next], layout, edit scratch.unquoted) is some(cells)
      and not add(scratch.unquoted, cells) {
    fail Refused {}
  }

  next
}

// Returns where the next row starts, or none if this one has a quote or a stray CR.
inline fn cut_plain_row(text: [u8], start: Size, edit starts: List<Size>) -> Size? {
  starts.clear()
  starts.push(start)
  var at = start
  loop {
    var block = Block.at(text, at)
    while block.commas != 0 {
      starts.push(at + masks.first_set_bit(block.commas) + 1)
      block.commas = masks.clear_first_set_bit(block.commas)
    }

    if block.plain_size < 64 {
      starts.push(at + block.plain_size + 1)
      return block.line_break(text, at)
    }

    at += 64
  }
}

// Reads any row, and puts its cells in `unquoted`. Returns none if it's blank.
fn unquote(row: [u8], layout: Layout, edit unquoted: List<u8>) -> Cells? fails Refused {
  if row == "\n".bytes or row == "\r\n".bytes { return none }
  var reader = csv.reader_with_blank_lines(row.utf8() else fail Refused {}, ',')
  has_row = reader.next() catch _ { fail Refused {} }
  if not has_row or reader.row.size != layout.cell_count { fail Refused {} }
  if reader.row.all(cell => cell.is_blank()) { return none }

  var cells = no_cells
  unquoted.clear()
  for column, position in layout.positions {
    cells[column] = Span { start: unquoted.size, size: reader.row[position].size }
    unquoted.extend(reader.row[position])
  }

  unquoted.grow_by(margin, 0)
  cells
}

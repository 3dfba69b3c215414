// Cuts a stretch of the CSV file into rows, and each row into cells.
import csv
import masks
import ./names { Span, margin }
import ./segment { Refused }
import ./syntax { Column, Layout }
import ./visible { is_visible_ascii }

// A row's cells, in the order of Column.
pub type Cells = [Span; 8]

// Returns the header's layout and its end, or none if `text` doesn't have all of it.
pub fn header(text: [u8]) -> (Layout, Size)? fails Refused {
  start = text.skip(if text.starts_with("\u{feff}") { 3 } else { 0 }, line_breaks)
  end = start + (try text[start..].find('\n')) + 1
  var reader = csv.reader(text[..end].utf8() else fail Refused {}, ',')
  layout = syntax.read_header(edit reader) catch _ { fail Refused {} }
  (layout, end)
}

const line_breaks = ascii_set("\r\n")

const no_cells: Cells = [Span { start: 0, size: 0 }; 8]

// Describes the first 64 bytes of a line, as far as a quote or a control character.
pub data Block { plain_size: Int, commas: u64 }

pub inline fn Block.of(line: [u8]) -> Block {
  // The flipped bit swaps a quote with a space, so that one comparison finds them all.
  stops = masks.bitmask_x64(k => line[k] ^ 2 <= ' ')
  commas = masks.bitmask_x64(k => line[k] == ',')
  Block { plain_size: masks.first_set_bit(stops), commas: commas & (stops -% 1) & ~stops }
}

// Whether every byte beside a comma is printable ASCII other than a space.
pub inline fn Block.are_cells_trimmed(self, line: [u8]) -> Bool {
  doubtful = masks.bitmask_x64(k => line[k] == ' ') | masks.bitmask_x64(k => line[k] > '~')
  doubtful & ((@commas <<% 1) | (@commas >> 1)) == 0
}

// Returns where the next line starts, if this block stops at the end of one.
pub inline fn Block.line_break(self, line: [u8]) -> Int? {
  if line[@plain_size] == '\n' { return @plain_size + 1 }
  if line[@plain_size] == '\r' and line[@plain_size + 1] == '\n' { return @plain_size + 2 }
  none
}

// `starts` has where each cell of a row starts, and then where another would.
pub data Scratch { starts: List<Size> = [], unquoted: List<u8> = [] }

// Passes the line at `at` to `add`, unless it's blank, and returns where the next one starts.
pub inline fn cut_row(
  text: [u8],
  at: Size,
  layout: Layout,
  edit scratch: Scratch,
  add: fn([u8], Cells) fails Refused,
) -> Size fails Refused {
  // Most rows only have to be cut at their commas. One that might be blank is left to `unquote`.
  if cut_plain_row(text, at, edit scratch.starts) is some(next)
      and scratch.starts.size == layout.cell_count + 1 {
    var cells = no_cells
    for column in 0..8 {
      start = scratch.starts[layout.positions[column]]
      cells[column] = Span { start, size: scratch.starts[layout.positions[column] + 1] - 1 - start }
    }

    if cells[Int(Column.date)].of(text).any(byte => is_visible_ascii(byte)) {
      add(text, cells)
      return next
    }
  }

  next = at + (text[at..].find('\n') else panic("a window has whole lines")) + 1
  if unquote(text[at..next], layout, edit scratch.unquoted) is some(cells) {
    add(scratch.unquoted, cells)
  }

  next
}

// Returns where the next row starts, or none if this one has a quote or a control character.
inline fn cut_plain_row(text: [u8], start: Size, edit starts: List<Size>) -> Size? {
  starts.clear()
  starts.push(start)
  var at = start
  loop {
    line = text[at..at + margin]
    var block = Block.of(line)
    while block.commas != 0 {
      starts.push(at + masks.first_set_bit(block.commas) + 1)
      block.commas = masks.clear_first_set_bit(block.commas)
    }

    if block.plain_size < 64 {
      starts.push(at + block.plain_size + 1)
      return at + try block.line_break(line)
    }

    at += 64
  }
}

// Reads any row, and puts its cells in `unquoted`. Returns none if it's blank.
fn unquote(row: [u8], layout: Layout, edit unquoted: List<u8>) -> Cells? fails Refused {
  // An empty line isn't worth setting up a reader for.
  if row == "\n".bytes or row == "\r\n".bytes { return none }
  var reader = csv.reader_with_blank_lines(row.utf8() else fail Refused {}, ',')
  has_row = syntax.next_filled_row(edit reader) catch _ { fail Refused {} }
  if not has_row { return none }
  if reader.row.size != layout.cell_count { fail Refused {} }

  var cells = no_cells
  unquoted.clear()
  for column, position in layout.positions {
    cells[column] = Span { start: unquoted.size, size: reader.row[position].size }
    unquoted.extend(reader.row[position])
  }

  unquoted.grow_by(margin, 0)
  cells
}

// Reads a stretch of the file, through a window that's small enough to stay in the processor's
// cache. Each function takes the file's size, and `fill`, which copies the part at an offset.
import ./names { margin }
import ./rows
import ./scanner { Detail, Scanner }
import ./segment { Refused }
import ./syntax { Layout }

const window_bytes = 64 * 1024

// Few rows are longer than this. A window doubles until it has a whole one.
const row_bytes = 1024

// Puts up to `wanted` bytes in `window`, with a margin, and returns the size of the whole lines
// among them. The file's last line is given a line break if it has none.
fn read_lines<E>(
  size: Size,
  fill: fn(Size, edit [u8]) fails E,
  at: Size,
  wanted: Size,
  edit window: List<u8>,
) -> Size fails Refused | E {
  count = min(wanted, size - at)
  window.grow_to(count + 1 + margin, 0)
  fill(at, edit window[..count])
  var end = (window[..count].find_last('\n') else -1) + 1
  if at + count == size and end < count {
    if window[count - 1] == '\r' { fail Refused {} }
    window[count] = '\n'
    end = count + 1
  }

  if window[..end].utf8() is none { fail Refused {} }
  end
}

// Returns the layout, and where the first row after the header starts.
pub fn header<E>(size: Size, fill: fn(Size, edit [u8]) fails E) -> (Layout, Size)
    fails Refused | E {
  var window = List<u8>(), wanted = row_bytes
  loop {
    end = read_lines(size, fill, 0, wanted, edit window)
    if rows.header(window[..end]) is some((layout, start)) { return (layout, min(start, size)) }
    if wanted >= size { fail Refused {} }
    wanted *= 2
  }
}

// Returns where the first line starts from `from` on, or `stop` if none does before that.
pub fn line_start<E>(fill: fn(Size, edit [u8]) fails E, from: Size, stop: Size) -> Size fails E {
  require from > 0

  var window = [u8(0); row_bytes]
  for at in from - 1..stop by row_bytes {
    edit piece = window[..min(row_bytes, stop - at)]
    fill(at, edit piece)
    if piece.find('\n') is some(found) { return at + found + 1 }
  }

  stop
}

// Reads the rows that start from `start`, where one has to, and before `stop`.
pub fn scan<E>(
  size: Size,
  fill: fn(Size, edit [u8]) fails E,
  layout: Layout,
  detail: Detail,
  start: Size,
  stop: Size,
) -> Scanner fails Refused | E {
  var scanner = Scanner.new(detail, stop - start)
  var window = List<u8>()
  var at = start
  var least = row_bytes
  while at < stop {
    wanted = max(min(window_bytes, stop - at), least)
    end = read_lines(size, fill, at, wanted, edit window)
    used = add_rows(edit scanner, window, min(end, stop - at), layout)
    least = if used == 0 { 2 * wanted } else { row_bytes }
    at += used
  }

  scanner.finish()
  scanner
}

// Adds each row that starts before `stop`, and returns where the next one starts.
simd fn add_rows(edit scanner: Scanner, text: [u8], stop: Size, layout: Layout) -> Size
    fails Refused {
  is_usual = layout.is_usual()
  var at: Size = 0, scratch = rows.Scratch {}
  loop {
    if is_usual { at = scanner.add_usual_rows(text, at, stop) }
    if at >= stop { return at }
    at = rows.cut_row(text, at, layout, edit scratch, (row, cells) => scanner.add_row(row, cells))
  }
}

// The quickest way through the rows that make up most of a ledger: deliveries, loads and moves on
// the same day as the row before, with the columns in README.md's order, in at most 64 bytes.
part of scanner

// Each of these is how a row goes on after its date. A move's id is blank.
const date_size = 10
const deliver_word = "deliver,".bytes.load_le64_padded()
const ship_word = ",ship,".bytes.load_le64_padded()
const move_word = ",move,,".bytes.load_le64_padded()

// Adds rows from `start` until one isn't usual or starts at `stop` or later, and returns where that
// is.
pub simd fn Scanner.add_usual_rows(edit self, text: [u8], start: Size, stop: Size) -> Size
    fails Refused {
  // Each line is scanned a turn early, so that a mispredicted branch doesn't have to wait for that.
  var at: Int = start, next = Block.of(text[start..start + margin])
  while at < stop {
    line = text[at..at + margin]
    block = next
    size = block.line_break(line) else break
    next = Block.of(text[at + size..at + size + margin])
    if block.commas.count_ones() != 7 or date_bytes(line, 0) != @date_bytes { break }
    if not @add_usual_row(line, block) { break }
    at += size
  }

  at
}

// Returns false, and adds nothing, if the row isn't usual.
inline fn Scanner.add_usual_row(edit self, line: [u8], block: Block) -> Bool fails Refused {
  require line.size == margin

  if line.load_le64(date_size + 1) == deliver_word and line[date_size] == ',' {
    var cells = Cutter.at(date_size + ",deliver,".size, block)
    (id, from, to, kg, farmer) =
      (cells.next(), cells.next(), cells.next(), cells.next(), cells.next())
    protein = Span { start: cells.start, size: block.plain_size - cells.start }
    if id.size <= 0 or from.size != 0 or farmer.size <= 0 or not block.are_cells_trimmed(line) {
      return false
    }

    @deliver(line, id, @bin(line, to), load(line, kg), farmer, protein)
    return true
  }

  // The other events end with a blank farmer and protein.
  word = line.load_le64(date_size)
  if word & 0xffff_ffff_ffff == ship_word {
    var cells = Cutter.at(date_size + ",ship,".size, block)
    (id, from, to, kg) = (cells.next(), cells.next(), cells.next(), cells.next())
    if to.size != 0 or cells.start + 1 != block.plain_size { return false }
    @segment.ship(@bin(line, from), number_in(edit @shipments, line, id), load(line, kg))
    return true
  }

  if word & 0xff_ffff_ffff_ffff == move_word {
    var cells = Cutter.at(date_size + ",move,,".size, block)
    (from, to, kg) = (cells.next(), cells.next(), cells.next())
    if cells.start + 1 != block.plain_size { return false }
    @segment.move(@bin(line, from), @bin(line, to), load(line, kg))
    return true
  }

  false
}

// Goes through the cells of a line that end in a comma. `commas` has those from `start` on.
data Cutter { start: Int, commas: u64 }

inline fn Cutter.at(start: Int, block: Block) -> Cutter {
  require 0 <= start < 64

  Cutter { start, commas: block.commas & (u64.max_value() <<% start) }
}

inline fn Cutter.next(edit self) -> Span {
  end = masks.first_set_bit(@commas)
  cell = Span { start: @start, size: end - @start }
  (@start, @commas) = (end + 1, masks.clear_first_set_bit(@commas))
  cell
}

// The quick reader's checks, which turn the cells of each row into a segment. It accepts exactly
// the rows that faults.stet does, but doesn't say what's wrong with the others.
//
// Each kind of cell has a quick way for how it's nearly always written, and a general way that
// first trims it.
part usual_rows

import masks
import time
import unicode
import ./deliveries { Deliveries }
import ./names { Names, Span, margin }
import ./rows { Block, Cells }
import ./segment { Refused, Segment }
import ./serials { Serial, Trend }
import ./simplifier { Simplifier }
import ./syntax { Action }
import ./visible { is_visible_ascii }
import ./weights { Kg, Load }

// What a command needs besides the weights. `totals` are each parcel's protein and deliveries.
pub data Detail {
  matrices: Bool = true,
  totals: Bool = false,
  weighups: Bool = false,
  deliveries: Wanted = :nobody,
}

// `named` keeps the delivery of that name, and perhaps a few others.
pub type Wanted = nobody | named(Text) | everyone

pub const weights_only = Detail { matrices: false }
pub const everything = Detail { totals: true, weighups: true, deliveries: :everyone }

pub type Scanner {
  pub segment: Segment = Segment.new(),
  pub deliveries: Deliveries = Deliveries.new(),
  pub readonly bins: Names = Names.new(),
  pub readonly shipments: Names = Names.new(),
  pub readonly serials: Trend = Trend.new(),
  simplifier: Simplifier = Simplifier.new(),
  farmers: Names = Names.new(),
  readings: Names = Names.new(),                  // How each of `deliveries.proteins` is written.
  date_bytes: (u64, u16) = (u64.max_value(), 0),  // No UTF-8 matches this first value.
  keeps_totals: Bool,
  sieve: Sieve,
}

// Picks the Wanted deliveries with one test for each row, whichever kind was asked for. It keeps
// those whose serial's low word has these `bits` under the `mask`.
data Sieve { mask: u64, bits: u64 }

fn Sieve.of(wanted: Wanted) -> Sieve {
  match wanted {
    // An empty mask leaves nothing to differ.
    :everyone => Sieve { mask: 0, bits: 0 }
    // This also keeps any other name whose decomposed form ends in the same eight bytes.
    :named(name) if not name.is_empty() => {
      var quick = Simplifier.new()
      (_, low) = quick.serial(names.with_margin(name), Span { start: 0, size: name.size })
      Sieve { mask: u64.max_value(), bits: low }
    }
    // No delivery's low word is 0.
    :nobody | :named(_) => Sieve { mask: u64.max_value(), bits: 0 }
  }
}

inline fn Sieve.keeps(self, serial: Serial) -> Bool { serial.1 & @mask == @bits }

// `bytes` is the size of the segment.
pub fn Scanner.new(detail: Detail, bytes: Size) -> Scanner {
  var scanner = Scanner { keeps_totals: detail.totals, sieve: Sieve.of(detail.deliveries) }
  if detail.deliveries is :everyone {
    scanner.deliveries.reserve(bytes.ceil_div(segment.least_delivery_bytes))
  }

  scanner
}

pub fn Scanner.finish(edit self) {
  @deliveries.shrink_to_fit()
  @deliveries.farmers = replace(edit @farmers, Names.new()).all
}

pub inline fn Scanner.add_row(edit self, text: [u8], cells: Cells) fails Refused {
  [date, event, id, from, to, kg, farmer, protein] = cells
  is_same_day = date.size == 10 and date_bytes(text, date.start) == @date_bytes
  if not is_same_day { @read_date(text, date) }

  match action(text, event) {
    :deliver => {
      require_blank(text, from)
      (name, owner) = (trimmed(text, id), trimmed(text, farmer))
      @deliver(text, name, @bin(text, to), load(text, kg), owner, protein)
      return
    }
    :ship => {
      require_blank(text, to)
      @segment.ship(@bin(text, from), number_in(edit @shipments, text, id), load(text, kg))
    }
    :move => {
      require_blank(text, id)
      @segment.move(@bin(text, from), @bin(text, to), load(text, kg))
    }
    :cleanout => {
      require_blank(text, id)
      require_blank(text, to)
      @segment.clean_out(@bin(text, from), weight(text, kg))
    }
    :weighup => {
      require_blank(text, id)
      require_blank(text, to)
      @segment.weigh_up(@bin(text, from), weight(text, kg))
    }
  }

  require_blank(text, farmer)
  require_blank(text, protein)
}

inline fn Scanner.deliver(
  edit self,
  text: [u8],
  name: Span,
  bin: Size,
  kg: Load,
  farmer: Span,
  protein: Span,
) fails Refused {
  require_name(text, name)
  require_name(text, farmer)
  serial = @simplifier.serial(text, name)
  @serials.add(serial)

  reading = @readings.find(text, protein) else @add_reading(text, protein)
  parcel = @segment.deliver(bin, kg)
  if @keeps_totals { @segment.add_protein(bin, kg, @deliveries.proteins[reading]) }

  if @sieve.keeps(serial) {
    @deliveries.push(
      text,
      name,
      kg,
      parcel,
      u16(number_in(edit @farmers, text, farmer)),
      u16(reading),
    )
  }
}

inline fn date_bytes(text: [u8], start: Int) -> (u64, u16) {
  (text.load_le64(start), text.load_le16(start + 8))
}

fn Scanner.read_date(edit self, text: [u8], cell: Span) fails Refused {
  date = trimmed(text, cell)
  day = time.Date.parse(date.of(text)) else fail Refused {}
  if date_bytes(text, date.start) != @date_bytes { @segment.start_day(day) }
  @date_bytes = date_bytes(text, date.start)
}

inline fn action(text: [u8], cell: Span) -> Action fails Refused {
  name = trimmed(text, cell).of(text)
  if name == "deliver".bytes { return :deliver }
  if name == "ship".bytes { return :ship }
  Action.from_name(text_of(text, trimmed(text, cell))) else fail Refused {}
}

inline fn Scanner.bin(edit self, text: [u8], cell: Span) -> Size fails Refused {
  @bins.find(text, cell) else @add_bin(text, cell)
}

fn Scanner.add_bin(edit self, text: [u8], cell: Span) -> Size fails Refused {
  known = @bins.all.count()
  bin = add_name(edit @bins, text, cell)
  if bin == known { @segment.add_bin() }
  bin
}

// Returns the number of a protein reading, and works out its percentage if it's new.
fn Scanner.add_reading(edit self, text: [u8], cell: Span) -> Size fails Refused {
  reading = trimmed(text, cell)
  if @readings.find(text, reading) is some(known) { return known }
  @deliveries.proteins.push(syntax.percentage(text_of(text, reading)) else fail Refused {})
  @readings.add(text, reading)
}

// Only trimmed names are added, so a cell that's found needs no trimming.
inline fn number_in(edit known: Names, text: [u8], cell: Span) -> Size fails Refused {
  known.find(text, cell) else add_name(edit known, text, cell)
}

fn add_name(edit known: Names, text: [u8], cell: Span) -> Size fails Refused {
  name = trimmed(text, cell)
  require_name(text, name)
  known.add(text, name)
}

inline fn load(text: [u8], cell: Span) -> Load fails Refused {
  Load.of(weight(text, cell)) else fail Refused {}
}

inline fn weight(text: [u8], cell: Span) -> Kg fails Refused {
  if 1 <= cell.size <= 8 and short_number(text.load_le64(cell.start), cell.size) is some(kg) {
    return kg
  }

  any_weight(text, cell)
}

fn any_weight(text: [u8], cell: Span) -> Kg fails Refused {
  trimmed(text, cell).of(text).parse_digits(10) else fail Refused {}
}

// Reads the number in a word's first `size` bytes, or returns none if they aren't all digits.
inline fn short_number(word: u64, size: Int) -> Kg? {
  require 1 <= size <= 8

  claim (result is not none) == every at in 0..8 { at >= size or '0' <= byte_at(word, at) <= '9' }
  claim if result is some(kg) { kg == decimal(word, size) }

  digits = (word ^ 0x3030_3030_3030_3030) <<% (64 - 8 * size)
  if ((digits +% 0x7676_7676_7676_7676) | digits) & 0x8080_8080_8080_8080 != 0 { return none }

  // Each product adds up neighbors, and its top is meant to be lost.
  pairs = ((digits *% (10 * 0x100 + 1)) >> 8) & 0x00ff_00ff_00ff_00ff
  fours = ((pairs *% (100 * 0x1_0000 + 1)) >> 16) & 0x0000_ffff_0000_ffff
  Int((fours *% (10_000 * 0x1_0000_0000 + 1)) >> 32)
}

spec fn byte_at(word: u64, at: Int) -> Int { Int((word >> (8 * at)) & 0xff) }

// The number that a word's first `size` bytes spell, worked out a digit at a time.
spec fn decimal(word: u64, size: Int) -> Int {
  require size <= 8

  if size <= 0 { 0 } else { 10 * decimal(word, size - 1) + byte_at(word, size - 1) - '0' }
}

inline fn require_name(text: [u8], cell: Span) fails Refused {
  bytes = cell.of(text)
  if bytes.size > 0 and (is_alphanumeric(bytes[0]) or is_alphanumeric(bytes[bytes.size - 1])) {
    return
  }

  if not visible.has_letter_or_digit(text_of(text, cell)) { fail Refused {} }
}

inline fn is_alphanumeric(byte: u8) -> Bool { byte.is_letter() or byte.is_digit() }

inline fn require_blank(text: [u8], cell: Span) fails Refused {
  if cell.size == 0 { return }
  if trimmed(text, cell).size != 0 { fail Refused {} }
}

// Nothing is left of a blank cell.
inline fn trimmed(text: [u8], cell: Span) -> Span {
  bytes = cell.of(text)
  if bytes.size > 0 and is_visible_ascii(bytes[0]) and is_visible_ascii(bytes[bytes.size - 1]) {
    return cell
  }

  trimmed_slowly(text, cell)
}

fn trimmed_slowly(text: [u8], cell: Span) -> Span {
  (spaces, rest) = unicode.split_prefix_where(text_of(text, cell), c => c.is_space())
  size = if visible.looks_blank(rest) { 0 } else { unicode.trim(rest).size }
  Span { start: cell.start + spaces.size, size }
}

fn text_of(text: [u8], cell: Span) -> Str { cell.of(text).utf8() else panic("the rows are UTF-8") }

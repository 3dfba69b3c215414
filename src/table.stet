// Writes long tables just as `unicode.format_table` would, but a page at a time. A page starts as
// copies of one line, and each cell is then written over its place there.
import unicode

// How a name appears in a table. `width` is in a terminal's columns.
pub data Printed { text: Text, width: Size }

pub fn printed(name: Str) -> Printed {
  is_safe = name.chars.all(c => not c.is_unsafe_to_print())
  text: Text = if is_safe {
    name
  } else {
    unicode.format_table([[name, "|"]], []).trim_suffix("  |\n")
  }

  Printed { width: unicode.display_width(text), text }
}

inline fn is_printable_ascii(name: [u8]) -> Bool { name.all(byte => byte is ' '..='~') }

// A short text is quickest to write as a word: a u64 that has its bytes, padded with spaces.
pub const word_size = 8

// Whether all of the word's bytes are printable ASCII.
pub inline fn is_printable_word(word: u64) -> Bool {
  ones: u64 = 0x0101_0101_0101_0101
  ((word -% 0x20 * ones) | (word +% ones) | word) & (0x80 * ones) == 0
}

pub fn width_of(name: [u8]) -> Size {
  if is_printable_ascii(name) { name.size } else { printed(text_of(name)).width }
}

// Returns the text padded with spaces to fill a word, or none if it's too long or isn't printable
// ASCII.
pub fn word_of(text: [u8], align: unicode.Align) -> u64? {
  if text.size > word_size or not is_printable_ascii(text) { return none }
  var word = [u8(' '); word_size]
  start = if align is :right { word_size - text.size } else { 0 }
  for at, byte in text { word[start + at] = byte }
  word.load_le64(0)
}

pub fn text_of(name: [u8]) -> Str { name.utf8() else panic("names are UTF-8") }

// `width` is that of the widest cell below the heading. `usual` is what a cell has until it's
// written.
pub data Column { align: unicode.Align, width: Size, usual: Text = "" }

// Column k of `line` goes from `starts[k]` to `ends[k]`.
pub data Form { heading: Text, line: Text, starts: List<Size>, ends: List<Size> }

// The last column has to be aligned right, so that all lines are equally wide.
pub fn Form.of(headings: List<Text>, columns: [Column]) -> Form {
  require headings.size == columns.size

  var line = "", starts = List<Size>(), ends = List<Size>()
  for at, column in columns {
    if at > 0 { line.add("  ") }
    starts.push(line.size)
    line.add(column.usual.pad_start(max(column.width, width_of(headings[at]))))
    ends.push(line.size)
  }

  rows = [headings, columns.map(column => "x".repeat(column.width))]
  (heading, _) = unicode.format_table(rows, columns.map(column => column.align)).cut('\n')
  Form { heading: "{heading}\n", line: "{line}\n", starts, ends }
}

// A name whose bytes aren't as many as its columns can't be written in place.
data Splice { at: Size, name: Printed }

pub type Page { bytes: List<u8>, splices: List<Splice> = [] }

pub fn Page.new(form: Form, line_count: Size) -> Page {
  Page { bytes: form.line.bytes.repeat(line_count) }
}

pub inline fn Page.put_word(edit self, at: Size, word: u64) { @bytes.store_le64(at, word) }

// Writes ASCII that ends at `end`.
pub inline fn Page.put_right(edit self, end: Size, text: Str) {
  @bytes[end - text.size..end].copy_from(text)
}

// Names have to be put in the order that they appear.
pub fn Page.put_name(edit self, at: Size, name: [u8]) {
  if is_printable_ascii(name) {
    @bytes[at..at + name.size].copy_from(name)
  } else {
    @splices.push(Splice { at, name: printed(text_of(name)) })
  }
}

pub type Places = Int where 1 <= it <= 4

const powers_of_ten = [1, 10, 100, 1000, 10_000]

// "0000", "0001" and so on, since it's quicker to copy a number's decimals than to divide them out.
const four_digits: Text = List.filled_by(10_000, n => n.zero_pad(4)).join("")

// Writes `number.to_fixed(places)` so that it ends at `end`.
pub inline fn Page.put_fixed(edit self, end: Size, number: F64, places: Places) {
  // The product is off by far less than 0.001, so it rounds the right way unless it's near a half.
  scaled = number * F64(powers_of_ten[places])
  rounded = scaled.round()
  if not (0.0 < scaled < 1e12 and (scaled - rounded).abs() < 0.499) {
    return @put_right(end, number.to_fixed(places))
  }

  (units, scale) = (u64(rounded.to_int() else panic("it's in range")), u64(powers_of_ten[places]))
  var rest = units / scale, at = end - places - 1
  decimals = four_digits.bytes.chunk(Int(units % scale), 4)
  @bytes[at + 1..end].copy_from(decimals[4 - places..])
  @bytes[at] = '.'
  loop {
    at -= 1
    (@bytes[at], rest) = ('0' + u8(rest % 10), rest / 10)
    if rest == 0 { return }
  }
}

pub inline fn Page.put_percent(edit self, end: Size, percent: F64, places: Places) {
  @put_right(end, "%")
  @put_fixed(end - 1, percent, places)
}

pub fn Page.finish(take self) -> List<u8> {
  if @splices.is_empty() { return @bytes }
  var spliced = List<u8>(), done = 0
  for splice in @splices {
    spliced.extend(@bytes[done..splice.at])
    spliced.extend(splice.name.text)
    done = splice.at + splice.name.width
  }

  spliced.extend(@bytes[done..])
  spliced
}

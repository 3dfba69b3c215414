// The ledger's rules, checked plainly, a row at a time. This runs when the quick reader has refused
// a ledger, to say where and why. The tests hold that reader to it.
import csv
import time
import unicode
import ./look_alikes { Look }
import ./places { Places }
import ./visible { has_letter_or_digit, looks_blank }
import ./weights { Event, Kg, Load, ParcelId, PlaceId, Refusal, Weights }

// What the rows so far add up to.
pub type Checked {
  pub readonly places: Places = Places.new(),
  pub readonly weights: Weights = Weights.new(),
  date: time.Date? = none,
  deliveries: Map<Text, Spelling> = Map(),  // By their simplified names.
  spellings: Map<Look, Spelling> = Map(),
}

// How a name is first spelled, and on which line.
data Spelling { name: Text, line: Size }

pub data Invalid { line: Size, message: Text }

pub fn check(bytes: [u8]) -> Checked fails Invalid {
  text = bytes.utf8() else {
    good_lines = bytes.split('\n').list().find_where(line => line.utf8() is none)
      else panic("a line break never splits a character")
    fail Invalid { line: good_lines + 1, message: "the text isn't UTF-8" }
  }

  var reader = csv.reader(text, ','), checked = Checked {}
  layout = read_header(edit reader)
  while next_row(edit reader) {
    if is_blank_row(reader.row) { continue }
    row = Row { line: reader.line, cells: reader.row, positions: layout.positions }
    if row.cells.size != layout.cell_count {
      fail row.invalid("a row has a different number of cells than the header")
    }

    checked.add_row(row)
  }

  checked
}

// A spreadsheet saves a blank row as a line of commas, but a person may leave any number of cells.
pub fn is_blank_row(cells: [Text]) -> Bool { cells.all(cell => looks_blank(cell)) }

const advice = "look for a stray quote"
const line_break = "a cell has a line break in it; {advice}"

// Reads a row, or returns false if none is left. It has to be one line, or two stray quotes would
// make one cell of the rows between them.
pub fn next_row(edit reader: csv.Reader) -> Bool fails Invalid {
  claim if succeeds and result {
    every cell in reader.row { not cell.has('\n') and not cell.has('\r') }
  }

  has_row = reader.next() catch e {
    // A row that has run past its first line went wrong there, whatever stopped the reader.
    if e.line > reader.line { fail Invalid { line: reader.line, message: line_break } }
    hint: Text = if e.kind is :unclosed_quote | :bare_cr { "; {advice}" } else { "" }
    fail Invalid { line: e.line, message: "{e.kind.message()}{hint}" }
  }

  if has_row and reader.row.any(cell => cell.bytes.any(byte => byte is '\n' | '\r')) {
    fail Invalid { line: reader.line, message: line_break }
  }

  has_row
}

pub type Column = date | event | id | from | to | kg | farmer | protein

// A cell that an event doesn't use has to be blank, since it suggests that another was meant.
pub table Action | unused: List<Column> {
  deliver        | [:from]
  move           | [:id, :farmer, :protein]
  ship           | [:to, :farmer, :protein]
  cleanout       | [:id, :to, :farmer, :protein]
  weighup        | [:id, :to, :farmer, :protein]
}

// `positions` says which of a row's `cell_count` cells each Column is in.
pub data Layout { positions: List<Size>, cell_count: Size }

pub fn Layout.is_usual(self) -> Bool { @cell_count == 8 and @positions.is_sorted() }

// Reads the header as a row, since `csv.named_reader` wouldn't let other columns share a name.
pub fn read_header(edit reader: csv.Reader) -> Layout fails Invalid {
  header: [Text] = if next_row(edit reader) { reader.row } else { [] }
  Layout {
    positions: Column.all.map(column => position_of(column, header, reader.line)),
    cell_count: header.size,
  }
}

fn position_of(column: Column, header: [Text], line: Size) -> Size {
  is_wanted = header.map(name => unicode.trim(name) == column.name)
  if is_wanted.count(it => it) > 1 {
    fail Invalid { line, message: "the header has the column {column.name} twice" }
  }

  is_wanted.find(true) else fail Invalid { line, message: "the header has no column {column.name}" }
}

// `positions` says which cell each Column is in.
type Row { line: Size, cells: [Text], positions: [Size] }

fn Row.invalid(self, take message: Text) -> Invalid { Invalid { line: @line, message } }

// A blank cell is returned as an empty one.
fn Row.cell(self, column: Column) -> Str {
  cell = @cells[@positions[Int(column)]]
  if looks_blank(cell) { "" } else { unicode.trim(cell) }
}

fn Row.required(self, column: Column) -> Str {
  cell = @cell(column)
  if cell.is_empty() { fail @invalid("{column.name} can't be blank") }
  cell
}

fn Row.name(self, column: Column) -> Str {
  name = @required(column)
  if not has_letter_or_digit(name) {
    fail @invalid("{column.name} has no letter or digit; write the name out")
  }

  name
}

fn Row.date(self) -> time.Date {
  time.Date.read(@cell(:date)) else fail @invalid("date must be a day such as 2026-09-30")
}

fn Row.action(self) -> Action {
  action = Action.from_name(@cell(:event))
    else fail @invalid("event must be deliver, move, ship, cleanout or weighup")
  for column in action.unused {
    if not @cell(column).is_empty() {
      fail @invalid("{column.name} must be blank in a {action.name} row")
    }
  }

  action
}

fn Row.kg(self) -> Kg {
  digits = @required(:kg)
  if not digits.bytes.all(byte => byte.is_digit()) {
    fail @invalid("kg must be a whole number, written in digits alone")
  }

  digits.parse_digits(10) else fail @invalid("kg is too large to count")
}

fn Row.load(self) -> Load { Load.of(@kg()) else fail @invalid("kg must be at least 1") }

pub fn percentage(text: Str) -> F64? {
  percent = try text.to_float()
  if 0.0 <= percent <= 100.0 { percent } else { none }
}

fn Checked.add_row(edit self, row: Row) {
  date = row.date()
  if @date is some(last) and date < last {
    fail row.invalid("{date} is listed after {last}, but rows must be in time order")
  }

  @date = date
  event = @read_event(row)
  while @weights.held.size < @places.all.size { @add_spelling(@weights.add_place(), row) }
  @weights.apply(event) catch refusal { fail row.invalid(@describe(refusal, event)) }
}

// `row` is the first to name the place.
fn Checked.add_spelling(edit self, id: PlaceId, row: Row) {
  place = @places.all[id]
  look = look_alikes.look_of(place) else return
  earlier = @spellings.put(look, Spelling { name: place.name, line: row.line }) else return
  fail row.respelled(place.kind.name, place.name, earlier)
}

fn Row.respelled(self, kind: Str, name: Str, earlier: Spelling) -> Invalid {
  @invalid(
    "{kind} \"{name}\" looks like \"{earlier.name}\" on line {earlier.line},"
      + " but is spelled differently"
  )
}

// Returns the row's event, and adds any delivery or place that's new in it.
fn Checked.read_event(edit self, row: Row) -> Event {
  match row.action() {
    :deliver => :deliver(@add_delivery(row), @places.bin(row.name(:to)), row.load())
    :move => :transfer(@places.bin(row.name(:from)), @places.bin(row.name(:to)), row.load())
    :ship => :transfer(@places.bin(row.name(:from)), @places.shipment(row.name(:id)), row.load())
    :cleanout => {
      bin = @places.bin(row.name(:from))
      :cleanout(bin, @places.add_sweepings(bin, row.date()), row.kg())
    }
    :weighup => :weighup(@places.bin(row.name(:from)), row.kg())
  }
}

fn Checked.add_delivery(edit self, row: Row) -> ParcelId {
  name = row.name(:id)
  if @deliveries.put(look_alikes.simplified(name), Spelling { name, line: row.line })
      is some(earlier) {
    if earlier.name == name { fail row.invalid("there's already a delivery {name}") }
    fail row.respelled("delivery", name, earlier)
  }

  _ = (row.name(:farmer), row.load())
  if percentage(row.required(:protein)) is none {
    fail row.invalid("protein must be a percentage from 0 to 100")
  }

  @deliveries.size - 1
}

fn Checked.describe(self, refusal: Refusal, event: Event) -> Text {
  match refusal {
    :overdrawn(bin, held, drawn) =>
      "can't take {drawn} kg from bin {@places.all[bin].name}, which holds {held} kg"
    :not_emptied(bin, held, swept) =>
      "bin {@places.all[bin].name} holds {held} kg, but its cleanout removes only {swept} kg"
    :no_source(bin, measured) =>
      "bin {@places.all[bin].name} holds 0 kg, so the {measured} kg at its weigh-up has no source;"
        + " enter it as a delivery, or put the weigh-up before the bin's last draw"
    :too_heavy if event is :weighup(_, _) or @weights.overage > 0 =>
      "the deliveries and overage add up to more than can be counted"
    :too_heavy => "the deliveries add up to more than can be counted"
  }
}

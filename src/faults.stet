// The plain reader, which checks the ledger's rules a row at a time. It only runs once the quick
// reader has refused a ledger, to say where and why, and in the tests that hold that reader to it.
//
// The checks in this file are its own, and have to stay apart from the quick reader's. The two
// share only syntax.stet, visible.stet, the plain rule in look_alikes.stet, and Places and Weights.
import csv
import time
import unicode
import ./look_alikes { Look }
import ./places { Places }
import ./syntax { Action, Column, Invalid }
import ./visible { has_letter_or_digit, looks_blank }
import ./weights { Event, Kg, Load, ParcelId, PlaceId, Refusal, Weights }

// What the rows so far add up to.
pub type Checked {
  pub readonly places: Places = Places.new(),
  pub readonly weights: Weights = Weights.new(),
  date: time.Date? = none,
  deliveries: Map<Text, Spelling> = Map(),  // By their simplified names.
  spellings: Map<Look, Spelling> = Map(),
}

// How a name is first spelled, and on which line.
data Spelling { name: Text, line: Size }

pub fn check(bytes: [u8]) -> Checked fails Invalid {
  text = bytes.utf8() else {
    good_lines = bytes.split('\n').list().find_where(line => line.utf8() is none)
      else panic("a line break never splits a character")
    fail Invalid { line: good_lines + 1, message: "the text isn't UTF-8" }
  }

  var reader = csv.reader(text, ','), checked = Checked {}
  layout = syntax.read_header(edit reader)
  while syntax.next_filled_row(edit reader) {
    row = Row { line: reader.line, cells: reader.row, positions: layout.positions }
    if row.cells.size != layout.cell_count {
      fail row.invalid("a row has a different number of cells than the header")
    }

    checked.add_row(row)
  }

  checked
}

// A cell that an event doesn't use has to be blank, since it suggests that another was meant.
table unused_columns(action: Action) -> List<Column> {
  :deliver              => [:from]
  :move                 => [:id, :farmer, :protein]
  :ship                 => [:to, :farmer, :protein]
  :cleanout or :weighup => [:id, :to, :farmer, :protein]
}

// `positions` says which cell each Column is in.
type Row { line: Size, cells: [Text], positions: [Size] }

fn Row.invalid(self, take message: Text) -> Invalid { Invalid { line: @line, message } }

// A blank cell is returned as an empty one.
fn Row.cell(self, column: Column) -> Str {
  cell = @cells[@positions[Int(column)]]
  if looks_blank(cell) { "" } else { unicode.trim(cell) }
}

fn Row.required(self, column: Column) -> Str {
  cell = @cell(column)
  if cell.is_empty() { fail @invalid("{column.name} can't be blank") }
  cell
}

fn Row.name(self, column: Column) -> Str {
  name = @required(column)
  if not has_letter_or_digit(name) {
    fail @invalid("{column.name} has no letter or digit; write the name out")
  }

  name
}

fn Row.date(self) -> time.Date {
  time.Date.read(@cell(:date)) else fail @invalid("date must be a day such as 2026-09-30")
}

fn Row.action(self) -> Action {
  action = Action.from_name(@cell(:event))
    else fail @invalid("event must be deliver, move, ship, cleanout or weighup")
  for column in unused_columns(action) {
    if not @cell(column).is_empty() {
      fail @invalid("{column.name} must be blank in a {action.name} row")
    }
  }

  action
}

fn Row.kg(self) -> Kg {
  digits = @required(:kg)
  if not digits.bytes.all(byte => byte.is_digit()) {
    fail @invalid("kg must be a whole number, written in digits alone")
  }

  digits.parse_digits(10) else fail @invalid("kg is too large to count")
}

fn Row.load(self) -> Load { Load.of(@kg()) else fail @invalid("kg must be at least 1") }

fn Row.protein(self) -> F64 {
  syntax.percentage(@required(:protein))
    else fail @invalid("protein must be a percentage from 0 to 100")
}

fn Checked.add_row(edit self, row: Row) {
  date = row.date()
  if @date is some(last) and date < last {
    fail row.invalid("{date} is listed after {last}, but rows must be in time order")
  }

  @date = date
  event = @read_event(row)
  while @weights.held.size < @places.all.size { @add_spelling(@weights.add_place(), row) }
  @weights.apply(event) catch refusal { fail row.invalid(@describe(refusal, event)) }
}

// `row` is the first to name the place.
fn Checked.add_spelling(edit self, id: PlaceId, row: Row) {
  place = @places.all[id]
  look = look_alikes.look_of(place) else return
  earlier = @spellings.put(look, Spelling { name: place.name, line: row.line }) else return
  fail row.respelled(place.kind.name, place.name, earlier)
}

fn Row.respelled(self, kind: Str, name: Str, earlier: Spelling) -> Invalid {
  @invalid(
    "{kind} \"{name}\" looks like \"{earlier.name}\" on line {earlier.line},"
      + " but is spelled differently"
  )
}

// Returns the row's event, and adds any delivery or place that's new in it.
fn Checked.read_event(edit self, row: Row) -> Event {
  match row.action() {
    :deliver => {
      // The event has no use for a farmer or protein, but they have to be sound. The order of these
      // lines decides which of a row's faults is reported.
      parcel = @add_delivery(row)
      _ = row.name(:farmer)
      kg = row.load()
      _ = row.protein()
      :deliver(parcel, @places.bin(row.name(:to)), kg)
    }
    :move => :transfer(@places.bin(row.name(:from)), @places.bin(row.name(:to)), row.load())
    :ship => :transfer(@places.bin(row.name(:from)), @places.shipment(row.name(:id)), row.load())
    :cleanout => {
      bin = @places.bin(row.name(:from))
      :cleanout(bin, @places.add_sweepings(bin, row.date()), row.kg())
    }
    :weighup => :weighup(@places.bin(row.name(:from)), row.kg())
  }
}

fn Checked.add_delivery(edit self, row: Row) -> ParcelId {
  name = row.name(:id)
  if @deliveries.put(look_alikes.simplified(name), Spelling { name, line: row.line })
      is some(earlier) {
    if earlier.name == name { fail row.invalid("there's already a delivery {name}") }
    fail row.respelled("delivery", name, earlier)
  }

  @deliveries.size - 1
}

fn Checked.describe(self, refusal: Refusal, event: Event) -> Text {
  match refusal {
    :overdrawn(bin, held, drawn) =>
      "can't take {drawn} kg from bin {@places.all[bin].name}, which holds {held} kg"
    :not_emptied(bin, held, swept) =>
      "bin {@places.all[bin].name} holds {held} kg, but its cleanout removes only {swept} kg"
    :no_source(bin, measured) =>
      "bin {@places.all[bin].name} holds 0 kg, so the {measured} kg at its weigh-up has no source;"
        + " enter it as a delivery, or put the weigh-up before the bin's last draw"
    :too_heavy if event is :weighup(_, _) or @weights.overage > 0 =>
      "the deliveries and overage add up to more than can be counted"
    :too_heavy => "the deliveries add up to more than can be counted"
  }
}

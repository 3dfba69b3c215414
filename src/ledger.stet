// Reads the cooperative's ledger, a CSV file that README.md describes, and checks its weights.
import csv
import time
import unicode
import ./mixing { Mixer }
import ./places { Places }
import ./weights { DeliveryId, Event, Kg, Load, PlaceId, Refusal, Weights }

// `protein` is a percentage.
pub data Delivery { name: Text, farmer: Text, kg: Load, protein: F64 }

// Deliveries are numbered in the ledger's order.
pub type Ledger {
  pub readonly places: Places = Places.new(),
  pub readonly deliveries: List<Delivery> = [],
  pub readonly mixer: Mixer = Mixer.new(),
  pub readonly weights: Weights = Weights.new(),
  date: time.Date? = none,
  delivery_ids: Map<Text, DeliveryId> = Map(),
}

pub data Invalid { line: Size, message: Text }

pub fn Ledger.find_shipment(self, name: Str) -> PlaceId? { try @places.shipments.get(name) }
pub fn Ledger.find_delivery(self, name: Str) -> DeliveryId? { try @delivery_ids.get(name) }

pub fn parse(bytes: [u8]) -> Ledger fails Invalid {
  text = bytes.utf8() else {
    good_lines = bytes.split('\n').list().find_where(line => line.utf8() is none)
      else panic("a line break never splits a character")
    fail Invalid { line: good_lines + 1, message: "the text isn't UTF-8" }
  }

  {
    var reader = csv.named_reader(text, ','), ledger = Ledger {}
    positions = Column.all.map(column => position_of(column, reader.names))
    while reader.next() {
      // A spreadsheet saves a blank row as a line of commas.
      if reader.row.all(cell => cell.is_blank()) { continue }
      ledger.add_row(Row { line: reader.line, cells: reader.row, positions })
    }

    ledger.mixer.end_period()
    ledger
  } catch csv.ParseError(e) {
    fail Invalid { line: e.line, message: "{e.kind.message()}" }
  }
}

type Column = date | event | id | from | to | kg | farmer | protein

// A cell that an event doesn't use has to be blank, since it suggests that another was meant.
table Action | unused: List<Column> {
  deliver    | [:from]
  move       | [:id, :farmer, :protein]
  ship       | [:to, :farmer, :protein]
  cleanout   | [:id, :to, :farmer, :protein]
}

fn position_of(column: Column, header: [Text]) -> Size {
  is_wanted = header.map(name => name.trim() == column.name)
  if is_wanted.count(it => it) > 1 {
    fail Invalid { line: 1, message: "the header has the column {column.name} twice" }
  }

  is_wanted.find(true)
    else fail Invalid { line: 1, message: "the header has no column {column.name}" }
}

// `positions` says which cell each Column is in.
type Row { line: Size, cells: [Text], positions: [Size] }

fn Row.invalid(self, take message: Text) -> Invalid { Invalid { line: @line, message } }

fn Row.cell(self, column: Column) -> Str { unicode.trim(@cells[@positions[Int(column)]]) }

fn Row.required(self, column: Column) -> Str {
  cell = @cell(column)
  if cell.is_empty() { fail @invalid("{column.name} can't be blank") }
  cell
}

fn Row.date(self) -> time.Date {
  time.Date.read(@cell(:date)) else fail @invalid("date must be a day such as 2026-09-30")
}

fn Row.action(self) -> Action {
  action = Action.from_name(@cell(:event))
    else fail @invalid("event must be deliver, move, ship or cleanout")
  for column in action.unused {
    if not @cell(column).is_empty() {
      fail @invalid("{column.name} must be blank in a {action.name} row")
    }
  }

  action
}

fn Row.kg(self) -> Kg {
  digits = @required(:kg)
  if not digits.bytes.all(byte => byte.is_digit()) {
    fail @invalid("kg must be a whole number, written in digits alone")
  }

  digits.parse_digits(10) else fail @invalid("kg is too large to count")
}

fn Row.load(self) -> Load { Load.of(@kg()) else fail @invalid("kg must be at least 1") }

fn Row.protein(self) -> F64 {
  if @required(:protein).to_float() is some(percent) and 0.0 <= percent <= 100.0 { return percent }
  fail @invalid("protein must be a percentage from 0 to 100")
}

fn Ledger.add_row(edit self, row: Row) {
  date = row.date()
  if @date is some(last) and date < last {
    fail row.invalid("{date} is listed after {last}, but rows must be in time order")
  }

  if @date != date { @mixer.end_period() }
  @date = date
  event = @read_event(row)
  while @weights.held.size < @places.all.size { _ = @weights.add_place() }
  source_kg = match event {
    :deliver(_, _, _) => 0
    :transfer(bin, _, _) | :cleanout(bin, _, _) => @weights.held[bin]
  }

  @weights.apply(event) catch refusal { fail row.invalid(@describe(refusal)) }
  @mixer.add(event, source_kg, @places.all)
}

// Returns the row's event, and adds any delivery or place that's new in it.
fn Ledger.read_event(edit self, row: Row) -> Event {
  match row.action() {
    :deliver => :deliver(@add_delivery(row), @places.bin(row.required(:to)), row.load())
    :move => :transfer(@places.bin(row.required(:from)), @places.bin(row.required(:to)), row.load())
    :ship =>
      :transfer(@places.bin(row.required(:from)), @places.shipment(row.required(:id)), row.load())
    :cleanout => {
      bin = @places.bin(row.required(:from))
      :cleanout(bin, @places.add_sweepings(bin, row.date()), row.kg())
    }
  }
}

fn Ledger.add_delivery(edit self, row: Row) -> DeliveryId {
  name = row.required(:id)
  if @delivery_ids.has(name) { fail row.invalid("there's already a delivery {name}") }
  id = @deliveries.size
  @deliveries.push(Delivery {
    name,
    farmer: row.required(:farmer),
    kg: row.load(),
    protein: row.protein(),
  })

  @delivery_ids[name] = id
  id
}

fn Ledger.describe(self, refusal: Refusal) -> Text {
  match refusal {
    :overdrawn(bin, held, drawn) =>
      "can't take {drawn} kg from bin {@places.all[bin].name}, which holds {held} kg"
    :not_emptied(bin, held, swept) =>
      "bin {@places.all[bin].name} holds {held} kg, but its cleanout removes only {swept} kg"
    :too_heavy => "the deliveries add up to more than can be counted"
  }
}

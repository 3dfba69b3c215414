// Turns each period into a mixing matrix, which says where each bin's grain has gone by its end.
import parallel
import ./contact
import ./ledger { Entry, Period }
import ./weights { DeliveryId, Event, PlaceId }

// A matrix is built densely, so a busier period than this gets several, one after another. That
// bounds the memory for each, and doesn't change their product.
pub const max_entries = 512

// Only the cells that are true in the Boolean table of contact are stored, so one structure holds
// both tables. A term or an arrival records a possible contact even if its amount is 0.
//
// A place with no row keeps what it had. `arrivals` is in order of delivery, and `delivery_end` is
// past the last delivery in it. Every block of deliveries reads all of `terms`, so it's one list,
// in the order of the rows.
pub data Matrix {
  rows: List<Row> = [],
  terms: List<Term> = [],
  arrivals: List<Arrival> = [],
  delivery_end: DeliveryId = 0,
}

// At the end of the period, `place` holds the sum of `terms[start..end]`, and its arrivals.
pub data Row { place: PlaceId, start: Size, end: Size }

// A fraction of what `source` held as the period began.
pub data Term { source: PlaceId, fraction: F64 }

// How much of one of the period's own deliveries is in `place` at its end.
pub data Arrival { delivery: DeliveryId, place: PlaceId, kg: F64 }

pub fn matrices(periods: [Period], entries_each: Size = max_entries) -> List<Matrix> {
  require entries_each > 0

  var spans = List<[Entry]>()
  for period in periods {
    for span in period.entries.chunks(entries_each) { spans.push(span) }
  }

  parallel.map(spans, span => matrix_of(span))
}

// Plays the entries on an identity matrix, which has an extra column for each delivery.
fn matrix_of(entries: [Entry]) -> Matrix {
  numbering = Numbering.of(entries)
  place_count = numbering.places.size
  var amounts = Amounts.identity(place_count, place_count + numbering.deliveries.size)
  var contacts = contact.Table.new(place_count)
  for entry in entries {
    event = numbering.renumber(entry.event)
    amounts.apply(event, entry.source_kg)
    contacts.apply(event)
  }

  stored(amounts, contacts, numbering)
}

fn stored(amounts: Amounts, contacts: contact.Table, numbering: Numbering) -> Matrix {
  places = numbering.places.keys()
  deliveries = numbering.deliveries.keys()
  var matrix = Matrix {}, changed = List<(PlaceId, List<Term>)>()
  for row, place in places {
    var terms = List<Term>()
    for column in contacts.rows[row].iter() {
      amount = amounts.rows[row][column]
      if column < places.size {
        terms.push(Term { source: places[column], fraction: amount })
      } else {
        delivery = deliveries[column - places.size]
        matrix.arrivals.push(Arrival { delivery, place, kg: amount })
        matrix.delivery_end = max(matrix.delivery_end, delivery + 1)
      }
    }

    if terms != [Term { source: place, fraction: 1.0 }] { changed.push((place, terms)) }
  }

  // With rows of equal length together, the processor can predict where each one ends.
  changed.sort_by(((_, terms)) => terms.size)
  for (place, terms) in changed {
    start = matrix.terms.size
    matrix.terms.extend(terms)
    matrix.rows.push(Row { place, start, end: matrix.terms.size })
  }

  matrix.arrivals.sort_by_int(arrival => arrival.delivery)
  matrix
}

// Numbers the places and deliveries that a period names from 0, to keep its tables small.
type Numbering { places: Map<PlaceId, Size> = Map(), deliveries: Map<DeliveryId, Size> = Map() }

fn Numbering.of(entries: [Entry]) -> Numbering {
  var numbering = Numbering {}
  for entry in entries {
    match entry.event {
      :deliver(delivery, bin, _) => {
        give_number(edit numbering.deliveries, delivery)
        give_number(edit numbering.places, bin)
      }
      :transfer(from, to, _) | :cleanout(from, to, _) => {
        give_number(edit numbering.places, from)
        give_number(edit numbering.places, to)
      }
    }
  }

  numbering
}

fn give_number(edit numbers: Map<Size, Size>, id: Size) {
  if not numbers.has(id) { numbers[id] = numbers.size }
}

// Returns the event with a row in place of each place, and a column in place of its delivery.
fn Numbering.renumber(self, event: Event) -> Event {
  match event {
    :deliver(delivery, bin, kg) => :deliver(@places.size + @deliveries[delivery], @places[bin], kg)
    :transfer(from, to, kg) => :transfer(@places[from], @places[to], kg)
    :cleanout(bin, sweepings, kg) => :cleanout(@places[bin], @places[sweepings], kg)
  }
}

// A place's column holds fractions, and a delivery's holds kilograms.
type Amounts { rows: List<List<F64>> }

fn Amounts.identity(row_count: Size, column_count: Size) -> Amounts {
  var rows = List.filled(row_count, List.filled(column_count, 0.0))
  for at, edit row in rows { row[at] = 1.0 }
  Amounts { rows }
}

fn Amounts.apply(edit self, event: Event, source_kg: Int) {
  match event {
    :deliver(delivery, bin, kg) => @rows[bin][delivery] = F64(kg)
    :transfer(from, to, kg) => if from != to {
      // Both fractions come from whole kilograms. `1.0 - moved` would lose a small remainder.
      moved = F64(kg) / F64(source_kg)
      kept = F64(source_kg - kg) / F64(source_kg)
      @rows.edit_two(from, to, (source, target) => pour(edit source, edit target, moved, kept))
    }
    :cleanout(bin, sweepings, _) => {
      @rows.edit_two(bin, sweepings, (source, target) => pour(edit source, edit target, 1.0, 0.0))
    }
  }
}

simd fn pour(edit source: [F64], edit target: [F64], moved: F64, kept: F64) {
  require source.size == target.size

  for column in 0..source.size {
    target[column] += source[column] * moved
    source[column] *= kept
  }
}

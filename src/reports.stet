// The text of bins, shipments, reach and weighups.
import unicode
import ./deliveries { DeliveryId }
import ./figures { Figure }
import ./ledger { Ledger }
import ./places { PlaceKind }
import ./queries
import ./spreadsheet
import ./weighups { Percent, Weighup }
import ./weights { Kg }

// Lists what each bin holds at the end of the ledger, and accounts for all that was delivered.
pub fn bins(ledger: Ledger) -> Text {
  var rows: List<List<Text>> = [["bin", "kg"]]
  for id, place in ledger.places.all {
    if place.kind is :bin { rows.push([place.name, "{ledger.weights.held[id]}"]) }
  }

  totals = ledger.weights
  overage: Text = if totals.has_weighups { " + {totals.overage} overage" } else { "" }
  shrink: Text = if totals.has_weighups { " + {totals.shrink} shrink" } else { "" }
  unicode.format_table(rows, [:left, :right])
    + "\n{totals.delivered} kg delivered{overage} = {total_kg(ledger, :shipment)} shipped"
    + " + {total_kg(ledger, :sweepings)} swept out{shrink} + {total_kg(ledger, :bin)} in bins\n"
}

fn total_kg(ledger: Ledger, kind: PlaceKind) -> Kg {
  var total = 0
  for id, place in ledger.places.all {
    if place.kind == kind { total += ledger.weights.held[id] }
  }

  total
}

pub fn shipments(ledger: Ledger) -> Text {
  var rows: List<List<Text>> = [["shipment", "kg", "protein", "possible deliveries"]]
  for summary in queries.summaries(ledger) {
    id = summary.shipment
    rows.push([
      ledger.places.all[id].name,
      "{ledger.weights.held[id]}",
      Figure.protein(summary.protein).text(),
      "{summary.contacts}",
    ])
  }

  unicode.format_table(rows, [:left, :right, :right, :right])
}

pub fn reach(ledger: Ledger, suspect: DeliveryId, as_csv: Bool) -> Text {
  headings: List<Text> = ["kind", "name", "kg", "share"]
  rows = queries.reach(ledger, suspect).map(part => {
    place = ledger.places.all[part.place]
    (place.kind.name, place.name, [Figure.of_kg(part.kg), Figure.of_share(part.share(ledger))])
  })

  if as_csv {
    var text = spreadsheet.header(headings)
    for (kind, name, shown) in rows { spreadsheet.add_row(edit text, kind, name, shown) }
    text
  } else {
    var cells: List<List<Text>> = [headings]
    for (kind, name, [kg, share]) in take rows { cells.push([kind, name, kg.text(), share.text()]) }
    unicode.format_table(cells, [:left, :left, :right, :right])
  }
}

pub fn weighups(ledger: Ledger, over: Percent?) -> Text {
  require ledger.detail.weighups

  var rows: List<List<Text>> = [
    ["date", "bin", "book", "measured", "difference", "handled", "percent"],
  ]
  names = ledger.places.bins.keys()
  for weighup in ledger.weighups.all {
    if over is some(limit) and not weighup.is_over(limit) { continue }
    rows.push([
      "{weighup.date}",
      names[weighup.bin],
      "{weighup.book}",
      "{weighup.measured}",
      "{sign_of(weighup)}{weighup.difference().abs()}",
      "{weighup.handled}",
      percent_text(weighup),
    ])
  }

  unicode.format_table(rows, [:left, :left, :right, :right, :right, :right, :right])
}

fn sign_of(weighup: Weighup) -> Str {
  if weighup.difference() > 0 { "+" } else if weighup.difference() < 0 { "-" } else { "" }
}

// It's worked out in whole numbers, since a float would lose the digits of a large one.
fn percent_text(weighup: Weighup) -> Text {
  if weighup.difference() == 0 { return "0.00%" }
  hundredths = (i128(weighup.difference().abs()) * 10_000).div_round(weighup.handled, :half_up)
    else panic("a bin that has handled nothing is found empty")
  "{sign_of(weighup)}{hundredths / 100}.{Int(hundredths % 100).zero_pad(2)}%"
}

// The plain versions of makeup and explain. They build every cell, and leave the layout to the
// library.
import unicode
import ./deliveries { DeliveryId }
import ./ledger { Ledger }
import ./queries { Part }
import ./suspects { Measure }
import ./weights { PlaceId }
import ./kept

// `parts` has one for each of the shipments that the delivery could be in.
pub data Suspect { delivery: DeliveryId, parts: List<Part> }

pub fn listed(
  ledger: Ledger,
  shipments: [PlaceId],
  at_least: Int,
  measure: Measure,
) -> List<Suspect> {
  found = suspects.find(ledger, shipments, at_least, measure)
  listing = found.rank(ledger)
  listing.bands.flat_map(band => listing.band(band, found, ledger)).map(delivery => {
    var parts = List<Part>()
    for column, place in shipments {
      fraction = found.fraction(ledger.parcel_of(delivery), column) else continue
      parts.push(Part {
        delivery,
        place,
        kg: queries.estimate(F64(ledger.kg_of(delivery)) * fraction),
      })
    }

    Suspect { delivery, parts }
  })
}

fn kg_text(kg: F64) -> Text {
  if kg < 0.0005 { "trace" } else { kg.to_fixed(3) }
}

fn share_text(share: F64) -> Text {
  percent = 100.0 * share
  if percent < 0.00005 { "trace" } else { "{percent.to_fixed(4)}%" }
}

// Writes a table as CSV. Its header and its first two columns are names, and the rest are figures.
fn csv_of(rows: [List<Text>]) -> Text {
  var text = ""
  for number, row in rows {
    for column, cell in row {
      text.add(if number == 0 or column < 2 { csv_name(cell) } else { csv_figure(cell) })
      text.push(if column == row.size - 1 { '\n' } else { ',' })
    }
  }

  text
}

fn csv_name(name: Str) -> Text {
  (spelled, _) = unicode.format_table([[name, "\u{a6}"]], []).cut_text("  \u{a6}\n")
  doubled = spelled.replace(`"`, `""`)
  if spelled.chars.any(c => c is ',' | '"') { `"` + doubled + `"` } else { spelled }
}

fn csv_figure(figure: Str) -> Text {
  match figure {
    "-" => "0"
    "trace" => "0.000000000001"
    else => figure.replace("%", "")
  }
}

pub fn makeup(ledger: Ledger, shipment: PlaceId, as_csv: Bool) -> Text {
  var rows: List<List<Text>> = [["delivery", "farmer", "protein", "kg", "share"]]
  for suspect in listed(ledger, [shipment], 1, :kg) {
    rows.push([
      kept.name(ledger, suspect.delivery),
      kept.farmer(ledger, suspect.delivery),
      "{kept.protein(ledger, suspect.delivery).to_fixed(2)}%",
      kg_text(suspect.parts[0].kg),
      share_text(suspect.parts[0].share(ledger)),
    ])
  }

  if as_csv { return csv_of(rows) }
  unicode.format_table(rows, [:left, :left, :right, :right, :right])
}

pub fn explain(ledger: Ledger, rejected: [PlaceId], at_least: Int, as_csv: Bool) -> Text {
  var rows: List<List<Text>> = [["delivery", "farmer"]]
  rows[0].append(rejected.map(id => ledger.places.all[id].name))
  for suspect in listed(ledger, rejected, at_least, :share) {
    var row: List<Text> = [
      kept.name(ledger, suspect.delivery),
      kept.farmer(ledger, suspect.delivery),
    ]
    for id in rejected {
      part = suspect.parts.first_where(part => part.place == id)
      row.push(if part is some(found) { share_text(found.share(ledger)) } else { "-" })
    }

    rows.push(row)
  }

  if as_csv { return csv_of(rows) }
  if rows.size == 1 {
    return "No one delivery could be in {at_least} of these shipments. Try a lower --at-least.\n"
  }

  var alignments: List<unicode.Align> = [:left, :left]
  alignments.grow_by(rejected.size, :right)
  unicode.format_table(rows, alignments)
}

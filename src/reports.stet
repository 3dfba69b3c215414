// The text that each command prints.
import parallel
import unicode
import ./deliveries { DeliveryId }
import ./ledger { Ledger }
import ./places { PlaceKind }
import ./queries
import ./suspects { Suspects }
import ./weights { Kg, PlaceId }

// Lists what each bin holds at the end of the ledger, and accounts for all that was delivered.
pub fn bins(ledger: Ledger) -> Text {
  var rows: List<List<Text>> = [["bin", "kg"]]
  for id, place in ledger.places.all {
    if place.kind is :bin { rows.push([place.name, "{ledger.weights.held[id]}"]) }
  }

  unicode.format_table(rows, [:left, :right])
    + "\n{ledger.weights.delivered} kg delivered = {total_kg(ledger, :shipment)} shipped"
    + " + {total_kg(ledger, :sweepings)} swept out + {total_kg(ledger, :bin)} in bins\n"
}

fn total_kg(ledger: Ledger, kind: PlaceKind) -> Kg {
  var total = 0
  for id, place in ledger.places.all {
    if place.kind == kind { total += ledger.weights.held[id] }
  }

  total
}

pub fn shipments(ledger: Ledger) -> Text {
  var rows: List<List<Text>> = [["shipment", "kg", "protein", "possible deliveries"]]
  for summary in queries.summaries(ledger) {
    id = summary.shipment
    rows.push([
      ledger.places.all[id].name,
      "{ledger.weights.held[id]}",
      protein_text(summary.protein),
      "{summary.contacts}",
    ])
  }

  unicode.format_table(rows, [:left, :right, :right, :right])
}

pub fn makeup(ledger: Ledger, shipment: PlaceId) -> Text {
  var rows: List<List<Text>> = [["delivery", "farmer", "protein", "kg", "share"]]
  found = suspects.find(ledger, [shipment], 1, :kg)
  for delivery in ranked(found, ledger) {
    part = part_of(found, ledger, delivery, 0) else panic("it's listed")
    (kept, at) = (ledger.deliveries[part.delivery.segment], part.delivery.at)
    rows.push([
      kept.name(at).utf8_lossy(),
      kept.farmer(at),
      protein_text(kept.protein(at)),
      kg_text(part.kg),
      share_text(ledger, part),
    ])
  }

  unicode.format_table(rows, [:left, :left, :right, :right, :right])
}

pub fn reach(ledger: Ledger, suspect: DeliveryId) -> Text {
  var rows: List<List<Text>> = [["kind", "name", "kg", "share"]]
  for part in queries.reach(ledger, suspect) {
    place = ledger.places.all[part.place]
    rows.push([place.kind.name, place.name, kg_text(part.kg), share_text(ledger, part)])
  }

  unicode.format_table(rows, [:left, :left, :right, :right])
}

// Each rejected shipment gets a column, with the delivery's share of it, or - for no contact.
pub fn explain(ledger: Ledger, rejected: [PlaceId], at_least: Int) -> Text {
  found = suspects.find(ledger, rejected, at_least, :share)
  listed = ranked(found, ledger)
  if listed.is_empty() {
    return "No one delivery could be in {at_least} of these shipments. Try a lower --at-least.\n"
  }

  var rows: List<List<Text>> = [["delivery", "farmer"]]
  rows[0].append(rejected.map(id => ledger.places.all[id].name))
  for delivery in listed {
    (kept, at) = (ledger.deliveries[delivery.segment], delivery.at)
    var row: List<Text> = [kept.name(at).utf8_lossy(), kept.farmer(at)]
    for column in 0..rejected.size {
      part = part_of(found, ledger, delivery, column)
      row.push(if part is some(it) { share_text(ledger, it) } else { "-" })
    }

    rows.push(row)
  }

  var alignments: List<unicode.Align> = [:left, :left]
  alignments.grow_by(rejected.size, :right)
  unicode.format_table(rows, alignments)
}

pub fn ranked(found: Suspects, ledger: Ledger) -> List<DeliveryId> {
  listing = found.rank(ledger)
  parallel.map(listing.bands, band => listing.band(band, found, ledger)).flatten()
}

pub fn part_of(
  found: Suspects,
  ledger: Ledger,
  delivery: DeliveryId,
  column: Size,
) -> queries.Part? {
  fraction = try found.fraction(ledger.parcel_of(delivery), column)
  kg = queries.estimate(F64(ledger.kg_of(delivery)) * fraction)
  queries.Part { delivery, place: found.shipments[column], kg }
}

fn protein_text(percent: F64) -> Text { "{percent.to_fixed(2)}%" }

// A possible contact is never shown as 0, which would read as clean. What would round to 0 is this.
const too_small = "trace"

fn kg_text(kg: F64) -> Text {
  if kg < 0.0005 { too_small } else { kg.to_fixed(3) }
}

fn share_text(ledger: Ledger, part: queries.Part) -> Text {
  percent = 100.0 * part.share(ledger)
  if percent < 0.00005 { too_small } else { "{percent.to_fixed(4)}%" }
}

expect kg_text(0.0) == "trace" and kg_text(0.000_499) == "trace" and kg_text(0.0005) == "0.001"

// The text that each command prints.
import unicode
import ./ledger { Ledger, PlaceKind }
import ./weights { Kg }

// Lists what each bin holds at the end of the ledger, and accounts for all that was delivered.
pub fn bins(ledger: Ledger) -> Text {
  var rows: List<List<Text>> = [["bin", "kg"]]
  for id, place in ledger.places {
    if place.kind is :bin { rows.push([place.name, "{ledger.weights.held[id]}"]) }
  }

  unicode.format_table(rows, [:left, :right])
    + "\n{ledger.weights.delivered} kg delivered = {total_kg(ledger, :shipment)} shipped"
    + " + {total_kg(ledger, :sweepings)} swept out + {total_kg(ledger, :bin)} in bins\n"
}

fn total_kg(ledger: Ledger, kind: PlaceKind) -> Kg {
  var total = 0
  for id, place in ledger.places {
    if place.kind == kind { total += ledger.weights.held[id] }
  }

  total
}

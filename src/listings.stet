// The text of makeup and explain, which may have a line for nearly every delivery. Each describes
// its columns in a Report, which is then written as a table or as CSV.
part listing_tables

import cores
import parallel
import ./deliveries { Deliveries, DeliveryId }
import ./figures { Figure }
import ./ledger { Ledger }
import ./spreadsheet
import ./suspects { Measure, Suspects }
import ./table { Column, Form, Page }
import ./weights { PlaceId }

pub fn makeup<E: Copy>(
  take ledger: Ledger,
  shipment: PlaceId,
  as_csv: Bool,
  print: concurrent fn([u8]) fails E,
) fails E {
  found = suspects.find(ledger, [shipment], 1, :kg)
  held = F64(ledger.weights.held[shipment])
  estimates: List<Estimate> = [
    Estimate { heading: "kg", shipment: 0, held, measure: :kg },
    Estimate { heading: "share", shipment: 0, held, measure: :share },
  ]

  ledger.drop_matrices()
  Report { ledger, found, has_protein: true, estimates }.write(as_csv, print)
}

// Each rejected shipment gets a column, with the delivery's share of it.
pub fn explain<E: Copy>(
  take ledger: Ledger,
  rejected: [PlaceId],
  at_least: Int,
  as_csv: Bool,
  print: concurrent fn([u8]) fails E,
) fails E {
  found = suspects.find(ledger, rejected, at_least, :share)

  // A sentence would be a stray row in a spreadsheet, so CSV just has its header.
  if found.is_empty() and not as_csv {
    return print(
      "No one delivery could be in {at_least} of these shipments. Try a lower --at-least.\n"
    )
  }

  estimates = List.filled_by(rejected.size, shipment => Estimate {
    heading: ledger.places.all[rejected[shipment]].name,
    shipment,
    held: F64(ledger.weights.held[rejected[shipment]]),
    measure: :share,
  })

  ledger.drop_matrices()
  Report { ledger, found, has_protein: false, estimates }.write(as_csv, print)
}

// Each delivery that was found gets a row, with its name, its farmer, perhaps its protein, and then
// the estimates.
data Report { ledger: Ledger, found: Suspects, has_protein: Bool, estimates: List<Estimate> }

// A column that says how much of each delivery is in `found.shipments[shipment]`, which weighs
// `held`.
data Estimate { heading: Text, shipment: Size, held: F64, measure: Measure }

// Returns how this column shows so many kilograms of its shipment.
inline fn Estimate.figure(self, kg: F64) -> Figure {
  match @measure {
    :kg => Figure.of_kg(kg)
    :share => Figure.of_share(kg / @held)
  }
}

// Returns this column's figure for a delivery of `kg` that's in the parcel.
inline fn Estimate.figure_for(self, found: Suspects, parcel: Size, kg: F64) -> Figure {
  fraction = found.fraction(parcel, @shipment) else return :no_contact
  @figure(kg * fraction)
}

fn Report.headings(self) -> List<Text> {
  var headings: List<Text> = ["delivery", "farmer"]
  if @has_protein { headings.push("protein") }
  headings + @estimates.map(estimate => estimate.heading)
}

fn Report.write<E: Copy>(self, as_csv: Bool, print: concurrent fn([u8]) fails E) fails E {
  if as_csv {
    @print_bands(spreadsheet.header(@headings()), print, ids => @csv_page(ids))
  } else {
    plan = TablePlan.of(self)
    @print_bands(plan.form.heading, print, ids => plan.page(self, ids))
  }
}

// The cores sort and format a band of deliveries each, and the bands are printed in order.
inline fn Report.print_bands<E: Copy>(
  self,
  heading: Str,
  print: concurrent fn([u8]) fails E,
  page_of: concurrent fn([DeliveryId]) -> List<u8>,
) fails E {
  listing = @found.rank(@ledger)
  print(heading)
  _ = cores.fold(
    listing.bands,
    :in_order,
    0,
    band => page_of(listing.band(band, @found, @ledger)),
    (edit _, take page) => print(page),
  )
}

fn Report.csv_page(self, ids: [DeliveryId]) -> List<u8> {
  var page = "", row = List<Figure>()
  for id in ids {
    kept = @ledger.deliveries[id.segment]
    (delivery, parcel, kg) = (kept.all[id.at], kept.parcel(id.at), F64(kept.kg(id.at)))
    row.clear()
    if @has_protein { row.push(Figure.protein(kept.proteins[delivery.protein])) }
    for estimate in @estimates { row.push(estimate.figure_for(@found, parcel, kg)) }
    (name, farmer) = (table.text_of(kept.name(id.at)), kept.farmers.text(delivery.farmer))
    spreadsheet.add_row(edit page, name, farmer, row)
  }

  page.into_bytes()
}

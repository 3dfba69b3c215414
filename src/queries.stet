// Answers shipments and reach from the product of the matrices.
import parallel
import ./deliveries { DeliveryId }
import ./ledger { Ledger }
import ./trace
import ./weights { PlaceId }

// `protein` is an estimated percentage. `contacts` is how many deliveries could be in the shipment.
pub data Summary { shipment: PlaceId, protein: F64 = 0.0, contacts: Int = 0 }

// Summarizes every shipment, in the ledger's order.
pub fn summaries(ledger: Ledger) -> List<Summary> {
  claim result.map(summary => summary.shipment) == ledger.places.shipments.values()
  claim every summary in result { summary.contacts == ledger.deliveries_in(summary.shipment) }

  shipments = ledger.places.shipments.values()
  (counts, proteins) = parallel.both_complete(
    () => trace.contact_counts(ledger),
    () => trace.forward(ledger, none, id => ledger.totals[id].protein_kg),
  )

  List.filled_by(shipments.size, at => {
    shipment = shipments[at]
    protein = proteins[shipment].amount / F64(ledger.weights.held[shipment])
    Summary { shipment, protein, contacts: counts[at] }
  })
}

// An estimate below this many kilograms counts as 0, so such traces are listed in the ledger's
// order.
const negligible_kg = 1e-100

pub inline fn estimate(kg: F64) -> F64 {
  if kg < negligible_kg { 0.0 } else { kg }
}

// A delivery that could be in a place, and the estimated kilograms of it that are.
pub data Part { delivery: DeliveryId, place: PlaceId, kg: F64 }

// Returns the part's fraction of its place's weight, which is 0 in an empty place.
pub fn Part.share(self, ledger: Ledger) -> F64 {
  held = ledger.weights.held[@place]
  if held == 0 { 0.0 } else { @kg / F64(held) }
}

// Lists every place that a delivery could be in at the end of the ledger: shipments, then bins,
// then sweepings, each in the ledger's order.
pub fn reach(ledger: Ledger, delivery: DeliveryId) -> List<Part> {
  // It lists just the places that the delivery in this row could be in, by the rows alone.
  claim every row, step in ledger.history.rows {
    if step.delivers(ledger.parcel_of(delivery)) {
      every id in 0..ledger.places.all.size {
        ledger.could_hold_row(row, ledger.places.spot(id))
          == any part in result { part.place == id }
      }
    }
  }

  (parcel, kg) = (ledger.parcel_of(delivery), F64(ledger.kg_of(delivery)))
  contents = trace.forward(ledger, parcel, id => if id == parcel { kg } else { 0.0 })

  var parts = List<Part>()
  for place, content in contents {
    invariant every id in 0..contents.size {
      (id < place and contents[id].is_contact) == any part in parts { part.place == id }
    }

    if content.is_contact {
      parts.push(Part { delivery, place, kg: estimate(content.amount) })
    }
  }

  parts.sort_by_int(part => Int(ledger.places.all[part.place].kind))
  parts
}

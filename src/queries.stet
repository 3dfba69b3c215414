// Answers each command's question from the traced blocks.
import ./ledger { Ledger }
import ./trace
import ./weights { DeliveryId, PlaceId }

// `protein` is an estimated percentage. `contacts` is how many deliveries could be in the shipment.
pub data Summary { shipment: PlaceId, protein: F64 = 0.0, contacts: Int = 0 }

// Summarizes every shipment, in the ledger's order.
pub fn summaries(ledger: Ledger) -> List<Summary> {
  var empty = List<Summary>()
  for id, place in ledger.places {
    if place.kind is :shipment { empty.push(Summary { shipment: id }) }
  }

  trace.fold_blocks(
    ledger,
    empty,
    (edit totals, block) => {
      for edit total in totals {
        var protein_kg = 0.0
        block.each_in(total.shipment, (delivery, kg) => {
          protein_kg += kg * ledger.deliveries[delivery].protein
          total.contacts += 1
        })

        total.protein += protein_kg / F64(ledger.weights.held[total.shipment])
      }
    },
    (edit totals, take later) => {
      for at, edit total in totals {
        total.protein += later[at].protein
        total.contacts += later[at].contacts
      }
    },
  )
}

// A delivery that could be in a place, and the estimated kilograms of it that are.
pub data Part { delivery: DeliveryId, place: PlaceId, kg: F64 }

// Returns the part's fraction of its place's weight, which is 0 in an empty place.
pub fn Part.share(self, ledger: Ledger) -> F64 {
  held = ledger.weights.held[@place]
  if held == 0 { 0.0 } else { @kg / F64(held) }
}

// Lists every delivery that could be in a shipment, the largest part first.
pub fn makeup(ledger: Ledger, shipment: PlaceId) -> List<Part> {
  var parts = trace.fold_blocks(
    ledger,
    List<Part>(),
    (edit found, block) => {
      block.each_in(shipment, (delivery, kg) => found.push(Part { delivery, place: shipment, kg }))
    },
    (edit found, take later) => found.append(later),
  )

  parts.sort_by(part => -part.kg)
  parts
}

// Lists every place that a delivery could be in at the end of the ledger: shipments, then bins,
// then sweepings, each in the ledger's order.
pub fn reach(ledger: Ledger, delivery: DeliveryId) -> List<Part> {
  block = trace.block_with(ledger, delivery)
  var parts = List<Part>()
  for place in 0..ledger.places.size {
    if block.kg(place, delivery) is some(kg) { parts.push(Part { delivery, place, kg }) }
  }

  parts.sort_by_int(part => Int(ledger.places[part.place].kind))
  parts
}

// `parts` has one for each rejected shipment that the delivery could be in, in the order asked for.
pub data Suspect { delivery: DeliveryId, parts: List<Part> }

// Lists the deliveries that could be in at least `at_least` of the rejected shipments. Those in the
// most come first. Among them, a delivery ranks by its smallest share of one, since a culprit has
// to be present enough in each.
pub fn suspects(ledger: Ledger, rejected: [PlaceId], at_least: Int) -> List<Suspect> {
  require at_least >= 1

  var suspects = trace.fold_blocks(
    ledger,
    List<Suspect>(),
    (edit found, block) => {
      for delivery in block.first..min(block.first + trace.block_size, ledger.deliveries.size) {
        parts = rejected.filter_map(place => {
          Part { delivery, place, kg: try block.kg(place, delivery) }
        })

        if parts.size >= at_least { found.push(Suspect { delivery, parts }) }
      }
    },
    (edit found, take later) => found.append(later),
  )

  suspects.sort_by(suspect => (-suspect.parts.size, -suspect.smallest_share(ledger)))
  suspects
}

fn Suspect.smallest_share(self, ledger: Ledger) -> F64 {
  var smallest = F64.infinity()
  for part in @parts { smallest = min(smallest, part.share(ledger)) }
  smallest
}

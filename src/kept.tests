// Plain ways to look at the deliveries that a ledger has kept.
import ./deliveries { DeliveryId }
import ./ledger { Ledger }

pub fn ids(ledger: Ledger) -> List<DeliveryId> {
  var all = List<DeliveryId>()
  for segment, own in ledger.deliveries {
    for at in 0..own.count() { all.push(DeliveryId { segment, at: u16(at) }) }
  }

  all
}

pub fn name(ledger: Ledger, id: DeliveryId) -> Str {
  ledger.deliveries[id.segment].name(id.at).utf8() else panic("names are UTF-8")
}

pub fn farmer(ledger: Ledger, id: DeliveryId) -> Str {
  own = ledger.deliveries[id.segment]
  own.farmers.text(own.all[id.at].farmer)
}

pub fn protein(ledger: Ledger, id: DeliveryId) -> F64 {
  own = ledger.deliveries[id.segment]
  own.proteins[own.all[id.at].protein]
}

// Returns each delivery's name, farmer, kilograms and protein.
pub fn rows(ledger: Ledger) -> List<(Text, Text, Int, F64)> {
  ids(ledger)
    .map(id => (name(ledger, id), farmer(ledger, id), ledger.kg_of(id), protein(ledger, id)))
}

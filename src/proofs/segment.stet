// Why a Segment's claims hold. Each lemma applies one of merging.stet's in the ledger's numbers.
part of segment

spec fn waiting(bin: Int, parcel: Parcel) -> Gathered {
  Gathered { bin, waiting_kg: parcel.kg, deliveries: parcel.deliveries }
}

// A waiting parcel is kept in its bin, and any other in `parcels`.
spec fn tracks_parcels(bins: [Bin], parcels: [Parcel], gathered: [Gathered]) -> Bool {
  gathered.size == parcels.size
    and (every own, bin in bins {
      if bin.parcel.kg == 0 {
        bin.parcel.deliveries == 0
      } else {
        bin.parcel_number < gathered.size
          and gathered[bin.parcel_number] == waiting(own, bin.parcel)
      }
    })
    and every number, parcel in gathered {
      if parcel.waiting_kg == 0 {
        parcel.deliveries == parcels[number].deliveries
      } else {
        0 <= parcel.bin < bins.size
          and bins[parcel.bin].parcel.kg != 0
          and bins[parcel.bin].parcel_number == number
      }
    }
}

// No entry names an unknown bin, or touches one after the load that may still be added to.
spec fn tracks_loads(bins: [Bin], entries: [Entry]) -> Bool {
  (every entry in entries { is_within(entry, bins.size) }) and every own, bin in bins {
    if bin.loading is some(at) {
      at < entries.size
        and (entries[at] is :ship(from, _, _) and from == own)
        and every later in at + 1..entries.size { not touches(entries[later], own) }
    }
  }
}

spec fn is_within(entry: Entry, bin_count: Int) -> Bool {
  match entry {
    :day(_) => true
    :deliver(_, bin, _) | :ship(bin, _, _) | :cleanout(bin, _, _) | :weighup(bin, _) =>
      bin < bin_count
    :move(from, to, _) => from < bin_count and to < bin_count
  }
}

spec fn touches(entry: Entry, own: Int) -> Bool {
  match entry {
    :day(_) => false
    :deliver(_, bin, _) | :ship(bin, _, _) | :cleanout(bin, _, _) | :weighup(bin, _) => bin == own
    :move(from, to, _) => from == own or to == own
  }
}

spec fn keeps_faith(setting: Setting, segment: Segment) -> Bool {
  not setting.suits(segment.bins.size)
    or setting.after(segment.rows, segment.entries, segment.gathered).is_faithful()
}

proof fn delivering(setting: Setting, was: Segment, to: Int, number: Int, kg: Int) {
  require 0 <= to < was.bins.size, kg > 0

  spec bin = was.bins[to]

  require number == if bin.parcel.kg == 0 { was.parcels.size } else { bin.parcel_number }

  spec opened = if bin.parcel.kg == 0 {
    was.gathered + [Gathered { bin: to }]
  } else {
    was.gathered
  }

  spec now = Gathered {
    bin: to,
    waiting_kg: bin.parcel.kg + kg,
    deliveries: bin.parcel.deliveries + 1,
  }

  claim if setting.suits(was.bins.size) {
    setting.after(
      was.rows + [:deliver(number, to, kg)],
      was.entries,
      opened.with_item_at(number, now),
    ).is_faithful()
  }

  if setting.suits(was.bins.size) {
    first = setting.after(was.rows, was.entries, was.gathered)
    second = setting.after(was.rows, was.entries, opened)
    third = setting.after(
      was.rows + [:deliver(number, to, kg)],
      was.entries,
      opened.with_item_at(number, now),
    )
    if bin.parcel.kg == 0 { merging.open_parcel(first, setting.bin(to)) }

    merging.gather(second, setting.before.parcels.size + number, kg)
    prove third == second.gathering(setting.before.parcels.size + number, kg)
  }
}

proof fn entering(setting: Setting, was: Segment, number: Int, entry: Entry) {
  require 0 <= number < was.gathered.size

  spec parcel = was.gathered[number]

  require entry is :deliver(own, bin, kg)
    and own == number
    and bin == parcel.bin
    and kg == parcel.waiting_kg

  spec gathered = was.gathered.with_item_at(number, Gathered { ..parcel, waiting_kg: 0 })
  claim if setting.suits(was.bins.size) {
    setting.after(was.rows, was.entries + [entry], gathered).is_faithful()
  }

  if setting.suits(was.bins.size) {
    before = setting.after(was.rows, was.entries, was.gathered)
    merging.enter(before, setting.before.parcels.size + number)
    prove setting.after(was.rows, was.entries + [entry], gathered)
      == before.entering(setting.before.parcels.size + number)
  }
}

proof fn drawing(setting: Setting, was: Segment, from: Int, row: Step, entry: Entry) {
  require 0 <= from < was.bins.size, was.bins[from].parcel.kg == 0
  require row.source() == history.Spot.bin(from), setting.event(entry) == [setting.renumbered(row)]

  claim if setting.suits(was.bins.size) {
    setting.after(was.rows + [row], was.entries + [entry], was.gathered).is_faithful()
  }

  if setting.suits(was.bins.size) {
    before = setting.after(was.rows, was.entries, was.gathered)
    step = setting.renumbered(row)
    merging.draw(before, step, setting.bin(from))
  }
}

proof fn loading(
  setting: Setting,
  was: Segment,
  from: Int,
  at: Int,
  shipment: Int,
  loaded: Int,
  kg: Int,
  entry: Entry,
) {
  require 0 <= from < was.bins.size, was.bins[from].parcel.kg == 0, kg > 0
  require was.bins[from].loading is some(own) and own == at
  require was.entries[at] is :ship(_, to, sum) and to == shipment and sum == loaded
  require entry is :ship(bin, to, sum) and bin == from and to == shipment and sum == loaded + kg

  spec after = setting.after(
    was.rows + [:ship(from, shipment, kg)],
    was.entries.with_item_at(at, entry),
    was.gathered,
  )
  claim if setting.suits(was.bins.size) { after.is_faithful() }

  if setting.suits(was.bins.size) {
    before = setting.after(was.rows, was.entries, was.gathered)
    (source, outlet) = (setting.bin(from), setting.shipments.get(shipment) else -1)
    (earlier, later) = (was.entries[..at], was.entries[at + 1..])
    (head, tail) = (setting.before.events + setting.events(earlier), setting.events(later))
    prove was.entries.with_item_at(at, entry) == earlier + [entry] + later
    prove before.events == head + [:ship(source, outlet, loaded)] + tail
    prove after.events == head + [:ship(source, outlet, loaded + kg)] + tail
    untouched(setting, later, was.bins.size, from)
    merging.add_to_load(before, head, tail, source, outlet, loaded, kg)
    prove after.rows == before.rows + [:ship(source, outlet, kg)]
  }
}

proof fn untouched(setting: Setting, entries: [Entry], bin_count: Int, own: Int) {
  require setting.suits(bin_count), 0 <= own < bin_count
  require every entry in entries { is_within(entry, bin_count) and not touches(entry, own) }

  claim merging.leaves_alone(setting.events(entries), setting.bin(own))

  if entries.size > 0 {
    untouched(setting, entries[..entries.size - 1], bin_count, own)
  }
}

// The Boolean table of possible contact for one period. It never looks at a weight or a share.
import bitset { BitSet }
import ./weights { Event, PlaceId }

// Each place has a row, which is the set of sources that could have reached it. A source is a
// delivery, or whatever was in a place as the period began. The two are numbered in one series.
pub type Table { pub readonly rows: List<BitSet> }

pub spec fn Table.has(self, place: Int, source: Int) -> Bool {
  0 <= place < @rows.size and @rows[place].has(source)
}

// Returns the table of a period in which nothing has happened yet. The deliveries that it's given
// should be numbered from `place_count`.
pub fn Table.new(place_count: Size) -> Table {
  claim result.rows.size == place_count
  claim every place in 0..place_count {
    every source: Int { result.has(place, source) == (source == place) }
  }

  Table { rows: List.filled_by(place_count, place => BitSet.of([place])) }
}

// Whether the event could carry grain of `source` into `place`.
spec fn brings(event: Event, before: Table, place: Int, source: Int) -> Bool {
  match event {
    :deliver(delivery, bin, _) => place == bin and source == delivery
    :transfer(from, to, _) | :cleanout(from, to, _) => place == to and before.has(from, source)
  }
}

spec fn cleans(event: Event, place: Int) -> Bool { event is :cleanout(bin, _, _) and bin == place }

pub fn Table.apply(edit self, event: Event) {
  require event.fits(@rows.size)

  claim @rows.size == old @rows.size
  claim every place: Int, source: Int {
    @has(place, source)
      == (not cleans(event, place)
        and ((old self).has(place, source) or brings(event, old self, place, source)))
  }

  // No contact is forgotten, unless this is the cleanout of that very bin.
  claim every place: Int, source: Int {
    if (old self).has(place, source) and not @has(place, source) {
      event is :cleanout(bin, sweepings, _) and bin == place and @has(sweepings, source)
    }
  }

  match event {
    :deliver(delivery, bin, _) => @rows[bin].add(delivery)
    :transfer(from, to, _) => @spread(from, to)
    :cleanout(bin, sweepings, _) => {
      @spread(bin, sweepings)
      @rows[bin].clear()
    }
  }
}

fn Table.spread(edit self, from: PlaceId, to: PlaceId) {
  if from != to {
    @rows.edit_two(from, to, (source, target) => target.add_all(source))
  }
}

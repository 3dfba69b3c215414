// The Boolean table of possible contact for one period. It never looks at a weight or a share.
import ./weights { Event }

// A table has this many places and sources, so that a row is one word.
pub const width = 64

// Each place has a row, which has a bit for each source that could have reached it. A source is
// grain that's delivered, or whatever was in a bin as the period began. Both enter as a delivery.
pub type Table { pub readonly rows: [u64; width] }

pub spec fn Table.has(self, place: Int, source: Int) -> Bool {
  0 <= place < width and 0 <= source < width and (@rows[place] >> source) & 1 == 1
}

// Returns the table of a period in which nothing has happened yet.
pub fn Table.new() -> Table {
  claim every place: Int, source: Int { not result.has(place, source) }

  Table { rows: [0; width] }
}

// Whether the event could carry grain of `source` into `place`.
spec fn brings(event: Event, before: Table, place: Int, source: Int) -> Bool {
  match event {
    :deliver(delivery, bin, _) => place == bin and source == delivery
    :transfer(from, to, _) | :cleanout(from, to, _) => place == to and before.has(from, source)
    :weighup(_, _) => false
  }
}

spec fn cleans(event: Event, place: Int) -> Bool { event is :cleanout(bin, _, _) and bin == place }

pub inline fn Table.apply(edit self, event: Event) {
  require event.fits(width)
  require if event is :deliver(source, _, _) { source < width }

  claim every place: Int, source: Int {
    @has(place, source)
      == (not cleans(event, place)
        and ((old self).has(place, source) or brings(event, old self, place, source)))
  }

  // No contact is forgotten, unless this is the cleanout of that very bin.
  claim every place: Int, source: Int {
    if (old self).has(place, source) and not @has(place, source) {
      event is :cleanout(bin, sweepings, _) and bin == place and @has(sweepings, source)
    }
  }

  match event {
    :deliver(source, bin, _) => @rows[bin] |= u64(1) << source
    :transfer(from, to, _) => @rows[to] |= @rows[from]
    :cleanout(bin, sweepings, _) => {
      @rows[sweepings] |= @rows[bin]
      @rows[bin] = 0
    }
    :weighup(_, _) => {}
  }
}

// Sorts deliveries by a key, and keeps the ledger's order among equal keys.
//
// They're first dealt into bands of neighboring keys, which takes two bytes for each. A band is
// small enough to stay in a core's cache, and is only sorted when it's asked for.
import masks
import parallel
import sorted/numbers
import ./deliveries { DeliveryId }

pub type Key = Int where it >= 0

const band_size = 4096

// One delivery in this many is sampled, to choose where the bands divide.
const sample_step = 128

// The sorted order is cut just before the deliveries that have this key and are in this segment.
data Cut { key: Key, segment: Size }

// A segment's deliveries, with band k's at `members[starts[k]..starts[k + 1]]`, in the ledger's
// order.
data Dealt { members: List<u16>, starts: List<u16> }

pub type Ranking { pub readonly band_count: Size, segments: List<Dealt> }

// `members` lists the deliveries to sort in each segment, in order. `keys_of` fills in the keys of
// some of one segment's. Only tests choose another `per_band`.
pub fn Ranking.new(
  take members: List<List<u16>>,
  keys_of: pure fn(Size, [u16], edit [Key]),
  per_band: Size = band_size,
) -> Ranking {
  cuts = choose_cuts(members, keys_of, per_band)
  var segments = List<Dealt>()
  for own in take members { segments.push(Dealt { members: own, starts: [] }) }
  segments.parallel_each((segment, edit dealt) => {
    var keys = List.filled(dealt.members.size, Key(0))
    keys_of(segment, dealt.members, edit keys)
    dealt.deal(bands_of(keys, segment, cuts), cuts.size + 1)
  })

  Ranking { band_count: cuts.size + 1, segments }
}

fn choose_cuts(
  members: [List<u16>],
  keys_of: pure fn(Size, [u16], edit [Key]),
  per_band: Size,
) -> List<Cut> {
  step = min(sample_step, per_band)
  var sample = parallel
    .filled_by(members.size, segment => {
      picked = List.filled_by(members[segment].size.ceil_div(step), n => members[segment][n * step])
      var keys = List.filled(picked.size, Key(0))
      keys_of(segment, picked, edit keys)
      keys.map(key => Cut { key, segment })
    })
    .flatten()

  sample.sort_by_int(cut => cut.key)
  apart = per_band / step
  List.filled_by(max(sample.size.ceil_div(apart) - 1, 0), n => sample[(n + 1) * apart])
}

const fan_out = 16

// Returns how many of the cuts come before each key, by going down a tree whose nodes are vectors.
simd fn bands_of(keys: [Key], segment: Size, cuts: [Cut]) -> List<u32> {
  // A key is past a cut if it's above that cut's limit.
  limits = cuts.map(cut => cut.key - Int(cut.segment <= segment))
  var bands = List.filled(keys.size, u32(0)), span = 1
  while span <= limits.size { span *= fan_out }
  while span > 1 {
    // Each node divides `span` bands among its children, and has the limit at the end of each.
    child_span = span / fan_out
    nodes = List.filled_by(limits.size / span + 1, node => {
      var ends = [Int.max_value(); fan_out]
      for k in 0..fan_out {
        if limits.get(node * span + (k + 1) * child_span - 1) is some(limit) { ends[k] = limit }
      }

      ends
    })

    for at, edit band in bands {
      (ends, key) = (nodes[band], keys[at])
      band = fan_out * band + u32(masks.bitmask_x16(k => key > ends[k]).count_ones())
    }

    span = child_span
  }

  bands
}

// A counting sort, which keeps the order within each band.
fn Dealt.deal(edit self, bands: [u32], band_count: Size) {
  var starts = List.filled(band_count + 1, u16(0))
  for band in bands { starts[band] += 1 }
  for band in 0..band_count { starts[band + 1] += starts[band] }
  in_order = copy @members
  for at, band in reverse bands {
    starts[band] -= 1
    @members[starts[band]] = in_order[at]
  }

  @starts = starts
}

// Returns a band's deliveries, sorted. `keys_of` has to be the one that they were dealt by.
pub fn Ranking.band(self, band: Size, keys_of: fn(Size, [u16], edit [Key])) -> List<DeliveryId> {
  size = @segments.sum(dealt => Int(dealt.starts[band + 1] - dealt.starts[band]))
  var ids = List<DeliveryId>(), keys = List.filled(size, Key(0))
  ids.reserve(size)
  for segment, dealt in @segments {
    members = dealt.members[dealt.starts[band]..dealt.starts[band + 1]]
    if members.is_empty() { continue }
    keys_of(segment, members, edit keys[ids.size..ids.size + members.size])
    for at in members { ids.push(DeliveryId { segment, at }) }
  }

  sorted_indexes(keys).map(index => ids[index])
}

// A stable sort. Each key's top bits and its index are packed in a word, for a vector sort.
fn sorted_indexes(keys: [Key]) -> List<Int> {
  (least, most) = (keys.min() else 0, keys.max() else 0)
  index_bits = u64(keys.size).bit_width()
  dropped_bits = max(u64(most - least).bit_width() + index_bits - 63, 0)
  var packed =
    List.filled_by(keys.size, at => (((keys[at] - least) >> dropped_bits) << index_bits) | at)
  if least != most { numbers.sort_ints(edit packed) }
  for edit word in packed { word &= (1 << index_bits) - 1 }

  // Keys that differ only in the dropped bits may be out of order.
  if dropped_bits > 0 and not packed.is_sorted_by(at => keys[at]) {
    packed.sort_by_int(at => keys[at])
  }

  packed
}

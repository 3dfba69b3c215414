// Looks for two deliveries whose names are the same or look alike, in a ledger whose names aren't
// in order.
import parallel
import sorted/numbers
import ./deliveries { Deliveries }
import ./names
import ./simplifier { Simplifier }

// Hashes are grouped by this many of their top bits, and each group is sorted on its own.
const group_bits = 6

pub fn has_alike_deliveries(segments: [Deliveries]) -> Bool {
  dealt = parallel.map(segments, kept => grouped_hashes(kept))
  shared = Set.of(
    parallel
      .filled_by(1 << group_bits, group => {
        var hashes = List<u64>(), repeated = List<u64>()
        for groups in dealt { hashes.extend(groups[group]) }
        numbers.sort_u64s(edit hashes)
        for at in 1..hashes.size {
          if hashes[at] == hashes[at - 1] { repeated.push(hashes[at]) }
        }

        repeated
      })
      .flatten()
  )

  not shared.is_empty() and has_alike_among(segments, shared)
}

fn grouped_hashes(kept: Deliveries) -> List<List<u64>> {
  var groups = List.filled(1 << group_bits, List<u64>()), quick = Simplifier.new()
  for edit group in groups { group.reserve_exact((kept.count() >> group_bits) * 9 / 8) }
  for at in 0..kept.count() {
    hash = names.hash(quick.decomposed(kept.name(u16(at))))
    groups[Int(hash >> (64 - group_bits))].push(hash)
  }

  groups
}

// Different forms can share a hash, so only the forms themselves can settle it.
fn has_alike_among(segments: [Deliveries], hashes: Set<u64>) -> Bool {
  var seen = Set<List<u8>>(), quick = Simplifier.new()
  for kept in segments {
    for at in 0..kept.count() {
      form = quick.decomposed(kept.name(u16(at)))
      if hashes.has(names.hash(form)) and not seen.add(copy form) { return true }
    }
  }

  false
}

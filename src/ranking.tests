// Compares the bands with a plain stable sort. A delivery with no key is left out.
fn expect_sorted(keys: [List<Key?>], per_band: Size) {
  var members = List.filled(keys.size, List<u16>()), plain = List<DeliveryId>()
  for segment, own in keys {
    for at, key in own {
      if key is none { continue }
      members[segment].push(u16(at))
      plain.push(DeliveryId { segment, at: u16(at) })
    }
  }

  plain.sort_by(id => keys[id.segment][id.at] else 0)
  ranking = Ranking(
    members,
    (segment, some_members, edit found) => look_up(keys[segment], some_members, edit found),
    per_band,
  )
  bands = List.filled_by(ranking.band_count, band => {
    ranking.band(
      band,
      (segment, some_members, edit found) => look_up(keys[segment], some_members, edit found),
    )
  })

  expect bands.flatten() == plain
}

fn look_up(keys: [Key?], members: [u16], edit found: [Key]) {
  for n, at in members { found[n] = keys[at] else panic("it has a key") }
}

test "the bands are a stable sort" (keys: List<List<Key?>>) {
  expect_sorted(keys, each(1, 3, band_size))
}

test "ties, and keys that differ only in their last bits, are sorted too" {
  base = each(0, 1 << 62)
  keys = List.filled_by(4, segment => List.filled_by<Key?>(150, at => {
    if at % 50 == 7 { Int.max_value() * (at % 100 / 50) } else { base + (at * 7 + segment) % 5 }
  }))

  expect_sorted(keys, each(16, 256, band_size))
}

test "equal keys are still spread over the bands" {
  members = List.filled(8, List.filled_by(20, at => u16(at)))
  ranking = Ranking(members, (_, _, edit found) => found.fill(9), 20)
  sizes = List.filled_by(
    ranking.band_count,
    band => ranking.band(band, (_, _, edit found) => found.fill(9)).size,
  )
  expect sizes == [20; 8]
}

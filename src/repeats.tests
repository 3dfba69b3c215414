fn segments_of(all: [List<Text>]) -> List<Deliveries> {
  all.map(own => {
    var kept = Deliveries.new()
    for name in own {
      kept.push(names.with_margin(name), names.Span { start: 0, size: name.size }, 1, 0, 0, 0)
    }

    kept
  })
}

test "a repeat is found exactly when a set finds one" (numbers: List<List<u8>>) {
  prefix = each("D", "A long ticket number ")
  all = numbers.map(own => own.map(n => "{prefix}{n}"))
  expect has_alike_deliveries(segments_of(all)) == (Set.of(all.flatten()).size < all.flatten().size)
}

test "names that only share a hash aren't repeats" {
  (first, second) = ("t0000000raaaapda", "t00274379109m9xq")
  expect names.hash(first) == names.hash(second)
  expect not has_alike_deliveries(segments_of([[first], [second]]))
  expect has_alike_deliveries(segments_of([[first], [second, first]]))
}

test "names and weights of every size come back as they went in" {
  all_names: List<Text> = [
    "D",
    "a b",
    "D123456",
    "D1234567",
    "D12345678",
    "é\u{0}",
    "TKT-2026-000000017",
  ]
  weights: List<Load> = [1, 65_535, 65_536, 30_000, 2_147_483_648, Int.max_value()]
  var deliveries = Deliveries.new(), added = List<(Text, Int)>()
  for name in all_names {
    for kg in weights {
      deliveries.push(
        names.with_margin(",{name},x"),
        Span { start: 1, size: name.size },
        kg,
        0,
        0,
        0,
      )
      added.push((name, kg))
    }
  }

  expect added == List.filled_by(deliveries.count(), at => {
    (deliveries.name(u16(at)).utf8_lossy(), deliveries.kg(u16(at)))
  })
}

import ./spellings

test "just the spaces, controls and default-ignorable characters don't count" {
  plain = simplified("T1")
  for code in 0..0x11_0000 {
    c = Char.of(u32(code)) else continue
    expect (simplified("T{c}1") == plain) == visible.is_listed(code)
  }
}

test "two names look alike just if they were meant to be the same" (is_retyped: Bool) {
  first = spellings.any_name()
  second = if is_retyped { spellings.retyped(first.meant) } else { spellings.any_name() }
  expect (simplified(first.typed) == simplified(second.typed)) == (first.meant == second.meant)
}

test "places that only share a hash don't look alike" {
  sweepings = Place { kind: :sweepings, number: 0, name: "A on 2026-09-01" }
  unnamed = Place { kind: :shipment, number: 0, name: "\u{200b}" }
  expect hash_of(sweepings, 0) == hash_of(unnamed, 1)
  expect not has_alike_places([sweepings, unnamed, Place { ..unnamed, kind: :bin }, sweepings])
  expect has_alike_places([sweepings, unnamed, Place { ..unnamed, name: "\u{ad}" }])
}

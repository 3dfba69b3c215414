import ./spellings

// Unicode's White_Space, Cc and Default_Ignorable_Code_Point, written out.
fn is_listed(code: Int) -> Bool {
  code is 0..=0x20 | 0x7f..=0xa0 | 0xad | 0x34f | 0x61c | 0x115f | 0x1160 | 0x1680 | 0x17b4 | 0x17b5
    or code is 0x180b..=0x180f | 0x2000..=0x200f | 0x2028..=0x202f | 0x205f..=0x206f | 0x3000
    or code is 0x3164 | 0xfe00..=0xfe0f | 0xfeff | 0xffa0 | 0xfff0..=0xfff8
    or code is 0x1_bca0..=0x1_bca3 | 0x1_d173..=0x1_d17a | 0xe_0000..=0xe_0fff
}

test "just the spaces, controls and default-ignorable characters don't count" {
  plain = key("T1")
  for code in 0..0x11_0000 {
    c = Char.of(u32(code)) else continue
    expect (key("T{c}1") == plain) == is_listed(code)
    expect looks_blank(" {c}") == is_listed(code)
  }
}

test "just the letters and numbers that can be seen make a name" {
  for code in 0..0x11_0000 {
    c = Char.of(u32(code)) else continue
    is_letter_or_number = unicode.category(c).label[0] is 'L' | 'N'
    expect has_letter_or_digit("-{c}-") == (is_letter_or_number and not is_listed(code))
  }
}

test "two names look alike just if they were meant to be the same" (is_retyped: Bool) {
  first = spellings.any_name()
  second = if is_retyped { spellings.retyped(first.meant) } else { spellings.any_name() }
  expect (key(first.typed) == key(second.typed)) == (first.meant == second.meant)
}

test "places that only share a hash don't look alike" {
  sweepings = Place { kind: :sweepings, number: 0, name: "A on 2026-09-01" }
  unnamed = Place { kind: :shipment, number: 0, name: "\u{200b}" }
  expect hash_of(sweepings, 0) == hash_of(unnamed, 1)
  expect not has_pair([sweepings, unnamed, Place { ..unnamed, kind: :bin }, sweepings])
  expect has_pair([sweepings, unnamed, Place { ..unnamed, name: "\u{ad}" }])
}

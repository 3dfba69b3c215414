// Unicode's White_Space, Cc and Default_Ignorable_Code_Point, written out.
pub fn is_listed(code: Int) -> Bool {
  code is 0..=0x20 | 0x7f..=0xa0 | 0xad | 0x34f | 0x61c | 0x115f | 0x1160 | 0x1680 | 0x17b4 | 0x17b5
    or code is 0x180b..=0x180f | 0x2000..=0x200f | 0x2028..=0x202f | 0x205f..=0x206f | 0x3000
    or code is 0x3164 | 0xfe00..=0xfe0f | 0xfeff | 0xffa0 | 0xfff0..=0xfff8
    or code is 0x1_bca0..=0x1_bca3 | 0x1_d173..=0x1_d17a | 0xe_0000..=0xe_0fff
}

test "just the spaces, controls and default-ignorable characters are blank" {
  for code in 0..0x11_0000 {
    c = Char.of(u32(code)) else continue
    expect looks_blank(" {c}") == is_listed(code)
  }
}

test "just the letters and numbers that can be seen make a name" {
  for code in 0..0x11_0000 {
    c = Char.of(u32(code)) else continue
    is_letter_or_number = unicode.category(c).label[0] is 'L' | 'N'
    expect has_letter_or_digit("-{c}-") == (is_letter_or_number and not is_listed(code))
  }
}

test "the shortcut agrees about ASCII, and claims no other byte" {
  for code in 0..256 {
    expect is_visible_ascii(u8(code)) == (code < 0x80 and not is_listed(code))
  }
}

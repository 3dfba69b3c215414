// Compares a table of two names and a number with the library's.
fn expect_as_formatted(heading: Str, names: [Text]) {
  var rows: List<List<Text>> = [["id", heading, heading]]
  for name in names { rows.push([name, name, "-"]) }
  width = names.map(name => width_of(name)).max() else 0
  form = Form.of(rows[0], [
    Column { align: :left, width },
    Column { align: :left, width },
    Column { align: :right, width: 1, usual: "-" },
  ])

  var page = Page(form, names.size)
  for line, name in names {
    for column in 0..2 {
      page.put_name(line * form.line.size + form.starts[column], name)
    }
  }

  expect form.heading + page.finish().utf8_lossy()
    == unicode.format_table(rows, [:left, :left, :right])
}

test "a table is as the library formats it" (heading: Text, first: Text, names: List<Text>) {
  expect_as_formatted(heading, [first] + names)
}

test "wide, joined, invisible and unsafe characters are too" {
  odd: List<Text> = [
    "Müller",
    "小麦",
    "e\u{301}",
    "a\tb\n",
    "\u{7f}",
    "\u{85}x",
    "a \u{200e}",
    "\u{200f}",
    "\u{61c}1",
    "\u{202e}x",
    "\u{2066}x",
    "x\u{2028}y",
    "\u{2764}\u{200e}\u{fe0f}",
    "👩\u{200d}🌾",
    "\u{10ffff}",
  ]

  expect_as_formatted(odd[each(0..odd.size)], odd)
}

test "a word is printable if each of its bytes is" {
  for at in 0..8 {
    for byte in 0..256 {
      var word = List.filled(8, if byte % 2 == 0 { u8(' ') } else { '~' })
      word[at] = u8(byte)
      expect is_printable_word(word.load_le64(0)) == is_printable_ascii(word)
    }
  }
}

fn expect_fixed(number: F64, places: Places) {
  expected = number.to_fixed(places).pad_start(400)
  var page = Page { bytes: List.filled(400, ' ') }
  page.put_fixed(400, number, places)
  expect page.finish() == expected.bytes
}

test "numbers are as to_fixed writes them" (any: F64, whole: u32, places: Places) {
  expect_fixed(any, places)
  expect_fixed(F64(whole) / 7.0, places)
  expect_fixed((F64(whole) + 0.5) / F64(powers_of_ten[places]), places)
}

test "halves, carries and large numbers are too" {
  expect_fixed(
    each(0.0, 0.0005, 0.0625, 1.0005, 9.99996, 100.0, 999_999_999.9996, 9.2e18),
    each(3, 4),
  )
}

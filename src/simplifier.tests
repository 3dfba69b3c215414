import sim
import ./spellings

// Checks the decomposed form and the serial against what the plain rule gives.
fn expect_as_plain(edit quick: Simplifier, name: Str) {
  expected = unicode.nfd(look_alikes.simplified(name))
  expect quick.decomposed(name) == expected.bytes

  padded = concat([[u8(0); 16], expected])
  last = (padded.load_be64(padded.size - 16), padded.load_be64(padded.size - 8))
  expect quick.serial(names.with_margin("x{name}x"), Span { start: 1, size: name.size }) == last
}

test "a form is the plain one, whatever names came before" (others: List<Text>) {
  var quick = Simplifier.new()
  for other in others {
    stem = sim.one_of(["", "Scale ticket ", other]) + spellings.any_name().typed
    for size in 0..18 {
      expect_as_plain(edit quick, stem + "19@AZ[`az\{!~Ticket".first_bytes(size))
    }
  }
}

test "a form is the plain one with any character in it, even between a letter and an accent" {
  set_time_limit(120s)
  for code in 0..0x11_0000 {
    c = Char.of(u32(code)) else continue
    if unicode.category(c) is :unassigned | :private_use { continue }
    var quick = Simplifier.new()
    expect_as_plain(edit quick, "E{c}\u{323}={c}1")
  }
}

import sim
import ./spellings

// Checks the key and the serial against what the plain rule gives.
fn expect_plain_key(edit keys: Keys, name: Str) {
  expected = unicode.nfd(look_alikes.key(name))
  expect keys.of(name) == expected.bytes

  padded = concat([[u8(0); 16], expected])
  last = (padded.load_be64(padded.size - 16), padded.load_be64(padded.size - 8))
  expect keys.serial(names.with_margin("x{name}x"), Span { start: 1, size: name.size }) == last
}

test "a key is the plain one, whatever names came before" (others: List<Text>) {
  var keys = Keys.new()
  for other in others {
    stem = sim.one_of(["", "Scale ticket ", other]) + spellings.any_name().typed
    for size in 0..18 {
      expect_plain_key(edit keys, stem + "19@AZ[`az\{!~Ticket".first_bytes(size))
    }
  }
}

test "a key is the plain one with any character in it, even between a letter and an accent" {
  set_time_limit(120s)
  for code in 0..0x11_0000 {
    c = Char.of(u32(code)) else continue
    if unicode.category(c) is :unassigned | :private_use { continue }
    var keys = Keys.new()
    expect_plain_key(edit keys, "E{c}\u{323}={c}1")
  }
}

// Compares the table with a plain list. Other bytes follow each name, as they do in a row.
fn expect_numbered(added: [List<u8>]) {
  var names = Names.new(), plain = Map<List<u8>, Size>()
  for at, name in added {
    (text, span) = (with_margin(concat(["x", name, "{at}"])), Span { start: 1, size: name.size })
    known: Size? = plain.get(name)
    expect names.find(text, span) == known
    if name.is_empty() { continue }
    number = known else plain.size
    plain[name] = number
    expect names.add(text, span) == number
  }

  expect List.filled_by(names.all.count(), n => copy names.all.get(n)) == plain.keys()
}

test "names are numbered in order" (added: List<List<u8>>) { expect_numbered(added + added) }

test "names that differ only in size or in one byte are told apart" {
  var added = List<List<u8>>()
  for size in 0..=26 {
    added.push(List.filled(size, 0))
    for at in 0..size { added.push(List.filled_by(size, k => u8(Int(k == at)))) }
  }

  expect_numbered(added + added)
}

test "the table grows" {
  prefix = each("B", "A farm with a long name ")
  added = List.filled_by(1500, n => concat(["{prefix}{n}"]))
  expect_numbered(added + added)
}

// Each of three places starts with a source of its own.
fn sources_after(events: [Event]) -> List<List<Int>> {
  var table = Table.new()
  for place in 0..3 { table.apply(:deliver(place, place, 1)) }
  for event in events { table.apply(event) }
  table.rows[..3].map(row => List.filled_by(width, n => n).filter(n => (row >> n) & 1 == 1))
}

test "contact follows the grain, in the order that it moved" {
  expect sources_after([:deliver(3, 0, 9), :transfer(0, 1, 1), :transfer(1, 2, 1)])
    == [[0, 3], [0, 1, 3], [0, 1, 2, 3]]
  expect sources_after([:transfer(1, 2, 1), :transfer(0, 1, 1), :deliver(3, 0, 9)])
    == [[0, 3], [0, 1], [1, 2]]
  expect sources_after([:transfer(1, 1, 1)]) == [[0], [1], [2]]
}

test "a cleanout clears its own bin, and nothing that has left it" {
  expect sources_after([:transfer(0, 1, 1), :cleanout(0, 2, 0), :deliver(3, 0, 9)])
    == [[3], [0, 1], [0, 2]]
}

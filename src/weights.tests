// Returns three places, of which the first holds `kg`.
fn stocked(kg: Load) -> Weights {
  var weights = Weights.new()
  for _ in 0..3 { _ = weights.add_place() }
  weights.apply(:deliver(0, 0, kg))
  weights
}

test "a bin can be drawn to its last kilogram, and no further" {
  var weights = stocked(100)
  weights.apply(:transfer(0, 1, 60))
  expect weights.apply(:transfer(0, 2, 41)) fails :overdrawn(0, 40, 41)
  weights.apply(:transfer(0, 2, 40))
  expect weights.held == [0, 60, 40] and weights.delivered == 100
}

test "turning a bin changes nothing, but needs the grain" {
  var weights = stocked(100)
  weights.apply(:transfer(0, 0, 100))
  expect weights.held == [100, 0, 0]
  expect weights.apply(:transfer(0, 0, 101)) fails :overdrawn(0, 100, 101)
}

test "a cleanout has to account for all that's in the bin" {
  var weights = stocked(7)
  expect weights.apply(:cleanout(0, 2, 6)) fails :not_emptied(0, 7, 6)
  expect weights.apply(:cleanout(0, 2, 8)) fails :overdrawn(0, 7, 8)
  weights.apply(:cleanout(0, 2, 7))
  expect weights.held == [0, 0, 7]
}

test "a total that can't be counted is refused" {
  var weights = stocked(Int.max_value() - 1)
  weights.apply(:deliver(1, 1, 1))
  expect weights.apply(:deliver(2, 2, 1)) fails :too_heavy
}

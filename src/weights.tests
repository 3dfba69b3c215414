// Returns three places, of which the first holds `kg`.
fn stocked(kg: Load) -> Weights {
  var weights = Weights.new()
  for _ in 0..3 { _ = weights.add_place() }
  weights.apply(:deliver(0, 0, kg))
  weights
}

test "a bin can be drawn to its last kilogram, and no further" {
  var weights = stocked(100)
  weights.apply(:transfer(0, 1, 60))
  expect weights.apply(:transfer(0, 2, 41)) fails :overdrawn(0, 40, 41)
  weights.apply(:transfer(0, 2, 40))
  expect weights.held == [0, 60, 40] and weights.delivered == 100
}

test "turning a bin changes nothing, but needs the grain" {
  var weights = stocked(100)
  weights.apply(:transfer(0, 0, 100))
  expect weights.held == [100, 0, 0]
  expect weights.apply(:transfer(0, 0, 101)) fails :overdrawn(0, 100, 101)
}

test "a cleanout has to account for all that's in the bin" {
  var weights = stocked(7)
  expect weights.apply(:cleanout(0, 2, 6)) fails :not_emptied(0, 7, 6)
  expect weights.apply(:cleanout(0, 2, 8)) fails :overdrawn(0, 7, 8)
  weights.apply(:cleanout(0, 2, 7))
  expect weights.held == [0, 0, 7]
}

test "a total that can't be counted is refused" {
  var weights = stocked(Int.max_value() - 1)
  weights.apply(:deliver(1, 1, 1))
  expect weights.apply(:deliver(2, 2, 1)) fails :too_heavy
}

test "a weigh-up sets its bin's weight, and shrink and overage aren't netted" {
  var weights = stocked(100)
  weights.apply(:weighup(0, 90))
  expect weights.apply(:transfer(0, 1, 91)) fails :overdrawn(0, 90, 91)
  weights.apply(:weighup(0, 120))
  weights.apply(:cleanout(0, 2, 120))
  expect weights.held == [0, 0, 120]
  expect (weights.delivered, weights.overage, weights.shrink) == (100, 30, 10)
}

test "an empty bin can only be found empty" {
  var weights = stocked(100)
  weights.apply(:weighup(1, 0))
  expect weights.apply(:weighup(1, 1)) fails :no_source(1, 1)
}

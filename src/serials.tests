type Word = u64 where 1 <= it <= 3

test "serials rise just if each is above the last, however they're cut into runs" (
  runs: [List<(Word, Word)>; 3],
  is_sorted: Bool,
) {
  var whole = Trend.new(), all = List<Serial>()
  for run in runs {
    var own = Trend.new()
    for (high, low) in if is_sorted { Set.of(run).keys().sorted() } else { run } {
      own.add((high, low))
      all.push((high, low))
    }

    whole.extend(own)
    expect whole.is_rising == every at in 1..all.size { all[at - 1] < all[at] }
  }
}

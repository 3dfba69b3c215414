import ./ledger
import ./replay { Replay }
import ./scanner
import ./segment

fn expect_as_replayed(plain: Replay) {
  parsed = ledger.parse(plain.csv, scanner.everything, each(1, 100, segment.max_bytes))
  names = parsed.places.bins.keys()
  expect plain.weighups == parsed.weighups.all.map(it => replay.Weighup {
    date: "{it.date}",
    bin: names[it.bin],
    book: it.book,
    measured: it.measured,
    handled: Int(it.handled),
  })

  expect parsed.weights.overage == plain.weighups.sum(it => max(it.measured - it.book, 0))
  expect parsed.weights.shrink == plain.weighups.sum(it => max(it.book - it.measured, 0))
}

test "the weigh-ups are those of a plain replay" (steps: List<replay.Step>) {
  last: List<replay.Step> = [:weighup(0, :tenth_less), :weighup(1, :one_kg_more)]
  expect_as_replayed(replay.of_steps(replay.stock + steps + last))
}

test "so are a season's" {
  expect_as_replayed(replay.of_season(1, rows: 400, bins: 5, rows_a_day: 20, has_weighups: true))
}

test "a percentage is read exactly, in each way that it may be written" (hundredths: u32) {
  (whole, decimals) = (hundredths / 100, Int(hundredths % 100).zero_pad(2))
  expected = Percent { hundredths: big.Nat.from_u64(hundredths) }
  expect expected.text() == "{whole}.{decimals}"
  expect Percent.read("{each("", "00")}{whole}.{decimals}") == expected
  expect Percent.read("{whole}.{decimals[..1]}") == Percent.read("{whole}.{decimals[..1]}0")
  expect Percent.read("{whole}") == Percent.read("{whole}.00")
}

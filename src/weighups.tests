import server/scenarios { run_command }
import ./commands { expect_refused, expect_report, printed_cells, with_tool }
import ./ledger
import ./readers { complaint, fault_in }
import ./replay { Replay }
import ./samples { first_row, harvest, header }
import ./scanner
import ./segment { max_bytes }
import ./syntax { Invalid }

fn expect_as_replayed(plain: Replay) {
  parsed = ledger.parse(plain.csv, scanner.everything, each(1, 100, segment.max_bytes))
  names = parsed.places.bins.keys()
  expect plain.weighups == parsed.weighups.all.map(it => replay.Weighup {
    date: "{it.date}",
    bin: names[it.bin],
    book: it.book,
    measured: it.measured,
    handled: Int(it.handled),
  })

  expect parsed.weights.overage == plain.weighups.sum(it => max(it.measured - it.book, 0))
  expect parsed.weights.shrink == plain.weighups.sum(it => max(it.book - it.measured, 0))
}

test "the weigh-ups are those of a plain replay" (steps: List<replay.Step>) {
  last: List<replay.Step> = [:weighup(0, :tenth_less), :weighup(1, :one_kg_more)]
  expect_as_replayed(replay.of_steps(replay.stock + steps + last))
}

test "so are a season's" {
  expect_as_replayed(replay.of_season(1, rows: 400, bins: 5, rows_a_day: 20, has_weighups: true))
}

test "a percentage is read exactly, in each way that it may be written" (hundredths: u32) {
  (whole, decimals) = (hundredths / 100, Int(hundredths % 100).zero_pad(2))
  expected = Percent { hundredths: big.Nat.from_u64(hundredths) }
  expect expected.text() == "{whole}.{decimals}"
  expect Percent.read("{each("", "00")}{whole}.{decimals}") == expected
  expect Percent.read("{whole}.{decimals[..1]}") == Percent.read("{whole}.{decimals[..1]}0")
  expect Percent.read("{whole}") == Percent.read("{whole}.00")
}

test "a weigh-up has a bin and a weight, and obeys the rules for dates and names" {
  expect complaint("2026-09-02,weighup,,{each("A,,0", "A,,100", "A,,101", "B,,0")},,") == "accepted"
  expect complaint("2026-09-02,weighup,W,A,,1,,") == "id must be blank in a weighup row"
  expect complaint("2026-09-02,weighup,,A,B,1,,") == "to must be blank in a weighup row"
  expect complaint("2026-09-02,weighup,,A,,1,Bo,") == "farmer must be blank in a weighup row"
  expect complaint("2026-09-02,weighup,,A,,1,,9") == "protein must be blank in a weighup row"
  expect complaint("2026-09-02,weighup,,,,1,,") == "from can't be blank"
  expect complaint("2026-09-02,weighup,,A,,,,") == "kg can't be blank"
  expect complaint("2026-09-02,weighup,,A,,-1,,").starts_with("kg must be a whole number")
  expect complaint("2026-09-01,weighup,,A,,1,,").ends_with("rows must be in time order")
  expect complaint("2026-09-02,weighup,,a,,0,,").starts_with(`bin "a" looks like "A" on line 2`)
}

test "a ledger is refused at the row where deliveries and overage pass what can be counted" {
  // With the first row's 100 kg, these leave room for 1 kg. The shrink makes no more.
  text = header + first_row + """
    2026-09-02,weighup,,A,,9223372036854775806,,
    2026-09-02,weighup,,A,,5,,

    """
  (fits, too_much) =
    each(("weighup,,A,,6,,", "weighup,,A,,7,,"), ("deliver,D2,,B,1,Bo,9", "deliver,D2,,B,2,Bo,9"))
  segment_bytes = each(1, max_bytes)
  message = "the deliveries and overage add up to more than can be counted"
  expect fault_in("{text}2026-09-02,{fits}", segment_bytes) is none
  expect fault_in("{text}2026-09-02,{too_much}\n2026-09-02,weighup,,A,,0,,", segment_bytes)
    == Invalid { line: 5, message }
}

test "shrink is shared by the deliveries that were in the bin" with scenarios {
  expect_report(
    header + """
      2026-09-01,deliver,D1,,A,3000,Ames,12
      2026-09-01,deliver,D2,,A,1000,Brandt,14
      2026-09-01,weighup,,A,,3600,,
      2026-09-01,deliver,D3,,A,400,Cho,10
      2026-09-01,ship,T1,A,,2000,,

      """,
    "makeup ledger.csv T1",
    """
      delivery  farmer  protein        kg     share
      D1        Ames     12.00%  1350.000  67.5000%
      D2        Brandt   14.00%   450.000  22.5000%
      D3        Cho      10.00%   200.000  10.0000%
      """,
  )
}

test "overage may make more of a delivery than came in, and shrink isn't a place" with scenarios {
  expect_report(
    header + """
      2026-09-01,deliver,D1,,A,3000,Ames,12
      2026-09-01,deliver,D2,,A,1000,Brandt,14
      2026-09-02,ship,T1,A,,1000,,
      2026-09-02,weighup,,A,,12000,,
      2026-09-02,ship,T1,A,,7000,,
      2026-09-03,move,,A,B,4000,,
      2026-09-03,weighup,,B,,3800,,
      2026-09-04,weighup,,A,,0,,

      """,
    "reach ledger.csv D1",
    """
      kind      name        kg     share
      shipment  T1    6000.000  75.0000%
      bin       A        trace     trace
      bin       B     2850.000  75.0000%
      """,
  )
}

test "a weigh-up of 0 isn't a cleanout" with scenarios {
  expect_report(
    header + """
      2026-09-01,deliver,D1,,A,1000,Ames,12
      2026-09-01,ship,T1,A,,990,,
      2026-09-01,weighup,,A,,0,,
      2026-09-02,deliver,D2,,A,500,Brandt,14
      2026-09-02,weighup,,A,,520,,
      2026-09-02,ship,T2,A,,510,,
      2026-09-02,cleanout,,A,,10,,
      2026-09-03,deliver,D3,,A,800,Cho,11
      2026-09-03,ship,T3,A,,800,,

      """,
    "shipments ledger.csv",
    """
      shipment   kg  protein  possible deliveries
      T1        990   12.00%                    1
      T2        510   14.00%                    2
      T3        800   11.00%                    1
      """,
  )
}

test "a weigh-up can't find grain in an empty bin" with scenarios {
  expect_refused(
    header + """
      2026-09-01,deliver,D1,,A,1000,Ames,12
      2026-09-02,ship,T1,A,,1000,,
      2026-09-02,weighup,,A,,0,,
      2026-09-03,weighup,,A,,80,,

      """,
    "line 5: bin A holds 0 kg, so the 80 kg at its weigh-up has no source;"
      + " enter it as a delivery, or put the weigh-up before the bin's last draw",
  )
}

test "a load after a weigh-up is checked against the measured weight" with scenarios {
  expect_refused(
    header + """
      2026-09-01,deliver,D1,,A,1000,Ames,12
      2026-09-02,ship,T1,A,,400,,
      2026-09-02,weighup,,A,,590,,
      2026-09-02,ship,T1,A,,600,,
      2026-09-02,weighup,,A,,0,,

      """,
    "line 5: can't take 600 kg from bin A, which holds 590 kg",
  )
}

test "overage that can't be counted is refused" with scenarios {
  expect_refused(
    header + """
      2026-09-01,deliver,D1,,A,1,Ames,12
      2026-09-01,deliver,D2,,B,1,Brandt,14
      2026-09-02,weighup,,A,,9223372036854775807,,

      """,
    "line 4: the deliveries and overage add up to more than can be counted",
  )
}

const reweighed = header + """
  2026-09-01,deliver,D1,,North,6000,Ames,12
  2026-09-01,deliver,D2,,South,2000,Brandt,14
  2026-09-02,move,,North,South,1000,,
  2026-09-02,move,,North,North,4000,,
  2026-09-03,weighup,,North,,4950,,
  2026-09-03,weighup,,South,,3030,,
  2026-09-03,weighup,,Annex,,0,,
  2026-09-04,ship,T1,North,,4930,,
  2026-09-04,cleanout,,North,,20,,
  2026-09-05,deliver,D3,,North,1000,Cho,11
  2026-09-05,ship,T1,South,,70,,
  2026-09-06,weighup,,North,,1000,,

  """

test "bins accounts for shrink and overage, each on its own" with scenarios {
  expect_report(
    reweighed,
    "bins ledger.csv",
    """
      bin      kg
      North  1000
      South  2960
      Annex     0

      9000 kg delivered + 30 overage = 5000 shipped + 20 swept out + 50 shrink + 3960 in bins
      """,
  )
}

test "bins shows both totals after any weigh-up, even if they're 0" with scenarios {
  expect_report(
    "{header}2026-09-01,weighup,,A,,0,,\n",
    "bins ledger.csv",
    """
      bin  kg
      A     0

      0 kg delivered + 0 overage = 0 shipped + 0 swept out + 0 shrink + 0 in bins
      """,
  )
}

test "weighups lists each difference beside what its bin handled" with scenarios {
  expect_report(
    reweighed + """
      2026-09-07,deliver,D4,,South,96970,Dietz,13
      2026-09-07,weighup,,South,,99929,,

      """,
    "weighups ledger.csv",
    """
      date        bin     book  measured  difference  handled  percent
      2026-09-03  North   5000      4950         -50     6000   -0.83%
      2026-09-03  South   3000      3030         +30     3000   +1.00%
      2026-09-03  Annex      0         0           0        0    0.00%
      2026-09-06  North   1000      1000           0     1000    0.00%
      2026-09-07  South  99930     99929          -1   100000   -0.00%
      """,
  )
}

const no_weighups = "date  bin  book  measured  difference  handled  percent"

test "weighups prints only its header if there are none" with scenarios {
  expect_report(harvest, "weighups ledger.csv", no_weighups)
}

// Returns the cells from `difference` on, for each weigh-up that's listed.
fn differences(text: Str, options: Str = "") -> List<Text> {
  scenarios.write_file("ledger.csv", text)
  printed_cells("weighups ledger.csv {options}").map(cells => cells[4..].join(" "))
}

test "a percentage that's halfway rounds away from 0" with scenarios {
  text = header + """
    2026-09-01,deliver,D1,,A,801,Ames,12
    2026-09-01,weighup,,A,,800,,
    2026-09-01,weighup,,A,,799,,
    2026-09-01,deliver,D2,,A,1,Ames,12
    2026-09-01,weighup,,A,,801,,
    """
  with_tool(() => {
    expect differences(text) == ["-1 801 -0.12%", "-1 800 -0.13%", "+1 800 +0.13%"]
  })
}

// A bin handles more than 2^64 kg here.
const vast = header + """
  2026-09-01,deliver,D1,,A,1,Ames,12
  2026-09-01,weighup,,A,,9000000000000000002,,
  2026-09-01,move,,A,B,9000000000000000002,,
  2026-09-01,move,,B,A,9000000000000000002,,
  2026-09-01,move,,A,B,9000000000000000002,,
  2026-09-01,move,,B,A,8999999999999999997,,
  2026-09-01,weighup,,A,,0,,
  """

test "weighups is exact however much a bin handles or gains" with scenarios {
  with_tool(() => {
    expect differences(vast) == [
      "+9000000000000000001 1 +900000000000000000100.00%",
      "-8999999999999999997 27000000000000000001 -33.33%",
    ]
  })
}

test "--over compares a difference before it's rounded" with scenarios {
  expect_report(
    header + """
      2026-09-01,deliver,D1,,A,100000,Ames,12
      2026-09-01,deliver,D2,,B,100000,Brandt,14
      2026-09-01,deliver,D3,,C,100000,Cho,11
      2026-09-02,ship,T1,A,,99000,,
      2026-09-03,weighup,,A,,300,,
      2026-09-03,weighup,,B,,99299,,
      2026-09-03,weighup,,C,,105000,,
      2026-09-04,weighup,,A,,0,,

      """,
    "weighups ledger.csv --over 0.7",
    """
      date        bin    book  measured  difference  handled   percent
      2026-09-03  B    100000     99299        -701   100000    -0.70%
      2026-09-03  C    100000    105000       +5000   100000    +5.00%
      2026-09-04  A       300         0        -300      300  -100.00%
      """,
  )
}

test "--over leaves out a difference that's just at the limit" with scenarios {
  expect_report(reweighed, "weighups ledger.csv --over 1", no_weighups)
  with_tool(() => {
    expect differences(reweighed, "--over 0.99") == ["+30 3000 +1.00%"]
    expect differences(reweighed, "--over 0") == ["-50 6000 -0.83%", "+30 3000 +1.00%"]
  })
}

test "--over is exact however large it is" with scenarios {
  with_tool(() => {
    expect differences(vast, "--over 33.33").size == 2
    expect differences(vast, "--over 900000000000000000099.99").size == 1
    expect differences(vast, "--over 900000000000000000100").is_empty()
    expect differences(vast, "--over {"9".repeat(6000)}").is_empty()
  })
}

test "--over takes only digits, with up to two decimals" with scenarios {
  with_tool(() => {
    for percent in [
      "", ".", ".5", "5.", "0.125", "1.2.", "1..", "-1", "+1", "1.-1", "1e2", "5%", "0,5", "1_0",
      " 5", "5 ", "nan", "٥", "1.é",
    ] {
      outcome = run_command("weighups harvest.csv --over '{percent}'")
      expect outcome.exit_code == 2 and outcome.stdout == ""
    }

    expect run_command("weighups harvest.csv --over").exit_code == 2
  })
}

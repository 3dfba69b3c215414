// The reports of bins, shipments and reach. The answers were worked by hand.
import server/scenarios { run_command }
import ./commands { expect_report, with_tool }
import ./samples { harvest, header }

test "bins accounts for every kilogram" with scenarios {
  expect_report(
    harvest,
    "bins ledger.csv",
    """
      bin       kg
      North   6000
      South  10000

      103000 kg delivered = 86900 shipped + 100 swept out + 16000 in bins
      """,
  )
}

test "shipments estimates protein" with scenarios {
  expect_report(
    harvest,
    "shipments ledger.csv",
    """
      shipment     kg  protein  possible deliveries
      T1        20000   12.50%                    2
      T2        40000   12.06%                    4
      T3        14900   13.00%                    3
      T4        12000   12.40%                    1
      """,
  )
}

test "reach follows a delivery as far as the cleanout" with scenarios {
  expect_report(
    harvest,
    "reach ledger.csv D2",
    """
      kind       name                       kg     share
      shipment   T1                   5000.000  25.0000%
      shipment   T2                   3750.000   9.3750%
      shipment   T3                      trace     trace
      bin        South                1250.000  12.5000%
      sweepings  North on 2026-09-04     trace     trace
      """,
  )
}

test "reach lists a bin that's empty but hasn't been cleaned" with scenarios {
  input = "{header}2026-09-01,deliver,D1,,A,5,Ames,12\n2026-09-01,move,,A,B,5,,\n"
  with_tool(() => {
    expect run_command("reach - D1", input: input).stdout.lines()[1..]
      == ["bin   A     trace      trace", "bin   B     5.000  100.0000%"]
  })
}

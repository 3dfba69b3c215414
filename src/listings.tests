import server/scenarios { CommandResult, run_command }
import ./commands { expect_report, with_tool }
import ./plain_reports
import ./replay { Step }
import ./samples { harvest, header }
import ./scanner
import ./segment

locked type Printout { bytes: List<u8> = [] }

fn Printout.add(edit self, page: [u8]) { @bytes.extend(page) }
fn Printout.tear_off(edit self) -> Text { @bytes.take().utf8_lossy() }

locked port Printer = Printout { add, tear_off }

with Printer = Printout {}

fn expect_as_plain(text: Str, segment_bytes: Size) {
  parsed = ledger.parse(text, scanner.everything, segment_bytes)
  shipments = parsed.places.shipments.values()
  for shipment in shipments.last_items(4) {
    for as_csv in [false, true] {
      makeup(parsed, shipment, as_csv, page => Printer.add(page))
      expect Printer.tear_off() == plain_reports.makeup(parsed, shipment, as_csv)
    }
  }

  for at_least in [1, 2, 9] {
    for as_csv in [false, true] {
      explain(parsed, shipments, at_least, as_csv, page => Printer.add(page))
      expect Printer.tear_off() == plain_reports.explain(parsed, shipments, at_least, as_csv)
    }
  }
}

test "the listings are as the plain versions print them" (steps: List<Step>) {
  expect_as_plain(
    replay.of_steps(replay.stock_and_trains + steps).csv,
    each(100, segment.max_bytes),
  )
}

test "so are a season's, with names of every size and kind" {
  season = replay.of_season(3, rows: 300, bins: 8, rows_a_day: 20).csv
  (long, odd) = each(("D1", "D2"), ("Ticket 1", "Dö2"), ("小麦\t", "A2345"))
  text = season
    .replace(",D1", ",{long}")
    .replace(",D2", ",{odd}")
    .replace(",F1,", ",{long},")
    .replace(",F2,", ",{odd},")
    .replace(",T1,", ",{long},")
  expect_as_plain(text, 2000)
}

test "so are those whose names have commas and quotes" {
  text = replay.of_season(3, rows: 300, bins: 8, rows_a_day: 20).csv
    .replace(",D1,", `,"1,a",`)
    .replace(",D2,", `,"8"" auger",`)
    .replace(",F1,", `,"Ames, ""J"" Müller",`)
    .replace(",F2,", ",\u{feff}Bo,")
    .replace(",T1,", `,"Train 1, rear",`)
  expect_as_plain(text, 2000)
}

test "so are those of a season with weigh-ups" {
  expect_as_plain(
    replay.of_season(3, rows: 300, bins: 8, rows_a_day: 20, has_weighups: true).csv,
    2000,
  )
}

test "a delivery that isn't listed doesn't widen a column" {
  expect_as_plain(
    header + """
      2026-09-01,deliver,D1,,A,5,Bo,100
      2026-09-01,deliver,D2,,B,5,Bo,0
      2026-09-01,deliver,A very long name,,C,9000000000000,Another long name,9
      2026-09-01,ship,T,A,,1,,
      2026-09-01,ship,U,A,,1,,
      2026-09-01,ship,V,B,,1,,
      """,
    segment.max_bytes,
  )
}

test "makeup lists the largest part first" with scenarios {
  expect_report(
    harvest,
    "makeup ledger.csv T2",
    """
      delivery  farmer  protein         kg     share
      D3        Cho      11.00%  15000.000  37.5000%
      D1        Ames     12.00%  11250.000  28.1250%
      D4        Dietz    13.00%  10000.000  25.0000%
      D2        Brandt   14.00%   3750.000   9.3750%
      """,
  )
}

test "makeup shows what an emptied bin may have passed on" with scenarios {
  expect_report(
    harvest,
    "makeup ledger.csv T3",
    """
      delivery  farmer  protein         kg      share
      D4        Dietz    13.00%  14900.000  100.0000%
      D1        Ames     12.00%      trace      trace
      D2        Brandt   14.00%      trace      trace
      """,
  )
}

test "a share may be a trace though its weight isn't, beside long and wide names" with scenarios {
  expect_report(
    header + """
      2026-09-01,deliver,Scale ticket 1,,A,1,李,9.5
      2026-09-01,deliver,D2,,A,3999999,Müller Farms,12
      2026-09-02,ship,T1,A,,4000000,,

      """,
    "makeup ledger.csv T1",
    """
      delivery        farmer        protein           kg      share
      D2              Müller Farms   12.00%  3999999.000  100.0000%
      Scale ticket 1  李              9.50%        1.000      trace
      """,
  )
}

test "explain lists what the rejected shipments have in common" with scenarios {
  expect_report(
    harvest,
    "explain ledger.csv {each("T1 T2", "T1 T2 T1")}",
    """
      delivery  farmer        T1        T2
      D1        Ames    75.0000%  28.1250%
      D2        Brandt  25.0000%   9.3750%
      """,
  )
}

test "explain counts a trace as a contact" with scenarios {
  expect_report(
    harvest,
    "explain ledger.csv T3 T2 T1 --at-least 2",
    """
      delivery  farmer         T3        T2        T1
      D1        Ames        trace  28.1250%  75.0000%
      D2        Brandt      trace   9.3750%  25.0000%
      D4        Dietz   100.0000%  25.0000%         -
      """,
  )
}

test "explain says when no one delivery will do" with scenarios {
  expect_report(
    harvest,
    "explain ledger.csv T3 T4",
    "No one delivery could be in 2 of these shipments. Try a lower --at-least.",
  )
}

const four_trains = header + """
  2026-09-01,deliver,D1,,A,3000,Ames,12
  2026-09-01,deliver,D2,,A,1000,Brandt,14
  2026-09-02,ship,T1,A,,4000,,
  2026-09-03,deliver,D3,,A,500,Cho,11
  2026-09-03,deliver,D4,,B,200,Dietz,13
  2026-09-04,ship,T2,A,,300,,
  2026-09-04,ship,T3,A,,200,,
  2026-09-04,ship,T4,B,,200,,

  """

test "explain has a column of dashes for a shipment that no listed delivery could be in"
    with scenarios {
  with_tool(() => {
    expect run_command("explain - T1 T2 T3 T4 --at-least 2", input: four_trains) == CommandResult {
      stdout: """
        delivery  farmer        T1         T2         T3  T4
        D1        Ames    75.0000%      trace      trace   -
        D2        Brandt  25.0000%      trace      trace   -
        D3        Cho            -  100.0000%  100.0000%   -

        """,
    }
  })
}

test "explain finds nothing in common between shipments from bins that never met" with scenarios {
  expect_report(
    four_trains,
    "explain ledger.csv T1 T4",
    "No one delivery could be in 2 of these shipments. Try a lower --at-least.",
  )
}

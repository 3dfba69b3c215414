import ./plain_reports
import ./replay { Step }
import ./samples { header }
import ./segment
import ./scanner

locked type Printout { bytes: List<u8> = [] }

fn Printout.add(edit self, page: [u8]) { @bytes.extend(page) }
fn Printout.tear_off(edit self) -> Text { @bytes.take().utf8_lossy() }

locked port Printer = Printout { add, tear_off }

with Printer = Printout {}

fn expect_as_plain(text: Str, segment_bytes: Size) {
  parsed = ledger.parse(text, scanner.everything, segment_bytes)
  shipments = parsed.places.shipments.values()
  for shipment in shipments.last_items(4) {
    for as_csv in [false, true] {
      makeup(parsed, shipment, as_csv, page => Printer.add(page))
      expect Printer.tear_off() == plain_reports.makeup(parsed, shipment, as_csv)
    }
  }

  for at_least in [1, 2, 9] {
    for as_csv in [false, true] {
      explain(parsed, shipments, at_least, as_csv, page => Printer.add(page))
      expect Printer.tear_off() == plain_reports.explain(parsed, shipments, at_least, as_csv)
    }
  }
}

test "the listings are as the plain versions print them" (steps: List<Step>) {
  expect_as_plain(
    replay.of_steps(replay.stock_and_trains + steps).csv,
    each(100, segment.max_bytes),
  )
}

test "so are a season's, with names of every size and kind" {
  season = replay.of_season(3, rows: 300, bins: 8, rows_a_day: 20).csv
  (long, odd) = each(("D1", "D2"), ("Ticket 1", "Dö2"), ("小麦\t", "A2345"))
  text = season
    .replace(",D1", ",{long}")
    .replace(",D2", ",{odd}")
    .replace(",F1,", ",{long},")
    .replace(",F2,", ",{odd},")
    .replace(",T1,", ",{long},")
  expect_as_plain(text, 2000)
}

test "so are those whose names have commas and quotes" {
  text = replay.of_season(3, rows: 300, bins: 8, rows_a_day: 20).csv
    .replace(",D1,", `,"1,a",`)
    .replace(",D2,", `,"8"" auger",`)
    .replace(",F1,", `,"Ames, ""J"" Müller",`)
    .replace(",F2,", ",\u{feff}Bo,")
    .replace(",T1,", `,"Train 1, rear",`)
  expect_as_plain(text, 2000)
}

test "so are those of a season with weigh-ups" {
  expect_as_plain(
    replay.of_season(3, rows: 300, bins: 8, rows_a_day: 20, has_weighups: true).csv,
    2000,
  )
}

test "a delivery that isn't listed doesn't widen a column" {
  expect_as_plain(
    header + """
      2026-09-01,deliver,D1,,A,5,Bo,100
      2026-09-01,deliver,D2,,B,5,Bo,0
      2026-09-01,deliver,A very long name,,C,9000000000000,Another long name,9
      2026-09-01,ship,T,A,,1,,
      2026-09-01,ship,U,A,,1,,
      2026-09-01,ship,V,B,,1,,
      """,
    segment.max_bytes,
  )
}

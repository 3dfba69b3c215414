// The first day puts 100 kg in each of the bins A and B, which are places 0 and 1.
fn periods(second_day: [Str]) -> List<Period> {
  ledger.parse(
    "date,event,id,from,to,kg,farmer,protein\n"
      + "2026-09-01,deliver,D0,,A,100,Ames,12\n2026-09-01,deliver,D1,,B,100,Bo,12\n"
      + second_day.map(row => "2026-09-02,{row}\n").join("")
  ).periods
}

fn second_matrix(rows: [Str]) -> Matrix { matrices(periods(rows))[1] }

// Returns each source and fraction in a place's row, or none if it has no row.
fn Matrix.row(self, place: PlaceId) -> List<(Int, F64)>? {
  row = try @rows.first_where(each_row => each_row.place == place)
  @terms[row.start..row.end].map(term => (Int(term.source), term.fraction))
}

test "a period's moves are multiplied into one matrix" {
  matrix = second_matrix(["move,,A,B,100,,", "move,,B,A,50,,", "ship,T,A,,25,,"])
  expect matrix.rows.size == 3
  expect matrix.row(0) == [(0, 0.125), (1, 0.125)]
  expect matrix.row(1) == [(0, 0.75), (1, 0.75)]
  expect matrix.row(2) == [(0, 0.125), (1, 0.125), (2, 1.0)]
}

test "a delivery only joins what leaves after it" {
  matrix = second_matrix(["ship,T,A,,50,,", "deliver,D2,,A,150,Cho,12", "move,,A,B,50,,"])
  expect matrix.arrivals
    == [Arrival { delivery: 2, place: 0, kg: 112.5 }, Arrival { delivery: 2, place: 1, kg: 37.5 }]
}

test "an emptied bin keeps its term, and a cleaned one doesn't" {
  expect second_matrix(["ship,T,A,,100,,"]).row(0) == [(0, 0.0)]
  expect second_matrix(["ship,T,A,,100,,", "cleanout,,A,,0,,"]).row(0)?.size == 0
}

test "a bin that keeps its grain needs no row" {
  expect second_matrix(["deliver,D2,,A,5,Cho,12", "move,,B,B,30,,"]).rows.is_empty()
}

test "a busy period is cut into several matrices" {
  expect matrices(periods(["ship,T,A,,1,,"; 5]), entries_each: 2).size == 1 + 3
}

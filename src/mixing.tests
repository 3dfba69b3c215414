import ./ledger

// The first day puts 100 kg in each of the bins A and B, which are places 0 and 1. It turns
// both bins, which ends their parcels.
fn matrices(second_day: [Str]) -> List<Matrix> {
  ledger.parse(
    "date,event,id,from,to,kg,farmer,protein\n"
      + "2026-09-01,deliver,D0,,A,100,Ames,12\n2026-09-01,deliver,D1,,B,100,Bo,12\n"
      + "2026-09-01,move,,A,A,1,,\n2026-09-01,move,,B,B,1,,\n"
      + second_day.map(row => "2026-09-02,{row}\n").join("")
  ).mixer.matrices
}

fn second_matrix(rows: [Str]) -> Matrix { matrices(rows)[1] }

// Returns each column and fraction in a row.
fn Matrix.row(self, row: Int) -> List<(Int, F64)> {
  var found = List<(Int, F64)>()
  for at, cell in @cells {
    if cell.row == row { found.push((cell.column, @fractions[at])) }
  }

  found
}

test "a period's moves are multiplied into one matrix" {
  matrix = second_matrix(["move,,A,B,100,,", "move,,B,A,50,,", "ship,T,A,,25,,"])
  expect matrix.bins == [0, 1] and matrix.outlets == [2]
  expect matrix.row(0) == [(0, 0.125), (1, 0.125)]
  expect matrix.row(1) == [(0, 0.75), (1, 0.75)]
  expect matrix.row(from_end(0)) == [(0, 0.125), (1, 0.125)]
}

test "a delivery only joins what leaves after it" {
  matrix = second_matrix(["ship,T,A,,50,,", "deliver,D2,,A,150,Cho,12", "move,,A,B,50,,"])
  expect matrix.parcels == [2]
  expect matrix.row(0) == [(0, 0.375), (from_end(0), 0.75)]
  expect matrix.row(1) == [(0, 0.125), (1, 1.0), (from_end(0), 0.25)]
  expect matrix.row(from_end(0)) == [(0, 0.5)]
}

test "an emptied bin keeps its cell, and a cleaned one doesn't" {
  expect second_matrix(["ship,T,A,,100,,"]).row(0) == [(0, 0.0)]
  expect second_matrix(["ship,T,A,,100,,", "cleanout,,A,,0,,"]).row(0).is_empty()
}

test "turning a bin needs no matrix" { expect matrices(["move,,B,B,30,,"]).size == 1 }

test "a busy period is cut into several matrices" {
  rows = List.filled_by(90, n => "move,,A,C{n},1,,")
  expect matrices(rows.map(row => row[..]))[1..].map(matrix => matrix.bins.size) == [63, 29]
}

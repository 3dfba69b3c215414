import ./ledger
import ./samples { header }

// The first day puts 100 kg in each of the bins A and B, which are places 0 and 1. It turns
// both bins, which ends their parcels.
fn mixed(second_day: [Str]) -> Matrices {
  ledger.parse(
    header
      + "2026-09-01,deliver,D0,,A,100,Ames,12\n2026-09-01,deliver,D1,,B,100,Bo,12\n"
      + "2026-09-01,move,,A,A,1,,\n2026-09-01,move,,B,B,1,,\n"
      + second_day.map(row => "2026-09-02,{row}\n").join("")
  ).mixer.matrices
}

// Returns each column and fraction in a row.
fn row_in(matrix: Matrix, row: Int) -> List<(Int, F64)> {
  var found = List<(Int, F64)>()
  for at, cell in matrix.cells {
    if cell.row == row { found.push((cell.column, matrix.fractions[at])) }
  }

  found
}

test "a period's moves are multiplied into one matrix" {
  all = mixed(["move,,A,B,100,,", "move,,B,A,50,,", "ship,T,A,,25,,"])
  matrix = all.get(1)
  expect matrix.bins == [0, 1] and matrix.outlets == [2]
  expect row_in(matrix, 0) == [(0, 0.125), (1, 0.125)]
  expect row_in(matrix, 1) == [(0, 0.75), (1, 0.75)]
  expect row_in(matrix, from_end(0)) == [(0, 0.125), (1, 0.125)]
}

test "a delivery only joins what leaves after it" {
  all = mixed(["ship,T,A,,50,,", "deliver,D2,,A,150,Cho,12", "move,,A,B,50,,"])
  matrix = all.get(1)
  expect matrix.parcels == [2]
  expect row_in(matrix, 0) == [(0, 0.375), (from_end(0), 0.75)]
  expect row_in(matrix, 1) == [(0, 0.125), (1, 1.0), (from_end(0), 0.25)]
  expect row_in(matrix, from_end(0)) == [(0, 0.5)]
}

test "an emptied bin keeps its cell, and a cleaned one doesn't" {
  expect row_in(mixed(["ship,T,A,,100,,"]).get(1), 0) == [(0, 0.0)]
  expect row_in(mixed(["ship,T,A,,100,,", "cleanout,,A,,0,,"]).get(1), 0).is_empty()
}

test "turning a bin needs no matrix" { expect mixed(["move,,B,B,30,,"]).count() == 1 }

test "a busy period is cut into several matrices" {
  rows = List.filled_by(90, n => "move,,A,C{n},1,,")
  all = mixed(rows.map(row => row[..]))
  expect all.count() == 3 and all.get(1).bins.size == 63 and all.get(2).bins.size == 29
}

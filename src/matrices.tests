// Only proofs look at a matrix's period.
spec fn no_period() -> Period {
  Period { before: [], after: [], bins: [], outlets: [], parcels: [], contacts: Table.new() }
}

test "matrices come back as they went in, across batches" {
  cell_count = each(0, width * width - 1)
  count = if cell_count == 0 { 600 } else { 10 }
  cells = List.filled_by(cell_count, n => Cell { row: u8(n / width), column: u8(n % width) })
  fractions = List.filled_by(cell_count, n => Fraction(F64(n) / F64(cell_count)))
  numbers = List.filled_by(count + width, n => u32(n))
  var matrices = Matrices.new()
  for n in 0..count {
    own = numbers[n..]
    matrix = Matrix {
      bins: own[..2],
      outlets: own[2..width],
      parcels: own[..n % 3],
      cells,
      fractions,
    }

    matrices.push(matrix, proof_only(no_period()))
  }

  expect matrices.count() == count and matrices.batches.size > 1
  for n in 0..count {
    (own, matrix) = (numbers[n..], matrices.get(n))
    expect (matrix.bins, matrix.outlets, matrix.parcels) == (own[..2], own[2..width], own[..n % 3])
    expect matrix.cells == cells and matrix.fractions == fractions
  }
}

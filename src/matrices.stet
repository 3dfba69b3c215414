// The periods' mixing matrices, packed one after another.
import ./contact { Table, width }
import ./history { Step }
import ./periods { Period }

// A matrix covers only what its period names, and other bins keep what they had. Bins have a row
// and a column each, from the start. Rows for outlets, which are shipments and sweepings, and
// columns for parcels, are counted from the far end. `bins` has each bin's number, and `outlets`
// each outlet's PlaceId.
//
// `cells` lists where the Boolean table of contact is true, even if the fraction there is 0. Each
// of `fractions` says how much of that cell's column is in its row at the end of the period.
pub data Matrix {
  bins: [u32],
  outlets: [u32],
  parcels: [u32],
  cells: [Cell],
  fractions: [Fraction],
} where fractions.size == cells.size

// Overage takes a fraction past 1, but at most to where one kilogram has become all that can be
// counted, which is about half of this limit. What matters is that it's a finite number, which
// can't turn 0 kg into anything else.
pub type Fraction = F64 where 0.0 <= it <= 2e19

pub type Line = u8 where it < width
pub data Cell { row: Line, column: Line }

// Whether the matrix has the period's rows and columns, and a cell for just each of its contacts.
pub spec fn Matrix.stores(self, period: Period) -> Bool {
  @bins == period.bins
    and @outlets == period.outlets
    and @parcels == period.parcels
    and are_cells_of(@cells, period.contacts)
}

pub spec fn are_cells_of(cells: [Cell], contacts: Table) -> Bool {
  every row in 0..width, column in 0..width {
    contacts.has(row, column) == has_cell(cells, row, column)
  }
}

pub spec fn has_cell(cells: [Cell], row: Int, column: Int) -> Bool {
  any cell in cells { cell.row == row and cell.column == column }
}

// Returns the row of `outlets[at]`, or the column of `parcels[at]`.
pub inline fn from_end(at: Size) -> Size { width - 1 - at }

// A batch has room for this many cells, and for as many bins, outlets and parcels. Unlike one list
// that doubles, batches are never copied.
const batch_size = 8 * width * width

// `numbers` has each matrix's bins, outlets and parcels.
data Batch { numbers: List<u32> = [], cells: List<Cell> = [], fractions: List<Fraction> = [] }

// Where a matrix is.
data Extent {
  batch: Size,
  numbers_at: u16,
  bins: u8,
  outlets: u8,
  parcels: u8,
  cells_at: u16,
  cells: u16,
}

pub type Matrices {
  batches: List<Batch> = [],
  extents: List<Extent> = [],
  pub readonly periods: ProofOnly<List<Period>> = proof_only([]),
}
  // Each period starts where the last one ended, and its table is exact.
  claim every number, period in @periods {
    period.before == steps_before(@periods, number) and period.is_exact()
  }

  claim @extents.size == @periods.size
  claim every number, extent in @extents { extent.stores(@batches, @periods[number]) }

pub spec fn steps_before(periods: [Period], number: Int) -> [Step] {
  if periods.get(number - 1) is some(period) { period.after } else { [] }
}

// All the steps that the matrices cover.
pub spec fn Matrices.steps(self) -> [Step] { steps_before(@periods, @periods.size) }

spec fn Extent.stores(self, batches: [Batch], period: Period) -> Bool {
  opaque
  batch = batches.get(@batch) else return false
  outlets_at = @numbers_at + @bins
  parcels_at = outlets_at + @outlets
  parcels_at + @parcels <= batch.numbers.size
    and @cells_at + @cells <= batch.cells.size
    and batch.numbers[@numbers_at..outlets_at] == period.bins
    and batch.numbers[outlets_at..parcels_at] == period.outlets
    and batch.numbers[parcels_at..parcels_at + @parcels] == period.parcels
    and are_cells_of(batch.cells[@cells_at..@cells_at + @cells], period.contacts)
}

pub fn Matrices.new() -> Matrices {
  claim result.periods.is_empty()

  Matrices {}
}

pub inline fn Matrices.count(self) -> Size {
  claim result == @periods.size

  @extents.size
}

pub inline fn Matrices.get(self, number: Size) -> Matrix {
  claim number < @periods.size and result.stores(@periods[number])

  extent = @extents[number]
  batch = @batches[extent.batch]
  outlets_at = Int(extent.numbers_at) + Int(extent.bins)
  parcels_at = outlets_at + Int(extent.outlets)
  cells_end = Int(extent.cells_at) + Int(extent.cells)
  Matrix {
    bins: batch.numbers[extent.numbers_at..outlets_at],
    outlets: batch.numbers[outlets_at..parcels_at],
    parcels: batch.numbers[parcels_at..parcels_at + Int(extent.parcels)],
    cells: batch.cells[extent.cells_at..cells_end],
    fractions: batch.fractions[extent.cells_at..cells_end],
  }
}

pub fn Matrices.push(edit self, matrix: Matrix, period: ProofOnly<Period>) {
  proved require matrix.stores(period), period.is_exact(), period.before == @steps()

  claim @periods == old @periods + [period]

  needed = max(matrix.cells.size, 2 * width)
  if not (@batches.last() is some(last)
      and max(last.cells.size, last.numbers.size) + needed <= batch_size) {
    var batch = Batch {}
    batch.numbers.reserve_exact(batch_size)
    batch.cells.reserve_exact(batch_size)
    batch.fractions.reserve_exact(batch_size)
    @batches.push(batch)
  }

  number = @batches.size - 1
  edit batch = @batches[number]
  @extents.push(Extent {
    batch: number,
    numbers_at: u16(batch.numbers.size),
    bins: u8(matrix.bins.size),
    outlets: u8(matrix.outlets.size),
    parcels: u8(matrix.parcels.size),
    cells_at: u16(batch.cells.size),
    cells: u16(matrix.cells.size),
  })

  batch.numbers.extend(matrix.bins)
  batch.numbers.extend(matrix.outlets)
  batch.numbers.extend(matrix.parcels)
  batch.cells.extend(matrix.cells)
  batch.fractions.extend(matrix.fractions)
  @periods = proof_only(@periods + [period])
  prove @extents[@extents.size - 1].stores(@batches, period)
  prove every earlier, extent in old @extents { extent.stores(@batches, @periods[earlier]) } by {
    stays_stored(extent, old @batches, @batches, @periods[earlier])
  }
}

// A batch only grows at its end.
proof fn stays_stored(extent: Extent, was: [Batch], now: [Batch], period: Period) {
  require extent.stores(was, period), was.size <= now.size
  require every at, batch in was {
    batch.numbers.is_prefix_of(now[at].numbers) and batch.cells.is_prefix_of(now[at].cells)
  }

  claim extent.stores(now, period)
}

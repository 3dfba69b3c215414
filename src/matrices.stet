// The periods' mixing matrices, packed one after another.
import ./contact { width }

// A matrix covers only what its period names, and other bins keep what they had. Bins have a row
// and a column each, from the start. Rows for outlets, which are shipments and sweepings, and
// columns for parcels, are counted from the far end. `bins` has each bin's number, and `outlets`
// each outlet's PlaceId.
//
// `cells` lists where the Boolean table of contact is true, even if the fraction there is 0. Each
// of `fractions` says how much of that cell's column is in its row at the end of the period.
pub data Matrix { bins: [u32], outlets: [u32], parcels: [u32], cells: [Cell], fractions: [F64] }
  where fractions.size == cells.size

pub type Line = u8 where it < width
pub data Cell { row: Line, column: Line }

// Returns the row of `outlets[at]`, or the column of `parcels[at]`.
pub inline fn from_end(at: Size) -> Size { width - 1 - at }

// A batch has room for this many cells, and for as many bins, outlets and parcels. Unlike one list
// that doubles, batches are never copied.
const batch_size = 8 * width * width

// `numbers` has each matrix's bins, outlets and parcels.
data Batch { numbers: List<u32> = [], cells: List<Cell> = [], fractions: List<F64> = [] }

// Where a matrix is.
data Extent {
  batch: Size,
  numbers_at: u16,
  bins: u8,
  outlets: u8,
  parcels: u8,
  cells_at: u16,
  cells: u16,
}

pub type Matrices { batches: List<Batch> = [], extents: List<Extent> = [] }

pub fn Matrices.new() -> Matrices { Matrices {} }

pub inline fn Matrices.count(self) -> Size { @extents.size }

pub inline fn Matrices.get(self, number: Size) -> Matrix {
  extent = @extents[number]
  batch = @batches[extent.batch]
  outlets_at = Int(extent.numbers_at) + Int(extent.bins)
  parcels_at = outlets_at + Int(extent.outlets)
  cells_end = Int(extent.cells_at) + Int(extent.cells)
  Matrix {
    bins: batch.numbers[extent.numbers_at..outlets_at],
    outlets: batch.numbers[outlets_at..parcels_at],
    parcels: batch.numbers[parcels_at..parcels_at + Int(extent.parcels)],
    cells: batch.cells[extent.cells_at..cells_end],
    fractions: batch.fractions[extent.cells_at..cells_end],
  }
}

pub fn Matrices.push(edit self, matrix: Matrix) {
  needed = max(matrix.cells.size, 2 * width)
  if not (@batches.last() is some(last)
      and max(last.cells.size, last.numbers.size) + needed <= batch_size) {
    var batch = Batch {}
    batch.numbers.reserve_exact(batch_size)
    batch.cells.reserve_exact(batch_size)
    batch.fractions.reserve_exact(batch_size)
    @batches.push(batch)
  }

  number = @batches.size - 1
  edit batch = @batches[number]
  @extents.push(Extent {
    batch: number,
    numbers_at: u16(batch.numbers.size),
    bins: u8(matrix.bins.size),
    outlets: u8(matrix.outlets.size),
    parcels: u8(matrix.parcels.size),
    cells_at: u16(batch.cells.size),
    cells: u16(matrix.cells.size),
  })

  batch.numbers.extend(matrix.bins)
  batch.numbers.extend(matrix.outlets)
  batch.numbers.extend(matrix.parcels)
  batch.cells.extend(matrix.cells)
  batch.fractions.extend(matrix.fractions)
}

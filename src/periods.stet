// What a period's table of contact says about the ledger's history. None of this runs.
import ./contact { Table, width }
import ./history { Spot, Step, could_hold }
import ./weights { ParcelId }

// `before` and `after` are all the steps up to the period's start and its end. Rows and columns are
// laid out as in a Matrix.
pub spec data Period {
  before: List<Step>,
  after: List<Step>,
  bins: List<u32>,
  outlets: List<u32>,
  parcels: List<u32>,
  contacts: Table,
}

// The table takes the contacts at the period's start to exactly those at its end.
pub spec fn Period.is_exact(self) -> Bool {
  @is_laid_out()
    and parcels_in(@after) == parcels_in(@before) + @parcels.map(parcel => Int(parcel))
    and every parcel: ParcelId { @carries(parcel) }
}

pub spec fn parcels_in(steps: [Step]) -> [Int] {
  steps.flat_map(step => if step is :deliver(parcel, _, _) { [parcel] } else { [] })
}

pub spec fn Period.is_laid_out(self) -> Bool {
  @lines_used() <= width
    and are_distinct(@bins)
    and are_distinct(@outlets)
    and every row in 0..width, column in 0..width {
      if @contacts.has(row, column) { @has_row(row) and @has_column(column) }
    }
}

pub spec fn are_distinct(numbers: [u32]) -> Bool {
  every j in 0..numbers.size {
    every i in 0..j { numbers[i] != numbers[j] }
  }
}

pub spec fn Period.lines_used(self) -> Int { @bins.size + max(@outlets.size, @parcels.size) }

pub spec fn Period.has_row(self, row: Int) -> Bool {
  0 <= row < @bins.size or width - @outlets.size <= row < width
}

pub spec fn Period.has_column(self, column: Int) -> Bool {
  0 <= column < @bins.size or width - @parcels.size <= column < width
}

pub spec fn Period.is_row_of(self, row: Int, spot: Spot) -> Bool {
  match spot {
    :bin(number) => 0 <= row < @bins.size and @bins[row] == number
    :outlet(id) => width - @outlets.size <= row < width and @outlets[width - 1 - row] == id
  }
}

pub spec fn Period.names(self, spot: Spot) -> Bool {
  match spot {
    :bin(number) => any bin in @bins { bin == number }
    :outlet(id) => any outlet in @outlets { outlet == id }
  }
}

pub spec fn Period.delivers(self, parcel: Int) -> Bool {
  any own in @parcels { own == parcel }
}

// A bin's row replaces what it had, an outlet's adds to it, and any other spot stays as it was.
pub spec fn Period.carries(self, parcel: ParcelId) -> Bool {
  (every row, bin in @bins { @ends_with(parcel, :bin(bin)) == @row_holds(row, parcel) })
    and (every at, id in @outlets {
      @ends_with(parcel, :outlet(id))
        == (@starts_with(parcel, :outlet(id)) or @row_holds(width - 1 - at, parcel))
    })
    and every spot: Spot {
      @names(spot) or @ends_with(parcel, spot) == @starts_with(parcel, spot)
    }
}

pub spec fn Period.starts_with(self, parcel: ParcelId, spot: Spot) -> Bool {
  could_hold(@before, :parcel(parcel), spot)
}

pub spec fn Period.ends_with(self, parcel: ParcelId, spot: Spot) -> Bool {
  could_hold(@after, :parcel(parcel), spot)
}

pub spec fn Period.row_holds(self, row: Int, parcel: ParcelId) -> Bool {
  any column in 0..width { @contacts.has(row, column) and @column_holds(column, parcel) }
}

// A column is what a bin had at the start, or a parcel that's delivered in the period.
pub spec fn Period.column_holds(self, column: Int, parcel: ParcelId) -> Bool {
  (0 <= column < @bins.size and @starts_with(parcel, :bin(@bins[column])))
    or (width - @parcels.size <= column < width and @parcels[width - 1 - column] == parcel)
}

// Whether this is the `earlier` period with at most one more row.
pub spec fn Period.follows(self, earlier: Period) -> Bool {
  earlier.bins.is_prefix_of(@bins)
    and earlier.outlets.is_prefix_of(@outlets)
    and @parcels == earlier.parcels
    and @lines_used() <= earlier.lines_used() + 1
}

// Whether two histories deliver the same parcels, and leave them with the same contacts.
pub spec fn are_alike(steps: [Step], others: [Step]) -> Bool {
  parcels_in(steps) == parcels_in(others) and every parcel: ParcelId, spot: Spot {
    could_hold(steps, :parcel(parcel), spot) == could_hold(others, :parcel(parcel), spot)
  }
}

// Each of these lemmas is one thing that a Mixer does to its period.

// A bin starts in contact with its own grain, and no other.
pub proof fn name_bin(was: Period, bin: u32, contacts: Table) {
  require was.is_exact(), was.lines_used() < width, not was.names(:bin(bin))
  require every row in 0..width, column in 0..width {
    contacts.has(row, column) == (was.contacts.has(row, column) or row == column == was.bins.size)
  }

  claim Period { ..was, bins: was.bins + [bin], contacts }.is_exact()

  now = Period { ..was, bins: was.bins + [bin], contacts }
  prove every parcel: ParcelId { now.carries(parcel) }
}

pub proof fn name_outlet(was: Period, id: u32) {
  require was.is_exact(), was.bins.size + was.outlets.size < width, not was.names(:outlet(id))

  claim Period { ..was, outlets: was.outlets + [id] }.is_exact()
}

pub proof fn deliver(was: Period, number: u32, target: Int, kg: Int, contacts: Table) {
  require was.is_exact(), was.bins.size + was.parcels.size < width, 0 <= target < was.bins.size

  spec own = width - 1 - was.parcels.size

  require every row in 0..width, column in 0..width {
    contacts.has(row, column)
      == (was.contacts.has(row, column) or (row == target and column == own))
  }

  spec after = was.after + [Step.deliver(number, was.bins[target], kg)]
  spec now = Period { ..was, after, parcels: was.parcels + [number], contacts }
  claim now.is_exact()

  prove now.is_laid_out()
  prove every parcel: ParcelId { now.carries(parcel) } by { prove was.carries(parcel) }
}

// A move, a load or a cleanout, from the row `source` to the row `target`.
pub proof fn draw(was: Period, step: Step, source: Int, target: Int, contacts: Table) {
  require was.is_exact(), step.source() is some(bin) and was.is_row_of(source, bin)
  require was.is_row_of(target, step.target())

  spec is_cleanout = step is :cleanout(_, _, _)

  require every row in 0..width, column in 0..width {
    contacts.has(row, column)
      == ((was.contacts.has(row, column) and not (is_cleanout and row == source))
        or (row == target and was.contacts.has(source, column)))
  }

  spec now = Period { ..was, after: was.after + [step], contacts }
  claim now.is_exact()

  prove every parcel: ParcelId { now.carries(parcel) } by {
    prove every row in 0..width {
      now.row_holds(row, parcel)
        == ((was.row_holds(row, parcel) and not (is_cleanout and row == source))
          or (row == target and was.row_holds(source, parcel)))
    }
  }
}

// Turning a bin needs no row.
pub proof fn turn(was: Period, bin: Int, kg: Int) {
  require was.is_exact()

  spec now = Period { ..was, after: was.after + [:move(bin, bin, kg)] }
  claim now.is_exact()
}

// A weigh-up leaves the table as it is.
pub proof fn weigh_up(was: Period, bin: Int, kg: Int) {
  require was.is_exact()

  spec now = Period { ..was, after: was.after + [:weighup(bin, kg)] }
  claim now.is_exact()
}

// Turns each period into a mixing matrix, which says where each bin's grain has gone by its end.
part proofs/mixing

import masks
import ./contact { Table, width }
import ./history { Step, held }
import ./matrices { Cell, Fraction, Line, Matrices, Matrix, from_end }
import ./periods { Period }
import ./places { Places }
import ./weights { Event, Kg, ParcelId, PlaceId }

// The Matrix that's being built.
data Draft {
  bins: List<u32> = [],
  outlets: List<u32> = [],
  parcels: List<u32> = [],
  cells: List<Cell> = [],
  fractions: List<Fraction> = [],
}

// Builds the matrices, by playing each period's events on an identity matrix.
pub type Mixer {
  pub readonly matrices: Matrices = Matrices.new(),
  pub readonly steps: ProofOnly<List<Step>> = proof_only([]),  // All that it has been given.
  draft: Draft = Draft {},
  bin_rows: List<Line?> = [],     // The draft's row for each bin's number,
  outlet_rows: List<Line?> = [],  // and for each outlet's PlaceId.
  placed: List<Line> = [],        // The rows that are in use.
  contacts: Table = Table.new(),
  fractions: List<[F64; width]> = List.filled(width, [0.0; width]),  // It's 0 outside `contacts`.
}
  // The open period's table takes the contacts from where the matrices end to the latest step.
  claim open_period(@matrices, @steps, @draft, @contacts).is_exact()
  claim finds_rows(@draft, @bin_rows, @outlet_rows, @placed), @draft.cells.is_empty()

pub fn Mixer.new() -> Mixer {
  claim result.steps.is_empty()

  Mixer {}
}

// Whether the last period has been ended, so that the matrices cover every step.
pub fn Mixer.is_finished(self) -> Bool {
  claim if result { periods.are_alike(@matrices.steps(), @steps) }

  @placed.is_empty()
}

// A period that's too busy for one matrix gets several, one after another, which doesn't change
// their product.
pub fn Mixer.add(edit self, event: Event, source_kg: Kg, known: Places) {
  proved require known.allows(event)

  // `source_kg` is what the bin that's drawn from held just before, and that's enough.
  proved require if event is :transfer(from, _, kg) {
    source_kg == held(@steps, known.spot(from)) and kg <= source_kg
  }

  // For a weigh-up, it's the book weight.
  proved require if event is :weighup(bin, _) { source_kg == held(@steps, known.spot(bin)) }

  claim @steps == old @steps + [known.step(event)]

  if @draft.bins.size + max(@draft.outlets.size, @draft.parcels.size) + 2 > width { @end_period() }

  spec step = known.step(event)
  match event {
    :deliver(parcel, bin, kg) => {
      row = @row_of(bin, known)
      spec was = @period()
      put_source(edit @fractions, edit @contacts, row, from_end(@draft.parcels.size))
      @draft.parcels.push(u32(parcel))
      proof periods.deliver(was, u32(parcel), row, kg, @contacts)
    }
    :transfer(from, to, kg) if from == to => {
      proof periods.turn(@period(), known.number(from), kg)
    }
    :transfer(from, to, kg) => {
      (source, target) = (@row_of(from, known), @row_of(to, known))
      spec was = @period()

      // Both fractions come from whole kilograms. `1.0 - moved` would lose a small remainder.
      (moved, kept) = (F64(kg) / F64(source_kg), F64(source_kg - kg) / F64(source_kg))
      pour(edit @fractions, @contacts.rows[source], source, target, moved, kept)
      @contacts.apply(:transfer(source, target, kg))
      proof periods.draw(was, step, source, target, @contacts)
    }
    :cleanout(bin, sweepings, kg) => {
      (source, target) = (@row_of(bin, known), @row_of(sweepings, known))
      spec was = @period()
      pour(edit @fractions, @contacts.rows[source], source, target, 1.0, 0.0)
      @contacts.apply(:cleanout(source, target, kg))
      proof periods.draw(was, step, source, target, @contacts)
    }
    :weighup(bin, kg) => {
      // An empty bin can only be found empty, which corrects nothing.
      if kg != source_kg {
        row = @row_of(bin, known)
        factor = F64(kg) / F64(source_kg)
        for edit fraction in @fractions[row] { fraction *= factor }
      }

      proof periods.weigh_up(@period(), known.number(bin), kg)
    }
  }

  @steps = proof_only(@steps + [step])
}

// Gives the place a row if it has none yet.
inline fn Mixer.row_of(edit self, id: PlaceId, known: Places) -> Size {
  proved require @period().lines_used() < width

  claim @steps == old @steps, @period().is_row_of(result, known.spot(id))
  claim @period().follows((old self).period())

  // A bin starts a period in contact with its own grain and no other, and an outlet with none.
  claim if not (old self).period().names(known.spot(id)) {
    every column: Int {
      @contacts.has(result, column) == (known.is_bin(id) and column == result)
    }
  }

  place = known.all[id]
  if place.kind is :bin { @bin_row(place.number) } else { @outlet_row(id) }
}

inline fn Mixer.bin_row(edit self, number: Size) -> Size {
  proved require @period().lines_used() < width

  if @bin_rows.size <= number { @bin_rows.grow_to(number + 1, none) }
  if @bin_rows[number] is some(known) { return known }
  spec was = @period()
  row = @draft.bins.size
  @draft.bins.push(u32(number))
  put_source(edit @fractions, edit @contacts, row, row)
  @bin_rows[number] = u8(row)
  @placed.push(u8(row))
  proof periods.name_bin(was, u32(number), @contacts)
  row
}

inline fn Mixer.outlet_row(edit self, id: PlaceId) -> Size {
  proved require @period().lines_used() < width

  if @outlet_rows.size <= id { @outlet_rows.grow_to(id + 1, none) }
  if @outlet_rows[id] is some(known) { return known }
  spec was = @period()
  row = from_end(@draft.outlets.size)
  @draft.outlets.push(u32(id))
  @outlet_rows[id] = u8(row)
  @placed.push(u8(row))
  proof periods.name_outlet(was, u32(id))
  row
}

// Puts all of a new column's grain in a row.
inline fn put_source(
  edit fractions: [[F64; width]],
  edit contacts: Table,
  row: Size,
  column: Size,
) {
  fractions[row][column] = 1.0
  contacts.apply(:deliver(column, row, 1))
}

inline fn pour(
  edit fractions: [[F64; width]],
  contacts: u64,
  source: Size,
  target: Size,
  moved: F64,
  kept: F64,
) {
  var columns = contacts
  while columns != 0 {
    column = masks.first_set_bit(columns)
    fraction = fractions[source][column]
    fractions[target][column] += fraction * moved
    fractions[source][column] = fraction * kept
    columns = masks.clear_first_set_bit(columns)
  }
}

pub fn Mixer.end_period(edit self) {
  claim @steps == old @steps, @period().lines_used() == 0, @is_finished()

  if @placed.is_empty() { return }
  spec period = @period()
  for done, row in @placed {
    invariant every r in 0..width, column in 0..width {
      matrices.has_cell(@draft.cells, r, column)
        == (@contacts.has(r, column) and any at in 0..done { @placed[at] == r })
    }

    add_cells(edit @draft.cells, edit @draft.fractions, row, @contacts, edit @fractions[row])
  }

  matrix = Matrix {
    bins: @draft.bins,
    outlets: @draft.outlets,
    parcels: @draft.parcels,
    cells: @draft.cells,
    fractions: @draft.fractions,
  }

  @matrices.push(matrix, proof_only(period))

  for done, bin in @draft.bins {
    invariant every number, row in @bin_rows {
      if row is some(at) { done <= at < @draft.bins.size and @draft.bins[at] == number }
    }

    @bin_rows[bin] = none
  }

  for done, outlet in @draft.outlets {
    invariant every id, row in @outlet_rows {
      if row is some(line) {
        done <= width - 1 - line < @draft.outlets.size and @draft.outlets[width - 1 - line] == id
      }
    }

    @outlet_rows[outlet] = none
  }

  @draft.clear()
  @placed.clear()
  @contacts = Table.new()
}

// Adds a cell for each of a row's contacts, and moves its fraction out of `own`.
inline fn add_cells(
  edit cells: List<Cell>,
  edit fractions: List<Fraction>,
  row: Line,
  contacts: Table,
  edit own: [F64; width],
) {
  claim every r in 0..width, column in 0..width {
    matrices.has_cell(cells, r, column)
      == (matrices.has_cell(old cells, r, column) or (r == row and contacts.has(row, column)))
  }

  var columns = contacts.rows[row]
  while columns != 0 {
    invariant every column in 0..width {
      if has_bit(columns, column) { contacts.has(row, column) }
    }

    invariant every r in 0..width, column in 0..width {
      matrices.has_cell(cells, r, column)
        == (matrices.has_cell(old cells, r, column)
          or (r == row and contacts.has(row, column) and not has_bit(columns, column)))
    }

    column = masks.first_set_bit(columns)
    cells.push(Cell { row, column: u8(column) })
    fractions.push(replace(edit own[column], 0.0))
    columns = masks.clear_first_set_bit(columns)
  }
}

fn Draft.clear(edit self) {
  @bins.clear()
  @outlets.clear()
  @parcels.clear()
  @cells.clear()
  @fractions.clear()
}

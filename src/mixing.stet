// Turns each period into a mixing matrix, which says where each bin's grain has gone by its end.
import masks
import ./contact { Table, width }
import ./history { Step, held }
import ./matrices { Cell, Line, Matrices, Matrix, from_end }
import ./places { Place, Places }
import ./weights { Event, Kg, PlaceId }

// The Matrix that's being built.
data Draft {
  bins: List<u32> = [],
  outlets: List<u32> = [],
  parcels: List<u32> = [],
  cells: List<Cell> = [],
  fractions: List<F64> = [],
}

// Builds the matrices, by playing each period's events on an identity matrix.
pub type Mixer {
  pub readonly matrices: Matrices = Matrices.new(),
  pub readonly steps: ProofOnly<List<Step>> = proof_only([]),  // All that it has been given.
  draft: Draft = Draft {},
  rows: List<Line?> = [],      // The draft's row for each PlaceId.
  placed: List<PlaceId> = [],  // The places that have one.
  contacts: Table = Table.new(),
  fractions: List<[F64; width]> = List.filled(width, [0.0; width]),  // It's 0 outside `contacts`.
}

pub fn Mixer.new() -> Mixer {
  claim result.steps.is_empty()

  Mixer {}
}

// A period that's too busy for one matrix gets several, one after another, which doesn't change
// their product.
pub fn Mixer.add(edit self, event: Event, source_kg: Kg, known: Places) {
  proved require known.allows(event)

  // `source_kg` is what the bin that's drawn from held just before, and that's enough.
  proved require if event is :transfer(from, _, kg) {
    source_kg == held(@steps, known.spot(from)) and kg <= source_kg
  }

  claim @steps == old @steps + [known.step(event)]

  places = known.all[..]
  @steps = proof_only(@steps + [known.step(event)])
  if @draft.bins.size + max(@draft.outlets.size, @draft.parcels.size) + 2 > width { @end_period() }

  if @rows.size < places.size { @rows.grow_to(places.size, none) }
  match event {
    :deliver(parcel, bin, _) => {
      row = @row_of(bin, places)
      @put_source(row, from_end(@draft.parcels.size))
      @draft.parcels.push(u32(parcel))
    }
    :transfer(from, to, kg) => if from != to {
      (source, target) = (@row_of(from, places), @row_of(to, places))

      // Both fractions come from whole kilograms. `1.0 - moved` would lose a small remainder.
      @pour(source, target, F64(kg) / F64(source_kg), F64(source_kg - kg) / F64(source_kg))
      @contacts.apply(:transfer(source, target, kg))
    }
    :cleanout(bin, sweepings, kg) => {
      (source, target) = (@row_of(bin, places), @row_of(sweepings, places))
      @pour(source, target, 1.0, 0.0)
      @contacts.apply(:cleanout(source, target, kg))
    }
  }
}

// Gives the place a row if it has none yet.
inline fn Mixer.row_of(edit self, id: PlaceId, places: [Place]) -> Size {
  if @rows[id] is some(known) { return known }
  place = places[id]
  row = if place.kind is :bin { @draft.bins.size } else { from_end(@draft.outlets.size) }
  if place.kind is :bin {
    @draft.bins.push(u32(place.number))
    @put_source(row, row)
  } else {
    @draft.outlets.push(u32(id))
  }

  @rows[id] = u8(row)
  @placed.push(id)
  row
}

// Puts all of a new column's grain in a row.
inline fn Mixer.put_source(edit self, row: Size, column: Size) {
  @fractions[row][column] = 1.0
  @contacts.apply(:deliver(column, row, 1))
}

inline fn Mixer.pour(edit self, source: Size, target: Size, moved: F64, kept: F64) {
  var columns = @contacts.rows[source]
  while columns != 0 {
    column = masks.first_set_bit(columns)
    fraction = @fractions[source][column]
    @fractions[target][column] += fraction * moved
    @fractions[source][column] = fraction * kept
    columns = masks.clear_first_set_bit(columns)
  }
}

pub fn Mixer.end_period(edit self) {
  claim @steps == old @steps

  if @placed.is_empty() { return }
  for id in @placed {
    row = @rows[id].take() else panic("each of `placed` has a row")
    var columns = @contacts.rows[row]
    while columns != 0 {
      column = masks.first_set_bit(columns)
      @draft.cells.push(Cell { row, column: u8(column) })
      @draft.fractions.push(replace(edit @fractions[row][column], 0.0))
      columns = masks.clear_first_set_bit(columns)
    }
  }

  @matrices.push(Matrix {
    bins: @draft.bins,
    outlets: @draft.outlets,
    parcels: @draft.parcels,
    cells: @draft.cells,
    fractions: @draft.fractions,
  })

  @draft.clear()
  @placed.clear()
  @contacts = Table.new()
}

fn Draft.clear(edit self) {
  @bins.clear()
  @outlets.clear()
  @parcels.clear()
  @cells.clear()
  @fractions.clear()
}

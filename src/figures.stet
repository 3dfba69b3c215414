// The estimates that reports show, and how a table writes them. What counts as a trace is decided
// here alone.
import ./table { Page }

// A trace is a possible contact whose estimate would round to 0, which would read as clean.
pub type Figure = no_contact | trace | kg(F64) | share(percent: F64) | protein(percent: F64)

// How many decimals each kind of number is written with.
pub const kg_places = 3
pub const share_places = 4
pub const protein_places = 2

// Anything less than these would round to 0.
const least_kg = 0.0005
const least_percent = 0.00005

pub inline fn Figure.of_kg(kg: F64) -> Figure {
  if kg < least_kg { :trace } else { :kg(kg) }
}

pub inline fn Figure.of_share(fraction: F64) -> Figure {
  percent = 100.0 * fraction
  if percent < least_percent { :trace } else { :share(percent) }
}

pub fn Figure.text(self) -> Text {
  match self {
    :no_contact => "-"
    :trace => "trace"
    :kg(kg) => kg.to_fixed(kg_places)
    :share(percent) => "{percent.to_fixed(share_places)}%"
    :protein(percent) => "{percent.to_fixed(protein_places)}%"
  }
}

expect [0.0, 0.000_499, 0.0005].map(kg => Figure.of_kg(kg).text()) == ["trace", "trace", "0.001"]

// A dash that's wide enough to cover the word "trace".
const wide_dash: Text = Figure.no_contact.text().pad_start(Figure.trace.text().size)

// Writes the figure's text in a cell that ends at `end`, and that says "trace" until then.
pub inline fn Figure.put_over_trace(self, edit page: Page, end: Size) {
  match self {
    :no_contact => page.put_right(end, wide_dash)
    :trace => {}
    :kg(kg) => page.put_fixed(end, kg, kg_places)
    :share(percent) => page.put_percent(end, percent, share_places)
    :protein(percent) => page.put_percent(end, percent, protein_places)
  }
}

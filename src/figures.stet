// The estimates that reports show, and how a table writes them. What counts as a trace is decided
// here alone.
import ./table { Page, Places }

// A trace is a possible contact whose estimate would round to 0, which would read as clean.
pub type Figure = no_contact | trace | number(F64, Unit)

pub table Unit | places: Places | is_percent: Bool {
  kg           | 3              | false
  share        | 4              | true
  protein      | 2              | true
}

// Anything less than these would round to 0.
const least_kg = 0.0005
const least_percent = 0.00005

pub inline fn Figure.of_kg(kg: F64) -> Figure {
  if kg < least_kg { :trace } else { :number(kg, :kg) }
}

pub inline fn Figure.of_share(fraction: F64) -> Figure {
  percent = 100.0 * fraction
  if percent < least_percent { :trace } else { :number(percent, :share) }
}

pub inline fn Figure.of_protein(percent: F64) -> Figure { :number(percent, :protein) }

pub fn Figure.text(self) -> Text {
  match self {
    :no_contact => "-"
    :trace => "trace"
    :number(value, unit) if unit.is_percent => "{value.to_fixed(unit.places)}%"
    :number(value, unit) => value.to_fixed(unit.places)
  }
}

expect [0.0, 0.000_499, 0.0005].map(kg => Figure.of_kg(kg).text()) == ["trace", "trace", "0.001"]

// A dash that's wide enough to cover the word "trace".
const wide_dash: Text = Figure.no_contact.text().pad_start(Figure.trace.text().size)

// Writes the figure's text in a cell that ends at `end`, and that says "trace" until then.
pub inline fn Figure.put_over_trace(self, edit page: Page, end: Size) {
  match self {
    :no_contact => page.put_right(end, wide_dash)
    :trace => {}
    :number(value, unit) => {
      if unit.is_percent { page.put_right(end, "%") }
      page.put_fixed(end - Int(unit.is_percent), value, unit.places)
    }
  }
}

// Writes a report's rows as CSV. It doesn't use the library's writer, which also quotes a cell that
// starts with U+FEFF.
import ./figures { Figure }
import ./table

pub fn header(headings: [Text]) -> Text {
  headings.map(heading => name_cell(heading)).join(",") + "\n"
}

// Each report's row has two names, and then figures.
pub fn add_row(edit out: Text, first: Str, second: Str, figures: [Figure]) {
  out.add("{name_cell(first)},{name_cell(second)}")
  for figure in figures {
    out.push(',')
    add_number(edit out, figure)
  }

  out.push('\n')
}

// A printed name has no line break, so only a comma or a quote needs care.
fn name_cell(name: Str) -> Text {
  text = table.printed(name).text
  if text.has(',') or text.has('"') { "\"{text.replace("\"", "\"\"")}\"" } else { text }
}

// A trace has to stay above 0, or a filter would drop its contact. Its own estimate won't do, since
// that may be 0. A million of these still add up to less than the last digit of any figure.
const trace_number = "0.000000000001"

fn add_number(edit out: Text, figure: Figure) {
  match figure {
    :no_contact => out.add("0")
    :trace => out.add(trace_number)
    :kg(kg) => out.add(kg.to_fixed(figures.kg_places))
    :share(percent) => out.add(percent.to_fixed(figures.share_places))
    :protein(percent) => out.add(percent.to_fixed(figures.protein_places))
  }
}

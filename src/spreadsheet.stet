// Writes a table's cells as CSV. It doesn't use the library's writer, which also quotes a cell that
// starts with U+FEFF.
import ./reports { no_contact, too_small }
import ./table

pub fn header(headings: [Text]) -> Text {
  headings.map(heading => name_cell(heading)).join(",") + "\n"
}

// Each report's row has two names, and then figures. They're given as the table shows them.
pub fn add_row(edit out: Text, first: Str, second: Str, figures: [Text]) {
  out.add("{name_cell(first)},{name_cell(second)}")
  for figure in figures {
    out.push(',')
    out.add(number_cell(figure))
  }

  out.push('\n')
}

// A printed name has no line break, so only a comma or a quote needs care.
fn name_cell(name: Str) -> Text {
  text = table.printed(name).text
  if text.has(',') or text.has('"') { "\"{text.replace("\"", "\"\"")}\"" } else { text }
}

// A trace has to stay above 0, or a filter would drop its contact. Its own estimate won't do, since
// that may be 0. A million of these still add up to less than the last digit of any figure.
const trace_number = "0.000000000001"

fn number_cell(figure: Str) -> Str {
  if figure == no_contact { return "0" }
  if figure == too_small { return trace_number }
  figure.trim_suffix("%")
}

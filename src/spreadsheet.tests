import csv
import unicode

test "a reader gets back each name whole, as the table spells it" (first: Text, second: Text) {
  names: List<Text> = [first, "{first}{each("", ",", "\"", "\",\"", "\r\n")}{second}"]
  fixed: List<Text> = ["delivery", "farmer"]
  var text = header(fixed + names)
  add_row(edit text, names[0], names[1], [Figure.of_kg(1.5), Figure.of_share(0.75)])
  spelled = names.map(name => unicode.format_table([[name, "|"]], []).trim_suffix("  |\n").text())
  expect csv.rows(text, ',') == [fixed + spelled, spelled + ["1.500", "75.0000"]]
}

test "only a comma or a quote gets a name quoted" {
  expect name_cell("Ames, J.") == `"Ames, J."`
  expect name_cell(`Big "J"`) == `"Big ""J"""`
  expect name_cell(`"`) == `""""`
  name = each("Cole Farms", "O'Hara", "a;b", "=A1", "007", "\u{feff}x", "小麦", "trace", "-", "5%")
  expect name_cell(name) == name
}

test "a weight or a share of a contact is a plain number above 0" (kg: Int, divisor: u64) {
  estimate = each(
    0.0,
    1e-300,
    4.99e-7,
    5e-7,
    0.000_499,
    0.0005,
    9.2e18,
    F64(kg).abs() / (F64(divisor) + 1.0),
  )
  for figure in [Figure.of_kg(estimate), Figure.of_share(estimate)] {
    var cell = ""
    add_number(edit cell, figure)
    expect cell.bytes.all(byte => byte.is_digit() or byte == '.')
    expect cell.to_float() is some(number) and number > 0.0
  }
}

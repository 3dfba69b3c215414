// The text of makeup and explain, which may have a line for nearly every delivery. The cores sort
// and format a band each, and the bands are passed to `print` in order.
import cores
import parallel
import ./deliveries { Deliveries, DeliveryId }
import ./figures { Figure }
import ./ledger { Ledger }
import ./spreadsheet
import ./suspects { Suspects }
import ./table { Column, Form, Page }
import ./weights { PlaceId }

pub fn makeup<E: Copy>(
  take ledger: Ledger,
  shipment: PlaceId,
  as_csv: Bool,
  print: concurrent fn([u8]) fails E,
) fails E {
  found = suspects.find(ledger, [shipment], 1, :kg)
  ledger.drop_matrices()
  held = F64(ledger.weights.held[shipment])
  if as_csv { return makeup_csv(ledger, found, held, print) }

  surveys = parallel.map(ledger.deliveries, kept => Survey.of(kept, found, (_, kg) => {
    Figure.of_kg(kg) is :trace and Figure.of_share(kg / held) is :trace
  }))

  most_kg = largest(surveys, 0) else panic("a shipment has grain")
  form = Form.of(
    name_columns(surveys) + [
      Column { heading: "protein", align: :right, width: "100.00%".size },
      Column {
        heading: "kg",
        align: :right,
        width: Figure.of_kg(most_kg).text().size,
        usual: Figure.trace.text(),
      },
      Column {
        heading: "share",
        align: :right,
        width: Figure.of_share(most_kg / held).text().size,
        usual: Figure.trace.text(),
      },
    ]
  )

  print_bands(ledger, found, form.heading, print, ids => {
    var page = Page(form, ids.size)
    (protein_at, kg_end, share_end) = (form.ends[2] - 8, form.ends[3], form.ends[4])
    for number, id in ids {
      (kept, survey, line) =
        (ledger.deliveries[id.segment], surveys[id.segment], number * form.line.size)
      delivery = kept.all[id.at]
      page.put_word(line + protein_at, survey.protein_words[delivery.protein])
      put_names(edit page, line, form.starts[1], kept, survey, id.at)
      if survey.is_all_traces[delivery.parcel] { continue }
      kg = F64(kept.kg(id.at)) * (found.fraction(kept.parcel(id.at), 0) else panic("it's listed"))
      Figure.of_kg(kg).put_over_trace(edit page, line + kg_end)
      Figure.of_share(kg / held).put_over_trace(edit page, line + share_end)
    }

    page.finish()
  })
}

fn makeup_csv<E: Copy>(
  ledger: Ledger,
  found: Suspects,
  held: F64,
  print: concurrent fn([u8]) fails E,
) fails E {
  heading = spreadsheet.header(["delivery", "farmer", "protein", "kg", "share"])
  print_csv(ledger, found, heading, print, (kept, at) => {
    kg = F64(kept.kg(at)) * (found.fraction(kept.parcel(at), 0) else panic("it's listed"))
    protein = kept.proteins[kept.all[at].protein]
    [Figure.of_protein(protein), Figure.of_kg(kg), Figure.of_share(kg / held)]
  })
}

// Each rejected shipment gets a column, with the delivery's share of it, or - for no contact.
pub fn explain<E: Copy>(
  take ledger: Ledger,
  rejected: [PlaceId],
  at_least: Int,
  as_csv: Bool,
  print: concurrent fn([u8]) fails E,
) fails E {
  found = suspects.find(ledger, rejected, at_least, :share)
  ledger.drop_matrices()
  held = rejected.map(id => F64(ledger.weights.held[id]))
  if as_csv { return explain_csv(ledger, found, held, print) }

  surveys = parallel.map(ledger.deliveries, kept => Survey.of(kept, found, (column, kg) => {
    Figure.of_share(kg / held[column]) is :trace
  }))

  if surveys.all(survey => survey.largest_kg.all(kg => kg is none)) {
    return print(
      "No one delivery could be in {at_least} of these shipments. Try a lower --at-least.\n"
    )
  }

  var columns = name_columns(surveys)
  for column, id in rejected {
    heading = ledger.places.all[id].name
    columns.push(
      if largest(surveys, column) is some(kg) {
        Column {
          heading,
          align: :right,
          width: Figure.of_share(kg / held[column]).text().size,
          usual: Figure.trace.text(),
        }
      } else {
        Column { heading, align: :right, width: 1, usual: Figure.no_contact.text() }
      }
    )
  }

  form = Form.of(columns)
  print_bands(ledger, found, form.heading, print, ids => {
    var page = Page(form, ids.size)
    for number, id in ids {
      (kept, survey, line) =
        (ledger.deliveries[id.segment], surveys[id.segment], number * form.line.size)
      put_names(edit page, line, form.starts[1], kept, survey, id.at)
      if survey.is_all_traces[kept.all[id.at].parcel] { continue }
      (kg, parcel) = (F64(kept.kg(id.at)), kept.parcel(id.at))
      for column, end in form.ends[2..] {
        if found.fraction(parcel, column) is some(fraction) {
          Figure.of_share(kg * fraction / held[column]).put_over_trace(edit page, line + end)
        } else if columns[2 + column].width > 1 {
          Figure.no_contact.put_over_trace(edit page, line + end)
        }
      }
    }

    page.finish()
  })
}

fn explain_csv<E: Copy>(
  ledger: Ledger,
  found: Suspects,
  held: [F64],
  print: concurrent fn([u8]) fails E,
) fails E {
  var headings: List<Text> = ["delivery", "farmer"]
  for id in found.shipments { headings.push(ledger.places.all[id].name) }
  print_csv(ledger, found, spreadsheet.header(headings), print, (kept, at) => {
    List.filled_by(held.size, column => {
      fraction = found.fraction(kept.parcel(at), column) else return Figure.no_contact
      Figure.of_share(F64(kept.kg(at)) * fraction / held[column])
    })
  })
}

// `figures_of` gives a delivery's figures, which follow its name and its farmer.
fn print_csv<E: Copy>(
  ledger: Ledger,
  found: Suspects,
  heading: Str,
  print: concurrent fn([u8]) fails E,
  figures_of: concurrent fn(Deliveries, u16) -> List<Figure>,
) fails E {
  print_bands(ledger, found, heading, print, ids => {
    var page = ""
    for id in ids {
      kept = ledger.deliveries[id.segment]
      (name, farmer) = (table.text_of(kept.name(id.at)), kept.farmers.text(kept.all[id.at].farmer))
      spreadsheet.add_row(edit page, name, farmer, figures_of(kept, id.at))
    }

    page.into_bytes()
  })
}

inline fn print_bands<E: Copy>(
  ledger: Ledger,
  found: Suspects,
  heading: Str,
  print: concurrent fn([u8]) fails E,
  page_of: concurrent fn([DeliveryId]) -> List<u8>,
) fails E {
  listing = found.rank(ledger)
  print(heading)
  _ = cores.fold(
    listing.bands,
    :in_order,
    0,
    band => page_of(listing.band(band, found, ledger)),
    (edit _, take page) => print(page),
  )
}

// A word that's written here is padded with spaces. It fits, since "delivery" is as wide as a word,
// and so is "farmer" with the gap after it.
inline fn put_names(
  edit page: Page,
  line: Size,
  farmer_at: Size,
  kept: Deliveries,
  survey: Survey,
  at: u16,
) {
  delivery = kept.all[at]
  name_word = delivery.name.load_le64(0)
  if table.is_plain_word(name_word) {
    page.put_word(line, name_word)
  } else {
    page.put_name(line, kept.name(at))
  }

  farmer_word = survey.farmer_words[delivery.farmer]
  if farmer_word != 0 {
    page.put_word(line + farmer_at, farmer_word)
  } else {
    page.put_name(line + farmer_at, kept.farmers.get(delivery.farmer))
  }
}

// What has to be known about a segment's listed deliveries before any line is written. `largest_kg`
// has the largest part of each shipment. The other lists are indexed by the segment's own numbers.
// A parcel is all traces if its lines need no other cells, and a farmer's word is 0 if there's
// none.
data Survey {
  name_width: Size,
  farmer_width: Size,
  largest_kg: List<F64?>,
  is_all_traces: List<Bool>,
  farmer_words: List<u64>,
  protein_words: List<u64>,
}

// `is_trace` says whether so many kilograms in a column's shipment show only as a trace.
fn Survey.of(kept: Deliveries, found: Suspects, is_trace: fn(Size, F64) -> Bool) -> Survey {
  is_listed =
    List.filled_by(kept.parcel_end - kept.first_parcel, n => found.is_listed(kept.first_parcel + n))
  var heaviest = List.filled(is_listed.size, 0)
  var has_farmer = List.filled(kept.farmers.count(), false)
  var name_width: Size = 0
  for at, delivery in kept.all {
    if not is_listed[delivery.parcel] { continue }
    heaviest[delivery.parcel] = max(heaviest[delivery.parcel], kept.kg(u16(at)))
    has_farmer[delivery.farmer] = true

    // A name that fits in a word is no wider than its heading.
    if not table.is_plain_word(delivery.name.load_le64(0)) {
      name_width = max(name_width, table.width_of(kept.name(u16(at))))
    }
  }

  var largest_kg = List<F64?>.filled(found.shipments.size, none), farmer_width: Size = 0
  var is_all_traces = copy is_listed
  for n, heaviest_kg in heaviest {
    if not is_listed[n] { continue }
    for column, edit most in largest_kg {
      if found.fraction(kept.first_parcel + n, column) is some(fraction) {
        kg = F64(heaviest_kg) * fraction
        most = max(most else 0.0, kg)
        is_all_traces[n] &= is_trace(column, kg)
      } else {
        is_all_traces[n] = false
      }
    }
  }

  for farmer, is_shown in has_farmer {
    if is_shown {
      farmer_width = max(farmer_width, table.width_of(kept.farmers.get(farmer)))
    }
  }

  Survey {
    name_width,
    farmer_width,
    largest_kg,
    is_all_traces,
    farmer_words: List.filled_by(
      has_farmer.size,
      n => table.word_of(kept.farmers.get(n), :left) else 0,
    ),
    protein_words: kept.proteins.map(percent => {
      table.word_of(Figure.of_protein(percent).text(), :right) else panic("it's at most 100")
    }),
  }
}

fn name_columns(surveys: [Survey]) -> List<Column> {
  [
    Column {
      heading: "delivery",
      align: :left,
      width: surveys.map(it => it.name_width).max() else 0,
    },
    Column {
      heading: "farmer",
      align: :left,
      width: surveys.map(it => it.farmer_width).max() else 0,
    },
  ]
}

// Returns none if no listed delivery could be in that column's shipment.
fn largest(surveys: [Survey], column: Size) -> F64? {
  try surveys.filter_map(survey => survey.largest_kg[column]).max_by(kg => kg)
}

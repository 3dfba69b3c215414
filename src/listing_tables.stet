// Writes a Report as a table. Its columns' widths have to be known before the first line, so each
// segment's deliveries are surveyed first. Most estimates in a long report are traces, so that's
// what a cell says until it's written.
part of listings

// `surveys` has one for each segment. `protein_end` is where that column ends in a line, if there
// is one.
data TablePlan { form: Form, surveys: List<Survey>, protein_end: Size?, slots: List<Slot> }

// An estimate whose cells have to be written, and where they end in a line. One that no listed
// delivery has contact with needs no slot, since the form has its dashes.
data Slot { estimate: Estimate, end: Size }

fn TablePlan.of(report: Report) -> TablePlan {
  surveys = parallel.map(report.ledger.deliveries, kept => Survey.of(report, kept))
  var columns: List<Column> = [
    Column { align: :left, width: surveys.map(survey => survey.name_width).max() else 0 },
    Column { align: :left, width: surveys.map(survey => survey.farmer_width).max() else 0 },
  ]

  if report.has_protein {
    columns.push(Column { align: :right, width: "100.00%".size })
  }

  first_estimate = columns.size
  widest = report.estimates.map(estimate => widest_figure(estimate, surveys))
  for figure in widest {
    usual: Figure = if figure is :no_contact { :no_contact } else { :trace }
    columns.push(Column { align: :right, width: figure.text().size, usual: usual.text() })
  }

  form = Form.of(report.headings(), columns)
  var slots = List<Slot>()
  for at, estimate in report.estimates {
    if widest[at] is not :no_contact {
      slots.push(Slot { estimate, end: form.ends[first_estimate + at] })
    }
  }

  protein_end: Size? = if report.has_protein { form.ends[first_estimate - 1] } else { none }
  TablePlan { form, surveys, protein_end, slots }
}

// The largest figure is the widest, since no number is narrower than "trace".
fn widest_figure(estimate: Estimate, surveys: [Survey]) -> Figure {
  largest = surveys.filter_map(survey => survey.largest_kg[estimate.shipment])
  estimate.figure(largest.max_by(kg => kg) else return :no_contact)
}

fn TablePlan.page(self, report: Report, ids: [DeliveryId]) -> List<u8> {
  var page = Page(@form, ids.size)
  farmer_start = @form.starts[1]
  for number, id in ids {
    (kept, survey) = (report.ledger.deliveries[id.segment], @surveys[id.segment])
    (delivery, line) = (kept.all[id.at], number * @form.line.size)

    // A word is one byte wider than the protein column, and that byte is a space in the gap.
    if @protein_end is some(end) {
      page.put_word(line + end - table.word_size, survey.protein_words[delivery.protein])
    }

    put_names(edit page, line, farmer_start, kept, survey, id.at)
    if survey.is_all_traces[delivery.parcel] { continue }
    (parcel, kg) = (kept.parcel(id.at), F64(kept.kg(id.at)))
    for slot in @slots {
      slot.estimate.figure_for(report.found, parcel, kg).put_over_trace(edit page, line + slot.end)
    }
  }

  page.finish()
}

// A word that's written here is padded with spaces. It fits, since "delivery" is as wide as a word,
// and so is "farmer" with the gap after it.
inline fn put_names(
  edit page: Page,
  line: Size,
  farmer_start: Size,
  kept: Deliveries,
  survey: Survey,
  at: u16,
) {
  delivery = kept.all[at]
  name_word = delivery.name.load_le64(0)
  if table.is_printable_word(name_word) {
    page.put_word(line, name_word)
  } else {
    page.put_name(line, kept.name(at))
  }

  farmer_word = survey.farmer_words[delivery.farmer]
  if farmer_word != 0 {
    page.put_word(line + farmer_start, farmer_word)
  } else {
    page.put_name(line + farmer_start, kept.farmers.get(delivery.farmer))
  }
}

// What has to be known about a segment's listed deliveries before any line is written. The last
// three lists are indexed by the segment's own numbers.
data Survey {
  name_width: Size,
  farmer_width: Size,
  largest_kg: List<F64?>,     // The largest part of each shipment, or none if there's no contact.
  is_all_traces: List<Bool>,  // Whether a parcel has only traces, which needn't be written.
  farmer_words: List<u64>,    // 0 for a farmer whose name can't be a word.
  protein_words: List<u64>,
}

fn Survey.of(report: Report, kept: Deliveries) -> Survey {
  found = report.found
  is_listed =
    List.filled_by(kept.parcel_end - kept.first_parcel, n => found.is_listed(kept.first_parcel + n))
  var heaviest = List.filled(is_listed.size, 0)
  var has_farmer = List.filled(kept.farmers.count(), false)
  var name_width: Size = 0
  for at, delivery in kept.all {
    if not is_listed[delivery.parcel] { continue }
    heaviest[delivery.parcel] = max(heaviest[delivery.parcel], kept.kg(u16(at)))
    has_farmer[delivery.farmer] = true

    // A name that fits in a word is no wider than its heading.
    if not table.is_printable_word(delivery.name.load_le64(0)) {
      name_width = max(name_width, table.width_of(kept.name(u16(at))))
    }
  }

  // A parcel's deliveries all go the same way, so its heaviest has the largest figures.
  var largest_kg = List<F64?>.filled(found.shipments.size, none), farmer_width: Size = 0
  var is_all_traces = copy is_listed
  for n, heaviest_kg in heaviest {
    if not is_listed[n] { continue }
    for estimate in report.estimates {
      if found.fraction(kept.first_parcel + n, estimate.shipment) is some(fraction) {
        kg = F64(heaviest_kg) * fraction
        edit most = largest_kg[estimate.shipment]
        most = max(most else 0.0, kg)
        is_all_traces[n] &= estimate.figure(kg) is :trace
      } else {
        is_all_traces[n] = false
      }
    }
  }

  for farmer, is_shown in has_farmer {
    if is_shown {
      farmer_width = max(farmer_width, table.width_of(kept.farmers.get(farmer)))
    }
  }

  Survey {
    name_width,
    farmer_width,
    largest_kg,
    is_all_traces,
    farmer_words: List.filled_by(
      has_farmer.size,
      n => table.word_of(kept.farmers.get(n), :left) else 0,
    ),
    protein_words: kept.proteins.map(percent => {
      table.word_of(Figure.protein(percent).text(), :right) else panic("it's at most 100")
    }),
  }
}

// Compares the contacts and shares that the commands print with those of the plain replay.
import csv
import server/scenarios { run_command }
import ./commands { printed_cells, with_tool }
import ./replay { FewSteps, Replay, Step }

// Returns the printed cells of a report that takes --csv. A reader has to get them back from that.
fn traced_cells(arguments: Str) -> List<List<Text>> {
  lines = printed_cells(arguments)
  outcome = run_command("{arguments} --csv")
  expect outcome.exit_code == 0 and outcome.stderr == ""
  rows = csv.rows(outcome.stdout, ',')[1..]
  expect rows.size == lines.size
  for at, row in rows {
    (line, name_words) = (lines[at], lines[at].size - (row.size - 2))
    expect row[..2].join(" ") == line[..name_words].join(" ")
    for column, figure in line[name_words..] {
      number = row[2 + column].to_float() else -1.0
      match figure {
        "-" => expect row[2 + column] == "0"
        "trace" => expect 0.0 < number < 1e-9
        else => expect row[2 + column] == figure.trim_suffix("%") and number > 0.0
      }
    }
  }

  lines
}

// Checks a printed share against the replay's, which is none if there's no contact.
fn expect_share(cell: Str, share: F64?) {
  expect (cell == "-") == (share is none)
  if share is some(expected) {
    percent = if cell == "trace" { 0.0 } else { cell.trim_suffix("%").to_float() else -1.0 }
    expect cell != "0.0000%" and (percent - 100.0 * expected).abs() <= 0.000_05 + 1e-7
  }
}

// Checks what's printed, and not what's behind it, so a contact can't get lost on the way out.
fn expect_printed_contacts(plain: Replay) {
  scenarios.write_file("ledger.csv", plain.csv)
  deliveries = plain.proteins.keys()
  trains = plain.lots.keys().filter_map(key => "{try key.strip_prefix("shipment ")}")
  shares = trains.map(train => plain.lots["shipment {train}"].shares)
  expect printed_cells("shipments ledger.csv").map(line => line[3])
    == shares.map(own => "{own.size}")

  for at, train in trains {
    lines = traced_cells("makeup ledger.csv {train}")
    expect lines.map(line => line[0]).sorted() == shares[at].keys().sorted()
    for line in lines { expect_share(line[4], shares[at].get(line[0])) }
  }

  for at_least in 1..=trains.size {
    lines = traced_cells("explain ledger.csv {trains.join(" ")} --at-least {at_least}")
    expect lines.map(line => line[0]).sorted()
      == deliveries.filter(name => shares.count(own => own.has(name)) >= at_least).sorted()
    for line in lines {
      for at, own in shares { expect_share(line[2 + at], own.get(line[0])) }
    }
  }

  for name in deliveries {
    lines = traced_cells("reach ledger.csv {name}")
    keys = lines.map(line => line[..line.size - 2].join(" "))
    expect keys.sorted()
      == plain.lots.keys().filter(key => plain.lots[key].shares.has(name)).sorted()
    for at, line in lines {
      lot = plain.lots[keys[at]]
      expect_share(line[line.size - 1], if lot.kg == 0 { 0.0 } else { lot.shares[name] })
    }
  }
}

test "every report prints just the replay's contacts" (steps: FewSteps) with scenarios {
  with_tool(() => expect_printed_contacts(replay.of_steps(replay.stock_and_train + steps)))
}

test "a contact is printed however small its estimate is" with scenarios {
  // Each round leaves the bin a trillionth as much of the first delivery.
  var steps: List<Step> = [:deliver(0, 3), :ship(0, 0, :one_kg)]
  for _ in 0..each(1, 2, 14) {
    steps.extend([:deliver(0, 1_000_000_000_000), :move(0, 1, :all_but_one_kg)])
  }

  if each(false, true) { steps.extend([:move(0, 1, :everything), :deliver(0, 5)]) }
  steps.push(:ship(0, 1, :one_kg))
  with_tool(() => expect_printed_contacts(replay.of_steps(steps)))
}

test "explain lists a delivery whose estimate is 0 in every shipment" with scenarios {
  // It has passed through both bins before they're filled again.
  steps: List<Step> = [
    :deliver(0, 5),
    :move(0, 1, :everything),
    :move(1, 2, :everything),
    :deliver(0, 5),
    :deliver(1, 5),
    :ship(0, 0, :everything),
    :ship(1, 1, :everything),
  ]
  with_tool(() => expect_printed_contacts(replay.of_steps(steps)))
}

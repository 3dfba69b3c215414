// The command line. This is the only module that prints, and input.stet is the only one that reads.
import cli
import io
import system
import unicode
import ./deliveries { DeliveryId }
import ./input { read_ledger }
import ./ledger { Ledger }
import ./listings
import ./reports
import ./scanner { Detail }
import ./syntax
import ./weighups { Percent }
import ./weights { PlaceId }

// Traces farmers' deliveries through a grain elevator. LEDGER is a CSV file with the columns date,
// event, id, from, to, kg, farmer and protein, or - for standard input.
type Command =
  | bins(ledger: cli.FileOrDash)       // check the ledger, and list what each bin holds
  | shipments(ledger: cli.FileOrDash)  // list each shipment's weight and estimated protein
  // list the deliveries that could be in a shipment
  | makeup(ledger: cli.FileOrDash, shipment: Text, Output)
  // list the shipments, bins and sweepings that a delivery could be in
  | reach(ledger: cli.FileOrDash, delivery: Text, Output)
  // list the deliveries that could be in all of these rejected shipments
  | explain(ledger: cli.FileOrDash, shipments: Names, Explain)
  // list the shrink or overage that each weigh-up found
  | weighups(ledger: cli.FileOrDash, Weighups)

data Output {
  csv: Bool,  // write CSV in place of the table
}

data Explain {
  at_least: Count?,  // list those that could be in at least N of them
  csv: Bool,         // write CSV in place of the table
}

data Weighups {
  over: Percent?,  // list those that are off by more than PERCENT of what the bin handled
}

type Names = List<Text> where it.size > 0
type Count = Int where it >= 1

Command is cli.Cli
Output is cli.Cli
Explain is cli.Cli { at_least as "--at-least N" }
Weighups is cli.Cli { over as "--over PERCENT" }

// An unknown name is an error, so that a typo can't pass for a clean result.
data Unknown { kind: Text, name: Text }

fn shipment_named(records: Ledger, name: Str) -> PlaceId {
  records.find_shipment(name) else fail Unknown { kind: "shipment", name }
}

fn delivery_named(records: Ledger, name: Str) -> DeliveryId {
  records.find_delivery(name) else fail Unknown { kind: "delivery", name }
}

data OutputLost { cause: io.Error }

fn print(text: [u8]) {
  io.write_stdout(text) catch cause { fail OutputLost { cause } }
}

fn report(command: Command) {
  match command {
    :bins(file) => print(reports.bins(read_ledger(file, scanner.weights_only)))
    :shipments(file) => print(reports.shipments(read_ledger(file, Detail { totals: true })))
    :makeup(file, name, options) => {
      records = read_ledger(file, Detail { deliveries: :everyone })
      shipment = shipment_named(records, unicode.trim(name))
      listings.makeup(records, shipment, options.csv, text => print(text))
    }
    :reach(file, typed, options) => {
      name = unicode.trim(typed)
      records = read_ledger(file, Detail { deliveries: :named(name) })
      print(reports.reach(records, delivery_named(records, name), options.csv))
    }
    :explain(file, names, options) => {
      distinct_names = Set.of(names.map(name => unicode.trim(name))).keys()
      at_least = options.at_least else distinct_names.size
      if at_least > distinct_names.size {
        fail cli.invalid("graintrace", "--at-least is more than the number of shipments")
      }

      records = read_ledger(file, Detail { deliveries: :everyone })
      rejected = distinct_names.map(name => shipment_named(records, name))
      listings.explain(records, rejected, at_least, options.csv, text => print(text))
    }
    :weighups(file, options) => {
      records = read_ledger(file, Detail { matrices: false, weighups: true })
      print(reports.weighups(records, options.over))
    }
  }
}

fn complain(exit_code: u8, message: Str) -> u8 {
  io.report(exit_code, "graintrace: {system.unquoted_line(message)}")
}

fn main() -> u8 {
  command = cli.read<Command>("graintrace") catch e { return cli.report(e) }
  report(command) catch e {
    return match e {
      syntax.Invalid(invalid) => complain(1, "line {invalid.line}: {invalid.message}")
      Unknown(unknown) => complain(2, "the ledger has no {unknown.kind} {unknown.name}")
      cli.Error(misuse) => cli.report(misuse)
      io.Error(reason) => complain(2, "{reason}")
      // As with any command in a pipeline, a reader that goes away ends it quietly.
      OutputLost(lost) if lost.cause.reason is :closed => 141
      OutputLost(lost) => complain(3, "the output is incomplete: {lost.cause}")
    }
  }

  0
}

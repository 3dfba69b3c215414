// The command line. This is the only module that reads or prints anything.
import cli
import io
import system
import ./ledger { Ledger }
import ./reports

// Traces farmers' deliveries through a grain elevator. LEDGER is a CSV file with the columns date,
// event, id, from, to, kg, farmer and protein, or - for standard input.
type Command =
  | bins(ledger: cli.FileOrDash)  // check the ledger, and list what each bin holds

Command is cli.Cli

fn read_ledger(file: cli.FileOrDash) -> Ledger {
  ledger.parse(io.reader_or_stdin(file.path()).read_all())
}

fn report(command: Command) -> Text {
  match command {
    :bins(file) => reports.bins(read_ledger(file))
  }
}

fn complain(exit_code: u8, message: Str) -> u8 {
  io.report(exit_code, "graintrace: {system.unquoted_line(message)}")
}

fn main() -> u8 {
  command = cli.read<Command>("graintrace") catch e { return cli.report(e) }
  text = report(command) catch e {
    return match e {
      ledger.Invalid(invalid) => complain(1, "line {invalid.line}: {invalid.message}")
      io.Error(reason) => complain(2, "{reason}")
    }
  }

  io.with_stdout(add => add(text)) catch e { return complain(3, "the output is incomplete: {e}") }
  0
}

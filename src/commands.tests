// Helpers that run the real main on a simulated machine. A test that uses them says
// `with scenarios`.
import server/scenarios { CommandResult, run_command }
import ./main
import ./samples { harvest }

// The machine starts with the example ledger, in harvest.csv.
pub fn with_tool(scene: fn()) {
  scenarios.run(main.main, autostart: false, () => {
    scenarios.write_file("harvest.csv", harvest)
    scene()
  })
}

// With `text` in ledger.csv, the command prints just these lines.
pub fn expect_report(text: [u8], arguments: Str, lines: Str) {
  with_tool(() => {
    scenarios.write_file("ledger.csv", text)
    expect run_command(arguments) == CommandResult { stdout: "{lines}\n" }
  })
}

// Every command refuses the ledger, whether it's in a file or comes on standard input.
pub fn expect_refused(text: Str, complaint: Str) {
  refusal = CommandResult { exit_code: 1, stderr: "graintrace: {complaint}\n" }
  with_tool(() => {
    scenarios.write_file("ledger.csv", text)
    for command in [
      "bins @", "shipments @", "makeup @ T1", "reach @ D2", "explain @ T1", "weighups @",
    ] {
      expect run_command(command.replace("@", "ledger.csv")) == refusal
      expect run_command(command.replace("@", "-"), input: text) == refusal
    }
  })
}

// Returns the words of each line of a report, after its heading.
pub fn printed_cells(arguments: Str) -> List<List<Text>> {
  outcome = run_command(arguments)
  expect outcome.exit_code == 0 and outcome.stderr == ""
  outcome.stdout.lines()[1..].map(line => line.words().map(word => "{word}"))
}

// These tests run the real main on a simulated machine. The example's answers were worked by hand.
import server/scenarios { CommandResult, run_command, start_command }

const harvest: [u8] = embed "../examples/harvest.csv"
const header = "date,event,id,from,to,kg,farmer,protein\n"

fn with_tool(scene: fn()) {
  scenarios.run(main, autostart: false, () => {
    scenarios.write_file("harvest.csv", harvest)
    scene()
  })
}

fn expect_report(arguments: Str, lines: Str) {
  with_tool(() => {
    expect run_command(arguments) == CommandResult { stdout: "{lines}\n" }
  })
}

test "bins accounts for every kilogram" with scenarios {
  expect_report(
    "bins harvest.csv",
    """
      bin       kg
      North   6000
      South  10000

      103000 kg delivered = 86900 shipped + 100 swept out + 16000 in bins
      """,
  )
}

test "a ledger that overdraws a bin gets no report" with scenarios {
  with_tool(() => {
    expect run_command("bins -", input: "{header}2026-09-01,ship,T1,A,,1,,\n") == CommandResult {
      exit_code: 1,
      stderr: "graintrace: line 2: can't take 1 kg from bin A, which holds 0 kg\n",
    }
  })
}

test "a missing file or a wrong command exits with 2" with scenarios {
  with_tool(() => {
    expect run_command("bins x")
      == CommandResult { exit_code: 2, stderr: "graintrace: \"x\": no such file or folder\n" }
    expect run_command("blend harvest.csv").exit_code == 2
    expect run_command("--help").stdout.contains("usage")
  })
}

test "a damaged ledger is refused or balances" (position: u16, new_byte: u8?) {
  var input = copy harvest
  index = Int(position) % input.size
  if new_byte is some(byte) { input[index] = byte } else { input.truncate(index) }
  parsed = ledger.parse(input) catch _ { return }
  expect parsed.weights.held.sum() == parsed.deliveries.sum(delivery => delivery.kg)
}

test "a reader that goes away ends the tool with 141" with scenarios {
  with_tool(() => {
    process = start_command("bins harvest.csv")
    process.close_output()
    expect process.wait_for_exit(1m) == 141
  })
}

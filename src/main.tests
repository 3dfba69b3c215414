// The command line: its arguments, its messages and its exit codes.
import server/scenarios { CommandResult, run_command, start_command }
import ./commands { with_tool }
import ./samples { harvest, header }

test "explain refuses a question that has no answer" with scenarios {
  with_tool(() => {
    for rest in ["", "T1 T9", "T1 --at-least 0", "T1 T1 --at-least 2"] {
      outcome = run_command("explain harvest.csv {rest}")
      expect outcome.exit_code == 2 and outcome.stdout == ""
    }
  })
}

test "a name that isn't in the ledger is an error" with scenarios {
  with_tool(() => {
    expect run_command("makeup harvest.csv North")
      == CommandResult { exit_code: 2, stderr: "graintrace: the ledger has no shipment North\n" }
    expect run_command("reach harvest.csv T1")
      == CommandResult { exit_code: 2, stderr: "graintrace: the ledger has no delivery T1\n" }
  })
}

test "spaces around a name on the command line don't count" with scenarios {
  space = each(" ", "\u{a0}")
  with_tool(() => {
    for (padded, plain) in [
      ("makeup harvest.csv 'T2{space}'", "makeup harvest.csv T2"),
      ("reach harvest.csv '{space}D2'", "reach harvest.csv D2"),
      ("explain harvest.csv T1 '{space}T2' 'T1{space}'", "explain harvest.csv T1 T2"),
    ] {
      expect run_command(padded) == run_command(plain)
    }
  })
}

test "a ledger that overdraws a bin gets no report" with scenarios {
  with_tool(() => {
    expect run_command("bins -", input: "{header}2026-09-01,ship,T1,A,,1,,\n") == CommandResult {
      exit_code: 1,
      stderr: "graintrace: line 2: can't take 1 kg from bin A, which holds 0 kg\n",
    }
  })
}

test "a fault in a file is reported with its line, even after names that are out of order"
    with scenarios {
  with_tool(() => {
    scenarios.write_file("repeat.csv", concat([harvest, "2026-09-05,deliver,D2,,North,1,Bo,9\n"]))
    for command in [
      "bins repeat.csv",
      "shipments repeat.csv",
      "reach repeat.csv D1",
      "makeup repeat.csv T1",
    ] {
      expect run_command(command) == CommandResult {
        exit_code: 1,
        stderr: "graintrace: line 14: there's already a delivery D2\n",
      }
    }
  })
}

test "a missing file or a wrong command exits with 2" with scenarios {
  with_tool(() => {
    expect run_command("bins x")
      == CommandResult { exit_code: 2, stderr: "graintrace: \"x\": no such file or folder\n" }
    expect run_command("blend harvest.csv").exit_code == 2
    expect run_command("--help").stdout.contains("usage")
  })
}

test "a reader that goes away ends the tool with 141" with scenarios {
  with_tool(() => {
    process = start_command(
      each("bins harvest.csv", "makeup harvest.csv T2", "makeup harvest.csv T2 --csv")
    )
    process.close_output()
    expect process.wait_for_exit(1m) == 141
  })
}

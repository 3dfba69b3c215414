// Saves over the ledger while a command is reading it.
import sim
import tasks
import server/scenarios { CommandResult, run_command }
import ./commands { with_tool }
import ./replay { FewSteps, Step }
import ./samples { header }

const busy = CommandResult { exit_code: 2, stderr: "graintrace: \"ledger.csv\": it's busy\n" }

// Calls `save` before each of the command's file operations in turn, each time starting from the
// ledger `first`. The command has to answer as it would before the save or after it, or be busy.
fn expect_one_version(command: Str, first: Str, save: concurrent fn()) {
  scenarios.write_file("ledger.csv", first)
  answer_before = run_command(command)
  save()
  answer_after = run_command(command)
  var operation = 1
  loop {
    scenarios.write_file("ledger.csv", first)
    (outcome, saved) = sim.pause_at_file_operation(
      operation,
      1m,
      () => run_command(command),
      _ => {
        _ = tasks.sleep(1s)  // So that the file gets a later time.
        save()
      },
    )

    if saved is none {
      expect outcome == answer_before and operation > 3
      return
    }

    expect outcome == answer_before or outcome == answer_after or outcome == busy
    operation += 1
  }
}

test "saving over the ledger can't lose a row from its middle" with scenarios {
  // These take more than one read.
  rows = List.filled_by(2000, n => "2026-01-01,deliver,D{n.zero_pad(4)},,A,20,F1,12\n").join("")
  load = "2026-01-02,ship,T1,A,,100,,\n"
  first = "{header}2026-01-01,deliver,C0000,,Z,20,F1,12\n{rows}{load}"
  second = "{header}{rows}{load}2026-01-02,deliver,E0000,,Z,20,F1,12\n"
  with_tool(() => {
    expect_one_version(
      "makeup ledger.csv T1",
      first,
      () => scenarios.write_file("ledger.csv", second),
    )
  })
}

// One version of a ledger. It's read twice if its names don't rise, and again if it's refused.
data Version { steps: FewSteps, has_note: Bool, has_falling_name: Bool, is_refused: Bool }

fn Version.text(self) -> Text {
  start: List<Step> = [:deliver(0, 1000), :ship(0, 0, :third)]
  var text = replay.of_steps(start + @steps).csv
  if @has_falling_name { text.add("2099-01-01,deliver,A,,B0,5,Bo,9\n") }
  if @is_refused { text.add("2099-01-01,ship,T0,Empty,,1,,\n") }
  if @has_note { text.lines().map(line => ",{line}\n").join("") } else { text }
}

test "no command mixes two versions of a ledger, whenever and however it's saved" (
  versions: [Version; 2],
  keeps_size: Bool,
  keeps_time: Bool,
) with scenarios {
  var texts = versions.map(version => version.text())
  if keeps_size {
    size = max(texts[0].size, texts[1].size)
    for edit text in texts { text.add("\n".repeat(size - text.size)) }
  }

  command =
    sim.one_of(["bins @", "shipments @", "makeup @ T0", "reach @ D0", "explain @ T0", "weighups @"])
  with_tool(() => expect_one_version(command.replace("@", "ledger.csv"), texts[0], () => {
    scenarios.main_host().run_function(() => {
      was = file_details.metadata("ledger.csv", true) else panic("it was written")
      scenarios.write_file("ledger.csv", texts[1])
      if keeps_time {
        file_details.set_times("ledger.csv", was.modified, was.accessed)
      }
    })
  }))
}

// These tests run the real main on a simulated machine. The example's answers were worked by hand.
import server/scenarios { CommandResult, run_command, start_command }
import ./commands { expect_refused, expect_report, with_tool }
import ./kept
import ./samples { harvest, header, two_bins }

test "explain refuses a question that has no answer" with scenarios {
  with_tool(() => {
    for rest in ["", "T1 T9", "T1 --at-least 0", "T1 T1 --at-least 2"] {
      outcome = run_command("explain harvest.csv {rest}")
      expect outcome.exit_code == 2 and outcome.stdout == ""
    }
  })
}

test "a name that isn't in the ledger is an error" with scenarios {
  with_tool(() => {
    expect run_command("makeup harvest.csv North")
      == CommandResult { exit_code: 2, stderr: "graintrace: the ledger has no shipment North\n" }
    expect run_command("reach harvest.csv T1")
      == CommandResult { exit_code: 2, stderr: "graintrace: the ledger has no delivery T1\n" }
  })
}

test "spaces around a name on the command line don't count" with scenarios {
  space = each(" ", "\u{a0}")
  with_tool(() => {
    for (padded, plain) in [
      ("makeup harvest.csv 'T2{space}'", "makeup harvest.csv T2"),
      ("reach harvest.csv '{space}D2'", "reach harvest.csv D2"),
      ("explain harvest.csv T1 '{space}T2' 'T1{space}'", "explain harvest.csv T1 T2"),
    ] {
      expect run_command(padded) == run_command(plain)
    }
  })
}

test "a ledger that overdraws a bin gets no report" with scenarios {
  with_tool(() => {
    expect run_command("bins -", input: "{header}2026-09-01,ship,T1,A,,1,,\n") == CommandResult {
      exit_code: 1,
      stderr: "graintrace: line 2: can't take 1 kg from bin A, which holds 0 kg\n",
    }
  })
}

test "a fault in a file is reported with its line, even after names that are out of order"
    with scenarios {
  with_tool(() => {
    scenarios.write_file("repeat.csv", concat([harvest, "2026-09-05,deliver,D2,,North,1,Bo,9\n"]))
    for command in [
      "bins repeat.csv",
      "shipments repeat.csv",
      "reach repeat.csv D1",
      "makeup repeat.csv T1",
    ] {
      expect run_command(command) == CommandResult {
        exit_code: 1,
        stderr: "graintrace: line 14: there's already a delivery D2\n",
      }
    }
  })
}

const line_break = "a cell has a line break in it; look for a stray quote"

test "ditto marks can't swallow a row" with scenarios {
  expect_refused(
    """
      date,event,id,from,to,kg,farmer,protein,note
      2026-09-01,deliver,D1,,A,1000,Ames,12,wet
      2026-09-01,deliver,D2,,A,1000,Brandt,12,"
      2026-09-01,deliver,D3,,A,1000,Cho,12,"
      2026-09-02,ship,T1,A,,1000,,,

      """,
    "line 3: {line_break}",
  )
}

test "the header can't swallow a row" with scenarios {
  expect_refused(
    """

      date,event,id,from,to,kg,farmer,protein,"
      2026-09-01,deliver,D1,,A,1000,Ames,12,"
      2026-09-01,deliver,D2,,A,1000,Brandt,12,

      """,
    "line 2: {line_break}",
  )
}

test "a quoted cell may have commas and doubled quotes" with scenarios {
  rows: List<Text> = [
    `date,event,id,from,to,kg,farmer,protein,note`,
    `2026-09-01,deliver,D1,,A,3000,"Ames, J",12,"wet, by the 8"" auger"`,
    `2026-09-01,deliver,D2,,A,1000,Brandt,14,""""`,
    `2026-09-02,ship,T1,A,,2000,,,""`,
  ]
  with_tool(() => {
    expect run_command("makeup - T1", input: rows.join("\r\n")) == CommandResult {
      stdout: """
        delivery  farmer   protein        kg     share
        D1        Ames, J   12.00%  1500.000  75.0000%
        D2        Brandt    14.00%   500.000  25.0000%

        """,
    }
  })
}

const write_it_out = "has no letter or digit; write the name out"

test "a ditto mark can't become a train, a bin or a farmer" with scenarios {
  (rows, complaint) = each(
    (two_bins + `2026-09-02,ship,"""",B,,500,,`, "line 5: id {write_it_out}"),
    (two_bins + "2026-09-02,deliver,D3,,'',1000,Cho,12", "line 5: to {write_it_out}"),
    (
      """
        2026-09-01,deliver,D1,,North,1000,Ames,12
        2026-09-01,deliver,D2,,North,1000,”,12
        2026-09-01,deliver,D3,,'',1000,Cho,12
        2026-09-02,ship,T1,North,,3000,,
        """,
      "line 3: farmer {write_it_out}",
    ),
  )
  expect_refused("{header}{rows}\n", complaint)
}

test "one letter or digit makes a name, and an ignored column needs none" with scenarios {
  rows: List<Text> = [
    `date,event,id,from,to,kg,farmer,protein,note`,
    `2026-09-01,deliver,D1,,#1,2000,Ames,12,wet`,
    `2026-09-01,deliver,D01,,#1,1200,AMES,12,""""`,
    `2026-09-01,deliver,D-1,,#1,600,李,12,-`,
    `2026-09-01,deliver,T1,,"8"" bin",200,O'Neil,12,”`,
    `2026-09-01,move,,"8"" bin",#1,200,,,`,
    `2026-09-02,ship,T1,#1,,400,,,`,
    `2026-09-02,ship,T01,#1,,400,,,`,
    `2026-09-02,ship,T-1,#1,,400,,,`,
    `2026-09-02,ship,#1,#1,,400,,,`,
  ]
  with_tool(() => {
    expect run_command("explain - T1 T01 T-1 '#1' --csv", input: rows.join("\n")) == CommandResult {
      stdout: """
        delivery,farmer,T1,T01,T-1,#1
        D1,Ames,50.0000,50.0000,50.0000,50.0000
        D01,AMES,30.0000,30.0000,30.0000,30.0000
        D-1,李,15.0000,15.0000,15.0000,15.0000
        T1,O'Neil,5.0000,5.0000,5.0000,5.0000

        """,
    }
  })
}

test "an invisible mark can't make two trains of one" with scenarios {
  expect_refused(
    header + """
      2026-09-01,deliver,D1,,A,1000,Ames,12
      2026-09-01,deliver,D2,,B,1000,Brandt,12
      2026-09-02,ship,T1,A,,500,,
      2026-09-02,ship,T1\u{200b},B,,500,,

      """,
    "line 5: shipment \"T1\u{200b}\" looks like \"T1\" on line 4, but is spelled differently",
  )
}

test "an invisible mark or a capital can't make two deliveries of one" with scenarios {
  (typed, shown) = each(("D1\u{200e}", `D1\xe2\x80\x8e`), ("d1", "d1"))
  expect_refused(
    header + """
      2026-09-01,deliver,D1,,A,1000,Ames,12
      2026-09-01,deliver,{typed},,B,1000,Cho,12
      2026-09-02,ship,T1,B,,500,,

      """,
    "line 3: delivery \"{shown}\" looks like \"D1\" on line 2, but is spelled differently",
  )
}

test "capitals can't make two bins of one" with scenarios {
  expect_refused(
    header + """
      2026-09-01,deliver,D1,,North,1000,Ames,12
      2026-09-01,deliver,D2,,north,1000,Brandt,12
      2026-09-02,ship,T1,North,,500,,

      """,
    `line 3: bin "north" looks like "North" on line 2, but is spelled differently`,
  )
}

test "a cleanout of a bin that looks like another is refused before a later overdraw"
    with scenarios {
  expect_refused(
    header + """
      2026-09-01,deliver,D1,,Bin 7,1000,Ames,12
      2026-09-02,ship,T1,Bin 7,,1000,,
      2026-09-03,cleanout,,BIN\u{200e}7,,0,,
      2026-09-04,ship,T2,Bin 7,,1,,

      """,
    `line 4: bin "BIN\xe2\x80\x8e7" looks like "Bin 7" on line 2, but is spelled differently`,
  )
}

test "an accent counts, but how it's typed doesn't" with scenarios {
  expect_refused(
    header + """
      2026-09-01,deliver,D1,,Silo \u{e9},1000,Ames,12
      2026-09-01,move,,Silo \u{e9},Silo e,100,,
      2026-09-02,move,,Silo e,Silo e\u{301},100,,

      """,
    "line 4: bin \"Silo e\u{301}\" looks like \"Silo \u{e9}\" on line 2, but is spelled differently",
  )
}

test "farmers and names of different kinds can look alike, and an argument has to match exactly"
    with scenarios {
  input = header + """
    2026-08-30,cleanout,,Annex,,0,,
    2026-09-01,deliver,D1,,North,3000,Ames,12
    2026-09-01,deliver,D2,, North ,1000,AMES,14
    2026-09-02,ship,T1,North,,400,,
    2026-09-02,ship,T01,North,,400,,
    2026-09-02,ship,T-1,North,,400,,
    2026-09-02,ship,north,North,,400,,

    """
  with_tool(() => {
    expect run_command("explain - T1 T01 T-1 north --at-least 3", input: input) == CommandResult {
      stdout: """
        delivery  farmer        T1       T01       T-1     north
        D1        Ames    75.0000%  75.0000%  75.0000%  75.0000%
        D2        AMES    25.0000%  25.0000%  25.0000%  25.0000%

        """,
    }

    expect run_command("makeup - t1", input: input)
      == CommandResult { exit_code: 2, stderr: "graintrace: the ledger has no shipment t1\n" }
    expect run_command("reach - d1", input: input)
      == CommandResult { exit_code: 2, stderr: "graintrace: the ledger has no delivery d1\n" }
    expect run_command("explain - T1 T01 T-1 north --at-least 3", input: input.replace("D2", "d1"))
      == CommandResult {
        exit_code: 1,
        stderr: "graintrace: line 4: delivery \"d1\" looks like \"D1\" on line 3,"
          + " but is spelled differently\n",
      }
  })
}

test "a missing file or a wrong command exits with 2" with scenarios {
  with_tool(() => {
    expect run_command("bins x")
      == CommandResult { exit_code: 2, stderr: "graintrace: \"x\": no such file or folder\n" }
    expect run_command("blend harvest.csv").exit_code == 2
    expect run_command("--help").stdout.contains("usage")
  })
}

test "a damaged ledger is refused or balances" (position: u16, new_byte: u8?) {
  var input = copy harvest
  index = Int(position) % input.size
  if new_byte is some(byte) { input[index] = byte } else { input.truncate(index) }
  parsed = ledger.parse(input) catch _ { return }
  expect parsed.weights.held.sum() == kept.ids(parsed).sum(id => parsed.kg_of(id))
}

test "a reader that goes away ends the tool with 141" with scenarios {
  with_tool(() => {
    process = start_command(
      each("bins harvest.csv", "makeup harvest.csv T2", "makeup harvest.csv T2 --csv")
    )
    process.close_output()
    expect process.wait_for_exit(1m) == 141
  })
}

test "an untidy export with names that fall gets its report" with scenarios {
  lines: List<Text> = [
    "\u{feff}",
    "kg, note ,protein,farmer,to,from,id,event, date",
    "3000,wet,12,Ames,A,,D9,deliver,2026-09-01",
    " 1000 ,,14,\"Brandt\",A\u{a0},,D2,deliver,2026-09-01",
    ",,,,,,,,",
    "1500,,,,,A,T1,ship,2026-09-02",
    "500,,,,,A,T1,ship,2026-09-03",
  ]
  expect_report(
    lines.join("\r\n"),
    "shipments ledger.csv",
    """
      shipment    kg  protein  possible deliveries
      T1        2000   12.50%                    2
      """,
  )
}

test "a repeated delivery is reported before a later row's date" with scenarios {
  expect_refused(
    header + """
      2026-09-01,deliver,D7,,A,1000,Ames,12
      2026-09-01,deliver,D3,,B,1000,Brandt,14
      2026-09-02,deliver,D5,,B,1000,Cho,11
      2026-09-02,deliver,D7,,A,1000,Ames,12
      2026-09-01,ship,T1,A,,500,,

      """,
    "line 5: there's already a delivery D7",
  )
}

test "a delivery's weight is faulted before its protein" with scenarios {
  expect_refused(
    header + """
      2026-09-01,deliver,D1,,A,1000,Ames,12
      2026-09-01,deliver,D2,,A,0,Brandt,wet

      """,
    "line 3: kg must be at least 1",
  )
}

// What makeup, reach and explain write with --csv.
import csv
import server/scenarios { run_command }
import ./commands { expect_report, with_tool }
import ./samples { harvest, header }

const with_spaced_names = header + """
  2026-09-01,deliver,D1,,North,6000,"Ames, J.",12
  2026-09-01,deliver,D2,,North,2000,Brandt,14.5
  2026-09-02,ship,T1,North,,4000,,
  2026-09-02,move,,North,South,1000,,
  2026-09-03,deliver,D3,,South,3000,Cole Farms,11.25
  2026-09-03,ship,T2,South,,2000,,
  2026-09-04,cleanout,,North,,3000,,

  """

test "reach --csv has the table's rows, with plain numbers" with scenarios {
  expect_report(
    with_spaced_names,
    "reach ledger.csv D2 --csv",
    """
      kind,name,kg,share
      shipment,T1,1000.000,25.0000
      shipment,T2,125.000,6.2500
      bin,South,125.000,6.2500
      sweepings,North on 2026-09-04,750.000,25.0000
      """,
  )
}

test "reach --csv keeps a trace above 0" with scenarios {
  expect_report(
    harvest,
    "reach ledger.csv D2 --csv",
    """
      kind,name,kg,share
      shipment,T1,5000.000,25.0000
      shipment,T2,3750.000,9.3750
      shipment,T3,0.000000000001,0.000000000001
      bin,South,1250.000,12.5000
      sweepings,North on 2026-09-04,0.000000000001,0.000000000001
      """,
  )
}

test "reach tells apart two deliveries whose names end alike" with scenarios {
  expect_report(
    header + """
      2026-09-01,deliver,South scale 2026-000017,,A,3000,Ames,12
      2026-09-01,deliver,North scale 2026-000017,,B,1000,Brandt,14
      2026-09-02,ship,T1,A,,1000,,
      2026-09-02,move,,B,A,1000,,
      2026-09-03,ship,T2,A,,2400,,
      2026-09-04,cleanout,,A,,600,,

      """,
    "reach ledger.csv 'North scale 2026-000017' --csv",
    """
      kind,name,kg,share
      shipment,T2,800.000,33.3333
      bin,B,0.000000000001,0.000000000001
      sweepings,A on 2026-09-04,200.000,33.3333
      """,
  )
}

test "makeup --csv quotes only a name that has a comma" with scenarios {
  expect_report(
    with_spaced_names,
    "makeup ledger.csv T1 --csv",
    """
      delivery,farmer,protein,kg,share
      D1,"Ames, J.",12.00,3000.000,75.0000
      D2,Brandt,14.50,1000.000,25.0000
      """,
  )
}

test "makeup --csv keeps a trace above 0" with scenarios {
  expect_report(
    harvest,
    "makeup ledger.csv T3 --csv",
    """
      delivery,farmer,protein,kg,share
      D4,Dietz,13.00,14900.000,100.0000
      D1,Ames,12.00,0.000000000001,0.000000000001
      D2,Brandt,14.00,0.000000000001,0.000000000001
      """,
  )
}

test "a weight may be a trace though its share isn't" with scenarios {
  expect_report(
    header + """
      2026-09-01,deliver,D1,,A,1,Ames,12
      2026-09-01,deliver,D2,,A,9999,Brandt,14
      2026-09-02,ship,T1,A,,1,,

      """,
    "makeup ledger.csv T1 --csv",
    """
      delivery,farmer,protein,kg,share
      D2,Brandt,14.00,1.000,99.9900
      D1,Ames,12.00,0.000000000001,0.0100
      """,
  )
}

test "explain --csv writes 0 for no contact" with scenarios {
  expect_report(
    with_spaced_names,
    "explain ledger.csv T1 T2 --at-least 1 --csv",
    """
      delivery,farmer,T1,T2
      D1,"Ames, J.",75.0000,18.7500
      D2,Brandt,25.0000,6.2500
      D3,Cole Farms,0,75.0000
      """,
  )
}

test "explain --csv tells a trace from no contact" with scenarios {
  expect_report(
    harvest,
    "explain ledger.csv T3 T2 T1 --at-least 2 --csv",
    """
      delivery,farmer,T3,T2,T1
      D1,Ames,0.000000000001,28.1250,75.0000
      D2,Brandt,0.000000000001,9.3750,25.0000
      D4,Dietz,100.0000,25.0000,0
      """,
  )
}

test "explain --csv quotes names in the header too" with scenarios {
  expect_report(
    header + """
      2026-09-01,deliver,"17,a",,"Pit, east",900,"Big ""J"" Müller",13
      2026-09-01,deliver,18,,"Pit, east",300,O'Hara,10.4
      2026-09-02,weighup,,"Pit, east",,1000,,
      2026-09-02,ship,"Train 4, ""rear""\","Pit, east",,400,,
      2026-09-03,ship,Train 5,"Pit, east",,600,,

      """,
    `explain ledger.csv --csv 'Train 4, "rear"' 'Train 5'`,
    """
      delivery,farmer,"Train 4, ""rear""\",Train 5
      "17,a","Big ""J"" Müller",75.0000,75.0000
      18,O'Hara,25.0000,25.0000
      """,
  )
}

test "a name that starts with U+FEFF isn't quoted, and can't pass for a byte order mark"
    with scenarios {
  name = "\u{feff}1"
  with_tool(() => {
    input = "{header}2026-09-01,deliver,{name},,A,5,{name},12\n2026-09-01,ship,{name},A,,5,,\n"
    output = run_command("explain - {name} --csv", input: input).stdout
    expect output == "delivery,farmer,{name}\n{name},{name},100.0000\n"
    expect csv.rows(output, ',') == [["delivery", "farmer", name], [name, name, "100.0000"]]
  })
}

const two_trains = header + """
  2026-09-01,deliver,D1,,North,500,Ames,12
  2026-09-01,deliver,D2,,South,500,Brandt,13
  2026-09-02,ship,T1,North,,200,,
  2026-09-02,ship,T2,South,,200,,

  """

test "explain --csv writes only the header if no one delivery will do" with scenarios {
  expect_report(two_trains, "explain ledger.csv T1 T2 --csv", "delivery,farmer,T1,T2")
}

test "--csv changes nothing about a refused ledger or an unknown name" with scenarios {
  with_tool(() => {
    scenarios.write_file("ledger.csv", two_trains)
    scenarios.write_file("overdrawn.csv", "{two_trains}2026-09-03,ship,T3,North,,301,,\n")
    for (command, exit_code, reason) in [
      ("makeup overdrawn.csv T1", 1, "line 6:"),
      ("makeup ledger.csv T9", 2, "T9"),
      ("reach overdrawn.csv D1", 1, "line 6:"),
      ("reach ledger.csv D9", 2, "D9"),
      ("explain overdrawn.csv T1 T2", 1, "line 6:"),
      ("explain ledger.csv T1 T9", 2, "T9"),
      ("explain ledger.csv T1 --at-least 2", 2, "--at-least"),
    ] {
      outcome = run_command("{command} --csv")
      expect outcome == run_command(command)
      expect outcome.exit_code == exit_code and outcome.stdout == ""
      expect outcome.stderr.contains(reason)
    }
  })
}

test "the other commands don't take --csv" with scenarios {
  with_tool(() => {
    outcome = run_command("{each("bins", "shipments", "weighups")} harvest.csv --csv")
    expect outcome.exit_code == 2 and outcome.stdout == "" and outcome.stderr.contains("--csv")
  })
}

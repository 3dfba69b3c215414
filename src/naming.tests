// What a ledger may use as a name, and which names it can't have together.
import sim
import unicode
import server/scenarios { CommandResult, run_command }
import ./commands { expect_refused, with_tool }
import ./ledger { parse }
import ./readers { expect_same_as_plain, fault_in }
import ./samples { header, two_bins }
import ./scanner { Detail }
import ./segment { max_bytes }
import ./spellings { Name }
import ./syntax { Invalid }

const write_it_out = "has no letter or digit; write the name out"

test "a ditto mark can't become a train, a bin or a farmer" with scenarios {
  (rows, complaint) = each(
    (two_bins + `2026-09-02,ship,"""",B,,500,,`, "line 5: id {write_it_out}"),
    (two_bins + "2026-09-02,deliver,D3,,'',1000,Cho,12", "line 5: to {write_it_out}"),
    (
      """
        2026-09-01,deliver,D1,,North,1000,Ames,12
        2026-09-01,deliver,D2,,North,1000,”,12
        2026-09-01,deliver,D3,,'',1000,Cho,12
        2026-09-02,ship,T1,North,,3000,,
        """,
      "line 3: farmer {write_it_out}",
    ),
  )
  expect_refused("{header}{rows}\n", complaint)
}

test "one letter or digit makes a name, and an ignored column needs none" with scenarios {
  rows: List<Text> = [
    `date,event,id,from,to,kg,farmer,protein,note`,
    `2026-09-01,deliver,D1,,#1,2000,Ames,12,wet`,
    `2026-09-01,deliver,D01,,#1,1200,AMES,12,""""`,
    `2026-09-01,deliver,D-1,,#1,600,李,12,-`,
    `2026-09-01,deliver,T1,,"8"" bin",200,O'Neil,12,”`,
    `2026-09-01,move,,"8"" bin",#1,200,,,`,
    `2026-09-02,ship,T1,#1,,400,,,`,
    `2026-09-02,ship,T01,#1,,400,,,`,
    `2026-09-02,ship,T-1,#1,,400,,,`,
    `2026-09-02,ship,#1,#1,,400,,,`,
  ]
  with_tool(() => {
    expect run_command("explain - T1 T01 T-1 '#1' --csv", input: rows.join("\n")) == CommandResult {
      stdout: """
        delivery,farmer,T1,T01,T-1,#1
        D1,Ames,50.0000,50.0000,50.0000,50.0000
        D01,AMES,30.0000,30.0000,30.0000,30.0000
        D-1,李,15.0000,15.0000,15.0000,15.0000
        T1,O'Neil,5.0000,5.0000,5.0000,5.0000

        """,
    }
  })
}

// Each place for a name, as its column and a row in which `@` stands for it.
const name_cells: List<(Text, Text)> = [
  ("id", "deliver,@,,Pit,1,Bo,9"),
  ("to", "deliver,D3,,@,1,Bo,9"),
  ("farmer", "deliver,D3,,Pit,1,@,9"),
  ("from", "move,,@,Pit,1,,"),
  ("to", "move,,Pit,@,1,,"),
  ("id", "ship,@,Pit,,1,,"),
  ("from", "ship,T,@,,1,,"),
  ("from", "cleanout,,@,,1,,"),
  ("from", "weighup,,@,,0,,"),
]

test "a name is accepted just if it has a visible letter or digit, whatever is kept" (
  has_letter: Bool,
  has_note: Bool,
) {
  name = spellings.among_marks(has_letter)
  is_quoted = name.has('"') or name.has(',')
  cell: Text = if is_quoted { "\"{name.replace("\"", "\"\"")}\"" } else { name }

  // A bin with a good name is stocked, so that it can be drawn from.
  stocked: Str = if has_letter { cell } else { "Pit" }
  above = "{header}2026-09-02,deliver,D1,,Pit,9,Bo,9\n2026-09-02,deliver,D2,,{stocked},1,Bo,9\n"
  for (column, row) in name_cells {
    text = "{above}2026-09-02,{row.replace("@", cell)}\n".replace(
      "\n",
      if has_note { ",\n" } else { "\n" },
    )
    message = "{column} has no letter or digit; write the name out"
    expected: Invalid? = if has_letter { none } else { Invalid { line: 4, message } }
    trace(text)
    for detail in [scanner.weights_only, scanner.everything] {
      expect fault_in(text, max_bytes, detail) == expected
    }
  }
}

test "an invisible mark can't make two trains of one" with scenarios {
  expect_refused(
    header + """
      2026-09-01,deliver,D1,,A,1000,Ames,12
      2026-09-01,deliver,D2,,B,1000,Brandt,12
      2026-09-02,ship,T1,A,,500,,
      2026-09-02,ship,T1\u{200b},B,,500,,

      """,
    "line 5: shipment \"T1\u{200b}\" looks like \"T1\" on line 4, but is spelled differently",
  )
}

test "an invisible mark or a capital can't make two deliveries of one" with scenarios {
  (typed, shown) = each(("D1\u{200e}", `D1\xe2\x80\x8e`), ("d1", "d1"))
  expect_refused(
    header + """
      2026-09-01,deliver,D1,,A,1000,Ames,12
      2026-09-01,deliver,{typed},,B,1000,Cho,12
      2026-09-02,ship,T1,B,,500,,

      """,
    "line 3: delivery \"{shown}\" looks like \"D1\" on line 2, but is spelled differently",
  )
}

test "capitals can't make two bins of one" with scenarios {
  expect_refused(
    header + """
      2026-09-01,deliver,D1,,North,1000,Ames,12
      2026-09-01,deliver,D2,,north,1000,Brandt,12
      2026-09-02,ship,T1,North,,500,,

      """,
    `line 3: bin "north" looks like "North" on line 2, but is spelled differently`,
  )
}

test "a cleanout of a bin that looks like another is refused before a later overdraw"
    with scenarios {
  expect_refused(
    header + """
      2026-09-01,deliver,D1,,Bin 7,1000,Ames,12
      2026-09-02,ship,T1,Bin 7,,1000,,
      2026-09-03,cleanout,,BIN\u{200e}7,,0,,
      2026-09-04,ship,T2,Bin 7,,1,,

      """,
    `line 4: bin "BIN\xe2\x80\x8e7" looks like "Bin 7" on line 2, but is spelled differently`,
  )
}

test "an accent counts, but how it's typed doesn't" with scenarios {
  expect_refused(
    header + """
      2026-09-01,deliver,D1,,Silo \u{e9},1000,Ames,12
      2026-09-01,move,,Silo \u{e9},Silo e,100,,
      2026-09-02,move,,Silo e,Silo e\u{301},100,,

      """,
    "line 4: bin \"Silo e\u{301}\" looks like \"Silo \u{e9}\" on line 2, but is spelled differently",
  )
}

test "farmers and names of different kinds can look alike, and an argument has to match exactly"
    with scenarios {
  input = header + """
    2026-08-30,cleanout,,Annex,,0,,
    2026-09-01,deliver,D1,,North,3000,Ames,12
    2026-09-01,deliver,D2,, North ,1000,AMES,14
    2026-09-02,ship,T1,North,,400,,
    2026-09-02,ship,T01,North,,400,,
    2026-09-02,ship,T-1,North,,400,,
    2026-09-02,ship,north,North,,400,,

    """
  with_tool(() => {
    expect run_command("explain - T1 T01 T-1 north --at-least 3", input: input) == CommandResult {
      stdout: """
        delivery  farmer        T1       T01       T-1     north
        D1        Ames    75.0000%  75.0000%  75.0000%  75.0000%
        D2        AMES    25.0000%  25.0000%  25.0000%  25.0000%

        """,
    }

    expect run_command("makeup - t1", input: input)
      == CommandResult { exit_code: 2, stderr: "graintrace: the ledger has no shipment t1\n" }
    expect run_command("reach - d1", input: input)
      == CommandResult { exit_code: 2, stderr: "graintrace: the ledger has no delivery d1\n" }
    expect run_command("explain - T1 T01 T-1 north --at-least 3", input: input.replace("D2", "d1"))
      == CommandResult {
        exit_code: 1,
        stderr: "graintrace: line 4: delivery \"d1\" looks like \"D1\" on line 3,"
          + " but is spelled differently\n",
      }
  })
}

// Returns one of the names, which now and then is typed afresh.
fn mention(usual: [Name]) -> Name {
  name = sim.one_of(usual)
  if Sim.below(5) == 0 { spellings.retyped(name.meant) } else { name }
}

test "a ledger is refused just where a bin or a shipment is first spelled in a second way" (
  size: u8,
  cut: u8,
) {
  usual = List.filled_by(3, _ => spellings.good_name())
  var text = copy header, expected: Invalid? = none
  var held = Map<List<Int>, Int>(), seen = Map<(Text, List<Int>), (Text, Int)>()
  for line in 2..3 + Int(size % 12) {
    (bin, other) = (mention(usual), mention(usual))
    var named: List<(Text, Name)> = [("bin", bin)]
    edit in_bin = held.get_or_insert(bin.meant, 0)
    match if in_bin == 0 { Sim.below(2) } else { Sim.below(5) } {
      0 => {
        text.add("2026-09-02,deliver,D{line},,{bin.typed},100,{other.typed},9\n")
        in_bin += 100
      }
      1 => text.add("2026-09-02,cleanout,,{bin.typed},,{replace(edit in_bin, 0)},,\n")
      2 => {
        text.add("2026-09-02,ship,{other.typed},{bin.typed},,1,,\n")
        named.push(("shipment", other))
        in_bin -= 1
      }
      3 => text.add("2026-09-02,weighup,,{bin.typed},,{in_bin},,\n")
      else => {
        text.add("2026-09-02,move,,{bin.typed},{other.typed},1,,\n")
        named.push(("bin", other))
        in_bin -= 1
        held.get_or_insert(other.meant, 0) += 1
      }
    }

    for (kind, name) in named {
      later = unicode.trim(name.typed)
      (earlier, first_line) = seen.get_or_insert((kind, name.meant), (later, line))
      if earlier != later and expected is none {
        message = "{kind} \"{later}\" looks like \"{earlier}\" on line {first_line}"
        expected = Invalid { line, message: "{message}, but is spelled differently" }
      }
    }
  }

  trace(text)
  expect fault_in(text, each(1 + Int(cut), max_bytes)) == expected
  expect_same_as_plain(text, max_bytes)
}

test "a ledger is refused just where a delivery first looks like another, whatever is kept" (
  size: u8,
  cut: u8,
) {
  // The quick reader trusts names that rise, and looks at no more than their ends.
  (start, end) =
    (sim.one_of(["", "D", "Scale ticket "]), sim.one_of(["", "x", "-of-the-north-pit"]))
  usual = List.filled_by(4, _ => spellings.good_name())
  var all = List.filled_by(2 + Int(size % 3), _ => {
    name = spellings.retyped(sim.one_of(usual).meant)
    Name { ..name, typed: unicode.trim("{start}{name.typed}{end}") }
  })

  if Sim.below(4) > 0 { all.sort_by(name => (name.typed.size, name.typed[..])) }

  var text = copy header, expected: Invalid? = none
  for at, name in all {
    text.add("2026-09-02,deliver,{name.typed},,A,1,Bo,9\n")
    first = all[..at].find_where(other => other.meant == name.meant) else continue
    (earlier, later) = (all[first].typed, name.typed)
    message: Text = if earlier == later {
      "there's already a delivery {later}"
    } else {
      "delivery \"{later}\" looks like \"{earlier}\" on line {first + 2}, but is spelled differently"
    }

    expected = expected else Invalid { line: at + 2, message }
  }

  trace(text)
  segment_bytes = each(1 + Int(cut), max_bytes)
  reach = Detail { deliveries: :named(all[0].typed) }
  for detail in [scanner.weights_only, reach, scanner.everything] {
    expect fault_in(text, segment_bytes, detail) == expected
  }

  expect_same_as_plain(text, segment_bytes)
}

test "a repeated name is refused however far apart it is, and whatever is kept" {
  detail: Detail = each(
    scanner.weights_only,
    Detail { totals: true },
    Detail { deliveries: :named("D1") },
    scanner.everything,
  )
  segment_bytes = each(1, 90, max_bytes)
  prefix = each("D", "Ticket ", "Scale ticket number ")
  numbers: List<Int> = each([8, 9, 10, 11], [3, 1, 20, 2])
  lines = numbers.map(n => "2026-09-02,deliver,{prefix}{n},,A,1,Bo,9\n")
  text = header + lines.join("")
  ledger = parse(text, detail, segment_bytes)
  expect ledger.weights.delivered == 4
  if detail.totals {
    expect ledger.totals.sum(parcel => Int(parcel.deliveries)) == 4
  }

  expect parse(text + lines[each(0..4)], detail, segment_bytes) fails Invalid { line: 6, .. }
}

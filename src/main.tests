// These tests run the real main on a simulated machine.
import server/scenarios { CommandResult, run_command }

const sample: [u8] = embed "../sample.csv"
const header = "invoice,line,quantity,value\n"

fn with_tool(scene: fn()) {
  scenarios.run(main, autostart: false, files: [("sample.csv", sample.utf8_lossy())], scene)
}

fn refused(message: Str) -> CommandResult {
  CommandResult { exit_code: 2, stderr: "invoice-finder: {message}\n" }
}

test "a unique match" with scenarios {
  stdout = """
    Declared: quantity 650, value 9,054.25
    Searched every combination of 8 lines.

    Unique match.

    Lines in the match:
      Line      Quantity     Value
      F-1041#1       500  6,250.00
      F-1043#2       150  2,804.25

    """
  with_tool(() => {
    expect run_command("sample.csv --quantity 650 --value 9,054.25") == CommandResult { stdout }
  })
}

test "several matches" with scenarios {
  stdout = """
    Declared: quantity 2,000, value 7,535.50
    Searched every combination of 8 lines.

    Ambiguous: 3 matches.

    Lines in every match:
      Line      Quantity     Value
      F-1041#1       500  6,250.00
      F-1042#1       300    871.50

    Lines in only some matches:
      Line      Quantity   Value
      F-1041#2     1,200  414.00
      F-1042#2       800  276.00
      F-1043#1       400  138.00
      F-1044#2     1,200  414.00

    """
  with_tool(() => {
    expect run_command("sample.csv -q 2000 -v 7535.5") == CommandResult { stdout }
  })
}

test "a declaration that's a cent out has no match" with scenarios {
  stdout = """
    Declared: quantity 650, value 9,054.26
    Searched every combination of 8 lines.

    No match.

    """
  with_tool(() => {
    expect run_command("sample.csv -q 650 -v 9054.26") == CommandResult { exit_code: 1, stdout }
  })
}

test "matches may have no line in common" with scenarios {
  with_tool(() => {
    expect run_command("sample.csv -q 1200 -v 414").stdout.contains("Lines in every match: none\n")
  })
}

test "credits and fractions are matched, from standard input" with scenarios {
  with_tool(() => {
    outcome = run_command(
      each("", "- ") + "-q -0.25 -v -1,000",
      input: header + "A,1,1,5\nNC,1,-1.25,-1005",
    )
    expect outcome.stdout.ends_with("  A#1          1       5.00\n  NC#1     -1.25  -1,005.00\n")
  })
}

test "bad input is refused" with scenarios {
  with_tool(() => {
    expect run_command("x -q 1 -v 1") == refused("\"x\": no such file or folder")
    expect run_command("-q 1 -v 1", input: header + "A,1,1,")
      == refused("row 2: the value is blank")
    expect run_command("sample.csv -q 1,5 -v 1")
      == refused("--quantity isn't a number like 1,234.50")
    expect run_command("sample.csv -q 1 -v 1.001") == refused("--value has too many decimal places")
    expect run_command("sample.csv -q 0 -v 0")
      == refused("--quantity and --value can't both be zero")
    expect run_command("sample.csv -q 1").exit_code == 2
    expect run_command("sample.csv -q 1 -v 1 -v 2").exit_code == 2
  })
}

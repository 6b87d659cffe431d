// These tests run the real main on a simulated machine.
import server/scenarios { CommandResult, run_command }
import ./file_helpers { ditto_refusal, header, no_invoice_refusal, semicolon_header, total_refusal }
import ./helpers { Small }

const sample: [u8] = embed "../sample.csv"

const four_lines =
  header + "F-1,1,500,6250.00\nF-1,2,1200,414.00\nF-2,1,800,276.00\nF-2,2,400,138.00\n"

fn with_tool(scene: fn()) {
  scenarios.run(main, autostart: false, files: [("sample.csv", sample.utf8_lossy())], scene)
}

fn refused(message: Str) -> CommandResult {
  CommandResult { exit_code: 2, stderr: "invoice-finder: {message}\n" }
}

// The examples are the value to write if the amount has thousands, and if it has decimals.
fn unclear_style(amount: Str, if_thousands: Str, if_decimals: Str) -> CommandResult {
  refused(
    "{amount} could have decimals or thousands. Write one value with its cents: "
      + "as in {if_thousands} if the supplier means thousands, or {if_decimals} if decimals"
  )
}

// Reports

test "a unique match" with scenarios {
  stdout = """
    Declared: quantity 650, value 9,054.25
    Searched every combination of 8 lines.

    Unique match.

    Lines in the match:
      Line      Quantity     Value
      F-1041#1       500  6,250.00
      F-1043#2       150  2,804.25

    """
  with_tool(() => {
    expect run_command("sample.csv --quantity 650 --value 9,054.25" + each("", " --limit 0"))
      == CommandResult { stdout }
  })
}

test "several matches" with scenarios {
  stdout = """
    Declared: quantity 2,000, value 7,535.50
    Searched every combination of 8 lines.

    Ambiguous: 3 matches.

    Lines in every match:
      Line      Quantity     Value
      F-1041#1       500  6,250.00
      F-1042#1       300    871.50

    Lines in only some matches:
      Line      Quantity   Value
      F-1041#2     1,200  414.00
      F-1042#2       800  276.00
      F-1043#1       400  138.00
      F-1044#2     1,200  414.00

    Matches:
      1. F-1041#1, F-1041#2, F-1042#1
      2. F-1041#1, F-1042#1, F-1042#2, F-1043#1
      3. F-1041#1, F-1042#1, F-1044#2

    """
  with_tool(() => {
    expect run_command("sample.csv -q 2000 -v 7535.5") == CommandResult { stdout }
  })
}

test "a declaration that's a cent out has no match" with scenarios {
  stdout = """
    Declared: quantity 650, value 9,054.26
    Searched every combination of 8 lines.

    No match.

    """
  with_tool(() => {
    expect run_command("sample.csv -q 650 -v 9054.26") == CommandResult { exit_code: 1, stdout }
  })
}

test "a cent too much has no match, even where the exact value has two" with scenarios {
  stdout = """
    Declared: quantity 1,700, value 6,664.01
    Searched every combination of 4 lines.

    No match.

    """
  with_tool(() => {
    expect run_command("-q 1700 -v 6664.01", input: four_lines)
      == CommandResult { exit_code: 1, stdout }
  })
}

test "matches may have no line in common" with scenarios {
  with_tool(() => {
    expect run_command("sample.csv -q 1200 -v 414").stdout.contains("Lines in every match: none\n")
  })
}

test "credits and fractions are matched, from standard input" with scenarios {
  with_tool(() => {
    outcome = run_command(
      each("", "- ") + "-q -0.25 -v -1,000",
      input: header + "A,1,1,5\nNC,1,-1.25,-1005",
    )
    expect outcome.stdout.ends_with("  A#1          1       5.00\n  NC#1     -1.25  -1,005.00\n")
  })
}

test "it prints the verdict and the matches that trying every combination gives" (
  first: (Small, Small),
  rest: List<(Small, Small)>,
) with scenarios {
  lines = [first] + rest.first_items(7)
  var input: Text = header, rows = List<Text>()
  for i, line in lines { input.add("A,{i},{line.0},{line.1}\n") }
  for set in 0..1 << lines.size {
    chosen = List.filled_by(lines.size, i => i).filter(i => (set >> i) & 1 == 1)
    if chosen.sum(i => Int(lines[i].0)) == 1 and chosen.sum(i => Int(lines[i].1)) == 2 {
      rows.push("  {rows.size + 1}. {chosen.map(i => "A#{i}").join(", ")}\n")
    }
  }

  with_tool(() => {
    outcome = run_command("-q 1 -v 2 --all", input: input)
    expect outcome.exit_code == if rows.is_empty() { 1 } else { 0 }
    expect outcome.stdout.contains("Unique") == (rows.size == 1)
    if rows.size > 1 {
      expect outcome.stdout.contains("Ambiguous: {rows.size} matches.")
      expect outcome.stdout.ends_with("\nMatches:\n" + rows.join(""))
    }
  })
}

// The length of the list

test "a limit shortens the list, and changes neither the verdict nor the common lines"
    with scenarios {
  with_tool(() => {
    command = "sample.csv -q 2000 -v 7535.5"
    full = run_command(command).stdout
    (overview, _) = full.cut_text("\nMatches:")
    expect run_command(command + " -n 0").stdout == overview
    expect run_command(command + " -n 1").stdout
      == overview
        + "\nMatches:\n  1. F-1041#1, F-1041#2, F-1042#1\n  ... and 2 more, which --all lists.\n"
    expect run_command(command + " -n 3").stdout == full
  })
}

test "a limit of 0 leaves just the verdict and the tables" with scenarios {
  stdout = """
    Declared: quantity 1,700, value 6,664.00
    Searched every combination of 4 lines.

    Ambiguous: 2 matches.

    Lines in every match:
      Line   Quantity     Value
      F-1#1       500  6,250.00

    Lines in only some matches:
      Line   Quantity   Value
      F-1#2     1,200  414.00
      F-2#1       800  276.00
      F-2#2       400  138.00

    """
  with_tool(() => {
    expect run_command("- -q 1700 -v 6,664 --limit 0", input: four_lines)
      == CommandResult { stdout }
  })
}

test "50 matches are listed unless all are asked for" with scenarios {
  input = header + List.filled_by(8, i => "A,{i + 1},1,1\n").join("")
  with_tool(() => {
    expect run_command("-q 4 -v 4", input: input).stdout
      .ends_with("and 20 more, which --all lists.\n")
    expect run_command("-q 4 -v 4 --all", input: input).stdout
      .ends_with("  70. A#5, A#6, A#7, A#8\n")
  })
}

// The command line

test "the help is printed whole" with scenarios {
  with_tool(() => {
    outcome = run_command(each("--help", "-h"))
    expect outcome.exit_code == 0 and outcome.stderr == ""
    expect outcome.stdout.starts_with("usage: invoice-finder [options] [FILE]\nFinds which")
    expect outcome.stdout.contains("semicolons") and outcome.stdout.contains("1.234,50")
    expect outcome.stdout.contains("whatever the limit\n  --with NAME ")
    expect outcome.stdout.ends_with("at most N lines in all (1 to 48)\n  -h, --help\n")
  })
}

test "bad input is refused" with scenarios {
  with_tool(() => {
    expect run_command("x -q 1 -v 1") == refused("\"x\": no such file or folder")
    expect run_command("-q 1 -v 1", input: header + "A,1,1,")
      == refused("row 2: the value is blank")
    expect run_command("sample.csv -q 1,5 -v 1")
      == refused("--quantity isn't a number like 1,234.50")
    expect run_command("sample.csv -q 1 -v 1.001") == refused("--value has too many decimal places")
    expect run_command("sample.csv -q 0 -v 0")
      == refused("--quantity and --value can't both be zero")
    expect run_command("sample.csv -q 1").exit_code == 2
    expect run_command("sample.csv -q 1 -v 1 -v 2").exit_code == 2
  })
}

// Conditions

test "named lines are required or ruled out, and each is stated once" with scenarios {
  stdout = """
    Declared: quantity 2,000, value 7,535.50
    Searched every combination of 8 lines.

    Conditions:
      With: F-1041#1, F-1041#2
      Without: F-1043#1, F-1043#2
    Matches without these conditions: 3

    Unique match under these conditions.

    Lines in the match:
      Line      Quantity     Value
      F-1041#1       500  6,250.00
      F-1041#2     1,200    414.00
      F-1042#1       300    871.50

    """
  command = "sample.csv -q 2000 -v 7535.50 --with f-1041#02 --with F-1041 --without F-1043"
  with_tool(() => { expect run_command(command) == CommandResult { stdout } })
}

test "an invoice is taken whole, wherever its rows are" with scenarios {
  input = header + "0041,1,10,20.00\n42,1,10,20.00\n43,1,30,60.00\n42,2,20,40.00\n41,2,20,40.00\n"
  stdout = """
    Declared: quantity 30, value 60.00
    Searched every combination of 5 lines.

    Conditions:
      Whole invoices only
    Matches without these conditions: 5

    Ambiguous: 3 matches under these conditions.

    Lines in every match: none

    Lines in only some matches:
      Line    Quantity  Value
      0041#1        10  20.00
      42#1          10  20.00
      43#1          30  60.00
      42#2          20  40.00
      41#2          20  40.00

    Matches:
      1. 43#1
      2. 42#1, 42#2
      3. 0041#1, 41#2

    """
  command = "-q 30 -v 60.00 --whole-invoices"
  with_tool(() => {
    expect run_command(command, input: input) == CommandResult { stdout }
  })
}

test "all four conditions work together, and an invoice is whole without a line that's ruled out"
    with scenarios {
  input =
    header + "A,1,10,20.00\nA,2,20,40.00\nA,3,0,15.00\nB,1,30,60.00\nC,1,10,20.00\nC,2,20,40.00\n"
  stdout = """
    Declared: quantity 60, value 120.00
    Searched every combination of 6 lines.

    Conditions:
      With: A#1
      Without: A#3
      Whole invoices only
      At most 3 lines
    Matches without these conditions: 5

    Unique match under these conditions.

    Lines in the match:
      Line  Quantity  Value
      A#1         10  20.00
      A#2         20  40.00
      B#1         30  60.00

    """
  command = "-q 60 -v 120.00 --max-lines 3 --whole-invoices --without A#3 --with A#1"
  with_tool(() => {
    expect run_command(command, input: input) == CommandResult { stdout }
  })
}

test "credits, zero lines and required lines all count toward the most lines" with scenarios {
  input = header + "A,1,5,10.00\nB,1,10,20.00\nNC,1,-5,-10.00\nC,1,0,0.00\nD,1,5,10.00\n"
  stdout = """
    Declared: quantity 10, value 20.00
    Searched every combination of 5 lines.

    Conditions:
      With: B#1
      At most 3 lines
    Matches without these conditions: 8

    Ambiguous: 4 matches under these conditions.

    Lines in every match:
      Line  Quantity  Value
      B#1         10  20.00

    Lines in only some matches:
      Line  Quantity   Value
      A#1          5   10.00
      NC#1        -5  -10.00
      C#1          0    0.00
      D#1          5   10.00

    Matches:
      1. B#1
      2. A#1, B#1, NC#1
      3. B#1, C#1
      ... and 1 more, which --all lists.

    """
  command = "-q 10 -v 20.00 --with B --max-lines 3 -n 3"
  with_tool(() => {
    expect run_command(command, input: input) == CommandResult { stdout }
  })
}

test "conditions may leave no match" with scenarios {
  stdout = """
    Declared: quantity 2,000, value 7,535.50
    Searched every combination of 8 lines.

    Conditions:
      At most 1 line
    Matches without these conditions: 3

    No match under these conditions.

    """
  command = "sample.csv -q 2000 -v 7535.50 --max-lines 1"
  with_tool(() => {
    expect run_command(command) == CommandResult { exit_code: 1, stdout }
  })
}

test "conditions that can't be met give no match, and aren't refused" with scenarios {
  (arguments, count) = each(
    ("-v 2 --without A", 2),
    ("-v 2 --with A --max-lines 1", 2),
    ("-v 2 --with A#1 --whole-invoices", 2),
    ("-v 3 --max-lines 48", 0),
  )
  with_tool(() => {
    outcome = run_command("-q 1 {arguments}", input: header + "A,1,1,2\nA,2,1,2")
    expect outcome.exit_code == 1
    expect outcome.stdout.ends_with("conditions: {count}\n\nNo match under these conditions.\n")
  })
}

test "it states every condition, and lists just the matches that meet them all" with scenarios {
  labels: List<Text> = ["A#1", "B#1", "a#2", "C#1", "B#2", "D#1", "A#3", "E#1"]
  units = [1, 2, 1, -1, 0, 1, 0, 2]
  input = header + List.filled_by(8, i => "{labels[i].replace("#", ",")},{units[i]},0\n").join("")
  invoice_sets = [0b0100_0101, 0b0001_0010]

  // Each choice has its arguments, its row of the report, and what it means.
  required = each(("", "", 0), (" --with d --with b#2", "  With: B#2, D#1\n", 0b11_0000))
  ruled_out = each(("", "", 0), (" --without A#2 --without A#02", "  Without: a#2\n", 0b100))
  whole = each(("", "", false), (" --whole-invoices", "  Whole invoices only\n", true))
  most = each(("", "", 8), (" --max-lines 4", "  At most 4 lines\n", 4))

  var unnarrowed = 0, rows = List<Text>()
  for set in 0..256 {
    chosen = List.filled_by(8, i => i).filter(i => (set >> i) & 1 == 1)
    if chosen.sum(i => units[i]) != 3 { continue }
    unnarrowed += 1
    if required.2 & ~set != 0 or ruled_out.2 & set != 0 or chosen.size > most.2 { continue }
    if whole.2 and invoice_sets.any(all => set & all != 0 and (set | ruled_out.2) & all != all) {
      continue
    }

    rows.push("  {rows.size + 1}. {chosen.map(i => labels[i]).join(", ")}\n")
  }

  stated = "{required.1}{ruled_out.1}{whole.1}{most.1}"
  verdict: Text = if rows.size == 1 { "Unique match" } else { "Ambiguous: {rows.size} matches" }
  finding = if stated == "" {
    "{verdict}."
  } else {
    "Conditions:\n{stated}Matches without these conditions: {unnarrowed}\n\n"
      + "{verdict} under these conditions."
  }

  with_tool(() => {
    outcome = run_command("-q 3 -v 0 --all{most.0}{ruled_out.0}{whole.0}{required.0}", input: input)
    expect outcome.stdout.contains("of 8 lines.\n\n{finding}\n")
    if rows.size > 1 {
      expect outcome.stdout.ends_with("\nMatches:\n" + rows.join(""))
    }
  })
}

test "a name has to fit just one invoice or line" with scenarios {
  (option, input) = (each("--with", "--without"), header + "A,1,5,10.00\nA#1,2,6,12.00\n")
  with_tool(() => {
    expect run_command("-q 5 -v 10.00 {option} A#1", input: input)
      == refused("{option} \"A#1\" fits more than one invoice or line")
    expect run_command("-q 5 -v 10.00 {option} A {option} a#02", input: input)
      == refused("{option} \"a#02\" fits no invoice or line")
  })
}

test "the first line that's both required and ruled out is refused" with scenarios {
  names = each(
    "--with F-1042 --without f-1042#002",
    "--without F-1044 --with F-1044#1 --with F-1041 --with f-1042#2 --without F-1042",
  )
  with_tool(() => {
    expect run_command("sample.csv -q 2000 -v 7535.50 {names}")
      == refused("F-1042#2 is both required and ruled out")
  })
}

test "the most lines is a whole number from 1 to 48" with scenarios {
  most = each(
    "0",
    "49",
    "-1",
    "2.5",
    "x",
    "",
    "1e1",
    "0x3",
    "1_0",
    "18446744073709551617",
    "2 --max-lines 3",
  )
  with_tool(() => {
    outcome = run_command("sample.csv -q 2000 -v 7535.50 --max-lines={most}")
    expect outcome.exit_code == 2
      and outcome.stdout == ""
      and outcome.stderr.contains("--max-lines")
  })
}

test "lines that are ruled out are still checked and counted" with scenarios {
  too_many = header + "B,1,1,1\n" + List.filled_by(48, i => "A,{i},1,1\n").join("")
  with_tool(() => {
    expect run_command("-q 1 -v 1 --without B", input: too_many)
      == refused("there are more than 48 invoice lines")
    expect run_command("-q 1 -v 1 --without B", input: header + "A,1,1,1\nB,1,1,")
      == refused("row 3: the value is blank")
  })
}

// Labels

test "two different lines may have the same label" with scenarios {
  input = header + "A#1,2,5,10.00\nA,1#2,6,12.00\nB,1,7,15.00\n"
  stdout = """
    Declared: quantity 7, value 15.00
    Searched every combination of 3 lines.

    Unique match.

    Lines in the match:
      Line  Quantity  Value
      B#1          7  15.00

    """
  with_tool(() => {
    expect run_command("-q 7 -v 15.00", input: input) == CommandResult { stdout }
  })
}

test "a dash from Windows is shown as a dash" with scenarios {
  input = concat([header, "F", [0x96], "1041,1,5,10.00\n"])
  with_tool(() => {
    expect run_command("-q 5 -v 10.00", input: input).stdout
      .ends_with("\n  F\u{2013}1041#1         5  10.00\n")
  })
}

test "a label can't send commands to the terminal" with scenarios {
  with_tool(() => {
    stdout = run_command("-q 1 -v 1", input: header + "\u{1b}[2J,1,1,1\nB,1,1,1").stdout
    expect stdout.contains("  1. \u{fffd}[2J#1\n") and not stdout.contains("\u{1b}")
  })
}

test "a named line can't send commands to the terminal" with scenarios {
  input = header + "A,\u{1b}[2J,1,1"
  with_tool(() => {
    expect run_command("-q 1 -v 1 --with A", input: input).stdout.contains("With: A#\u{fffd}[2J\n")
    expect run_command("-q 1 -v 1 --with A --without A", input: input)
      == refused("A#\u{fffd}[2J is both required and ruled out")
  })
}

test "a control character is replaced alike in the tables and in a full list" with scenarios {
  input = header + "A\u{1b},1,5,10.00\nB,1,5,10.00\nC,1,5,10.00\n"
  stdout = """
    Declared: quantity 5, value 10.00
    Searched every combination of 3 lines.

    Ambiguous: 3 matches.

    Lines in every match: none

    Lines in only some matches:
      Line  Quantity  Value
      A\u{fffd}#1         5  10.00
      B#1          5  10.00
      C#1          5  10.00

    Matches:
      1. A\u{fffd}#1
      2. B#1
      3. C#1

    """
  with_tool(() => {
    expect run_command("-q 5 -v 10 -n 1 --all", input: input) == CommandResult { stdout }
  })
}

// Repeated lines

test "a line that's repeated with other leading zeros is refused" with scenarios {
  short = header + "F-1041,1,500,6250.00\nF-1041,001,500,6250.00\n"
  long = header
    + "F-7,1,3,9.00\n0012345678901234567890123,000010,500,6250.00\n"
    + "12345678901234567890123,10,400,5000.00\n"
  with_tool(() => {
    expect run_command("-q 1000 -v 12500.00", input: short)
      == refused("row 3: this invoice line is already in row 2")
    expect run_command("-q 900 -v 11250.00", input: long)
      == refused("row 4: this invoice line is already in row 3")
  })
}

test "a line that's repeated in another encoding is refused" with scenarios {
  input = concat([header, "AÑO-7,1,5,10.00\nA", [0xd1], "O-7,1,5,10.00\n"])
  with_tool(() => {
    expect run_command("-q 10 -v 20.00", input: input)
      == refused("row 3: this invoice line is already in row 2")
  })
}

test "other zeros tell lines apart, and all are shown as written" with scenarios {
  input = header
    + "F-001,1,1,10.00\nF-1,1,2,20.00\nF-1,010,4,40.00\nF-1,100,8,80.00\n"
    + "F-1,1.1,16,160.00\nF-1,1.10,32,320.00\n0041,000,64,640.00\n"
  stdout = """
    Declared: quantity 101, value 1,010.00
    Searched every combination of 7 lines.

    Unique match.

    Lines in the match:
      Line      Quantity   Value
      F-001#1          1   10.00
      F-1#010          4   40.00
      F-1#1.10        32  320.00
      0041#000        64  640.00

    """
  with_tool(() => {
    expect run_command("-q 101 -v 1010.00", input: input) == CommandResult { stdout }
  })
}

// Separators

test "semicolons are read from standard input, with amounts in our style" with scenarios {
  input = "\"Valor\";\"Cantidad\";\"Factura\";\"Partida\"\n6,250.00;500;F-1;1\n"
    + "414.00;1200;F-1;2\n;;;\n414;1200;F-2;1\n"
  stdout = """
    Declared: quantity 1,700, value 6,664.00
    Searched every combination of 3 lines.

    Ambiguous: 2 matches.

    Lines in every match:
      Line   Quantity     Value
      F-1#1       500  6,250.00

    Lines in only some matches:
      Line   Quantity   Value
      F-1#2     1,200  414.00
      F-2#1     1,200  414.00

    Matches:
      1. F-1#1, F-1#2
      2. F-1#1, F-2#1

    """
  with_tool(() => {
    expect run_command("-q 1700 -v 6664.00", input: input) == CommandResult { stdout }
  })
}

test "a file with commas may have more semicolons than commas" with scenarios {
  input = "invoice,line,part;size;finish;lot;bin;box,quantity,value\n"
    + "F-1,1,Bolt;M6;zinc;7;2;9,10,12.50\nF-1,2,Nut;M6;zinc;7;2;9,20,8.00\n"
  stdout = """
    Declared: quantity 10, value 12.50
    Searched every combination of 2 lines.

    Unique match.

    Lines in the match:
      Line   Quantity  Value
      F-1#1        10  12.50

    """
  with_tool(() => {
    expect run_command("-q 10 -v 12.50", input: input) == CommandResult { stdout }
  })
}

test "conditions work on a file with semicolons" with scenarios {
  input = semicolon_header + "A;1;10;25,50\nA;2;20;51,00\nB;1;30;76,50\nB;2;5;12,75\n"
  stdout = """
    Declared: quantity 30, value 76.50
    Searched every combination of 4 lines.

    Conditions:
      Whole invoices only
    Matches without these conditions: 2

    Unique match under these conditions.

    Lines in the match:
      Line  Quantity  Value
      A#1         10  25.50
      A#2         20  51.00

    """
  with_tool(() => {
    expect run_command("-q 30 -v 76.50 --whole-invoices", input: input) == CommandResult { stdout }
  })
}

// Styles and two-way amounts

test "a supplier's file is read with its decimal commas" with scenarios {
  supplier =
    "invoice;line;description;quantity;value\r\nF-1041;1;Wire harness, long;500;6.250,00\r\n"
      + "F-1041;2;Connector;1200;414,00\r\nF-1042;1;\"Relay; 12 V\";300;871,50\r\n"
  stdout = """
    Declared: quantity 800, value 7,121.50
    Searched every combination of 3 lines.

    Unique match.

    Lines in the match:
      Line      Quantity     Value
      F-1041#1       500  6,250.00
      F-1042#1       300    871.50

    """
  with_tool(() => {
    scenarios.write_file("supplier.csv", supplier)
    expect run_command("supplier.csv -q 800 -v 7121.50") == CommandResult { stdout }
  })
}

test "swapped amounts are reported in our style, and line numbers as they were written"
    with scenarios {
  input = semicolon_header + "R-7;1.1;2,5;$1.234.567,89\nR-7;1.2;10;40\nNC-3;1;-0,25;-$1.234,50\n"
  stdout = """
    Declared: quantity 2.25, value 1,233,333.39
    Searched every combination of 3 lines.

    Unique match.

    Lines in the match:
      Line     Quantity         Value
      R-7#1.1       2.5  1,234,567.89
      NC-3#1      -0.25     -1,234.50

    """
  with_tool(() => {
    expect run_command("-q 2.25 -v 1233333.39", input: input) == CommandResult { stdout }
  })
}

test "a file with commas and the declaration take only our style" with scenarios {
  input = semicolon_header + "F-1;1;10;12,50\n"
  with_tool(() => {
    expect run_command("-q 10 -v 12.50", input: header + "F-1,1,10,\"12,50\"\n")
      == refused("row 2: the value isn't a number like 1,234.50")
    expect run_command("-q 10 -v 12,50", input: input)
      == refused("--value isn't a number like 1,234.50")
    expect run_command("-q 10,0 -v 12.50", input: input)
      == refused("--quantity isn't a number like 1,234.50")
  })
}

test "a file that mixes the styles, or could have either, is refused" with scenarios {
  with_tool(() => {
    expect run_command(
      "-q 10 -v 12.50",
      input: semicolon_header + "F-1;1;10;12,50\nF-1;2;20;8.75\n",
    ) == refused("row 3: the value isn't a number like 1.234,50")
    expect run_command(
      "-q {each("1200", "1.2")} -v 414",
      input: semicolon_header + "F-1;1;1.200;414\n",
    ) == unclear_style("row 2: the quantity 1.200", "414,00", "414.00")
  })
}

test "the refusal of an unclear style says what each choice means" with scenarios {
  input = semicolon_header + "F-1;1;1.200;414\nF-2;1;800;276\nF-2;2;400;138\n"
  with_tool(() => {
    expect run_command("-q 1200 -v 414", input: input)
      == unclear_style("row 2: the quantity 1.200", "414,00", "414.00")
    expect run_command("-q 1200 -v 414", input: input.replace(";414", ";414,00")).stdout
      .contains("Ambiguous: 2 matches.")
  })
}

test "a value with too many places for one style doesn't choose the other" with scenarios {
  first_row = each("F-1;1;2;12,345\n", "F-1;1;2;12,345\nF-2;1;1;12.345\n")
  last_row = "F-1;2;10,000;414,000\n"
  with_tool(() => {
    expect run_command("-q 10 -v 414", input: semicolon_header + "F-1;1;2,500;12,345\n" + last_row)
      == unclear_style("row 2: the quantity 2,500", "414.00", "414,00")
    expect run_command("-q 10 -v 414", input: semicolon_header + first_row + last_row)
      == unclear_style("row 2: the value 12,345", "414.00", "414,00")
  })
}

test "the first two-way amount is named, and a row's quantity comes before its value"
    with scenarios {
  (input, amount) = each(
    ("value;quantity;invoice;line\n7;5;A;1\n6.250;1.200;A;2\n", "row 3: the quantity 1.200"),
    (semicolon_header + "A;1;1;1.234\nA;2;1;1,234\n", "row 2: the value 1.234"),
  )
  with_tool(() => {
    expect run_command("-q 1 -v 1", input: input) == unclear_style(amount, "414,00", "414.00")
  })
}

test "a repeated line is named before an unclear style or an unknown name" with scenarios {
  with_tool(() => {
    expect run_command("-q 1 -v 1 --with Z", input: semicolon_header + "A;1;1.200;7\na;01;1;1\n")
      == refused("row 3: this invoice line is already in row 2")
  })
}

test "a value of 6.250 is refused as 6.251 is, and not read as 6.25" with scenarios {
  last = each("0", "1")
  semicolons = semicolon_header + "F-1;1;500;6.25{last}\nF-1;2;20;414.00\nF-2;1;500;6250\n"
  commas = header + "F-1,1,20,414.00\nF-1,2,500,6.25{last}\nF-2,1,500,6250\n"
  with_tool(() => {
    expect run_command("-q 500 -v 6250", input: semicolons)
      == refused("row 3: the value isn't a number like 1.234,50")
    expect run_command("-q 500 -v 6250", input: semicolons.replace(".", ","))
      == refused("row 3: the value isn't a number like 1,234.50")
    expect run_command("-q 500 -v 6250", input: commas)
      == refused("row 3: the value has too many decimal places")
    expect run_command("-q 500 -v 6.25{last}", input: header + "F-1,1,500,6250.00\n")
      == refused("--value has too many decimal places")
  })
}

// Ditto marks and totals

test "ditto marks that would merge two rows are refused" with scenarios {
  in_the_middle = "invoice,line,description,quantity,value\nF-1,1,Bolt,10,100.00\n"
    + "F-1,2,\",20,250.00\nF-1,3,\",30,475.00\n"
  at_the_end = "invoice,line,quantity,value,description\r\nF-1,1,10,100.00,Bolt\r\n"
    + "F-1,2,20,250.00,\"\r\nF-1,3,20,250.00,\"\r\n"
  refusal = refused(ditto_refusal(3))
  with_tool(() => {
    expect run_command("-q 30 -v 475.00", input: in_the_middle) == refusal
    expect run_command("-q 20 -v 250.00", input: at_the_end) == refusal
  })
}

test "a saved ditto mark and other quoted cells are read" with scenarios {
  input = "invoice,line,description,quantity,value\nF-1,1,\"Bolt,\nzinc\",10,100.00\n"
    + "F-1,2,\"\"\"\",20,250.00\nF-1,3,\", spare\",30,475.00\n"
  stdout = """
    Declared: quantity 40, value 575.00
    Searched every combination of 3 lines.

    Unique match.

    Lines in the match:
      Line   Quantity   Value
      F-1#1        10  100.00
      F-1#3        30  475.00

    """
  with_tool(() => {
    expect run_command("-q 40 -v 575.00", input: input) == CommandResult { stdout }
  })
}

test "a ditto mark that's saved as an invoice number can't escape the conditions" with scenarios {
  input = semicolon_header + "F-1;1;10;100\n{each(`""""`, "”")};2;20;250\n"
  with_tool(() => {
    expect run_command("-q 20 -v 250 {each("--without F-1", "--whole-invoices")}", input: input)
      == refused(no_invoice_refusal(3))
  })
}

test "a subtotal isn't used as a line" with scenarios {
  input = header + "A,1,5,10\nA,2,7,20\nA,{each("Total", "SubTotal:")},12,30\n"
  with_tool(() => {
    expect run_command("-q 17 -v 40" + each("", " --without A"), input: input)
      == refused(total_refusal(4))
  })
}

test "a total is called one, even with blank cells" with scenarios {
  with_tool(() => {
    expect run_command("-q 5 -v 10", input: header + "A,1,5,10\n,Total,,10\n")
      == refused(total_refusal(3))
  })
}

test "other words for a ditto mark or a total are read as numbers" with scenarios {
  input = header + "A,1,5,10.00\nidem,2,7,20.00\nA,Suma,12,30.00\n"
  stdout = """
    Declared: quantity 7, value 20.00
    Searched every combination of 3 lines.

    Conditions:
      Without: A#1, A#Suma
    Matches without these conditions: 1

    Unique match under these conditions.

    Lines in the match:
      Line    Quantity  Value
      idem#2         7  20.00

    """
  with_tool(() => {
    expect run_command("-q 7 -v 20 --without A --limit 0", input: input) == CommandResult { stdout }
  })
}

test "rows that only resemble a total, a ditto mark or an unclear amount are read" with scenarios {
  input = "invoice;line;description;quantity;value\nTOTAL-7;A;Total station;1.200;6.250\n"
    + "F-1;-;\"\"\"\";2,500;6250,000\nÑ;2;Bolt;1;6,2500\nF-2;1;Nut;20;414,00\n"
  stdout = """
    Declared: quantity 1,203.5, value 12,506.25
    Searched every combination of 4 lines.

    Unique match.

    Lines in the match:
      Line       Quantity     Value
      TOTAL-7#A     1,200  6,250.00
      F-1#-           2.5  6,250.00
      Ñ#2               1      6.25

    """
  with_tool(() => {
    expect run_command("-q 1203.500 -v 12506.2500", input: input) == CommandResult { stdout }
  })
}

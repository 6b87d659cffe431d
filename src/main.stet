// invoice-finder [FILE] --quantity UNITS --value AMOUNT [--limit N | --all]
//
// Exits with 0 if there's a match, 1 if there's none, and 2 for bad input or lost output.
import cli
import io
import system
import ./amounts { Money, Quantity, Totals }
import ./invoices { Line }
import ./report
import ./search

// Finds which invoice lines add up to a customs declaration. FILE, or else standard input, is a CSV
// with the columns invoice, line, quantity and value, and up to 48 lines.
data Options {
  file: cli.FileOrDash?,
  quantity: Text,    // the declared quantity
  value: Text,       // the declared value
  limit: Size = 50,  // list at most N matches
  all: Bool,         // list every match, whatever the limit
}

Options is cli.Cli {
  file as "FILE",
  quantity as "-q --quantity UNITS",
  value as "-v --value AMOUNT",
  limit as "-n --limit N"
}

type Failure { message: Text }

fn read_declaration(options: Options) -> Totals {
  declared = Totals {
    quantity: read_amount<Quantity>("--quantity", options.quantity),
    value: read_amount<Money>("--value", options.value),
  }

  // Taking no lines at all would match this.
  if declared == Totals {} {
    fail Failure { message: "--quantity and --value can't both be zero" }
  }

  declared
}

fn read_amount<D: Decimal>(option: Str, text: Str) -> D {
  amounts.parse<D>(text) catch error { fail Failure { message: "{option} {error.message}" } }
}

fn read_lines(file: cli.FileOrDash?) -> List<Line> {
  bytes = io.reader_or_stdin(file?.path()).read_all() catch error {
    fail Failure { message: "{error}" }
  }

  invoices.parse(bytes) catch problem { fail Failure { message: problem.message() } }
}

fn run(options: Options) -> u8 {
  // The report is of a search of the lines and the declaration that were read.
  claim before report.write(shown, found, _, _) {
    (any read_lines returned given { given == shown })
      and (any read_declaration returned given { given == found.declared })
      and found.lines == shown.map(line => line.totals)
  }

  // With --all, the limit leaves no match out.
  claim before report.write(_, found, most, _) {
    if options.all { most >= found.summary.count } else { most == options.limit }
  }

  claim if succeeds { report.write returned _ }
  claim if succeeds {
    any search.find_matches returned found {
      result == if found.summary.count == 0 { 1 } else { 0 }
    }
  }

  declared = read_declaration(options)
  lines = read_lines(options.file)
  matches = search.find_matches(lines.map(line => line.totals), declared)
  limit = if options.all { matches.summary.count } else { options.limit }
  io.with_stdout(add => report.write(lines, matches, limit, add)) catch error {
    fail lost_output(error)
  }

  if matches.summary.count == 0 { 1 } else { 0 }
}

fn print_help(help: [LogLine]) -> u8 {
  io.with_stdout(add => for line in help { add("{line}\n") }) catch error {
    return report_failure(lost_output(error))
  }

  0
}

fn lost_output(error: io.Error) -> Failure {
  Failure { message: "the output is incomplete: {error}" }
}

fn report_failure(failure: Failure) -> u8 {
  io.report(2, "invoice-finder: {system.unquoted_line(failure.message)}")
}

fn main() -> u8 {
  // If cli printed the help itself, losing it would exit with 101.
  options = cli.read<Options>("invoice-finder", reject_repeats: true, prints_help: false) catch e {
    return if e.reason is :help { print_help(e.help) } else { cli.report(e) }
  }

  run(options) catch failure { report_failure(failure) }
}

// invoice-finder [FILE] --quantity UNITS --value AMOUNT [--limit N | --all]
//   [--with NAME]... [--without NAME]... [--whole-invoices] [--max-lines N]
//
// Exits with 0 if there's a match, 1 if there's none, and 2 for bad input or lost output.
import cli
import io
import masks
import system
import ./amounts { Money, Quantity, Totals }
import ./conditions { Conditions, LineCount }
import ./invoices { Line }
import ./line_names
import ./line_sets { LineSet }
import ./report
import ./search

// Finds which invoice lines add up to a customs declaration. FILE, or else standard input, is a CSV
// with the columns invoice, line, quantity and value, and up to 48 lines. It may have commas or
// semicolons between its cells. Amounts are written as 1,234.50, but a file with semicolons may
// have them all as 1.234,50 instead. To narrow the matches, give any of the conditions --with,
// --without, --whole-invoices and --max-lines, which the report then states. A NAME is one line, as
// in F-1041#2, or an invoice number, which means all its lines.
data Options {
  file: cli.FileOrDash?,
  quantity: Text,         // the declared quantity
  value: Text,            // the declared value
  limit: Size = 50,       // list at most N matches
  all: Bool,              // list every match, whatever the limit
  required: List<Text>,   // a match must have these lines
  ruled_out: List<Text>,  // a match must have none of these lines
  whole_invoices: Bool,   // a match has all or none of an invoice's lines that aren't ruled out
  max_lines: LineCount?,  // a match has at most N lines in all
}

Options is cli.Cli {
  file as "FILE",
  quantity as "-q --quantity UNITS",
  value as "-v --value AMOUNT",
  limit as "-n --limit N",
  required as "--with NAME",
  ruled_out as "--without NAME",
  max_lines as "--max-lines N"
}

type Failure { message: Text }

fn read_declaration(options: Options) -> Totals {
  declared = Totals {
    quantity: read_amount<Quantity>("--quantity", options.quantity),
    value: read_amount<Money>("--value", options.value),
  }

  // Taking no lines at all would match this.
  if declared == Totals {} {
    fail Failure { message: "--quantity and --value can't both be zero" }
  }

  declared
}

fn read_amount<D: Decimal>(option: Str, text: Str) -> D {
  amounts.parse<D>(text) catch error { fail Failure { message: "{option} {error.message()}" } }
}

fn read_lines(file: cli.FileOrDash?) -> List<Line> {
  bytes = io.reader_or_stdin(file?.path()).read_all() catch error {
    fail Failure { message: "{error}" }
  }

  invoices.parse(bytes) catch problem { fail Failure { message: problem.message() } }
}

fn read_conditions(options: Options, lines: [Line]) -> Conditions {
  required = read_names("--with", options.required, lines)
  ruled_out = read_names("--without", options.ruled_out, lines)
  if required & ruled_out != 0 {
    first = lines[masks.first_set_bit(required & ruled_out)]
    fail Failure { message: "{first.label()} is both required and ruled out" }
  }

  var known = Conditions { required, ruled_out, max_lines: options.max_lines }
  if options.whole_invoices {
    known.invoices_to_keep_whole = lines.map(line => line.id.key.invoice)
  }

  known
}

fn read_names(option: Str, names: [Text], lines: [Line]) -> LineSet {
  var named: LineSet = 0
  for name in names {
    named |= line_names.lines_named(lines, name) catch error {
      fail Failure { message: "{option} \"{name}\" {error.message}" }
    }
  }

  named
}

fn run(options: Options) -> u8 {
  // The report is of a search of the lines, the declaration and the conditions that were read.
  claim before report.write(shown, found, _, _) {
    (any read_lines returned given { given == shown })
      and (any read_declaration returned given { given == found.declared })
      and (any read_conditions returned given { given == found.conditions })
      and found.lines == shown.map(line => line.totals)
  }

  // With --all, the limit leaves no match out.
  claim before report.write(_, found, most, _) {
    if options.all { most >= found.summary.count } else { most == options.limit }
  }

  claim if succeeds { report.write returned _ }
  claim if succeeds {
    any search.Matches.under returned found {
      result == if found.summary.count == 0 { 1 } else { 0 }
    }
  }

  declared = read_declaration(options)
  lines = read_lines(options.file)
  known = read_conditions(options, lines)
  matches = search.find_matches(lines.map(line => line.totals), declared).under(known)
  limit = if options.all { matches.summary.count } else { options.limit }
  io.with_stdout(add => report.write(lines, matches, limit, add)) catch error {
    fail lost_output(error)
  }

  if matches.summary.count == 0 { 1 } else { 0 }
}

fn print_help(help: [LogLine]) -> u8 {
  io.with_stdout(add => for line in help { add("{line}\n") }) catch error {
    return report_failure(lost_output(error))
  }

  0
}

fn lost_output(error: io.Error) -> Failure {
  Failure { message: "the output is incomplete: {error}" }
}

fn report_failure(failure: Failure) -> u8 {
  io.report(2, "invoice-finder: {system.unquoted_line(failure.message)}")
}

fn main() -> u8 {
  // If cli printed the help itself, losing it would exit with 101.
  options = cli.read<Options>("invoice-finder", reject_repeats: true, prints_help: false) catch e {
    return if e.reason is :help { print_help(e.help) } else { cli.report(e) }
  }

  run(options) catch failure { report_failure(failure) }
}

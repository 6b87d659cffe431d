// invoice-finder [FILE] --quantity UNITS --value AMOUNT
//
// Exits with 0 if there's a match, 1 if there's none, and 2 if the input is refused.
import cli
import io
import system
import ./amounts { Money, Quantity, Totals }
import ./invoices { Line }
import ./report
import ./search

// Finds which invoice lines add up to a customs declaration. FILE, or else standard input, is a CSV
// with the columns invoice, line, quantity and value, and up to 48 lines.
data Options {
  file: cli.FileOrDash?,
  quantity: Text,  // the declared quantity
  value: Text,     // the declared value
}

Options is cli.Cli {
  file as "FILE", quantity as "-q --quantity UNITS", value as "-v --value AMOUNT"
}

type Refusal { message: Text }

fn read_declaration(options: Options) -> Totals {
  declared = Totals {
    quantity: read_amount<Quantity>("--quantity", options.quantity),
    value: read_amount<Money>("--value", options.value),
  }

  // Taking no lines at all would match this.
  if declared == Totals {} {
    fail Refusal { message: "--quantity and --value can't both be zero" }
  }

  declared
}

fn read_amount<D: Decimal>(option: Str, text: Str) -> D {
  amounts.parse<D>(text) catch error { fail Refusal { message: "{option} {error.message}" } }
}

fn read_lines(file: cli.FileOrDash?) -> List<Line> {
  bytes = io.reader_or_stdin(file?.path()).read_all() catch error {
    fail Refusal { message: "{error}" }
  }

  invoices.parse(bytes) catch problem { fail Refusal { message: problem.message() } }
}

fn run(options: Options) -> u8 {
  declared = read_declaration(options)
  lines = read_lines(options.file)
  matches = search.find_matches(lines.map(line => line.totals), declared)
  Console.print(report.overview(lines, declared, matches.summary).trim_end())
  if matches.summary.count == 0 { 1 } else { 0 }
}

fn main() -> u8 {
  options = cli.read<Options>("invoice-finder", reject_repeats: true) catch e {
    return cli.report(e)
  }

  run(options) catch refusal {
    io.report(2, "invoice-finder: {system.unquoted_line(refusal.message)}")
  }
}

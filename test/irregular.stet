// Runs the built program, $PROGRAM, on irregular files of 19 to 48 lines, and compares its reports
// with a plain search's. This shares no code with the program.
import exec { any_argument }
import io
import random { Rng }
import system

// A quantity in thousandths, and a value in cents.
data Amounts { quantity: Int = 0, value: Int = 0 }

fn Amounts.plus(self, other: Amounts) -> Amounts {
  Amounts { quantity: @quantity + other.quantity, value: @value + other.value }
}

fn Amounts.negated(self) -> Amounts { Amounts { quantity: -@quantity, value: -@value } }

type Kind = many_prices | one_price | packs | three_products | largest

// The price is in cents for a whole unit.
fn priced(quantity: Int, price: Int) -> Amounts {
  Amounts { quantity, value: (quantity * price + 500) / 1000 }
}

fn ordinary_line(edit rng: Rng, kind: Kind, price: Int) -> Amounts {
  match kind {
    :many_prices => priced(1 + rng.below(5_000_000), 10 + rng.below(2000))
    :one_price => priced(1 + rng.below(5000), price)
    :packs => priced(125 * (1 + rng.below(40)), price)
    :three_products => priced(2500 * (1 + rng.below(8)), price << (2 * rng.below(3)))
    :largest => Amounts { quantity: rng.below(10.pow(15)), value: rng.below(10.pow(14)) }
  }
}

fn irregular_lines(edit rng: Rng, kind: Kind, size: Int) -> List<Amounts> {
  (price, rarity) = (10 + rng.below(2000), 16 << rng.below(3))
  var lines = List<Amounts>()
  while lines.size < size {
    line = ordinary_line(edit rng, kind, price)
    match rng.below(rarity) {
      0 => lines.push(Amounts {})
      1 => lines.extend([line, line])
      2 => lines.extend([line, line.negated()])
      3 => lines.push(Amounts { value: rng.below(7) - 3 })  // an adjustment for rounding
      4 | 5 => lines.push(line.negated())
      else => lines.push(line)
    }
  }

  lines.truncate(size)
  rng.shuffle(edit lines)
  lines
}

// Declares the total of some of the lines, and sometimes a little more in one figure.
fn declaration(edit rng: Rng, lines: [Amounts]) -> Amounts {
  var declared = Amounts { quantity: Int(rng.below(8) == 0), value: Int(rng.below(8) == 0) }
  share = 1 + rng.below(9)
  for line in lines {
    if rng.below(10) < share { declared = declared.plus(line) }
  }

  if declared == Amounts {} { declaration(edit rng, lines) } else { declared }
}

// That's more than the program holds, so it has to search again for some.
const max_listed = 20_000

// Some sets of lines, in which bit i stands for line i.
data Sets { count: Int = 0, in_every: Int = -1, in_any: Int = 0, first: List<Int> = [] }

// Takes in each of the other sets, with some more lines.
fn Sets.add(edit self, other: Sets, more: Int) {
  @count += other.count
  @in_every &= other.in_every | more
  @in_any |= other.in_any | more
  for set in other.first.first_items(max_listed - @first.size) { @first.push(set | more) }
}

fn all_totals(lines: [Amounts]) -> List<Amounts> {
  var totals: List<Amounts> = [Amounts {}]
  for line in lines { totals += totals.map(total => total.plus(line)) }
  totals
}

// Visits every set of the lines in rising order, with its totals.
fn each_set(lines: [Amounts], visit: fn(Int, Amounts)) {
  lows = all_totals(lines[..lines.size / 2])
  for i, high in all_totals(lines[lines.size / 2..]) {
    for j, low in lows { visit(i * lows.size + j, high.plus(low)) }
  }
}

fn plain_search(lines: [Amounts], declared: Amounts) -> Sets {
  middle = min(lines.size / 2, 22)  // Any more would take gigabytes.
  empty_set = Sets { count: 1, in_every: 0, first: [0] }
  var stored = Map<Amounts, Sets>(), matches = Sets {}
  each_set(
    lines[..middle],
    (set, total) => stored.get_or_insert(total, Sets {}).add(empty_set, set),
  )
  each_set(lines[middle..], (set, total) => {
    if stored.get(declared.plus(total.negated())) is some(rest) { matches.add(rest, set << middle) }
  })

  matches
}

fn labels(set: Int) -> List<Text> {
  List.filled_by(48, i => i).filter(i => (set >> i) & 1 == 1).map(i => "A#{i}")
}

fn section(heading: Str, set: Int) -> List<Text> {
  if set == 0 { ["{heading}: none"] } else { ["{heading}:", "Line"].list() + labels(set) }
}

fn expected_outline(matches: Sets) -> List<Text> {
  if matches.count == 0 { return ["No match."] }

  var rows: List<Text> = ["Unique match."]
  if matches.count == 1 {
    return rows + section("Lines in the match", matches.in_every)
  }

  rows = ["Ambiguous: {matches.count.with_commas()} matches."]
  rows += section("Lines in every match", matches.in_every)
  rows += section("Lines in only some matches", matches.in_any & ~matches.in_every)
  rows.push("Matches:")
  for i, set in matches.first { rows.push("{i + 1}. {labels(set).join(", ")}") }
  unlisted = matches.count - matches.first.size
  if unlisted > 0 {
    rows.push("... and {unlisted.with_commas()} more, which --all lists.")
  }

  rows
}

// Returns a report's rows from the verdict on, with only the first column of each table.
fn outline(report: Str) -> List<Text> {
  var rows = List<Text>()
  for row in report.lines()[2..] {
    if not row.is_empty() { rows.push(row.trim().cut_text("  ").0) }
  }

  rows
}

type Quantity = Decimal(3)
type Money = Decimal(2)

fn figures(amounts: Amounts) -> (Text, Text) {
  (Quantity.units(amounts.quantity).text(), Money.units(amounts.value).text())
}

fn is_report_right(lines: [Amounts], declared: Amounts) -> Bool {
  var input = "invoice,line,quantity,value\n"
  for i, line in lines { input.add("A,{i},{figures(line).0},{figures(line).1}\n") }
  io.save("in", input, durable: false)

  program = Env.get("PROGRAM") else panic("PROGRAM isn't set")
  (quantity, value) = figures(declared)
  run = exec.run(
    "env {any_argument(program)} in --quantity={any_argument(quantity)} --value={any_argument(value)} -n {max_listed}",
    timeout: 60s,
    max_output_bytes: 64 << 20,
  )
  expected = expected_outline(plain_search(lines, declared))
  if outline(run.unchecked_output.utf8_lossy()) == expected { return true }

  Console.print(
    "{input}-q {quantity} -v {value} should give:\n{expected.first_items(60).join("\n")}"
  )
  false
}

fn main() -> u8 {
  var rng = random.new(20_270_108)
  for size in List.filled_by(18, i => 19 + i) + [38, 40, 43, 48] {
    for kind in Kind.all {
      lines = irregular_lines(edit rng, kind, size)
      if not is_report_right(lines, declaration(edit rng, lines)) { return 1 }
    }
  }

  0
}

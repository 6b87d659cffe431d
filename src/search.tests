import random { Rng }
import sim
import tasks
import ./amounts { Money, Quantity }
import ./helpers { Small, plain_subsets, totals_of }

// The plain version, which tries every combination.
fn plain_matches(lines: [(Int, Int)], declared: (Int, Int)) -> List<u64> {
  List.filled_by(1 << lines.size, set => u64(set)).filter(set => plain_sum(lines, set) == declared)
}

fn plain_sum(lines: [(Int, Int)], set: u64) -> (Int, Int) {
  var units = 0, cents = 0
  for i, line in lines {
    if (set >> i) & 1 == 1 { (units, cents) = (units + line.0, cents + line.1) }
  }

  (units, cents)
}

fn Matches.first(self, limit: Int) -> List<LineSet> {
  var listed = List<LineSet>()
  @each(limit, found => listed.push(found))
  listed
}

// This divides even a few lines' subsets into many slices, and holds too few matches to list them
// without searching again.
const tiny_slices = Tuning { slice_size: 4, places_per_subset: 0, slots_per_subset: 0, max_kept: 3 }

// All but the first make a few lines take the paths that many lines do.
const tunings = [
  Tuning {},
  Tuning { slots_per_subset: 0 },
  tiny_slices,
  Tuning { slots_per_subset: 1000 },
  Tuning { slots_per_subset: 1000, max_steps: 0 },
]

fn expect_same_as_plain(lines: [(Int, Int)], declared: (Int, Int)) {
  expected = plain_matches(lines, declared)
  totals = lines.map(((units, cents)) => totals_of(units, cents))
  for tuning in tunings {
    expect_exactly(find_matches(totals, totals_of(declared.0, declared.1), tuning), expected)
  }
}

fn expect_exactly(matches: Matches, expected: List<u64>) {
  expect matches.first(Int.max_value()) == expected
  for limit in 0..4 { expect matches.first(limit) == expected.first_items(limit) }
  expect matches.summary.count == expected.size
  for line in 0..64 {
    times_used = expected.count(set => (set >> line) & 1 == 1)
    expect ((matches.summary.in_any >> line) & 1 == 1) == (times_used > 0)
    expect ((matches.summary.in_every >> line) & 1 == 1)
      == (times_used > 0 and times_used == expected.size)
  }
}

test "it agrees with the plain version when many subsets tie" (
  figures: List<(Small, Small)>,
  units: Small,
  cents: Small,
) {
  lines = figures.first_items(11).map(line => (Int(line.0), Int(line.1)))
  expect_same_as_plain(lines, (units, cents))
}

test "it agrees with the plain version when some lines are known to match" (
  figures: List<(i32, i32)>,
  chosen: u16,
) {
  lines = figures.first_items(11).map(line => (Int(line.0), Int(line.1)))
  expect_same_as_plain(lines, plain_sum(lines, chosen))
}

test "it agrees with the plain version on 14 to 17 lines, whether many subsets tie or few" {
  var rng = random.new(each(1, 2))
  spread = each(2, 10, 1000)
  lines = List.filled_by(each(14..=17), _ => (rng.below(spread) + 1, rng.below(spread) - 1))
  expect_same_as_plain(lines, plain_sum(lines, u64(rng.below(1 << lines.size))))
}

// A plain search for more lines, which keeps all of the first half's subsets in one Map.
fn plain_search(lines: [Totals], declared: Totals) -> List<u64> {
  (subsets, middle) = (singletons(lines), lines.size / 2)
  stored = plain_subsets(subsets[..middle]).group_by(subset => subset.totals)
  var matches = List<u64>()
  for second in plain_subsets(subsets[middle..]) {
    firsts = stored.get(declared.minus(second.totals)) else continue
    for first in firsts { matches.push(first.lines | second.lines) }
  }

  matches
}

// Declares the total of some of the lines, or a cent more.
fn expect_same_as_plain_search(lines: [Totals]) {
  var declared = totals_of(0, Sim.below(2))
  share = Sim.below(8)
  for line in lines {
    if Sim.below(9) <= share { declared = declared.plus(line) }
  }

  expected = plain_search(lines, declared)
  for tuning in tunings {
    expect_exactly(find_matches(lines, declared, tuning), expected)
  }
}

test "it agrees with a plain search on lines like those of real invoices" (seed: u32) {
  var rng = random.new(seed)
  prices = List.filled_by(sim.one_of([1, 2, 100]), _ => 1000 + rng.below(199_001))
  (pack, most_packs) = sim.one_of([(1, 5000), (50, 40)])
  credits = sim.one_of([0, most_packs / 4])
  expect_same_as_plain_search(List.filled_by(Sim.below(19), _ => {
    units = pack * (rng.below(most_packs) + 1 - credits)
    totals_of(units, (units * prices[rng.below(prices.size)] + 50) / 100)
  }))
}

test "it agrees with a plain search on the largest amounts" (figures: List<(Small, Small, Small)>) {
  expect_same_as_plain_search(figures.first_items(12).map(((units, cents, change)) => Totals {
    quantity: Quantity.units(33_333_333_333_333_332 * units + change),
    value: Money.units(3_333_333_333_333_332 * cents - change),
  }))
}

// The proofs say nothing of a search that stops at a guard, as an overflow would.
test "it agrees with a plain search when tiny and huge amounts are mixed" (seed: u32) {
  var rng = random.new(seed)
  scales = List.filled_by(2, _ => (10.pow(rng.below(18)), 10.pow(rng.below(17))))
  expect_same_as_plain_search(List.filled_by(Sim.below(13), _ => {
    (most_units, most_cents) = scales[rng.below(2)]
    Totals {
      quantity: Quantity.units(rng.below(2 * most_units - 1) - most_units + 1),
      value: Money.units(rng.below(2 * most_cents - 1) - most_cents + 1),
    }
  }))
}

test "it agrees with a plain search when tiny and huge lines have one price" (seed: u32) {
  var rng = random.new(seed)
  (huge, price) = (each(5_000_000, 100_000_000_000), rng.below(100))
  for size in 0..9 {
    expect_same_as_plain_search(List.filled_by(size, _ => {
      units = huge * rng.below(2) + rng.below(4)
      totals_of(units, units * price)
    }))
  }
}

test "a line isn't used twice to reach double its amounts" {
  lines = [totals_of(5, 100), totals_of(7, 300), totals_of(90, 9000)]
  line = lines[each(0..3)]
  expect find_matches(lines, line.plus(line)).summary.count == 0
}

test "one figure alone doesn't make a match" {
  declared = each(totals_of(12, 401), totals_of(13, 400))
  expect find_matches([totals_of(5, 100), totals_of(7, 300)], declared).summary.count == 0
}

test "every way to choose 18 of 36 equal lines is counted" {
  matches = find_matches(List.filled(36, totals_of(1, 100)), totals_of(18, 1800))
  expect matches.summary == Summary { count: 9_075_135_300, in_any: (1 << 36) - 1 }
  expect matches.first(1) == [(1 << 18) - 1]
}

test "a few small lines among huge ones are searched in little memory" {
  huge = 100_000_000_000
  lines = [1, 2, huge, huge + 10, huge + 25].map(units => totals_of(units, 100 * units))
  expect_exactly(find_matches(lines, lines[0].plus(lines[4])), [0b10001])
}

test "lines of zeros among huge ones are searched in little memory" {
  lines = [
    (1_579_495_143, 14),
    (1_293_896_650, 0),
    (1_579_495_143, 0),
    (0, 0),
    (0, 0),
    (0, 0),
    (1_010_876_883, 0),
    (0, 0),
    (902_568_653, 13),
    (902_568_653, 11),
    (14, 3),
  ]
  expect_same_as_plain(lines, lines[0])
}

// The conditions, in the words of their specification.
fn plainly_meets(conditions: Conditions, set: u64) -> Bool {
  if conditions.required & ~set != 0 or conditions.ruled_out & set != 0 { return false }
  if set.count_ones() > (conditions.max_lines else 48) { return false }

  var invoices = Map<Text, u64>()
  for i, invoice in conditions.invoices_to_keep_whole else [] {
    invoices.get_or_insert(invoice, 0) |= (u64(1) << i) & ~conditions.ruled_out
  }

  invoices.all((_, lines) => set & lines == 0 or set & lines == lines)
}

fn random_conditions(edit rng: Rng, line_count: Int) -> Conditions {
  var required: LineSet = 0, ruled_out: LineSet = 0
  rarity = 4 << rng.below(4)
  for i in 0..line_count {
    match rng.below(rarity) {
      0 => required |= LineSet(1) << i
      1 => ruled_out |= LineSet(1) << i
      else => {}
    }
  }

  invoice_count = 1 + rng.below(2 * line_count + 1)
  invoices = List.filled_by(line_count, _ => "F-{rng.below(invoice_count)}")
  Conditions {
    required,
    ruled_out,
    invoices_to_keep_whole: if rng.below(2) == 0 { invoices } else { none },
    max_lines: if rng.below(3) > 0 { 1 + rng.below(line_count + 1) } else { none },
  }
}

fn expect_narrowed_as_plain(edit rng: Rng, lines: [Totals]) {
  declared = add_up(lines, u64(rng.below(1 << lines.size)))
  (unnarrowed, matches) = (plain_search(lines, declared), find_matches(lines, declared))
  for _ in 0..4 {
    conditions = random_conditions(edit rng, lines.size)
    expected = unnarrowed.filter(set => plainly_meets(conditions, set))

    // The other tunings only change the search for one price, which isn't run again.
    for tuning in [Tuning {}, tiny_slices] {
      narrowed = matches.under(conditions, tuning)
      expect narrowed.count_without_conditions == unnarrowed.size
      expect_exactly(narrowed, expected)
    }
  }
}

test "conditions leave just the matches that meet them, among credits and zero lines" (seed: u32) {
  var rng = random.new(seed)
  lines = List.filled_by(rng.below(13), _ => totals_of(rng.below(4) - 1, rng.below(2)))
  expect_narrowed_as_plain(edit rng, lines)
}

test "conditions leave just the matches that meet them, among a few products" (seed: u32) {
  var rng = random.new(seed)
  largest = each(10, 1000, 10.pow(16))
  products = List.filled_by(1 + rng.below(4), _ => Totals {
    quantity: Quantity.units(10 * rng.below(largest)),
    value: Money.units(rng.below(largest)),
  })

  lines = List.filled_by(rng.below(14), _ => products[rng.below(products.size)])
  expect_narrowed_as_plain(edit rng, lines)
}

test "a listed match that breaks a condition stops the program" {
  conditions = each(
    Conditions { required: 0b10 },
    Conditions { ruled_out: 0b1 },
    Conditions { invoices_to_keep_whole: ["A", "A", "B", "C"] },
    Conditions { max_lines: 1 },
  )
  matches = find_matches([1, 1, 1, 2].map(n => totals_of(n, n)), totals_of(2, 2)).under(conditions)
  damaged = Matches { ..matches, kept: [0b101] }
  sim.allow_panics(1)
  expect tasks.isolated(() => damaged.first(1)) fails tasks.StopReport { reason: :panic, .. }
}

test "a list that's short, repeated, out of order or wrong stops the program" {
  matches = find_matches([totals_of(1, 1), totals_of(1, 1)], totals_of(1, 1))
  faulty: List<List<LineSet>> = [[], [1], [1, 1], [2, 1], [1, 3], [1, 6]]
  damaged = Matches { ..matches, kept: faulty[each(0..faulty.size)] }
  sim.allow_panics(1)
  expect tasks.isolated(() => damaged.first(2)) fails tasks.StopReport { reason: :panic, .. }
}

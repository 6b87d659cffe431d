// What staff already know about the lines that a declaration covered.
part proofs/bundling

import ./line_sets { LineSet, has_line, max_file_lines }

pub type LineCount = Int where 1 <= it <= max_file_lines

pub data Conditions {
  required: LineSet = 0,
  ruled_out: LineSet = 0,
  invoices_to_keep_whole: List<Text>? = none,  // each line's invoice, with `--whole-invoices`
  max_lines: LineCount? = none,
} where required & ruled_out == 0

pub fn Conditions.is_empty(self) -> Bool { self == Conditions {} }

// They could be the conditions for a file of this many lines.
pub fn Conditions.are_about(self, line_count: Int) -> Bool {
  0 <= line_count <= max_file_lines
    and @required >> line_count == 0
    and (@invoices_to_keep_whole?.size else line_count) == line_count
}

// The set meets every condition.
pub spec fn Conditions.allow(self, set: LineSet) -> Bool {
  @allow_lines_of(set) and if @max_lines is some(most) { count_of_lines(set) <= most }
}

spec fn Conditions.allow_lines_of(self, set: LineSet) -> Bool {
  invoices = @invoices_to_keep_whole else []
  (every i in 0..64 { has_bit(set, i) or not has_bit(@required, i) })
    and (every i in 0..64 { not (has_bit(set, i) and has_bit(@ruled_out, i)) })
    and every i, invoice in invoices {
      every j, other in invoices {
        if has_bit(set, i) and other == invoice and not has_bit(@ruled_out, j) { has_bit(set, j) }
      }
    }
}

pub spec fn count_of_lines(set: LineSet) -> Int { range_list(0, 64).count(i => has_bit(set, i)) }

// The prover doesn't know this of `count_ones`.
fn count_lines(set: LineSet) -> Int {
  claim result == count_of_lines(set)

  var count = 0
  for line in 0..64 {
    if (set >> line) & 1 == 1 { count += 1 }
  }

  count
}

pub fn Conditions.are_met_by(self, set: LineSet) -> Bool {
  claim result == @allow(set)

  if set & @required != @required or set & @ruled_out != 0 { return false }
  if @max_lines is some(most) and count_lines(set) > most { return false }

  invoices = @invoices_to_keep_whole else return true
  for i, invoice in invoices {
    if not has_line(set, i) { continue }
    for j, other in invoices {
      if not has_line(set | @ruled_out, j) and other == invoice { return false }
    }
  }

  true
}

// What the lines count for in a search, which is quicker if they count for nothing.
pub fn Conditions.size_of(self, lines: LineSet) -> Int {
  if @max_lines is none { 0 } else { count_lines(lines) }
}

// The lines that aren't ruled out. A match has all that are taken, and all or none of each open
// bundle.
pub data Bundles {
  taken: LineSet = 0,
  open: List<LineSet> = [],  // in order of their last lines, which is how matches are ordered
}

pub fn Conditions.bundles(self, line_count: Int) -> Bundles {
  require @are_about(line_count)
  claim result.are_separate() and result.lines() < 1 << line_count and result.suit(self, line_count)

  var bundles = Bundles {}
  for line in 0..line_count {
    // Each line that isn't ruled out is in one bundle, once that bundle's last line is passed.
    invariant bundles.are_separate() and @end_before(bundles.lines(), line)
    invariant every set: LineSet { @allow_among(set, bundles.lines()) == bundles.admit(set) }

    bundle = @bundle_of(line)
    proof bundle_ends_once(self, bundles.lines(), bundle, line)
    proof bundle_is_all_or_nothing(self, bundles.lines(), bundle, line)
    if bundle >> line != 1 { continue }  // Each is added at its last line.
    spec before = bundles
    if bundle & @required != 0 { bundles.taken |= bundle } else { bundles.open.push(bundle) }
    proof bundle_is_added(before, bundles, bundle, bundle & @required != 0)
  }

  proof every_bundle_has_ended(self, bundles.lines(), line_count)
  bundles
}

// The lines that a match has if it has this one.
fn Conditions.bundle_of(self, line: Int) -> LineSet {
  require 0 <= line < max_file_lines
  claim @is_bundle_of(result, line)

  var bundle = LineSet(1) << line
  if @invoices_to_keep_whole is some(invoices) {
    for i, invoice in invoices {
      if invoice == invoices[line] { bundle |= LineSet(1) << i }
    }
  }

  bundle & ~@ruled_out
}

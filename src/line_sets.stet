// Sets of candidate lines, and what's known of many of them together.
import ./amounts { Totals }

pub const max_lines = 48

// A set of candidate lines, in which bit i stands for line i.
pub type LineSet = u64

pub fn has_line(set: LineSet, line: Int) -> Bool {
  require 0 <= line < max_lines

  (set >> line) & 1 == 1
}

// Some lines, and what they add up to. A search is given each line as a subset of one, so that it
// can reorder them or leave some out.
pub data Subset { lines: LineSet = 0, totals: Totals = Totals {} }

pub fn singletons(lines: [Totals]) -> List<Subset> {
  require lines.size <= max_lines

  List.filled_by(lines.size, i => Subset { lines: LineSet(1) << i, totals: lines[i] })
}

pub inline fn Subset.plus(self, other: Subset) -> Subset {
  Subset { lines: @lines ^ other.lines, totals: @totals.plus(other.totals) }
}

// Adding this takes the subset's lines and totals away again.
pub fn Subset.negated(self) -> Subset { Subset { lines: @lines, totals: Totals {}.minus(@totals) } }

// What's known of some sets of lines together.
pub data Summary {
  count: Int = 0,
  in_every: LineSet = 0,  // empty if there are no sets
  in_any: LineSet = 0,
}

pub fn Summary.of(set: LineSet) -> Summary { Summary { count: 1, in_every: set, in_any: set } }

// The lines that some of the sets have and others don't.
pub fn Summary.in_doubt(self) -> LineSet { @in_any & ~@in_every }

// Takes in other sets.
pub inline fn Summary.add(edit self, other: Summary) {
  require other.count > 0

  @in_every = if @count == 0 { other.in_every } else { @in_every & other.in_every }
  @in_any |= other.in_any
  @count += other.count
}

// Describes the same sets once each of these lines has joined those that lacked it and left the
// rest.
pub fn Summary.toggled(self, lines: LineSet) -> Summary {
  if @count == 0 { return self }

  settled = lines & ~@in_doubt()
  Summary { count: @count, in_every: @in_every ^ settled, in_any: @in_any ^ settled }
}

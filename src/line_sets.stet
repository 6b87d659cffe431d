// Sets of candidate lines, and what's known of many of them together.
import ./amounts { Totals }

// The most lines that a file may have.
pub const max_file_lines = 48

// A set of candidate lines, in which bit i stands for line i.
pub type LineSet = u64

pub fn has_line(set: LineSet, line: Int) -> Bool {
  require 0 <= line < max_file_lines

  (set >> line) & 1 == 1
}

// Some lines, and what they add up to. A search is given each line as a subset of one, so that it
// can reorder them or leave some out.
pub data Subset {
  lines: LineSet = 0,
  totals: Totals = Totals {},
  size: Int = 0,  // how many lines, if a match's are limited. Otherwise it's 0, so that more tie
}

// A search's room is the largest size that a match may have. Without `--max-lines` every size is 0,
// so this much is enough for any match.
pub const unlimited_room = 0

// Each subset is one line, and no two are the same line.
pub spec fn are_single_lines(subsets: [Subset]) -> Bool {
  (every subset in subsets { is_one_line(subset.lines) }) and every j in 0..subsets.size {
    every i in 0..j { subsets[i].lines != subsets[j].lines }
  }
}

spec fn is_one_line(set: LineSet) -> Bool { set != 0 and set & (set -% 1) == 0 }

pub fn singletons(lines: [Totals]) -> List<Subset> {
  require lines.size <= max_file_lines
  claim are_single_lines(result) and result.size == lines.size
  claim every i, subset in result {
    subset.lines == LineSet(1) << i and subset.totals == lines[i] and subset.size == 0
  }

  List.filled_by(lines.size, i => Subset { lines: LineSet(1) << i, totals: lines[i] })
}

pub inline fn Subset.plus(self, other: Subset) -> Subset {
  Subset {
    lines: @lines ^ other.lines,
    totals: @totals.plus(other.totals),
    size: @size + other.size,
  }
}

// Adding this takes the subset's lines and totals away again.
pub fn Subset.negated(self) -> Subset {
  Subset { lines: @lines, totals: Totals {}.minus(@totals), size: -@size }
}

// That a set has a certain line, or that it lacks it. Counting the matches that meet each
// `Presence` says all that a summary does. It's only for proofs.
pub spec data Presence { line: Int, is_present: Bool }

// Every set lacks line -1.
pub spec fn always_met() -> Presence { Presence { line: -1, is_present: false } }

pub spec fn Presence.is_met_by(self, set: LineSet) -> Bool { has_bit(set, @line) == @is_present }

// What a set has to meet, to meet this `Presence` once these lines have been toggled.
pub spec fn Presence.toggled(self, lines: LineSet) -> Presence {
  Presence { line: @line, is_present: @is_present != has_bit(lines, @line) }
}

// What's known of some sets of lines together.
pub data Summary {
  count: Int = 0,
  in_every: LineSet = 0,  // empty if there are no sets
  in_any: LineSet = 0,
}

// Going by the summary, at least one of the sets meets the `Presence`.
pub spec fn Summary.has_one(self, presence: Presence) -> Bool {
  if presence.is_present {
    has_bit(@in_any, presence.line)
  } else {
    @count > 0 and not has_bit(@in_every, presence.line)
  }
}

pub spec fn Summary.is_consistent(self) -> Bool {
  @count >= 0 and @in_every & ~@in_any == 0 and (@count > 0 or @in_any == 0)
}

// The summary is right about this `Presence`, if `count` of the sets meet it.
pub spec fn Summary.agrees(self, presence: Presence, count: Int) -> Bool {
  @is_consistent()
    and @has_one(presence) == (count > 0)
    and (presence != always_met() or @count == count)
}

pub fn Summary.of(set: LineSet) -> Summary {
  claim every p: Presence {
    result.agrees(p, if p.is_met_by(set) { 1 } else { 0 })
  }

  Summary { count: 1, in_every: set, in_any: set }
}

// The lines that some of the sets have and others don't.
pub fn Summary.in_doubt(self) -> LineSet {
  claim every line in 0..64 {
    has_bit(result, line) == (has_bit(@in_any, line) and not has_bit(@in_every, line))
  }

  @in_any & ~@in_every
}

// Takes in other sets.
pub inline fn Summary.add(edit self, other: Summary) {
  require other.count > 0
  claim @count == old @count + other.count
  claim if (old self).is_consistent() and other.is_consistent() {
    @is_consistent()
      and every p: Presence { @has_one(p) == ((old self).has_one(p) or other.has_one(p)) }
  }

  @in_every = if @count == 0 { other.in_every } else { @in_every & other.in_every }
  @in_any |= other.in_any
  @count += other.count
}

// Describes the same sets once each of these lines has joined those that lacked it and left the
// rest.
pub fn Summary.toggled(self, lines: LineSet) -> Summary {
  claim result.count == @count
  claim if @is_consistent() {
    result.is_consistent() and every p: Presence { result.has_one(p) == @has_one(p.toggled(lines)) }
  }

  if @count == 0 { return self }

  settled = lines & ~@in_doubt()
  Summary { count: @count, in_every: @in_every ^ settled, in_any: @in_any ^ settled }
}

// The plain search, which tries each line both out and in. It counts the subsets that have exactly
// this quantity and value, and meet the `Presence`.
pub spec fn match_count(lines: [Subset], quantity: Int, value: Int, presence: Presence) -> Int {
  claim result >= 0

  last = lines.last()
    else return if quantity == 0 and value == 0 and not presence.is_present { 1 } else { 0 }
  earlier = lines[..lines.size - 1]
  match_count(earlier, quantity, value, presence) + match_count(
    earlier,
    quantity - last.totals.quantity.units,
    value - last.totals.value.units,
    presence.toggled(last.lines),
  )
}

// The summary has the plain search's count, its common lines, and the lines in any of its matches.
pub spec fn Summary.is_right(self, lines: [Subset], declared: Totals) -> Bool {
  every p: Presence {
    @agrees(p, match_count(lines, declared.quantity.units, declared.value.units, p))
  }
}

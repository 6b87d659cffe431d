// The meet-in-the-middle search for lines with small perfect keys, where most subsets tie. The
// subsets of the smaller lines are counted by key, and each subset of the rest looks up the key
// that it still needs. That counts the matches and finds their common lines, but doesn't list them.
part tally, proofs/key_counts, proofs/key_lines

import ./amounts { Totals }
import ./count_table { Count, CountTable, max_table_size, size_for, subset_count }
import ./keys { Keyed, is_perfect, perfect_keys }
import ./line_sets { LineSet, Presence, Subset, Summary, always_met, are_single_lines, match_count }
import ./tuning { Tuning }

// A longer table is tried with narrow counts first.
const max_wide_size = 8192

// The subsets of this many lines take about as long to look up as a large table does to fill.
const max_seeking_lines = 20

data Item { key: Int, lines: LineSet }

// Which of the items' keys add up to the target? The keys rise from zero to the target at most.
data Puzzle { items: List<Item>, target: Int }

spec fn Puzzle.count(self, presence: Presence) -> Int {
  solution_count(@items, Goal { key: @target, presence })
}

// Returns none if the table would have more than `slots_per_subset` for each subset of half the
// lines, in which case the search by slices is quicker.
pub fn search(lines: [Subset], declared: Totals, tuning: Tuning) -> Summary? {
  proved require are_single_lines(lines)
  claim if result is some(summary) { summary.is_right(lines, declared) }

  (puzzle, taken) = try puzzle_for(lines, declared)
  if puzzle.target < 0 { return Summary {} }

  size = size_for(puzzle.items[..puzzle.items.size / 2].sum(item => item.key), puzzle.target)
  if size > min(tuning.slots_per_subset << (puzzle.items.size / 2), max_table_size) { return none }

  puzzle.summary(tuning.max_steps).toggled(taken)
}

// Also returns the lines to toggle, to make a match of each solution.
fn puzzle_for(lines: [Subset], declared: Totals) -> (Puzzle, LineSet)? {
  proved require are_single_lines(lines)
  claim if result is some((puzzle, _)) { are_disjoint(puzzle.items) }
  claim if result is some((puzzle, taken)) {
    has_no_negative(puzzle.items) and every p: Presence {
      puzzle.count(p.toggled(taken))
        == match_count(lines, declared.quantity.units, declared.value.units, p)
    }
  }

  keyed = try perfect_keys(lines.map(line => line.totals), declared)

  // The item for a line in `taken` stands for leaving it out. That makes every key positive.
  items = List.filled_by(lines.size, i => Item { key: keyed.lines[i].abs(), lines: lines[i].lines })
  var taken = lines_with_negative_keys(lines, keyed.lines)
  var target = keyed.declared - keyed.lines.sum(key => min(key, 0))
  proof items_stand_for_the_lines(lines, declared, keyed, items)

  // Looking for the items that a solution leaves out makes the target at most half of the total.
  total = items.sum(item => item.key)
  if target > total - target {
    proof complements_stand_for_the_lines(lines, declared, items, target, taken)
    (target, taken) = (total - target, taken ^ lines_in(items))
  }

  usable = items.filter(item => item.key <= target).sorted_by(item => item.key)
  proof usable_items_are_enough(items, usable, target)
  (Puzzle { items: usable, target }, taken)
}

fn lines_with_negative_keys(lines: [Subset], keys: [Int]) -> LineSet {
  proved require keys.size == lines.size
  claim result == negative_lines(lines, keys)

  var negative: LineSet = 0
  for i, key in keys {
    if key < 0 { negative ^= lines[i].lines }
  }

  negative
}

fn lines_in(items: [Item]) -> LineSet {
  claim result == all_lines_of(items)

  var lines: LineSet = 0
  for item in items { lines ^= item.lines }

  lines
}

fn Puzzle.summary(self, max_steps: Int) -> Summary {
  proved require has_no_negative(@items), are_disjoint(@items)
  claim every p: Presence { result.agrees(p, @count(p)) }

  var tally = @tally(max_steps)

  // A line that the steps didn't settle needs a count of its own.
  unsettled = tally.unsettled.take()
  for i, item in unsettled {
    invariant tally.is_sound(self) and tally.is_complete(self, unsettled[i..])

    tally.note(item.lines, @count_with(item), tally.count)
  }

  proof complete_tally_has_the_common_lines(self, tally)
  Summary { count: tally.count, in_every: tally.present & ~tally.absent, in_any: tally.present }
}

// Counts the solutions that have the item, by a search of its own.
fn Puzzle.count_with(self, item: Item) -> Int {
  proved require has_no_negative(@items), are_disjoint(@items), @items.has(item)
  claim every p: Presence {
    if has_bit(item.lines, p.line) {
      @count(p) == if p.is_present { result } else { @count(always_met()) - result }
    }
  }

  target = @target - item.key
  others = @items.filter(other => other.lines != item.lines)
  proof others_count_the_solutions_with(self, item)
  Puzzle { items: others.filter(other => other.key <= target), target }.tally(0).count
}

// Narrow counts take half the memory, but are no use if they leave too many lines to the other
// half.
fn Puzzle.tally(self, max_steps: Int) -> Tally {
  proved require has_no_negative(@items)
  proved require are_disjoint(@items)
  claim result.is_sound(self) and result.is_complete(self, result.unsettled)
  claim every item in result.unsettled { @items.has(item) }

  keys = @items[..@stored_lines()].map(item => item.key)
  if size_for(keys.sum(), @target) > max_wide_size {
    narrow = CountTable.new(keys, @target, u16(1))
    if @items.size - narrow.line_count <= max_seeking_lines { return @look_up(narrow, max_steps) }
  }

  @look_up(CountTable.new(keys, @target, u32(1)), max_steps)
}

// While the table has room, it gets half of the lines, and then another for as long as that saves
// more lookups than it costs. The ratio comes from timing.
fn Puzzle.stored_lines(self) -> Int {
  claim 0 <= result <= @items.size
    and size_for(keys_of(@items[..result]).sum(), @target) <= max_table_size

  var total = 0
  for count, item in @items {
    invariant total == keys_of(@items[..count]).sum() and size_for(total, @target) <= max_table_size

    total += item.key
    size = size_for(total, @target)
    if size > max_table_size { return count }
    if count >= @items.size / 2 and size / 4 > 1 << (@items.size - count) { return count }
  }

  @items.size
}

// A subset of the other half is a low part and a high one, and the solutions are added up by each.
fn Puzzle.look_up<C: Count + Number>(self, stored: CountTable<C>, max_steps: Int) -> Tally {
  proved require has_no_negative(@items), stored.max_key == @target
  proved require 0 <= stored.line_count <= @items.size,
    stored.keys == keys_of(@items[..stored.line_count])
  proved require are_disjoint(@items)
  claim result.is_sound(self) and result.is_complete(self, result.unsettled)
  claim every item in result.unsettled { @items.has(item) }

  middle = stored.line_count + (@items.size - stored.line_count) / 2
  lows = parts_within(@items[stored.line_count..middle], @target)
  highs = parts_within(@items[middle..], @target)
  (by_low, by_high) = count_solutions(stored, lows, highs, @target)
  proof lookups_solve_the_puzzle(self, stored.line_count, middle, lows, highs, by_low, by_high)

  var tally = Tally { count: by_high.sum(), unsettled: @items[..stored.line_count] }
  tally.note_parts(lows, by_low)
  tally.note_parts(highs, by_high)
  tally.settle(stored, lows, highs, by_high, @target, max_steps)
  tally
}

// Looks up what each pair of parts needs, and adds up the counts for each low part and each high
// one.
fn count_solutions<C: Count + Number>(
  stored: CountTable<C>,
  lows: [Item],
  highs: [Item],
  target: Int,
) -> (List<Int>, List<Int>) {
  proved require has_no_negative(lows), has_no_negative(highs), stored.max_key == target
  claim result.0.size == lows.size and result.1.size == highs.size
  claim every i, low in lows {
    result.0[i] == highs.sum(high => subset_count(stored.keys, target - high.key - low.key))
  }

  claim every i, high in highs {
    result.1[i] == lows.sum(low => subset_count(stored.keys, target - high.key - low.key))
  }

  var by_low = List.filled(lows.size, 0), by_high = List.filled(highs.size, 0)
  for j, high in highs {
    invariant by_low.size == lows.size and every k, low in lows {
      by_low[k] == highs[..j].sum(each => subset_count(stored.keys, target - each.key - low.key))
    }

    invariant by_high.size == highs.size and every k in 0..j {
      by_high[k] == lows.sum(low => subset_count(stored.keys, target - highs[k].key - low.key))
    }

    var solutions = 0
    for i, low in lows {
      count = stored.count(target - high.key - low.key)
      by_low[i] += count
      solutions += count
    }

    by_high[j] = solutions
  }

  (by_low, by_high)
}

// Returns each subset of the items whose key is at most the target.
fn parts_within(items: [Item], target: Int) -> List<Item> {
  proved require has_no_negative(items)
  claim are_parts_of(result, items, target) and has_only_lines_of(result, items)

  var parts: List<Item> = [Item { key: 0, lines: 0 }]
  for j, item in items {
    invariant are_parts_of(parts, items[..j], target) and has_only_lines_of(parts, items)

    spec before = parts
    for i in 0..parts.size {
      invariant has_no_negative(parts)
        and before.is_prefix_of(parts)
        and has_only_lines_of(parts, items)
      invariant are_extended(parts, before, i, item, target)

      part = Item { key: parts[i].key + item.key, lines: parts[i].lines ^ item.lines }
      proof part_follows_its_item(before[i], item, part)
      if part.key <= target { parts.push(part) }
    }
  }

  parts
}

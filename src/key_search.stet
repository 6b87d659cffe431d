// The meet-in-the-middle search for lines with small perfect keys, where most subsets tie. The
// subsets of the smaller lines are counted by key, and each subset of the rest looks up the key
// that it still needs. That counts the matches and finds their common lines, but doesn't list them.
import ./amounts { Totals }
import ./count_table { Count, CountTable, size_for }
import ./keys { perfect_keys }
import ./line_sets { LineSet, Subset, Summary }
import ./tuning { Tuning }

// That's 16 MB of wide counts.
const max_table_size = 1 << 22

// A longer table is tried with narrow counts first.
const max_wide_size = 8192

// The subsets of this many lines take about as long to look up as a large table does to fill.
const max_seeking_lines = 20

data Item { key: Int, lines: LineSet }

// Which of the items' keys add up to the target? The keys rise from zero to the target at most.
data Puzzle { items: List<Item>, target: Int }

// Returns none if the table would have more than `slots_per_subset` for each subset of half the
// lines, in which case the search by slices is quicker.
pub fn search(lines: [Subset], declared: Totals, tuning: Tuning) -> Summary? {
  keyed = try perfect_keys(lines.map(line => line.totals), declared)

  // The item for a line in `taken` stands for leaving it out. That makes every key positive, and
  // the target at most half of their total.
  var taken: LineSet = 0, target = keyed.declared, items = List<Item>()
  for i, key in keyed.lines {
    items.push(Item { key: key.abs(), lines: lines[i].lines })
    if key < 0 {
      taken |= lines[i].lines
      target -= key
    }
  }

  total = items.sum(item => item.key)
  if target > total - target {
    target = total - target
    for item in items { taken ^= item.lines }
  }

  if target < 0 { return Summary {} }

  items.retain(item => item.key <= target)
  puzzle = Puzzle { items: items.sorted_by(item => item.key), target }
  size = size_for(puzzle.items[..puzzle.items.size / 2].sum(item => item.key), target)
  if size > min(tuning.slots_per_subset << (puzzle.items.size / 2), max_table_size) { return none }

  puzzle.summary(tuning.max_steps).toggled(taken)
}

// How many solutions there are, and the lines that are known to be in one, or missing from one.
type Tally {
  count: Int,
  present: LineSet = 0,
  absent: LineSet = 0,
  unsettled: List<Item> = [],  // those for which that may not be the whole truth
}

// Notes that `with_line` of some solutions have the line.
fn Tally.note(edit self, line: LineSet, with_line: Int, solutions: Int) {
  if with_line > 0 { @present |= line }
  if with_line < solutions { @absent |= line }
}

fn Tally.is_in_doubt(self, item: Item) -> Bool { item.lines & @present & @absent != 0 }

fn Puzzle.summary(self, max_steps: Int) -> Summary {
  var tally = @tally(max_steps)

  // A line that the steps didn't settle needs a count of its own.
  for item in tally.unsettled.take() {
    target = @target - item.key
    others = @items.filter(other => other.lines != item.lines and other.key <= target)
    tally.note(item.lines, Puzzle { items: others, target }.tally(0).count, tally.count)
  }

  Summary { count: tally.count, in_every: tally.present & ~tally.absent, in_any: tally.present }
}

// Narrow counts take half the memory, but are no use if they leave too many lines to the other
// half.
fn Puzzle.tally(self, max_steps: Int) -> Tally {
  keys = @items[..@stored_lines()].map(item => item.key)
  if size_for(keys.sum(), @target) > max_wide_size {
    narrow = CountTable.new(keys, @target, u16(1))
    if @items.size - narrow.line_count <= max_seeking_lines { return @look_up(narrow, max_steps) }
  }

  @look_up(CountTable.new(keys, @target, u32(1)), max_steps)
}

// The stored half gets another line for as long as that saves more lookups than it costs. The
// ratio comes from timing.
fn Puzzle.stored_lines(self) -> Int {
  var total = @items[..@items.size / 2].sum(item => item.key)
  for count in @items.size / 2..@items.size {
    total += @items[count].key
    size = size_for(total, @target)
    if size > max_table_size or size / 4 > 1 << (@items.size - count) { return count }
  }

  @items.size
}

// A subset of the other half is a low part and a high one, and the solutions are added up by each.
fn Puzzle.look_up<C: Count + Number>(self, stored: CountTable<C>, max_steps: Int) -> Tally {
  seeking = @items[stored.line_count..]
  lows = parts_within(seeking[..seeking.size / 2], @target)
  highs = parts_within(seeking[seeking.size / 2..], @target)
  var by_low = List.filled(lows.size, 0)
  by_high = highs.map(high => {
    var solutions = 0
    for i, low in lows {
      count = stored.count(@target - high.key - low.key)
      by_low[i] += count
      solutions += count
    }

    solutions
  })

  var tally = Tally { count: by_high.sum() }
  tally.note_parts(lows, by_low)
  tally.note_parts(highs, by_high)

  // A few lookups usually show that every stored line is in doubt, which is all there is to know.
  var unsettled = @items[..stored.line_count].list(), steps = 0
  for i, high in highs {
    if by_high[i] == 0 { continue }
    for low in lows {
      key = @target - high.key - low.key
      if stored.count(key) == 0 { continue }
      if unsettled.is_empty() or steps >= max_steps { return Tally { ..tally, unsettled } }

      for item in unsettled {
        tally.note(item.lines, count_with(stored, item.key, key), stored.count(key))
        steps += key / max(item.key, 1) + 1
      }

      unsettled.retain(item => not tally.is_in_doubt(item))
    }
  }

  tally
}

// Returns each subset of the items whose key is at most the target.
fn parts_within(items: [Item], target: Int) -> List<Item> {
  var parts: List<Item> = [Item { key: 0, lines: 0 }]
  for item in items {
    for i in 0..parts.size {
      key = parts[i].key + item.key
      if key <= target { parts.push(Item { key, lines: parts[i].lines | item.lines }) }
    }
  }

  parts
}

fn Tally.note_parts(edit self, parts: [Item], solutions: [Int]) {
  var all_lines: LineSet = 0
  for part in parts { all_lines |= part.lines }
  for i, part in parts {
    if solutions[i] == 0 { continue }
    @present |= part.lines
    @absent |= all_lines & ~part.lines
  }
}

// How many of the stored subsets with this key have a certain stored line? As many as lack it and
// are short by its key, which is all of those less the ones that have it, and so on down.
fn count_with<C: Count + Number>(stored: CountTable<C>, line_key: Int, key: Int) -> Int {
  if line_key == 0 { return stored.count(key) / 2 }

  var with_line = 0
  for short in key % line_key..key by line_key { with_line = stored.count(short) - with_line }
  with_line
}

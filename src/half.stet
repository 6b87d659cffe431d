// One half of the candidate lines, and the totals of each of its subsets.
import ./amounts { Totals }

pub const max_lines = 24

// A set of a half's lines, in which bit i stands for line i.
pub type Subset = u32

// A block is a run of subsets that differ only in this many of the first lines.
const block_lines = 6
pub const max_block_size = 1 << block_lines

// A list of every subset's totals would take 16 MB for 20 lines. These two take 257 KB, so they
// stay in the cache, and any subset's totals are the sum of an item from each.
pub type Half {
  pub readonly line_count: Int where 0 <= it <= max_lines,
  pub readonly low: List<Totals>,   // for each subset of the first `block_lines` lines
  pub readonly high: List<Totals>,  // for each subset of the rest, and so for each block
}

pub fn Half.new(lines: [Totals]) -> Half {
  require lines.size <= max_lines

  split = min(lines.size, block_lines)
  Half {
    line_count: lines.size,
    low: subset_totals(lines[..split]),
    high: subset_totals(lines[split..]),
  }
}

pub fn Half.subset_count(self) -> Int { 1 << @line_count }

pub fn Half.totals(self, subset: Subset) -> Totals {
  @high[subset / max_block_size].plus(@low[subset % max_block_size])
}

// Each line doubles the list: first come the subsets without it, and then the same ones with it.
fn subset_totals(lines: [Totals]) -> List<Totals> {
  var totals: List<Totals> = [Totals {}]
  for line in lines {
    for without in 0..totals.size { totals.push(totals[without].plus(line)) }
  }

  totals
}

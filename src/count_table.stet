// A table of how many subsets of some lines have each key. The key is a perfect hash, so a slot is
// just a count.
//
// The lines that a subset leaves out are a subset too, so the counts read the same from
// either end, and only the first half of them is stored.
import cpu/simd512

const row_size = 64

// That's 16 MB of wide counts.
pub const max_table_size = 1 << 22

pub trait Count {
  number(self) -> Int
  can_double(self) -> Bool
}

pub u16 is Count {
  fn number(self) -> Int { self }
  fn can_double(self) -> Bool { self < 1 << 15 }
}

pub u32 is Count {
  fn number(self) -> Int { self }
  fn can_double(self) -> Bool { self < 1 << 31 }
}

pub type CountTable<C: Count> {
  pub readonly line_count: Int,
  pub readonly total: Int,  // of those lines' keys
  counts: List<C>,
  pub readonly keys: ProofOnly<List<Int>>,
  pub readonly max_key: ProofOnly<Int>,
}
  claim @total == @keys.sum() and every key in @keys { key >= 0 }
  claim every key, count in @counts {
    if key <= min(@total / 2, @max_key) { count.number() == subset_count(@keys, key) }
  }

// How many subsets of the keys add up to this one.
pub spec fn subset_count(keys: [Int], key: Int) -> Int {
  claim result >= 0

  last = keys.last() else return if key == 0 { 1 } else { 0 }
  subset_count(keys[..keys.size - 1], key) + subset_count(keys[..keys.size - 1], key - last)
}

proof fn counts_are_symmetric(keys: [Int], key: Int) {
  claim subset_count(keys, key) == subset_count(keys, keys.sum() - key)
}

proof fn counts_end_at_the_total(keys: [Int], key: Int) {
  require every each in keys { each >= 0 }
  claim if key < 0 or key > keys.sum() { subset_count(keys, key) == 0 }
}

// How many counts a table stores.
pub fn size_for(total: Int, max_key: Int) -> Int { min(total / 2, max_key) + 1 }

// Counts the subsets up to `max_key`. It takes in the lines in order, and stops early if another
// might overflow a count. It's quickest with the smallest keys first.
pub fn CountTable.new<C: Count + Number>(keys: [Int], max_key: Int, one: C) -> CountTable<C> {
  require max_key >= 0, keys.all(key => key >= 0)
  proved require one.number() == 1
  proved require size_for(keys.sum(), max_key) <= max_table_size
  claim 0 <= result.line_count <= keys.size
  claim result.keys == keys[..result.line_count] and result.max_key == max_key

  var counts = List<C>.filled(size_for(keys.sum(), max_key), 0), total = 0, line_count = 0
  counts[0] = one
  for i, key in keys {
    invariant line_count == i and total == keys[..i].sum() and min(total / 2, max_key) < counts.size
    invariant every k, count in counts {
      count.number() == if k <= min(total / 2, max_key) { subset_count(keys[..i], k) } else { 0 }
    }

    size = size_for(total + key, max_key)
    mirror(edit counts[..min(size, total + 1)], size_for(total, max_key), total)
    prove every k in 0..min(size, counts.size) {
      counts[k].number() == subset_count(keys[..i], k)
    } by {
      counts_are_symmetric(keys[..i], k)
      counts_end_at_the_total(keys[..i], k)
    }

    largest = add_shifted(edit counts[..size], key)
    total += key
    line_count += 1
    if not largest.can_double() { break }
  }

  CountTable {
    line_count,
    total,
    counts,
    keys: proof_only(keys[..line_count]),
    max_key: proof_only(max_key),
  }
}

pub inline fn CountTable.count<C: Count + Number>(self, key: Int) -> Int {
  claim if key <= @max_key { result == subset_count(@keys, key) }

  proof counts_are_symmetric(@keys, key)
  proof counts_end_at_the_total(@keys, key)
  at = min(key, @total - key)
  if at < 0 { 0 } else { @counts[at].number() }
}

// Fills in the counts from `start` on, which is past the middle.
simd fn mirror<C: Number>(edit counts: [C], start: Int, total: Int) {
  proved require start >= 0, start >= counts.size or 2 * start > total, counts.size <= total + 1
  claim every i, count in counts {
    count == (old counts)[if i < start { i } else { total - i }]
  }

  var at = start
  while at + row_size <= counts.size {
    var row: [C; row_size] = [0; row_size]
    twins = counts[total - at + 1 - row_size..][..row_size]
    for k in 0..row_size { row[k] = twins[row_size - 1 - k] }
    counts[at..at + row_size].copy_from(row)
    at += row_size
  }

  for i in at..counts.size { counts[i] = counts[total - i] }
}

// Adds to each count the one that's `key` before it, and returns the largest that it changed. It
// goes down, so that it never reads one of those.
simd fn add_shifted<C: Count + Number>(edit counts: [C], key: Size) -> C {
  claim is_shifted(counts, old counts, key, key)

  simd512.enable()
  var largest: [C; row_size] = [0; row_size], end: Size = counts.size
  while end - row_size >= key {
    invariant end <= counts.size and is_shifted(counts, old counts, key, end)

    end -= row_size
    var row: [C; row_size] = [0; row_size]
    for k in 0..row_size { row[k] = counts[end + k] + counts[end - key + k] }
    for k in 0..row_size { counts[end + k] = row[k] }
    for k in 0..row_size {
      largest[k] = if largest[k] < row[k] { row[k] } else { largest[k] }
    }
  }

  var most: C = 0
  for i in reverse key..end {
    counts[i] += counts[i - key]
    if most < counts[i] { most = counts[i] }
  }

  for k in 0..row_size {
    most = if most < largest[k] { largest[k] } else { most }
  }

  most
}

// Each count from `start` on has gained the one that was `key` before it.
spec fn is_shifted<C: Count + Number>(counts: [C], before: [C], key: Int, start: Int) -> Bool {
  counts.size == before.size and key >= 0 and every i, count in counts {
    count.number()
      == before[i].number() + if i >= max(start, key) { before[i - key].number() } else { 0 }
  }
}

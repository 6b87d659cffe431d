// A table of how many subsets of some lines have each key. The key is a perfect hash, so a slot is
// just a count.
//
// The lines that a subset leaves out are a subset too, so the counts read the same from
// either end, and only the first half of them is stored.
import cpu/simd512

const row_size = 64

pub trait Count {
  number(self) -> Int
  can_double(self) -> Bool
}

pub u16 is Count {
  fn number(self) -> Int { self }
  fn can_double(self) -> Bool { self < 1 << 15 }
}

pub u32 is Count {
  fn number(self) -> Int { self }
  fn can_double(self) -> Bool { self < 1 << 31 }
}

pub type CountTable<C> {
  pub readonly line_count: Int,
  pub readonly total: Int,  // of those lines' keys
  counts: List<C>,
}

// How many counts a table stores.
pub fn size_for(total: Int, max_key: Int) -> Int { min(total / 2, max_key) + 1 }

// Counts the subsets up to `max_key`. It takes in the lines in order, and stops early if another
// might overflow a count. It's quickest with the smallest keys first.
pub fn CountTable.new<C: Count + Number>(keys: [Int], max_key: Int, one: C) -> CountTable<C> {
  require max_key >= 0, keys.all(key => key >= 0)

  var counts = List<C>.filled(size_for(keys.sum(), max_key), 0), total = 0, line_count = 0
  counts[0] = one
  for key in keys {
    size = size_for(total + key, max_key)
    mirror(edit counts[..min(size, total + 1)], size_for(total, max_key), total)
    largest = add_shifted(edit counts[..size], key)
    total += key
    line_count += 1
    if not largest.can_double() { break }
  }

  CountTable { line_count, total, counts }
}

// The key can't be above the table's `max_key`.
pub inline fn CountTable.count<C: Count + Number>(self, key: Int) -> Int {
  at = min(key, @total - key)
  if at < 0 { 0 } else { @counts[at].number() }
}

// Fills in the counts from `start` on, which is past the middle.
simd fn mirror<C: Number>(edit counts: [C], start: Int, total: Int) {
  var at = start
  while at + row_size <= counts.size {
    var row: [C; row_size] = [0; row_size]
    twins = counts[total - at + 1 - row_size..][..row_size]
    for k in 0..row_size { row[k] = twins[row_size - 1 - k] }
    counts[at..at + row_size].copy_from(row)
    at += row_size
  }

  for i in at..counts.size { counts[i] = counts[total - i] }
}

// Adds to each count the one that's `key` before it, and returns the largest that it changed. It
// goes down, so that it never reads one of those.
simd fn add_shifted<C: Number>(edit counts: [C], key: Size) -> C {
  simd512.enable()
  var largest: [C; row_size] = [0; row_size], end: Size = counts.size
  while end - row_size >= key {
    end -= row_size
    var row: [C; row_size] = [0; row_size]
    for k in 0..row_size { row[k] = counts[end + k] + counts[end - key + k] }
    for k in 0..row_size { counts[end + k] = row[k] }
    for k in 0..row_size {
      largest[k] = if largest[k] < row[k] { row[k] } else { largest[k] }
    }
  }

  var most: C = 0
  for i in reverse key..end {
    counts[i] += counts[i - key]
    if most < counts[i] { most = counts[i] }
  }

  for k in 0..row_size {
    most = if most < largest[k] { largest[k] } else { most }
  }

  most
}

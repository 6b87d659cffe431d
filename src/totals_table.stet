// A compact hash table from totals to all the subsets of a half that have them.
//
// The totals aren't stored, since the half can work them out from a subset. A slot is just a subset
// and a tag, which is a byte of the hash. The tags of a bucket's eight slots are kept apart, in one
// u64, so a lookup that misses, as nearly all do, usually reads only that word.
//
// Subsets with equal totals share a slot, so a million of them are as quick to count as one.
import ./amounts { Totals }
import ./half { Half, Subset }

const bucket_size = 8
const low_bit_of_each_byte: u64 = 0x0101_0101_0101_0101
const top_bit_of_each_byte: u64 = 0x8080_8080_8080_8080

// All the subsets that have the same totals.
pub data Group {
  first: Subset,  // the lowest of them
  size: Int,
  varying: Subset,  // the lines that some of them have and others don't
}

// Describes the subsets that come after a given one in its group. It's all zeros if there are none,
// so it's only written for a tie.
type Ties { next: Subset = 0, count: u32 = 0, varying: Subset = 0 }

// The number of buckets is a power of two, and at least half of the slots are empty.
pub type TotalsTable {
  half: Half,
  tags: List<u64>,       // by bucket, with a zero byte for an empty slot
  firsts: List<Subset>,  // by slot
  ties: List<Ties>,      // by subset
}

type Slot = taken(Int) | empty(Int)

pub fn TotalsTable.new(half: Half) -> TotalsTable {
  bucket_count = (2 * half.subset_count()).ceil_div(bucket_size)
  var built = TotalsTable {
    half,
    tags: List.filled(bucket_count, u64(0)),
    firsts: List.filled(bucket_count * bucket_size, Subset(0)),
    ties: List.filled(half.subset_count(), Ties {}),
  }

  // A subset is put at the front of its group, so going down leaves each group in rising order.
  for block, high in reverse half.high {
    for low in half.low { built.prefetch(high.plus(low)) }
    for offset, low in reverse half.low {
      built.insert(Subset(block * half.low.size + offset), high.plus(low))
    }
  }

  built
}

// Starts fetching the tags that a lookup will need. Doing so for a whole block of subsets first
// lets their cache misses overlap.
pub inline fn TotalsTable.prefetch(self, totals: Totals) {
  @tags.prefetch(@home_bucket(hash_of(totals)))
}

pub inline fn TotalsTable.find(self, totals: Totals) -> Group? {
  // Totals that only hash alike are never taken for equal.
  claim if result is some(group) { @half.totals(group.first) == totals }

  :taken(slot) = @find_slot(totals, hash_of(totals)) else return none
  first = @firsts[slot]
  Group { first, size: Int(@ties[first].count) + 1, varying: @ties[first].varying }
}

// Returns the next higher subset that has the same totals.
pub fn TotalsTable.next_in_group(self, subset: Subset) -> Subset? {
  if @ties[subset].count == 0 { none } else { @ties[subset].next }
}

inline fn TotalsTable.insert(edit self, subset: Subset, totals: Totals) {
  hash = hash_of(totals)
  match @find_slot(totals, hash) {
    :empty(slot) => {
      @tags[slot / bucket_size] |= u64(tag_of(hash)) << (8 * (slot % bucket_size))
      @firsts[slot] = subset
    }
    :taken(slot) => {
      next = replace(edit @firsts[slot], subset)
      later = @ties[next]
      @ties[subset] = Ties {
        next,
        count: later.count + 1,
        varying: later.varying | (subset ^ next),
      }
    }
  }
}

// Returns the slot that has these totals, or else the empty one where they belong.
inline fn TotalsTable.find_slot(self, totals: Totals, hash: u64) -> Slot {
  var bucket = @home_bucket(hash)
  loop {
    var candidates = bytes_equal_to(@tags[bucket], tag_of(hash))
    while candidates != 0 {
      slot = bucket * bucket_size + candidates.trailing_zeros() / 8
      if @half.totals(@firsts[slot]) == totals { return :taken(slot) }
      candidates &= candidates - 1  // This clears the lowest bit that's set.
    }

    empties = bytes_equal_to(@tags[bucket], 0)
    if empties != 0 {
      return :empty(bucket * bucket_size + empties.trailing_zeros() / 8)
    }

    bucket = (bucket + 1) & (@tags.size - 1)
  }
}

inline fn TotalsTable.home_bucket(self, hash: u64) -> Int { Int(hash >> 8) & (@tags.size - 1) }

inline fn tag_of(hash: u64) -> u8 { max(u8.wrap(hash), 1) }

// Compares all eight bytes at once, and sets the top bit of each one that's equal.
inline fn bytes_equal_to(word: u64, byte: u8) -> u64 {
  claim every i in 0..8 {
    u8.wrap(result >> (8 * i)) == if u8.wrap(word >> (8 * i)) == byte { 0x80 } else { 0 }
  } by bits

  difference = word ^ (u64(byte) * low_bit_of_each_byte)
  low_bits = ~top_bit_of_each_byte
  ~(((difference & low_bits) + low_bits) | difference) & top_bit_of_each_byte
}

// The quantity is mixed before the value joins it. On real invoices one is often a multiple of the
// other, and a linear hash would keep that pattern.
inline fn hash_of(totals: Totals) -> u64 {
  mix(mix(u64.wrap(totals.quantity.units)) ^ u64.wrap(totals.value.units))
}

inline fn mix(word: u64) -> u64 {
  odd_factor = u64(0xd6e8_feb8_6659_fd93)
  word.mul_high(odd_factor) ^ (word *% odd_factor)
}

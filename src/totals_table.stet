// A compact hash table from totals to all the subsets that have them.
//
// A slot is just a group's number and a tag, which is a byte of the hash. The tags of a bucket's
// eight slots are kept apart, in one u64, so a lookup that misses usually reads only that word.
//
// Subsets with equal totals share a slot, so a million of them are as quick to count as one.
import ./amounts { Totals }
import ./line_sets { LineSet, Subset, Summary }

const bucket_size = 8
const first_bucket_count = 4
const low_bit_of_each_byte: u64 = 0x0101_0101_0101_0101
const top_bit_of_each_byte: u64 = 0x8080_8080_8080_8080

// All the subsets that have the same totals.
pub type Group { pub readonly totals: Totals, pub readonly summary: Summary, last_member: Int }

// A subset, and where the one before it in its group is.
type Member { lines: LineSet, previous: Int }

// The number of buckets is a power of two, and at least half of the slots are empty.
pub type TotalsTable {
  pub readonly max_members: Int,  // A larger group is counted, but can't be listed.
  tags: List<u64>,                // by bucket, with a zero byte for an empty slot
  group_numbers: List<u32>,       // by slot
  groups: List<Group> = [],
  members: List<Member> = [],
}

type Slot = taken(Int) | empty(Int)

pub fn TotalsTable.new(max_members: Int) -> TotalsTable {
  TotalsTable {
    max_members,
    tags: List.filled(first_bucket_count, u64(0)),
    group_numbers: List.filled(first_bucket_count * bucket_size, u32(0)),
  }
}

pub fn TotalsTable.clear(edit self) {
  if @groups.is_empty() { return }

  @tags.fill(0)
  @groups.clear()
  @members.clear()
}

pub inline fn TotalsTable.find(self, totals: Totals) -> Group? {
  // Totals that only hash alike are never taken for equal.
  claim if result is some(group) { group.totals == totals }

  :taken(slot) = @find_slot(totals, hash_of(totals)) else return none
  @groups[@group_numbers[slot]]
}

pub fn TotalsTable.each_member(self, group: Group, visit: fn(LineSet)) {
  require group.summary.count <= @max_members

  var at = group.last_member
  for _ in 0..group.summary.count {
    visit(@members[at].lines)
    at = @members[at].previous
  }
}

pub fn TotalsTable.insert(edit self, subset: Subset) {
  if 2 * @groups.size == @group_numbers.size { @grow() }

  number = @number_or(subset.totals, @groups.size)
  if number == @groups.size {
    @groups.push(Group { totals: subset.totals, summary: Summary {}, last_member: 0 })
  }

  edit group = @groups[number]
  group.summary.add(Summary.of(subset.lines))
  if group.summary.count <= @max_members {
    previous = replace(edit group.last_member, @members.size)
    @members.push(Member { lines: subset.lines, previous })
  }
}

fn TotalsTable.grow(edit self) {
  @tags = List.filled(2 * @tags.size, u64(0))
  @group_numbers = List.filled(@tags.size * bucket_size, u32(0))
  for number in 0..@groups.size { _ = @number_or(@groups[number].totals, number) }
}

// Returns the number of the group that has these totals. If they're new, they get `new_number`.
inline fn TotalsTable.number_or(edit self, totals: Totals, new_number: Int) -> Int {
  hash = hash_of(totals)
  match @find_slot(totals, hash) {
    :taken(slot) => @group_numbers[slot]
    :empty(slot) => {
      @tags[slot / bucket_size] |= u64(tag_of(hash)) << (8 * (slot % bucket_size))
      @group_numbers[slot] = u32(new_number)
      new_number
    }
  }
}

// Returns the slot that has these totals, or else the empty one where they belong.
inline fn TotalsTable.find_slot(self, totals: Totals, hash: u64) -> Slot {
  var bucket = @home_bucket(hash)
  loop {
    var candidates = bytes_equal_to(@tags[bucket], tag_of(hash))
    while candidates != 0 {
      slot = bucket * bucket_size + candidates.trailing_zeros() / 8
      if @groups[@group_numbers[slot]].totals == totals { return :taken(slot) }
      candidates &= candidates - 1  // This clears the lowest bit that's set.
    }

    empties = bytes_equal_to(@tags[bucket], 0)
    if empties != 0 {
      return :empty(bucket * bucket_size + empties.trailing_zeros() / 8)
    }

    bucket = (bucket + 1) & (@tags.size - 1)
  }
}

inline fn TotalsTable.home_bucket(self, hash: u64) -> Int { Int(hash >> 8) & (@tags.size - 1) }

inline fn tag_of(hash: u64) -> u8 { max(u8.wrap(hash), 1) }

// Compares all eight bytes at once, and sets the top bit of each one that's equal.
inline fn bytes_equal_to(word: u64, byte: u8) -> u64 {
  claim every i in 0..8 {
    u8.wrap(result >> (8 * i)) == if u8.wrap(word >> (8 * i)) == byte { 0x80 } else { 0 }
  } by bits

  difference = word ^ (u64(byte) * low_bit_of_each_byte)
  low_bits = ~top_bit_of_each_byte
  ~(((difference & low_bits) + low_bits) | difference) & top_bit_of_each_byte
}

// The quantity is mixed before the value joins it. On real invoices one is often a multiple of the
// other, and a linear hash would keep that pattern.
inline fn hash_of(totals: Totals) -> u64 {
  mix(mix(u64.wrap(totals.quantity.units)) ^ u64.wrap(totals.value.units))
}

inline fn mix(word: u64) -> u64 {
  odd_factor = u64(0xd6e8_feb8_6659_fd93)
  word.mul_high(odd_factor) ^ (word *% odd_factor)
}

// A compact hash table from totals and a size to all the subsets that have them.
//
// A slot is just a group's number and a tag, which is a byte of the hash. The tags of a bucket's
// eight slots are kept apart, in one u64, so a lookup that misses usually reads only that word.
//
// Subsets that tie in both share a slot, so a million of them are as quick to count as one.
part proofs/probing

import ./amounts { Totals }
import ./line_sets { LineSet, Presence, Subset, Summary }
import ./proofs/sums { Need, Sum, need_of, sum_of }

const bucket_size = 8
const first_bucket_count = 4
const low_bit_of_each_byte: u64 = 0x0101_0101_0101_0101
const top_bit_of_each_byte: u64 = 0x8080_8080_8080_8080

pub data GroupKey { totals: Totals, size: Int = 0 }

// All the subsets that have the same key.
pub type Group { pub readonly key: GroupKey, pub readonly summary: Summary, last_member: Int }

// A subset, and where the one before it in its group is.
type Member { lines: LineSet, previous: Int }

pub type TotalsTable {
  pub readonly max_members: Int,  // A larger group is counted, but can't be listed.
  smallest_size: Int = 0,         // No subset is smaller,
  largest_size: Int = 0,          // or larger than this.
  slots: Slots,
  groups: List<Group> = [],
  members: List<Member> = [],
  pub readonly subsets: ProofOnly<List<Sum>> = proof_only([]),  // all since it was last cleared
}
  claim every j, group in @groups {
    every i in 0..j { @groups[i].key != group.key }
  }
  claim every number, group in @groups { @slots.has(hash_of(group.key), number) }
  claim every group in @groups { group.describes(@subsets) }
  claim every subset in @subsets {
    any group in @groups {
      subset.has_totals(group.key.totals) and subset.size == group.key.size
    }
  }
  claim every group in @groups { @smallest_size <= group.key.size <= @largest_size }

pub spec fn GroupKey.need(self, p: Presence) -> Need {
  Need { ..need_of(@totals, @size, p), bound: :exactly }
}

// Its summary is of just those subsets that have its key.
pub spec fn Group.describes(self, subsets: [Sum]) -> Bool {
  every p: Presence { @summary.agrees(p, @key.need(p).count_in(subsets)) }
}

// The number of buckets is a power of two, and at least half of the slots are empty.
type Slots {
  tags: List<u64>,           // by bucket, with a zero byte for an empty slot
  group_numbers: List<u32>,  // by slot
}
  claim @tags.size > 0 and @group_numbers.size == @tags.size * bucket_size

type Slot = taken(Int) | empty(Int)

fn Slots.new(bucket_count: Int) -> Slots {
  require bucket_count > 0

  Slots {
    tags: List.filled(bucket_count, u64(0)),
    group_numbers: List.filled(bucket_count * bucket_size, u32(0)),
  }
}

pub fn TotalsTable.new(max_members: Int) -> TotalsTable {
  claim result.subsets.is_empty()

  TotalsTable { max_members, slots: Slots.new(first_bucket_count) }
}

pub fn TotalsTable.clear(edit self) {
  claim @subsets.is_empty()

  if @groups.is_empty() { return }

  @slots.tags.fill(0)
  @groups.clear()
  @members.clear()
  @subsets = proof_only([])
}

pub inline fn TotalsTable.find(self, key: GroupKey) -> Group? {
  // It finds all the subsets that were inserted with this key, and none that only hash alike.
  claim if result is some(group) { group.key == key and group.describes(@subsets) }
  claim if result is none {
    every p: Presence { key.need(p).count_in(@subsets) == 0 }
  }

  :taken(slot) = @slots.find(@groups, key, hash_of(key)) else return none
  @groups[@slots.group_numbers[slot]]
}

// Describes all the subsets that have these totals, and this size or less.
pub inline fn TotalsTable.summary_within(self, totals: Totals, room: Int) -> Summary {
  claim every p: Presence {
    result.agrees(p, need_of(totals, room, p).count_in(@subsets))
  }

  var summary = Summary {}
  for size in @smallest_size..min(room, @largest_size) + 1 {
    invariant every p: Presence {
      summary.agrees(p, need_of(totals, size - 1, p).count_in(@subsets))
    }

    key = GroupKey { totals, size }
    prove every p: Presence {
      need_of(totals, size, p).count_in(@subsets)
        == need_of(totals, size - 1, p).count_in(@subsets) + key.need(p).count_in(@subsets)
    }

    if @find(key) is some(group) { summary.add(group.summary) }
  }

  summary
}

pub inline fn TotalsTable.each_group_within(self, totals: Totals, room: Int, visit: fn(Group)) {
  for size in @smallest_size..min(room, @largest_size) + 1 {
    if @find(GroupKey { totals, size }) is some(group) { visit(group) }
  }
}

pub fn TotalsTable.each_member(self, group: Group, visit: fn(LineSet)) {
  require group.summary.count <= @max_members

  var at = group.last_member
  for _ in 0..group.summary.count {
    visit(@members[at].lines)
    at = @members[at].previous
  }
}

pub fn TotalsTable.insert(edit self, subset: Subset) {
  claim @subsets == old @subsets + [sum_of(subset)]

  if 2 * @groups.size == @slots.group_numbers.size { @slots.grow(@groups) }

  key = GroupKey { totals: subset.totals, size: subset.size }
  number = @slots.number_or(@groups, key, @groups.size)
  if number == @groups.size {
    prove every p: Presence { key.need(p).count_in(@subsets) == 0 }
    @groups.push(Group { key, summary: Summary {}, last_member: 0 })
    (@smallest_size, @largest_size) = (min(@smallest_size, key.size), max(@largest_size, key.size))
  }

  prove @groups[number].key == key and every each in @groups { each.describes(@subsets) }
  @subsets = proof_only(@subsets + [sum_of(subset)])
  edit group = @groups[number]
  group.summary.add(Summary.of(subset.lines))
  if group.summary.count <= @max_members {
    previous = replace(edit group.last_member, @members.size)
    @members.push(Member { lines: subset.lines, previous })
  }
}

fn Slots.grow(edit self, groups: [Group]) {
  proved require every j, group in groups {
    every i in 0..j { groups[i].key != group.key }
  }

  claim every number, group in groups { @has(hash_of(group.key), number) }

  self = Slots.new(2 * @tags.size)
  for number, group in groups { _ = @number_or(groups, group.key, number) }
}

// Returns the number of the group that has this key. If it's new, it gets `new_number`.
inline fn Slots.number_or(edit self, groups: [Group], key: GroupKey, new_number: Int) -> Int {
  claim @has(hash_of(key), result) and @has_all_of(old self)
  claim (0 <= result < groups.size and groups[result].key == key)
    or (result == new_number and (old self).lacks(groups, key, hash_of(key)))

  hash = hash_of(key)
  match @find(groups, key, hash) {
    :taken(slot) => @group_numbers[slot]
    :empty(slot) => {
      @tags[slot / bucket_size] =
        with_byte(@tags[slot / bucket_size], slot % bucket_size, tag_of(hash))
      @group_numbers[slot] = u32(new_number)
      proof filling_a_slot_hides_none(old self, self, slot)
      new_number
    }
  }
}

// Returns the slot that has this key, or else the empty one where it belongs.
inline fn Slots.find(self, groups: [Group], key: GroupKey, hash: u64) -> Slot {
  claim if result is :taken(slot) {
    @can_reach(hash, slot, tag_of(hash))
      and @group_numbers[slot] < groups.size
      and groups[@group_numbers[slot]].key == key
  }

  claim if result is :empty(slot) { @can_reach(hash, slot, 0) and @lacks(groups, key, hash) }

  var bucket = @home_bucket(hash)
  spec var steps = Steps { count: 0 }
  loop {
    invariant bucket == probe(@tags.size, hash, steps.count) and @passes_full_buckets(hash, steps)
    invariant every k in 0..steps.count {
      @bucket_lacks(probe(@tags.size, hash, k), groups, key, hash)
    }

    var candidates = bytes_equal_to(@tags[bucket], tag_of(hash))
    while candidates != 0 {
      invariant every k in 0..64 {
        if has_bit(candidates, k) { byte_of(@tags[bucket], k / 8) == tag_of(hash) }
      }

      invariant every i in 0..8 {
        if @is_slot_of(bucket * bucket_size + i, groups, key, hash) {
          has_bit(candidates, 8 * i + 7)
        }
      }

      slot = bucket * bucket_size + candidates.trailing_zeros() / 8
      if groups[@group_numbers[slot]].key == key { return :taken(slot) }
      candidates &= candidates - 1  // This clears the lowest bit that's set.
    }

    prove @bucket_lacks(bucket, groups, key, hash)
    empties = bytes_equal_to(@tags[bucket], 0)
    prove (empties == 0) == is_full(@tags[bucket])
    if empties != 0 {
      return :empty(bucket * bucket_size + empties.trailing_zeros() / 8)
    }

    bucket = (bucket + 1) & (@tags.size - 1)
    spec steps = Steps { count: steps.count + 1 }
  }
}

inline fn Slots.home_bucket(self, hash: u64) -> Int { Int(hash >> 8) & (@tags.size - 1) }

// Fills in a byte that's zero.
inline fn with_byte(word: u64, at: Int, byte: u8) -> u64 {
  proved require 0 <= at < 8, byte_of(word, at) == 0
  claim every i in 0..8 {
    byte_of(result, i) == if i == at { byte } else { byte_of(word, i) }
  } by bits

  word | (u64(byte) << (8 * at))
}

inline fn tag_of(hash: u64) -> u8 { max(u8.wrap(hash), 1) }

// Compares all eight bytes at once, and sets the top bit of each one that's equal.
inline fn bytes_equal_to(word: u64, byte: u8) -> u64 {
  claim every i in 0..8 {
    u8.wrap(result >> (8 * i)) == if u8.wrap(word >> (8 * i)) == byte { 0x80 } else { 0 }
  } by bits

  claim every k in 0..64 {
    has_bit(result, k) == (k % 8 == 7 and byte_of(word, k / 8) == byte)
  } by bits

  difference = word ^ (u64(byte) * low_bit_of_each_byte)
  low_bits = ~top_bit_of_each_byte
  ~(((difference & low_bits) + low_bits) | difference) & top_bit_of_each_byte
}

// The quantity is mixed before the value joins it. On real invoices one is often a multiple of the
// other, and a linear hash would keep that pattern. Each size goes in the bucket after the last,
// with another tag, since a search looks them up in turn.
inline fn hash_of(key: GroupKey) -> u64 {
  mix(mix(u64.wrap(key.totals.quantity.units)) ^ u64.wrap(key.totals.value.units))
    +% (u64.wrap(key.size) *% 0x101)
}

inline fn mix(word: u64) -> u64 {
  odd_factor = u64(0xd6e8_feb8_6659_fd93)
  word.mul_high(odd_factor) ^ (word *% odd_factor)
}

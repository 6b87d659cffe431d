// Why a search of the slots finds each group that has been given one.
part of totals_table

spec data Steps { count: Int }

// The bucket that a search is at after this many steps.
spec fn probe(bucket_count: Int, hash: u64, steps: Int) -> Int {
  require bucket_count > 0
  claim 0 <= result < bucket_count

  (if steps <= 0 { Int(hash >> 8) } else { probe(bucket_count, hash, steps - 1) + 1 })
    & (bucket_count - 1)
}

spec fn byte_of(word: u64, at: Int) -> u8 {
  require 0 <= at < 8

  u8.wrap(word >> (8 * at))
}

spec fn is_full(tags: u64) -> Bool {
  every i in 0..8 { byte_of(tags, i) != 0 }
}

spec fn Slots.has_tag(self, slot: Int, tag: u8) -> Bool {
  0 <= slot < @group_numbers.size and byte_of(@tags[slot / bucket_size], slot % bucket_size) == tag
}

spec fn Slots.passes_full_buckets(self, hash: u64, steps: Steps) -> Bool {
  steps.count >= 0 and every k in 0..steps.count { is_full(@tags[probe(@tags.size, hash, k)]) }
}

// The slot has this tag, and a search for the hash doesn't end before its bucket.
spec fn Slots.can_reach(self, hash: u64, slot: Int, tag: u8) -> Bool {
  @has_tag(slot, tag) and any steps: Steps {
    @passes_full_buckets(hash, steps) and probe(@tags.size, hash, steps.count) == slot / bucket_size
  }
}

spec fn Slots.has(self, hash: u64, number: Int) -> Bool {
  any slot in 0..@group_numbers.size {
    @group_numbers[slot] == number and @can_reach(hash, slot, tag_of(hash))
  }
}

spec fn Slots.has_all_of(self, other: Slots) -> Bool {
  every hash: u64 {
    every number: Int {
      if other.has(hash, number) { @has(hash, number) }
    }
  }
}

spec fn Slots.lacks(self, groups: [Group], key: GroupKey, hash: u64) -> Bool {
  every number, group in groups { group.key != key or not @has(hash, number) }
}

spec fn Slots.is_slot_of(self, slot: Int, groups: [Group], key: GroupKey, hash: u64) -> Bool {
  @has_tag(slot, tag_of(hash))
    and @group_numbers[slot] < groups.size
    and groups[@group_numbers[slot]].key == key
}

spec fn Slots.bucket_lacks(self, bucket: Int, groups: [Group], key: GroupKey, hash: u64) -> Bool {
  every slot in bucket * bucket_size..(bucket + 1) * bucket_size {
    not @is_slot_of(slot, groups, key, hash)
  }
}

proof fn filling_a_slot_hides_none(before: Slots, after: Slots, slot: Int) {
  require before.tags.size == after.tags.size, before.has_tag(slot, 0)
  require every bucket, tags in before.tags {
    every i in 0..8 {
      bucket * bucket_size + i == slot or byte_of(after.tags[bucket], i) == byte_of(tags, i)
    }
  }

  require every other, number in before.group_numbers {
    other == slot or after.group_numbers[other] == number
  }

  claim every hash: u64 {
    every steps: Steps {
      if before.passes_full_buckets(hash, steps) { after.passes_full_buckets(hash, steps) }
    }
  }

  claim after.has_all_of(before)
}

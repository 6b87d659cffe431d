// A Bloom filter: a set of hashes that takes a few bytes for each, and may hold some others too.
// A hash sets three bits of one word, so a row of them is looked up by one vector instruction.
import masks
import cpu/simd
import cpu/simd512

// Hashes are handled this many at a time.
pub const block_size = 64

// That's 32 KB, which fits in the processor's first cache.
const max_index_bits = 13

// The number of words is a power of two.
pub type Filter { words: List<u32> } where 1 <= words.size <= 1 << max_index_bits

// With this many hashes in it, the filter lets about one in a thousand others through.
pub fn Filter.new(hash_count: Int) -> Filter {
  Filter { words: List.filled(1 << min((2 * hash_count).bit_width(), max_index_bits), u32(0)) }
}

pub fn Filter.clear(edit self) { @words.fill(0) }

pub inline fn Filter.add(edit self, hash: u32) { @words[@word_of(hash)] |= bits_of(hash) }

pub simd fn Filter.add_all(edit self, hashes: [u32]) {
  require hashes.size % block_size == 0

  simd512.enable()
  var words = [u32(0); block_size], bits = [u32(0); block_size], at: Size = 0
  while at + block_size <= hashes.size {
    for k in 0..block_size {
      words[k] = @word_of(hashes[at + k])
      bits[k] = bits_of(hashes[at + k])
    }

    for k in 0..block_size { @words[words[k]] |= bits[k] }
    at += block_size
  }
}

// Replaces `positions` with those of the hashes that may be in the filter, in rising order.
pub simd fn Filter.find_all(self, hashes: [u32], edit positions: List<u32>) {
  require hashes.size % block_size == 0

  simd.enable_gathers()
  simd512.enable()
  positions.clear()
  var at: Size = 0
  while at + block_size <= hashes.size {
    var present = masks.bitmask_x64(k => @may_have(hashes[at + k]))
    while present != 0 {
      positions.push(u32(at + masks.first_set_bit(present)))
      present = masks.clear_first_set_bit(present)
    }

    at += block_size
  }
}

inline fn Filter.may_have(self, hash: u32) -> Bool { bits_of(hash) & ~@words[@word_of(hash)] == 0 }

inline fn Filter.word_of(self, hash: u32) -> u32 {
  (hash >> (32 - max_index_bits)) & u32(@words.size - 1)
}

inline fn bits_of(hash: u32) -> u32 {
  (u32(1) << Int(hash & 31))
    | (u32(1) << Int((hash >> 7) & 31))
    | (u32(1) << Int((hash >> 14) & 31))
}

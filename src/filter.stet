// A Bloom filter: a set of hashes that takes a few bytes for each, and may hold some others too.
// A hash sets three bits of one word, so a vector of hashes is looked up by one instruction.
import masks
import cpu/simd
import cpu/simd512

pub const vector_size = 16
const block_size = 8 * vector_size
pub const chunk_size = 8 * block_size

// Part of a long list of hashes, from the position `start` on.
pub data Chunk {
  hashes: [u32; chunk_size] = [0; chunk_size],
  size: Int where 0 <= it <= chunk_size = 0,
  start: Size = 0,
}

// A hash that may be in a filter, and its position in the list.
pub data Hit { hash: u32, position: u32 }

// That's 32 KB, which fits in the processor's first cache.
const max_index_bits = 13

// The number of words is a power of two.
pub type Filter { words: List<u32> } where 1 <= words.size <= 1 << max_index_bits

// With this many hashes in it, up to 4,096, the filter lets about one in a thousand others through.
pub fn Filter.new(hash_count: Int) -> Filter {
  Filter { words: List.filled(1 << min((2 * hash_count).bit_width(), max_index_bits), u32(0)) }
}

pub fn Filter.clear(edit self) { @words.fill(0) }

pub inline fn Filter.add(edit self, hash: u32) { @words[@word_of(hash)] |= bits_of(hash) }

pub inline fn Filter.may_have(self, hash: u32) -> Bool {
  bits_of(hash) & ~@words[@word_of(hash)] == 0
}

// Adds the chunk's hashes, and any stale ones that fill out its last block.
pub simd fn Filter.add_all(edit self, chunk: Chunk) {
  simd512.enable()
  var bits = [u32(0); block_size], words = [u32(0); block_size]
  for block in 0..chunk.size.ceil_div(block_size) {
    for k in 0..block_size {
      hash = chunk.hashes[block * block_size + k]
      bits[k] = bits_of(hash)
      words[k] = @word_of(hash)
    }

    // Reading four indexes first keeps each from waiting for the store before it.
    for i in 0..block_size / 4 {
      (a, b, c, d) = (words[4 * i], words[4 * i + 1], words[4 * i + 2], words[4 * i + 3])
      @words[a] |= bits[4 * i]
      @words[b] |= bits[4 * i + 1]
      @words[c] |= bits[4 * i + 2]
      @words[d] |= bits[4 * i + 3]
    }
  }
}

// Adds a hit for each of the chunk's hashes that may be in the filter.
pub simd fn Filter.find_all(self, chunk: Chunk, edit hits: List<Hit>) {
  simd.enable_gathers()
  simd512.enable()

  // This loop has no branch on its answers, since a miss in predicting one would stall the gathers.
  var present = [u16(0); chunk_size / vector_size]
  for vector in 0..chunk.size.ceil_div(vector_size) {
    present[vector] = masks.bitmask_x16(k => @may_have(chunk.hashes[vector * vector_size + k]))
  }

  var vectors = masks.bitmask_x64(vector => present[vector] != 0)
  while vectors != 0 {
    vector = masks.first_set_bit(vectors)
    var lanes = u64(present[vector])
    while lanes != 0 {
      at = vector * vector_size + masks.first_set_bit(lanes)
      if at >= chunk.size { return }
      hits.push(Hit { hash: chunk.hashes[at], position: u32(chunk.start + at) })
      lanes = masks.clear_first_set_bit(lanes)
    }

    vectors = masks.clear_first_set_bit(vectors)
  }
}

inline fn Filter.word_of(self, hash: u32) -> u32 {
  (hash >> (32 - max_index_bits)) & u32(@words.size - 1)
}

inline fn bits_of(hash: u32) -> u32 { bit_of(hash) | bit_of(hash >> 7) | bit_of(hash >> 14) }

inline fn bit_of(hash: u32) -> u32 { u32(1) << Int(hash & 31) }

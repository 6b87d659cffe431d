// A Bloom filter: a set of hashes that takes a few bytes for each, and may hold some others too.
// A hash sets three bits of one word, so a vector of hashes is looked up by one instruction.
import masks
import cpu/simd
import cpu/simd512

pub const vector_size = 16
const block_size = 8 * vector_size
pub const chunk_size = 8 * block_size

// Part of a long list of hashes, from the position `start` on.
pub data Chunk {
  hashes: [u32; chunk_size] = [0; chunk_size],
  size: Int where 0 <= it <= chunk_size = 0,
  start: Size = 0,
}

// A hash that may be in a filter, and its position in the list.
pub data Hit { hash: u32, position: u32 }

pub spec fn are_rising(hits: [Hit]) -> Bool {
  every j in 0..hits.size {
    every i in 0..j { hits[i].position < hits[j].position }
  }
}

// That's 32 KB, which fits in the processor's first cache.
const max_index_bits = 13

// The number of words is a power of two.
pub type Filter { words: List<u32> } where 1 <= words.size <= 1 << max_index_bits

// With this many hashes in it, up to 4,096, the filter lets about one in a thousand others through.
pub fn Filter.new(hash_count: Int) -> Filter {
  Filter { words: List.filled(1 << min((2 * hash_count).bit_width(), max_index_bits), u32(0)) }
}

pub fn Filter.clear(edit self) { @words.fill(0) }

pub inline fn Filter.add(edit self, hash: u32) {
  claim @may_have(hash) and @has_all_of(old self)

  @set_bits(@word_of(hash), bits_of(hash))
}

pub spec fn Filter.has_all_of(self, other: Filter) -> Bool {
  every hash: u32 {
    if other.may_have(hash) { @may_have(hash) }
  }
}

inline fn Filter.set_bits(edit self, word: u32, bits: u32) {
  claim @words.size == old @words.size and @has_all_of(old self)
  claim every hash: u32 {
    if @word_of(hash) == word and bits_of(hash) == bits { @may_have(hash) }
  }

  @words[word] |= bits
  prove every wanted: u32 {
    if wanted & ~(old @words)[word] == 0 { wanted & ~@words[word] == 0 }
  }
}

pub inline fn Filter.may_have(self, hash: u32) -> Bool {
  bits_of(hash) & ~@words[@word_of(hash)] == 0
}

// Adds the chunk's hashes, and any stale ones that fill out its last block.
pub simd fn Filter.add_all(edit self, chunk: Chunk) {
  claim @has_all_of(old self) and every k in 0..chunk.size { @may_have(chunk.hashes[k]) }

  simd512.enable()
  var bits = [u32(0); block_size], words = [u32(0); block_size]
  for block in 0..chunk.size.ceil_div(block_size) {
    for k in 0..block_size {
      invariant every j in 0..k {
        bits[j] == bits_of(chunk.hashes[block * block_size + j])
          and words[j] == @word_of(chunk.hashes[block * block_size + j])
      }

      hash = chunk.hashes[block * block_size + k]
      bits[k] = bits_of(hash)
      words[k] = @word_of(hash)
    }

    // Reading four indexes first keeps each from waiting for the store before it.
    for i in 0..block_size / 4 {
      invariant every k in 0..block * block_size + 4 * i { @may_have(chunk.hashes[k]) }

      (a, b, c, d) = (words[4 * i], words[4 * i + 1], words[4 * i + 2], words[4 * i + 3])
      @set_bits(a, bits[4 * i])
      @set_bits(b, bits[4 * i + 1])
      @set_bits(c, bits[4 * i + 2])
      @set_bits(d, bits[4 * i + 3])
    }
  }
}

// The plain version of `find_all`, for the first `count` hashes.
pub spec fn Filter.hits_among(self, chunk: Chunk, count: Int) -> [Hit] {
  require count <= chunk_size

  if count <= 0 { return [] }
  hit = Hit { hash: chunk.hashes[count - 1], position: u32.wrap(chunk.start + count - 1) }
  @hits_among(chunk, count - 1) + if @may_have(hit.hash) { [hit] } else { [] }
}

// Adds a hit for each of the chunk's hashes that may be in the filter.
pub simd fn Filter.find_all(self, chunk: Chunk, edit hits: List<Hit>) {
  require chunk.start + chunk.size <= 1 << 32
  claim hits == old hits + @hits_among(chunk, chunk.size)

  simd.enable_gathers()
  simd512.enable()

  // This loop has no branch on its answers, since a miss in predicting one would stall the gathers.
  var present = [u16(0); chunk_size / vector_size]
  for vector in 0..chunk.size.ceil_div(vector_size) {
    invariant every at in 0..chunk_size {
      has_bit(present[at / vector_size], at % vector_size)
        == (at < vector * vector_size and @may_have(chunk.hashes[at]))
    }

    present[vector] = masks.bitmask_x16(k => @may_have(chunk.hashes[vector * vector_size + k]))
  }

  var vectors = masks.bitmask_x64(vector => present[vector] != 0)
  spec var next_vector = 0
  spec var done = 0
  while vectors != 0 {
    invariant 0 <= next_vector <= 64 and every k in 0..64 {
      has_bit(vectors, k) == (k >= next_vector and present[k] != 0)
    }

    invariant 0 <= done <= min(chunk.size, next_vector * vector_size)
      and hits == old hits + @hits_among(chunk, done)
    invariant every k in done..next_vector * vector_size { not @may_have(chunk.hashes[k]) }

    vector = masks.first_set_bit(vectors)
    spec next_vector = vector + 1
    var lanes = u64(present[vector])
    while lanes != 0 {
      invariant 0 <= done <= min(chunk.size, next_vector * vector_size)
        and hits == old hits + @hits_among(chunk, done)
      invariant every k in 0..64 {
        if has_bit(lanes, k) { k < vector_size and vector * vector_size + k >= done }
      }

      invariant every k in done..next_vector * vector_size {
        @may_have(chunk.hashes[k]) == has_bit(lanes, k - vector * vector_size)
      }

      at = vector * vector_size + masks.first_set_bit(lanes)
      proof misses_add_no_hits(self, chunk, done, min(at, chunk.size))
      if at >= chunk.size { return }
      hits.push(Hit { hash: chunk.hashes[at], position: u32(chunk.start + at) })
      spec done = at + 1
      lanes = masks.clear_first_set_bit(lanes)
    }

    vectors = masks.clear_first_set_bit(vectors)
  }

  proof misses_add_no_hits(self, chunk, done, chunk.size)
}

proof fn misses_add_no_hits(filter: Filter, chunk: Chunk, from: Int, to: Int) {
  require 0 <= from <= to <= chunk_size,
    every k in from..to { not filter.may_have(chunk.hashes[k]) }
  claim filter.hits_among(chunk, to) == filter.hits_among(chunk, from)
}

inline fn Filter.word_of(self, hash: u32) -> u32 {
  (hash >> (32 - max_index_bits)) & u32(@words.size - 1)
}

inline fn bits_of(hash: u32) -> u32 { bit_of(hash) | bit_of(hash >> 7) | bit_of(hash >> 14) }

inline fn bit_of(hash: u32) -> u32 { u32(1) << Int(hash & 31) }

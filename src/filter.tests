import random

fn random_chunk(seed: Int) -> Chunk {
  var rng = random.new(seed), chunk = Chunk { size: chunk_size }
  for edit hash in chunk.hashes { hash = u32(rng.below(1 << 32)) }
  chunk
}

fn Filter.hits(self, chunk: Chunk) -> List<Hit> {
  var hits = List<Hit>()
  @find_all(chunk, edit hits)
  hits
}

test "every hash that was added is found, whatever the filter's size" (seed: u8, size: u16) {
  chunk = Chunk { ..random_chunk(seed), size: each(Int(seed), chunk_size), start: 5 }
  var filter = Filter.new(size), one_by_one = Filter.new(size)
  filter.add_all(chunk)
  for hash in chunk.hashes[..chunk.size] { one_by_one.add(hash) }
  expected = List.filled_by(chunk.size, i => Hit { hash: chunk.hashes[i], position: u32(5 + i) })
  expect filter.hits(chunk) == expected and one_by_one.hits(chunk) == expected
  filter.clear()
  expect filter.hits(chunk).is_empty()
}

test "few other hashes are found" {
  var filter = Filter.new(4 * chunk_size)
  for seed in 0..4 { filter.add_all(random_chunk(seed)) }
  expect [4, 5, 6, 7].sum(seed => filter.hits(random_chunk(seed)).size) < 16
}

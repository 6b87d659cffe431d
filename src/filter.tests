import random

fn random_hashes(seed: Int, blocks: Int) -> List<u32> {
  var rng = random.new(seed)
  List.filled_by(blocks * block_size, _ => u32(rng.below(1 << 32)))
}

fn Filter.positions(self, hashes: [u32]) -> List<u32> {
  var positions: List<u32> = [7]
  @find_all(hashes, edit positions)
  positions
}

test "every hash that was added is found, whatever the filter's size" (seed: u8, size: u16) {
  hashes = random_hashes(seed, 3)
  var filter = Filter.new(size)
  filter.add_all(hashes[block_size..])
  for hash in hashes[..block_size] { filter.add(hash) }
  expect filter.positions(hashes) == List.filled_by(hashes.size, i => u32(i))
  filter.clear()
  expect filter.positions(hashes).is_empty()
}

test "few other hashes are found" {
  var filter = Filter.new(4096)
  filter.add_all(random_hashes(1, 64))
  expect filter.positions(random_hashes(2, 64)).size < 16
}

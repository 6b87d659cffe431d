// These change only a search's time and memory, and never its answers. Tests make them small.
pub data Tuning {
  slice_size: Int where it > 0 = 12_000,  // about how many of the stored subsets are in a slice
  places_per_subset: Int = 1000,          // the fewest that a blind hashing may have
  slots_per_subset: Int = 8,              // the longest table of counts that's worth filling
  max_steps: Int = 1_000_000,             // to work out the common lines from one such table
  max_kept: Int where it > 0 = 16_384,    // the most matches that a search holds
}

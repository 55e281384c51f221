// Counts the keys that survive, or differ. tally.stet works out the answer from the levels' sizes.

part of survivors

// Returns how many keys survive, whatever their counts. That's exact if `recover` would be
// complete, and otherwise an estimate. It takes as long as `recover` does, which is many seconds at
// a capacity of 1,000, so shrink a large sketch first.
//
// If `recover` would give `:partial([])` at a capacity of 8 or more, the estimate has no upper end.
// Removing only some of the keys that it lists makes the estimate too low, so count first.
pub fn Sketch.count_survivors(self) -> Tally {
  claim tally_agrees_with(result, @recover(), @capacity)

  // Exact advice is the most keys that any level gave back, or 1.
  claim if result.keys is :exact(_) {
    (every at in 0..level_count { (@recover_level(at) else []).size <= result.advice })
      and (result.advice == 1
        or any at in 0..level_count { (@recover_level(at) else []).size == result.advice })
  }

  sizes = List<Size?>.filled_by(level_count, at => @recover_level(at)?.size)
  proof sizes_add_up(self, sizes, 0)
  Tally.of_levels(sizes, @capacity)
}

// Returns how many keys have different net counts. That's exact if `differences` would be complete,
// and otherwise an estimate. As with `count_survivors`, count before repairing what was listed.
pub fn Sketch.count_differences(self, other: Sketch) -> Tally fails Mismatch {
  claim fails == (@seed != other.seed)
  claim (fails :different_seeds) == (@seed != other.seed)
  claim if succeeds {
    tally_agrees_with(result, @differences(other), min(@capacity, other.capacity))
  }

  @minus(other).count_survivors()
}

// A small sketch that draws a random surviving key from a stream of additions and removals, even
// after nearly everything has canceled out. It's known in the literature as an L0 sampler.
//
// A seeded hash sends half of the keys to level 0, a quarter to level 1, and so on. However many
// keys survive, the sparsest level that has any almost always has few enough to recover.
//
// Each level's answer is checked against a fingerprint. The chance that a query gives a wrong
// answer is at most 2^-58, if the seed is random and the updates don't depend on it.
//
// This file makes a sketch. The rest of its calls are in sketch/, with a file for each subject.

pub module

// `from_bytes` lets in any sums at all, and the queries then run on them.
must not panic
must terminate

part sketch/errors, sketch/updates, sketch/listing, sketch/counting, sketch/one_key, sketch/saves
part sketch/definitions, proofs/survivors

import bytes { Bytes }
import ./algebra/field
import ./envelope
import ./hashes { Seed }
import ./level as levels { Level, are_ranked_survivors, fingerprint_slot, level_count }
import ./tally

pub type Survivor = levels.Survivor
pub type Capacity = levels.Capacity
pub type Tally = tally.Tally
pub type KeyCount = tally.KeyCount
pub type Estimate = tally.Estimate

pub const seed_size = hashes.seed_size
pub const default_capacity = 16

// The largest Int, which is the `high` and the advice of an estimate that has no upper end.
pub const no_upper_end: Int = tally.no_upper_end

pub type Sketch { seed: Seed, pub readonly capacity: Capacity, levels: List<Level> }
  claim @levels.size == level_count
  claim every level in @levels { level.sums.size == 2 * @capacity }

// Sketches with the same seed, capacity and net counts are equal, whatever their histories.
pub Sketch is Equal

// Returns an empty sketch. The seed is 16 random bytes, and the updates mustn't depend on it.
// Memory and the time that an update takes both grow in proportion to the capacity.
pub fn Sketch.new(seed: [u8], capacity: Capacity = default_capacity) -> Sketch {
  require seed.size == seed_size
  claim result.seed[..] == seed and result.capacity == capacity
  claim every at in 0..level_count {
    every slot in fingerprint_slot..2 * capacity { result.total(at, slot) == 0 }
  }

  var owned_seed: Seed = [0; seed_size]
  owned_seed.copy_from(seed)
  Sketch { seed: owned_seed, capacity, levels: List.filled(level_count, Level.new(capacity)) }
}

// Whether every key has canceled out.
pub fn Sketch.is_empty(self) -> Bool {
  claim result == every at in 0..level_count {
    every slot in fingerprint_slot..2 * @capacity { @total(at, slot) == 0 }
  }

  @levels.all(level => level.is_empty())
}

// The lower a key's rank, the sparser its level.
internal fn level_of(seed: Seed, key: Int) -> Int {
  claim 0 <= result < level_count

  // Level 0 has the top half of the ranks, level 1 the next quarter, and so on. The last level has
  // the two ranks that are left, so no level is skipped.
  claim hashes.rank(seed, key) < 1 << (64 - result)
  claim result == 63 or hashes.rank(seed, key) >= 1 << (63 - result)

  (hashes.rank(seed, key) | 1).leading_zeros()
}

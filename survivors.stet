// A small sketch that draws a random surviving key from a stream of additions and removals, even
// after nearly everything has canceled out. It's known in the literature as an L0 sampler.
//
// A seeded hash sends half of the keys to level 0, a quarter to level 1, and so on. However many
// keys survive, the sparsest level that has any almost always has few enough to recover.
//
// Each level's answer is checked against a fingerprint. The chance that a query gives a wrong
// answer is at most 2^-58, if the seed is random and the updates don't depend on it.

pub module

// `from_bytes` lets in any sums at all, and the queries then run on them.
must not panic
must terminate

part sketch/errors, sketch/updates, sketch/listing, sketch/counting, sketch/one_key, sketch/saves
part proofs/survivors

import bytes { Bytes }
import ./algebra/field
import ./envelope
import ./hashes { Seed }
import ./level as levels { Level, are_ranked_survivors, fingerprint_slot }
import ./tally

pub type Survivor = levels.Survivor
pub type Capacity = levels.Capacity
pub type Tally = tally.Tally
pub type KeyCount = tally.KeyCount
pub type Estimate = tally.Estimate

pub const seed_size = hashes.seed_size
pub const default_capacity = 16

internal const level_count = 64

pub type Sketch { seed: Seed, pub readonly capacity: Capacity, levels: List<Level> }
  claim @levels.size == level_count
  claim every level in @levels { level.sums.size == 2 * @capacity }

// Sketches with the same seed, capacity and net counts are equal, whatever their histories.
pub Sketch is Equal

// Returns an empty sketch. The seed is 16 random bytes, and the updates mustn't depend on it.
// Memory and the time that an update takes both grow in proportion to the capacity.
pub fn Sketch.new(seed: [u8], capacity: Capacity = default_capacity) -> Sketch {
  require seed.size == seed_size
  claim result.seed[..] == seed and result.capacity == capacity
  claim every at in 0..level_count {
    every slot in fingerprint_slot..2 * capacity { result.total(at, slot) == 0 }
  }

  var owned_seed: Seed = [0; seed_size]
  owned_seed.copy_from(seed)
  Sketch { seed: owned_seed, capacity, levels: List.filled(level_count, Level.new(capacity)) }
}

// Whether every key has canceled out.
pub fn Sketch.is_empty(self) -> Bool {
  claim result == every at in 0..level_count {
    every slot in fingerprint_slot..2 * @capacity { @total(at, slot) == 0 }
  }

  @levels.all(level => level.is_empty())
}

// The lower a key's rank, the sparser its level.
internal fn level_of(seed: Seed, key: Int) -> Int {
  claim 0 <= result < level_count

  // Level 0 has the top half of the ranks, level 1 the next quarter, and so on. The last level has
  // the two ranks that are left, so no level is skipped.
  claim hashes.rank(seed, key) < 1 << (64 - result)
  claim result == 63 or hashes.rank(seed, key) >= 1 << (63 - result)

  (hashes.rank(seed, key) | 1).leading_zeros()
}

// The claims are written in terms of these definitions.

internal spec fn Sketch.matches(self, other: Sketch) -> Bool {
  @seed == other.seed and @capacity == other.capacity
}

internal spec fn Sketch.can_absorb(self, other: Sketch) -> Bool {
  @seed == other.seed and @capacity <= other.capacity
}

// Whether the other sketch has all of this one's totals, and perhaps more.
internal spec fn Sketch.is_part_of(self, other: Sketch) -> Bool {
  @can_absorb(other) and every at in 0..level_count {
    every slot in fingerprint_slot..2 * @capacity { @total(at, slot) == other.total(at, slot) }
  }
}

// Whether a level's totals are the same in both sketches, as far as both keep them.
spec fn Sketch.has_same_level(self, other: Sketch, at: Int) -> Bool {
  require 0 <= at < level_count

  every slot in fingerprint_slot..2 * min(@capacity, other.capacity) {
    @total(at, slot) == other.total(at, slot)
  }
}

internal spec fn Sketch.total(self, at: Int, slot: Int) -> Int {
  require 0 <= at < level_count

  @levels[at].total(slot)
}

// Whether a tally is exact just when a recovery is complete, and is consistent with what it found.
// From a capacity of 8 up, it sets no upper end unless some key was found.
spec fn answers(answer: Tally, recovery: Recovery, capacity: Int) -> Bool {
  match answer.keys {
    :exact(count) =>
      recovery is :complete(all) and count == all.size and 1 <= answer.advice <= capacity
    :estimate(range) => recovery is :partial(examples)
      and max(capacity, examples.size) < range.low <= range.likely <= range.high
      and answer.advice > capacity
      and if capacity >= 8 and examples.is_empty() {
        range.high == Int.max_value() and answer.advice == Int.max_value()
      }
  }
}

// Whether a key is listed with just this count, or isn't listed and the count is 0.
spec fn agrees_on_key(recovery: Recovery, key: Int, count: i128) -> Bool {
  (count == 0 or recovery.survivors().has(Survivor { key, count }))
    and every survivor in recovery.survivors() { survivor.key != key or survivor.count == count }
}

// Whether a recovery shows what a key's count is, by listing either that key or every survivor.
spec fn settles_key(recovery: Recovery, key: Int) -> Bool {
  recovery is :complete(_) or any survivor in recovery.survivors() { survivor.key == key }
}

// What adding a key once adds to a slot of a level.
internal spec fn Sketch.share(self, key: Int, at: Int, slot: Int) -> Int {
  if level_of(@seed, key) == at { levels.coefficient(@seed, key, slot) } else { 0 }
}

// Whether a survivor is in the list that its level gave back, and that its fingerprint vouches for.
spec fn Sketch.is_checked(self, survivor: Survivor) -> Bool {
  at = level_of(@seed, survivor.key)
  @recover_level(at) is some(list) and list.has(survivor) and @levels[at].vouches_for(list, @seed)
}

// What the levels from this one up give back, sparsest first, leaving out those that are crowded.
spec fn Sketch.found_from(self, at: Int) -> [Survivor] {
  require 0 <= at <= level_count
  decreases level_count - at

  if at == level_count { return [] }
  @found_from(at + 1) + (@recover_level(at) else [])
}

// Whether those of the survivors that belong in a level add up to its whole fingerprint.
internal spec fn Sketch.is_explained_by(self, survivors: [Survivor], at: Int) -> Bool {
  require 0 <= at < level_count

  @levels[at].vouches_for(@in_level(survivors, at), @seed)
}

// Whether they add up to this sketch's fingerprint for the level, less the other's.
spec fn Sketch.differs_by(self, other: Sketch, survivors: [Survivor], at: Int) -> Bool {
  require 0 <= at < level_count

  field.residue(levels.exact_fingerprint(@in_level(survivors, at), @seed))
    == field.residue(@total(at, fingerprint_slot) - other.total(at, fingerprint_slot))
}

spec fn Sketch.in_level(self, survivors: [Survivor], at: Int) -> [Survivor] {
  survivors.filter(survivor => level_of(@seed, survivor.key) == at)
}

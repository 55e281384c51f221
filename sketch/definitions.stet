// The terms that the claims are written in. They're never run, and are kept apart from the code
// that they check, so that one slip can't change both.

part of survivors

// A sketch's totals

internal spec fn Sketch.total(self, at: Int, slot: Int) -> Int {
  require 0 <= at < level_count

  @levels[at].total(slot)
}

// What adding a key once adds to a slot of a level.
internal spec fn Sketch.share(self, key: Int, at: Int, slot: Int) -> Int {
  if level_of(@seed, key) == at { levels.coefficient(@seed, key, slot) } else { 0 }
}

// How two sketches relate

internal spec fn Sketch.has_same_seed_and_capacity(self, other: Sketch) -> Bool {
  @seed == other.seed and @capacity == other.capacity
}

internal spec fn Sketch.can_absorb(self, other: Sketch) -> Bool {
  @seed == other.seed and @capacity <= other.capacity
}

// Whether the other sketch has all of this one's totals, and perhaps more.
internal spec fn Sketch.is_part_of(self, other: Sketch) -> Bool {
  @can_absorb(other) and every at in 0..level_count {
    every slot in fingerprint_slot..2 * @capacity { @total(at, slot) == other.total(at, slot) }
  }
}

// Whether a level's totals are the same in both sketches, as far as both keep them.
spec fn Sketch.has_same_level(self, other: Sketch, at: Int) -> Bool {
  require 0 <= at < level_count

  every slot in fingerprint_slot..2 * min(@capacity, other.capacity) {
    @total(at, slot) == other.total(at, slot)
  }
}

// What the fingerprints vouch for

// What the levels from this one up give back, sparsest first, leaving out those that are crowded.
spec fn Sketch.found_from(self, at: Int) -> [Survivor] {
  require 0 <= at <= level_count
  decreases level_count - at

  if at == level_count { return [] }
  @found_from(at + 1) + (@recover_level(at) else [])
}

// Whether a survivor is in the list that its level gave back, and that its fingerprint vouches for.
spec fn Sketch.is_checked(self, survivor: Survivor) -> Bool {
  at = level_of(@seed, survivor.key)
  @recover_level(at) is some(list) and list.has(survivor) and @levels[at].vouches_for(list, @seed)
}

// Whether those of the survivors that belong in a level add up to its whole fingerprint.
internal spec fn Sketch.is_explained_by(self, survivors: [Survivor], at: Int) -> Bool {
  require 0 <= at < level_count

  @levels[at].vouches_for(@in_level(survivors, at), @seed)
}

// Whether they add up to this sketch's fingerprint for the level, less the other's.
spec fn Sketch.differs_by(self, other: Sketch, survivors: [Survivor], at: Int) -> Bool {
  require 0 <= at < level_count

  field.residue(levels.exact_fingerprint(@in_level(survivors, at), @seed))
    == field.residue(@total(at, fingerprint_slot) - other.total(at, fingerprint_slot))
}

spec fn Sketch.in_level(self, survivors: [Survivor], at: Int) -> [Survivor] {
  survivors.filter(survivor => level_of(@seed, survivor.key) == at)
}

// How other answers agree with a recovery

// Whether a tally is exact just when a recovery is complete, and is consistent with what it found.
// From a capacity of 8 up, it sets no upper end unless some key was found.
spec fn tally_agrees_with(answer: Tally, recovery: Recovery, capacity: Int) -> Bool {
  match answer.keys {
    :exact(count) =>
      recovery is :complete(all) and count == all.size and 1 <= answer.advice <= capacity
    :estimate(range) => recovery is :partial(examples)
      and max(capacity, examples.size) < range.low <= range.likely <= range.high
      and answer.advice > capacity
      and if capacity >= 8 and examples.is_empty() {
        range.high == Int.max_value() and answer.advice == Int.max_value()
      }
  }
}

// Whether a key is listed with just this count, or isn't listed and the count is 0.
spec fn agrees_on_key(recovery: Recovery, key: Int, count: i128) -> Bool {
  (count == 0 or recovery.survivors().has(Survivor { key, count }))
    and every survivor in recovery.survivors() { survivor.key != key or survivor.count == count }
}

// Whether a recovery shows what a key's count is, by listing either that key or every survivor.
spec fn settles_key(recovery: Recovery, key: Int) -> Bool {
  recovery is :complete(_) or any survivor in recovery.survivors() { survivor.key == key }
}

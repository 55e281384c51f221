// Asks about one key, in one sketch or between two.

part of survivors

// Returns one key's net count, which is 0 if it was never added or has canceled out. It fails if
// the key's level is crowded, as it is for most keys once far more than the capacity survive, and
// for every key if `recover` would give `:partial([])`.
//
// Each call solves a whole level, which takes seconds at a capacity of 1,000. For several keys,
// call `recover` once instead.
pub fn Sketch.net_count(self, key: Int) -> i128 fails Crowded {
  claim if succeeds { agrees_on_key(@recover(), key, result) }
  claim fails == (@recover_level(level_of(@seed, key)) is none or @recover() == :partial([]))

  // Whatever `recover` can tell about the key, so can this.
  claim if settles_key(@recover(), key) { succeeds }

  // A key is only said to be gone if its level has nothing left over that could be that key.
  claim if succeeds {
    @is_explained_by(@recover().survivors(), level_of(@seed, key))
  }

  // A damaged seed, from an old save, can send a key to an empty level, which would wrongly give 0.
  // Such a seed also makes every used level look crowded, so a sketch like that can't be trusted,
  // though its seed may be sound. `net_difference` needs no such test, since it refuses a seed that
  // doesn't match the other sketch's.
  if @levels[level_of(@seed, key)].is_empty() and @is_crowded_throughout() { fail Crowded {} }
  @count_from_level(key)
}

// Returns this sketch's net count for one key minus the other's, so it's 0 where they agree. Like
// `differences`, it works at the smaller capacity, and only keys that differ can crowd a level. It
// only fails with `Crowded` if this key's level is.
pub fn Sketch.net_difference(self, other: Sketch, key: Int) -> i128 fails Mismatch | Crowded {
  claim (fails Mismatch) == (@seed != other.seed)
  claim (fails Mismatch.different_seeds) == (@seed != other.seed)
  claim if succeeds { agrees_on_key(@differences(other), key, result) }
  claim if @seed == other.seed and settles_key(@differences(other), key) { succeeds }

  // No other level can get in the way, so a key can still be checked once it has been repaired.
  claim if @seed == other.seed {
    (fails Crowded) == (@minus(other).recover_level(level_of(@seed, key)) is none)
  }

  claim if @seed == other.seed and @has_same_level(other, level_of(@seed, key)) {
    succeeds and result == 0
  }

  // They're only said to agree on a key if other keys account for the whole of its level.
  claim if succeeds {
    @differs_by(other, @differences(other).survivors(), level_of(@seed, key))
  }

  @minus(other).count_from_level(key)
}

// Returns a key's net count from its own level alone.
fn Sketch.count_from_level(self, key: Int) -> i128 fails Crowded {
  claim fails == (@recover_level(level_of(@seed, key)) is none)
  claim if succeeds {
    agrees_on_key(@recover(), key, result)
      and @is_explained_by(@recover().survivors(), level_of(@seed, key))
  }

  proof found_is_sound(self, 0)
  proof found_has_level(self, 0, level_of(@seed, key))
  found = @recover_level(level_of(@seed, key)) else fail Crowded {}
  found.first_where(survivor => survivor.key == key)?.count else 0
}

// Whether some levels are in use, and all of those are crowded.
fn Sketch.is_crowded_throughout(self) -> Bool {
  claim result == (@recover() == :partial([]))

  proof found_is_sound(self, 0)

  // The sparse levels are the quickest to recover.
  for at in reverse 0..level_count {
    if not @levels[at].is_empty() and @recover_level(at) is not none { return false }
  }

  not @is_empty()
}

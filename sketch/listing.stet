// The queries that give back keys: drawing, sampling, recovering and comparing.

part of survivors

// The survivors that could be recovered, in random order. If they're partial, more keys survive,
// or the sketch was read from damaged bytes.
pub type Recovery = complete(List<Survivor>) | partial(List<Survivor>)

// Returns the survivors that were found, for a caller that only wants examples.
pub fn Recovery.survivors(self) -> [Survivor] {
  match self {
    :complete(found) | :partial(found) => found
  }
}

// Returns a random survivor, or none if nothing survives. All are equally likely, whatever their
// counts. The seed makes the choice, so asking again gives the same one.
//
// The chance that it fails is at most 1 in 2^(capacity + 1) - 1.
pub fn Sketch.draw(self) -> Survivor? fails Crowded {
  claim if succeeds and result is some(survivor) { @is_checked(survivor) }
  claim (succeeds and result is none) == @is_empty()
  claim fails == (@sample(1) fails)
  claim if succeeds { result == @sample(1).first() }

  @sample(1).first()
}

// Returns that many different survivors, chosen and ordered at random, or all of them if there are
// fewer. It's likely to fail unless the size is well below the capacity.
pub fn Sketch.sample(self, size: Int) -> List<Survivor> fails Crowded {
  require size >= 0
  claim if succeeds {
    result.size <= size and every survivor in result { @is_checked(survivor) }
  }

  claim if succeeds {
    result == @recover().survivors().first_items(size) and are_ranked_survivors(result, @seed)
  }

  // A part is never passed off as the whole.
  claim if succeeds and result.size < size { @recover() == :complete(result) }

  // It never skips a crowded level, whose keys would have come first.
  claim if succeeds {
    every survivor in result {
      every at in level_of(@seed, survivor.key)..level_count { @recover_level(at) is not none }
    }
  }

  // It fails just when it needs a crowded level.
  claim fails == any at in 0..level_count {
    @recover_level(at) is none and @found_from(at + 1).size < size
  }

  proof found_is_sound(self, 0)
  proof found_only_grows(self, 0)
  var found = List<Survivor>()
  for at in reverse 0..level_count {
    invariant found == @found_from(at)
    invariant every sparser in at..level_count { @recover_level(sparser) is not none }
    invariant every survivor in found { level_of(@seed, survivor.key) >= at }

    if found.size >= size { break }
    found.append(@recover_level(at) else fail Crowded {})
  }

  found.truncate(size)
  found
}

// Returns as many survivors as it can. That's all of them if there are no more than the capacity.
pub fn Sketch.recover(self) -> Recovery {
  claim every survivor in result.survivors() { @is_checked(survivor) }
  claim every survivor in result.survivors() {
    @is_explained_by(result.survivors(), level_of(@seed, survivor.key))
  }

  claim are_ranked_survivors(result.survivors(), @seed)

  // If it says that nothing else survives, no level has anything left over.
  claim if result is :complete(all) {
    every at in 0..level_count { @is_explained_by(all, at) }
  }

  claim (result is :complete(all) and all.is_empty()) == @is_empty()
  claim result.survivors() == @found_from(0)
  claim (result is :complete(_)) == every at in 0..level_count { @recover_level(at) is not none }

  var found = List<Survivor>(), is_complete = true
  for at in reverse 0..level_count {
    invariant found == @found_from(at)

    match @recover_level(at) {
      some(survivors) => found.append(survivors)
      none => is_complete = false
    }
  }

  proof found_is_sound(self, 0)

  // Without this step, the prover needs a long search.
  prove if is_complete {
    every at in 0..level_count { @is_explained_by(found, at) }
  }

  if is_complete { :complete(found) } else { :partial(found) }
}

// Returns keys whose net counts differ, each with this sketch's count minus the other's. That's all
// of them if there are no more than the smaller capacity, however many keys the two streams share.
pub fn Sketch.differences(self, other: Sketch) -> Recovery fails Mismatch {
  claim fails == (@seed != other.seed)
  claim (fails :different_seeds) == (@seed != other.seed)

  // It says that nothing differs just when the two are equal at the smaller capacity.
  claim (succeeds and result is :complete(all) and all.is_empty())
    == (@is_part_of(other) or other.is_part_of(self))

  // A key only comes back if its level's fingerprints differ by just what was found there.
  claim if succeeds {
    are_ranked_survivors(result.survivors(), @seed) and every survivor in result.survivors() {
      @differs_by(other, result.survivors(), level_of(@seed, survivor.key))
    }
  }

  // If it says that nothing else differs, that holds for every level.
  claim if succeeds and result is :complete(all) {
    every at in 0..level_count { @differs_by(other, all, at) }
  }

  @minus(other).recover()
}

// Returns all of a level's survivors, or none if it's crowded or damaged. A saved level that has
// moved still matches its fingerprint, but its keys belong elsewhere.
fn Sketch.recover_level(self, at: Int) -> List<Survivor>? {
  require 0 <= at < level_count
  claim if result is some(found) {
    @levels[at].vouches_for(found, @seed)
      and are_ranked_survivors(found, @seed)
      and every survivor in found { level_of(@seed, survivor.key) == at }
  }

  claim (result is some(found) and found.is_empty()) == @levels[at].is_empty()
  claim if result is some(found) { found.size <= @capacity }

  found = try @levels[at].recover(@seed)
  if found.all(survivor => level_of(@seed, survivor.key) == at) { found } else { none }
}

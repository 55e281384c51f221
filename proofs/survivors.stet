// The lemmas that the claims in sketch/ and proved.stet rest on.

part of survivors

// What holds for each level's answer also holds when those answers are joined.
proof fn found_is_sound(sketch: Sketch, from: Int) {
  require 0 <= from <= level_count
  decreases level_count - from

  spec found = sketch.found_from(from)
  claim every survivor in found {
    level_of(sketch.seed, survivor.key) >= from and sketch.is_checked(survivor)
  }

  claim found.is_empty()
    == every at in from..level_count { (sketch.recover_level(at) else []).is_empty() }
  claim are_ranked_survivors(found, sketch.seed)
  claim every at in from..level_count {
    if sketch.recover_level(at) is not none { sketch.is_explained_by(found, at) }
  }

  if from == level_count { return }
  found_is_sound(sketch, from + 1)

  // Picking one level's keys out of the list gives just what that level gave.
  spec sparser = sketch.found_from(from + 1)
  spec here = sketch.recover_level(from) else []
  prove sketch.in_level(sparser, from) == [] and sketch.in_level(here, from) == here
  prove sketch.in_level(found, from) == here
  prove every at in from + 1..level_count {
    sketch.in_level(found, at) == sketch.in_level(sparser, at)
  } by {
    prove sketch.in_level(here, at) == []
  }
}

// Whatever a level gives back is in the joined list.
proof fn found_has_level(sketch: Sketch, from: Int, at: Int) {
  require 0 <= from <= at < level_count
  decreases at - from
  claim every survivor in (sketch.recover_level(at) else []) {
    sketch.found_from(from).has(survivor)
  }

  if from < at { found_has_level(sketch, from + 1, at) }
}

// Going on to denser levels only adds to the end of what has been found.
proof fn found_only_grows(sketch: Sketch, from: Int) {
  require 0 <= from <= level_count
  decreases level_count - from
  claim every at in from..=level_count {
    sketch.found_from(at).is_prefix_of(sketch.found_from(from))
  }

  claim every dense in from..=level_count {
    every at in dense..=level_count { sketch.found_from(at).size <= sketch.found_from(dense).size }
  }

  if from < level_count { found_only_grows(sketch, from + 1) }
}

// The levels' sizes add up to the number of keys that they give back.
proof fn sizes_add_up(sketch: Sketch, sizes: [Size?], from: Int) {
  require 0 <= from <= level_count and sizes.size == level_count
  require every at in 0..level_count { sizes[at] == sketch.recover_level(at)?.size }
  decreases level_count - from
  claim tally.known_keys(sizes[from..]) == sketch.found_from(from).size

  if from < level_count { sizes_add_up(sketch, sizes, from + 1) }
}

internal proof fn totals_decide_equality(a: Sketch, b: Sketch) {
  require a.has_same_seed_and_capacity(b)
  require every at in 0..level_count {
    every slot in fingerprint_slot..2 * a.capacity { a.total(at, slot) == b.total(at, slot) }
  }

  claim a == b
}

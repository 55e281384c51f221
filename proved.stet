// Laws about several calls. Each is a function that makes those calls, and is only here for its
// proof. They're under the headings of "What's proved" in README.md, in its order. A rule about
// just one call is a claim on that function, in the file that its heading names.

import ./algebra/field
import ./envelope
import ./hashes { Seed }
import ./level { fingerprint_slot, level_count }
import ./survivors { Capacity, Crowded, Malformed, Recovery, Sketch, Survivor, TooLarge, level_of }

// Updates and merging. See also sketch/updates.stet, and `level_of` in survivors.stet.

pub fn removing_undoes_adding(edit sketch: Sketch, update: Update) {
  claim sketch == old sketch

  sketch.add(update.key, update.count)
  sketch.remove(update.key, update.count)
  proof survivors.totals_decide_equality(sketch, old sketch)
}

pub fn a_count_left_out_is_one(edit sketch: Sketch, added: Int, removed: Int) {
  claim sketch == old sketch

  sketch.add(added)
  sketch.remove(added, 1)
  sketch.remove(removed)
  sketch.add(removed, 1)
  proof survivors.totals_decide_equality(sketch, old sketch)
}

pub fn subtracting_undoes_merging(edit sketch: Sketch, other: Sketch) {
  claim sketch == old sketch

  sketch.merge(other)
  sketch.subtract(other)
  proof survivors.totals_decide_equality(sketch, old sketch)
}

pub fn order_never_matters(start: Sketch, updates: [Update], shuffled: [Update]) -> Bool {
  proved require is_permutation(updates, shuffled)
  claim result

  a = after_updates(start, updates)
  b = after_updates(start, shuffled)
  proof survivors.totals_decide_equality(a, b)
  a == b
}

pub fn merging_joins_streams(seed: Seed, capacity: Capacity, updates: [Update], cut: Size) -> Bool {
  require cut <= updates.size
  claim succeeds and result

  empty = Sketch.new(seed, capacity)
  whole = after_updates(empty, updates)
  var merged = after_updates(empty, updates[..cut])
  merged.merge(after_updates(empty, updates[cut..]))
  prove every at in 0..level_count {
    every slot in fingerprint_slot..2 * capacity {
      effect(empty, updates, at, slot)
        == effect(empty, updates[..cut], at, slot) + effect(empty, updates[cut..], at, slot)
    }
  }

  proof survivors.totals_decide_equality(merged, whole)
  merged == whole
}

pub fn a_larger_sketch_merges_as_if_shrunk(small: Sketch, large: Sketch) -> Bool {
  proved require small.can_absorb(large)
  claim succeeds and result

  shrunk = large.shrunk(small.capacity)
  var merged = copy small, merged_shrunk = copy small
  merged.merge(large)
  merged_shrunk.merge(shrunk)
  proof survivors.totals_decide_equality(merged, merged_shrunk)

  var subtracted = copy small, subtracted_shrunk = copy small
  subtracted.subtract(large)
  subtracted_shrunk.subtract(shrunk)
  proof survivors.totals_decide_equality(subtracted, subtracted_shrunk)
  merged == merged_shrunk and subtracted == subtracted_shrunk
}

pub fn shrinking_is_starting_smaller(
  seed: Seed,
  large: Capacity,
  small: Capacity,
  updates: [Update],
) -> Bool {
  require small <= large
  claim succeeds and result

  shrunk = after_updates(Sketch.new(seed, large), updates).shrunk(small)
  direct = after_updates(Sketch.new(seed, small), updates)
  proof survivors.totals_decide_equality(shrunk, direct)
  shrunk == direct
}

// Queries. See also sketch/listing.stet.

// This is what the chance of error rests on. If a list passed and were wrong about some key's net
// count, that key's fingerprint would have to be the one value in 2^64 that makes the totals agree.
pub fn answers_match_the_stream(seed: Seed, capacity: Capacity, updates: [Update]) -> Recovery {
  claim every survivor in result.survivors() {
    agrees_on_level(seed, result.survivors(), updates, level_of(seed, survivor.key))
  }

  claim if result is :complete(all) {
    every at in 0..level_count { agrees_on_level(seed, all, updates, at) }
  }

  empty = Sketch.new(seed, capacity)
  sketch = after_updates(empty, updates)
  prove every at in 0..level_count {
    sketch.total(at, fingerprint_slot) == field.residue(stream_fingerprint(seed, updates, at))
  } by {
    prove effect(empty, updates, at, fingerprint_slot) == stream_fingerprint(seed, updates, at)
  }

  recovery = sketch.recover()
  prove every at in 0..level_count {
    if sketch.is_explained_by(recovery.survivors(), at) {
      agrees_on_level(seed, recovery.survivors(), updates, at)
    }
  }

  recovery
}

// That goes for listing the differences, counting them and asking about one key.
pub fn comparing_uses_the_smaller_capacity(ours: Sketch, theirs: Sketch, key: Int) -> Bool {
  proved require ours.can_absorb(theirs) or theirs.can_absorb(ours)
  claim succeeds and result

  capacity = min(ours.capacity, theirs.capacity)
  (small_ours, small_theirs) = (ours.shrunk(capacity), theirs.shrunk(capacity))
  (difference, small_difference) = (ours.minus(theirs), small_ours.minus(small_theirs))
  proof survivors.totals_decide_equality(difference, small_difference)
  answer: i128? = ours.net_difference(theirs, key) catch Crowded(_) { none }
  small_answer: i128? = small_ours.net_difference(small_theirs, key) catch Crowded(_) { none }
  ours.differences(theirs) == small_ours.differences(small_theirs)
    and ours.count_differences(theirs) == small_ours.count_differences(small_theirs)
    and answer == small_answer
}

// What two streams share has no effect on their differences, however large it is.
pub fn differences_ignore_what_is_shared(
  seed: Seed,
  capacity: Capacity,
  shared: [Update],
  only_ours: [Update],
  only_theirs: [Update],
) -> Bool {
  claim succeeds and result

  empty = Sketch.new(seed, capacity)
  base = after_updates(empty, shared)
  (ours, theirs) = (after_updates(base, only_ours), after_updates(base, only_theirs))
  (ours_alone, theirs_alone) = (after_updates(empty, only_ours), after_updates(empty, only_theirs))
  (with_shared, without_shared) = (ours.minus(theirs), ours_alone.minus(theirs_alone))
  prove every at in 0..level_count {
    every slot in fingerprint_slot..2 * capacity {
      with_shared.total(at, slot) == without_shared.total(at, slot)
    }
  } by {
    prove effect(base, only_ours, at, slot) == effect(empty, only_ours, at, slot)
    prove effect(base, only_theirs, at, slot) == effect(empty, only_theirs, at, slot)
    field.shared_part_cancels(
      base.total(at, slot),
      effect(empty, only_ours, at, slot),
      effect(empty, only_theirs, at, slot),
    )
  }

  proof survivors.totals_decide_equality(with_shared, without_shared)
  ours.differences(theirs) == ours_alone.differences(theirs_alone)
}

// Comparing loses nothing: it gives every example that a sketch of just the extra updates would.
pub fn differences_recover_what_was_merged(theirs: Sketch, extra: Sketch) -> Bool {
  proved require theirs.has_same_seed_and_capacity(extra)
  claim succeeds and result

  var ours = copy theirs
  ours.merge(extra)
  var difference = copy ours
  difference.subtract(theirs)
  proof survivors.totals_decide_equality(difference, extra)
  ours.differences(theirs) == extra.recover()
}

// Asking about one key, and counting. Their only law is `comparing_uses_the_smaller_capacity`,
// above. The rest are in sketch/one_key.stet and sketch/counting.stet.

// Saves. See also sketch/saves.stet.

pub fn saved_bytes_read_back(sketch: Sketch, require_checksum: Bool) -> Bool {
  claim succeeds and result

  Sketch.from_bytes(sketch.to_bytes(), require_checksum) == sketch
}

pub fn old_saves_read_back(sketch: Sketch) -> Bool {
  claim succeeds and result

  Sketch.from_bytes(sketch.bare_bytes()) == sketch
}

pub fn equal_sketches_have_equal_bytes(a: Sketch, b: Sketch) -> Bool {
  proved require a == b
  claim result

  a.to_bytes() == b.to_bytes()
}

// Requiring a checksum refuses whatever doesn't start like a new save, and changes nothing else.
pub fn requiring_a_checksum_changes_nothing_else(encoded: [u8]) -> Bool {
  claim result

  usual: Sketch? = Sketch.from_bytes(encoded) catch _ { none }
  strict: Sketch? = Sketch.from_bytes(encoded, require_checksum: true) catch _ { none }
  if envelope.is_marked(encoded) { strict == usual } else { strict is none }
}

// A limit only ever turns a sketch that's above it into `TooLarge`.
pub fn a_limit_changes_nothing_else(
  encoded: [u8],
  max_capacity: Int,
  require_checksum: Bool,
) -> Bool {
  claim result

  unlimited: Sketch? = Sketch.from_bytes(encoded, require_checksum) catch _ { none }
  limited = Sketch.from_bytes_up_to(encoded, max_capacity, require_checksum) catch e {
    return match e {
      Malformed(_) => unlimited is none
      TooLarge(refusal) => unlimited is some(sketch)
        and sketch.capacity > max_capacity
        and refusal == TooLarge { capacity: sketch.capacity, max_capacity }
    }
  }

  unlimited == limited
}

// Any input. See also the `must` lines in survivors.stet.

// A parameter's type can hide a limit, which the package's own proof against panics takes as given.
// So this passes a plain Int for every number, with only the limits that README.md states.
pub fn only_the_stated_limits_panic(seed: Seed, sketch: Sketch, encoded: [u8], number: Int) {
  claim never panics

  if 1 <= number <= 1 << 56 { _ = Sketch.new(seed, number) }
  if number >= 1 {
    _ = sketch.shrunk(number) catch _ {}
  }

  if number >= 0 {
    _ = sketch.sample(number) catch _ {}
  }

  _ = sketch.net_count(number) catch _ {}
  _ = sketch.net_difference(sketch, number) catch _ {}
  _ = Sketch.from_bytes_up_to(encoded, number) catch _ {}

  var updated = copy sketch
  updated.add(number, number)
  updated.remove(number, number)
}

// The terms that these laws are written in

pub data Update { key: Int, count: Int }

fn after_updates(start: Sketch, updates: [Update]) -> Sketch {
  claim has_absorbed(result, start, updates)

  var sketch = start
  for done, update in updates {
    invariant has_absorbed(sketch, start, updates[..done])

    sketch.add(update.key, update.count)
  }

  sketch
}

spec fn has_absorbed(sketch: Sketch, start: Sketch, updates: [Update]) -> Bool {
  sketch.has_same_seed_and_capacity(start) and every at in 0..level_count {
    every slot in fingerprint_slot..2 * start.capacity {
      sketch.total(at, slot)
        == field.residue(start.total(at, slot) + effect(start, updates, at, slot))
    }
  }
}

spec fn effect(start: Sketch, updates: [Update], at: Int, slot: Int) -> Int {
  updates.sum(update => update.count * start.share(update.key, at, slot))
}

// Whether the keys that belong in a level have the same total of count * fingerprint in both lists.
spec fn agrees_on_level(seed: Seed, found: [Survivor], updates: [Update], at: Int) -> Bool {
  in_level = found.filter(survivor => level_of(seed, survivor.key) == at)
  field.residue(level.exact_fingerprint(in_level, seed))
    == field.residue(stream_fingerprint(seed, updates, at))
}

spec fn stream_fingerprint(seed: Seed, updates: [Update], at: Int) -> Int {
  updates.sum(update => {
    if level_of(seed, update.key) == at {
      update.count * hashes.fingerprint(seed, update.key)
    } else {
      0
    }
  })
}

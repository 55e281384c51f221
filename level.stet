// One level of a sketch. It takes any number of keys, and gives them back whenever few enough
// remain.

import ./algebra/field { Element }
import ./algebra/power_sums { Term }
import ./hashes { Seed }

// A key whose net count isn't 0. The count is an i128 because a sum of Ints may not fit in one.
pub data Survivor { key: Int, count: i128 }

// How many survivors a level can give back.
pub type Capacity = Size where it >= 1

// A sketch has a level for each bit of a key's rank.
pub const level_count = 64

pub data Level {
  // The sums of count * key^n, two for each survivor that can be recovered.
  sums: List<Element>,
  // The sum of count * the key's fingerprint.
  fingerprint: Element,
}

pub fn Level.new(capacity: Capacity) -> Level {
  Level { sums: List<Element>.filled(2 * capacity, 0), fingerprint: 0 }
}

// No sum depends on how many are kept, so a smaller level just has fewer.
pub fn Level.shrunk(self, capacity: Capacity) -> Level {
  require 2 * capacity <= @sums.size
  claim result.sums.size == 2 * capacity
  claim every slot in fingerprint_slot..2 * capacity { result.total(slot) == @total(slot) }

  Level { sums: @sums[..2 * capacity], fingerprint: @fingerprint }
}

pub fn Level.is_empty(self) -> Bool {
  claim result == every slot in fingerprint_slot..@sums.size { @total(slot) == 0 }

  @fingerprint == 0 and @sums.all(sum => sum == 0)
}

pub fn Level.add(edit self, seed: Seed, key: Int, count: i128) {
  require -field.prime <= count < field.prime
  claim @sums.size == old @sums.size
  claim every slot in fingerprint_slot..@sums.size {
    @total(slot) == field.residue((old self).total(slot) + count * coefficient(seed, key, slot))
  } by {
    field.factor_may_be_reduced((old self).total(slot), count, coefficient(seed, key, slot))
  }

  weight = field.from_signed(count)
  power_sums.add(edit @sums, Term { point: u64.wrap(key), weight })
  @fingerprint = field.add(@fingerprint, field.scale(weight, hashes.fingerprint(seed, key)))

  prove every slot in fingerprint_slot..@sums.size {
    @total(slot) == field.residue((old self).total(slot) + weight * coefficient(seed, key, slot))
  }
}

pub fn Level.merge(edit self, other: Level) {
  require other.sums.size >= @sums.size
  claim @sums.size == old @sums.size
  claim every slot in fingerprint_slot..@sums.size {
    @total(slot) == field.residue((old self).total(slot) + other.total(slot))
  }

  for at, sum in other.sums[..@sums.size] { @sums[at] = field.add(@sums[at], sum) }
  @fingerprint = field.add(@fingerprint, other.fingerprint)
}

pub fn Level.subtract(edit self, other: Level) {
  require other.sums.size >= @sums.size
  claim @sums.size == old @sums.size
  claim every slot in fingerprint_slot..@sums.size {
    @total(slot) == field.residue((old self).total(slot) - other.total(slot))
  }

  for at, sum in other.sums[..@sums.size] { @sums[at] = field.subtract(@sums[at], sum) }
  @fingerprint = field.subtract(@fingerprint, other.fingerprint)
}

// Returns all of the level's survivors in order of rank, or none if there are too many.
pub fn Level.recover(self, seed: Seed) -> List<Survivor>? {
  claim if result is some(survivors) {
    @vouches_for(survivors, seed) and are_ranked_survivors(survivors, seed)
  }

  claim (result is some(survivors) and survivors.is_empty()) == @is_empty()
  claim if result is some(survivors) { survivors.size <= @sums.size / 2 }

  terms = try power_sums.solve(@sums)
  var candidates = terms.map(term => {
    Survivor { key: Int.wrap(term.point), count: field.to_signed(term.weight) }
  })

  candidates.sort_by(candidate => hashes.rank(seed, candidate.key))
  if @accepts(candidates, seed) { candidates } else { none }
}

// Checks the solver's answer. The fingerprint alone would pass a key that's gone, with a count of
// 0, or a key that's listed twice, with its count split in two.
fn Level.accepts(self, candidates: [Survivor], seed: Seed) -> Bool {
  proved require every candidate in candidates { -field.prime <= candidate.count < field.prime }
  claim result == (@vouches_for(candidates, seed) and are_different_and_nonzero(candidates))

  for at, candidate in candidates {
    if candidate.count == 0 { return false }
    if candidates[..at].any(earlier => earlier.key == candidate.key) { return false }
  }

  fingerprint_of(candidates, seed) == @fingerprint
}

// If a list is wrong about some key's count, then whatever the other keys' fingerprints are, at
// most one of that key's 2^64 possible fingerprints makes the total come out right.
fn fingerprint_of(survivors: [Survivor], seed: Seed) -> Element {
  proved require every survivor in survivors { -field.prime <= survivor.count < field.prime }
  claim result == field.residue(exact_fingerprint(survivors, seed))

  var total: Element = 0
  for at, survivor in survivors {
    invariant total == field.residue(exact_fingerprint(survivors[..at], seed))

    count = field.from_signed(survivor.count)
    total = field.add(total, field.scale(count, hashes.fingerprint(seed, survivor.key)))
  }

  total
}

// Claims number a level's totals by slots: first the fingerprint, and then the sums from 0 up.
pub const fingerprint_slot = -1

pub spec fn Level.total(self, slot: Int) -> Int {
  if 0 <= slot < @sums.size { @sums[slot] } else { @fingerprint }
}

// What adding a key once adds to a slot.
pub spec fn coefficient(seed: Seed, key: Int, slot: Int) -> Int {
  if slot == fingerprint_slot {
    hashes.fingerprint(seed, key)
  } else {
    power_sums.power(u64.wrap(key), slot)
  }
}

// Whether these keys and counts account for the level's whole fingerprint.
pub spec fn Level.vouches_for(self, survivors: [Survivor], seed: Seed) -> Bool {
  field.residue(exact_fingerprint(survivors, seed)) == @fingerprint
}

// Whether a list has no key twice and none that's gone, has its counts in range, and has the lowest
// ranks first.
pub spec fn are_ranked_survivors(survivors: [Survivor], seed: Seed) -> Bool {
  are_different_and_nonzero(survivors)
    and have_counts_in_range(survivors)
    and every j in 0..survivors.size {
      every i in 0..j {
        hashes.rank(seed, survivors[i].key) <= hashes.rank(seed, survivors[j].key)
      }
    }
}

spec fn are_different_and_nonzero(survivors: [Survivor]) -> Bool {
  every j in 0..survivors.size {
    survivors[j].count != 0 and every i in 0..j { survivors[i].key != survivors[j].key }
  }
}

// A fingerprint only fixes a count modulo the prime, so it can't tell -1 from 2^127 - 2. No two
// counts in this range are alike in that way.
spec fn have_counts_in_range(survivors: [Survivor]) -> Bool {
  every survivor in survivors { -(1 << 126) < survivor.count < 1 << 126 }
}

pub spec fn exact_fingerprint(survivors: [Survivor], seed: Seed) -> Int {
  survivors.sum(survivor => survivor.count * hashes.fingerprint(seed, survivor.key))
}

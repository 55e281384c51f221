// Counts a sketch's survivors from the sizes of its levels. A crowded level's size is none, and is
// only known to be above the capacity.

must not panic

import ./level { Capacity, level_count }

pub data Tally {
  keys: KeyCount,
  // A capacity that would list all of the keys, with this seed. With an exact count it's the
  // smallest, and with an estimate it falls short for at most 1 seed in 100.
  advice: Int,
}

pub type KeyCount = exact(Int) | estimate(Estimate)

// The true number is from `low` to `high`, for at least 99 seeds in 100.
pub data Estimate { low: Int, likely: Int, high: Int }

// An estimate's `high` and its advice are both this if nothing bounds the keys from above.
pub const no_upper_end = Int.max_value()

// Each bound on an estimate is wrong with a chance of at most 2 * e^-surprise, just under 1 in 200.
const surprise = 6.0

// From this capacity up, at most 1 seed in 511 leaves no level with a key to give back. Below it,
// that's too common to be a sign that the keys were taken out.
const min_telling_capacity = 8

pub fn Tally.of_levels(sizes: [Size?], capacity: Capacity) -> Tally {
  require sizes.size <= level_count
  claim (result.keys is :exact(_)) == every size in sizes { size is not none }
  claim match result.keys {
    :exact(count) => count == known_keys(sizes) and result.advice == exact_advice(sizes)
    :estimate(range) => known_keys(sizes) + capacity < range.low <= range.likely <= range.high
      and result.advice > capacity
      and if capacity >= min_telling_capacity and known_keys(sizes) == 0 {
        range.high == Int.max_value() and result.advice == Int.max_value()
      }
  }

  match sizes.find_last_where(size => size is none) {
    none => Tally { keys: :exact(fewest_keys(sizes, capacity)), advice: exact_advice(sizes) }
    some(last_crowded) => estimate(sizes, capacity, last_crowded)
  }
}

// A capacity lists everything just when it holds the fullest level.
fn exact_advice(sizes: [Size?]) -> Int {
  claim result >= 1 and every size in sizes { (size else 0) <= result }
  claim result == 1 or any size in sizes { size == result }

  var advice = 1
  for size in sizes {
    if size is some(known) { advice = max(advice, known) }
  }

  advice
}

// Level 0 gets about half of the keys, and the other levels share the rest. By Hoeffding's
// inequality, the chance that either part is larger than this is at most 2 * e^-surprise.
fn room_for(key_count: Int) -> Int {
  half = F64(key_count) / 2.0
  (half + (surprise * half).sqrt()).to_int_clamped()
}

// The fewest keys that these levels can hold, which is just what they hold if none is crowded.
fn fewest_keys(sizes: [Size?], capacity: Capacity) -> Int {
  require sizes.size <= level_count
  claim if sizes.has(none) {
    result > known_keys(sizes) + capacity
  } else {
    result == known_keys(sizes)
  }

  sizes.sum(size => fewest_in_level(size, capacity))
}

fn fewest_in_level(size: Size?, capacity: Capacity) -> Int {
  if size is some(known) { known } else { capacity + 1 }
}

// One key in 2^at reaches level `at` or a sparser one, so each such stretch of levels is a sample.
// All of them bound the total from below, and those with no crowded level bound it from above.
fn estimate(sizes: [Size?], capacity: Capacity, last_crowded: Size) -> Tally {
  require last_crowded < sizes.size <= level_count

  // The levels past the last crowded one hold about as many keys as it does.
  crowd = F64(capacity + 1)
  beyond = F64(fewest_keys(sizes[last_crowded + 1..], capacity))
  likely = (beyond + max(beyond, crowd)).ldexp(last_crowded)

  // Any tilt gives a true bound. These give the closest for samples of two crowds and of one.
  (low_tilt, high_tilt) = ((surprise / crowd).sqrt(), -(2.0 * surprise / crowd).sqrt())
  var low = 0.0, high = F64.infinity()
  for at in 0..sizes.size {
    seen = F64(fewest_keys(sizes[at..], capacity))
    low = max(low, bound_on_mean(seen, low_tilt).ldexp(at))
    if at > last_crowded { high = min(high, bound_on_mean(seen, high_tilt).ldexp(at)) }
  }

  // An unlucky seed can give bounds that cross, and forged levels can give some that no Int holds.
  whole_low = low.to_int_clamped(fewest_keys(sizes, capacity))
  whole_high = high.to_int_clamped(whole_low)
  whole_likely = likely.to_int_clamped(whole_low, whole_high)

  (upper_end, advice) = if has_upper_end(sizes, capacity) {
    (whole_high, max(capacity + 1, room_for(whole_high)))
  } else {
    (no_upper_end, no_upper_end)
  }

  range = Estimate { low: whole_low, likely: whole_likely, high: upper_end }
  Tally { keys: :estimate(range), advice }
}

// Repairing every listed key empties the levels that aren't crowded. They're then no longer a
// sample of the keys, and nothing else bounds the total from above.
fn has_upper_end(sizes: [Size?], capacity: Capacity) -> Bool {
  capacity < min_telling_capacity or sizes.any(size => size is some(known) and known > 0)
}

// Bounds the mean size of a sample that had `seen` keys: from below if the tilt is positive, and
// from above if it's negative. The tilt mustn't depend on the keys.
//
// If the number of keys were Poisson, exp(tilt * seen - mean * (e^tilt - 1)) would be a martingale
// as the sample grew. By Ville's inequality, the chance that it ever reached e^surprise would be at
// most e^-surprise. So that one chance covers every sample, even one that's chosen by looking.
// Fixing the number of keys at most doubles it, since more keys only ever make a sample larger.
fn bound_on_mean(seen: F64, tilt: F64) -> F64 { (tilt * seen - surprise) / tilt.expm1() }

pub spec fn known_keys(sizes: [Size?]) -> Int { sizes.sum(size => size else 0) }

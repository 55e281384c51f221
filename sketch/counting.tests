// Exact counts. The tests against a Map in listing.tests check counts too.

import random

expect Sketch.new(pinned_seed).count_survivors() == Tally { keys: :exact(0), advice: 1 }

test "each key counts once, and the count is exact until a level is crowded" {
  sketch = each(
    sketch_of(keys_below(20)),
    sketch_of(keys_below(20, count: -5)),
    sketch_of(keys_below(20, count: 1_000_000)),
    twenty_keys_left_of_many(),
  )

  expect sketch.count_survivors() == Tally { keys: :exact(20), advice: 8 }
  expect sketch.shrunk(8).count_survivors() == Tally { keys: :exact(20), advice: 8 }
  crowded = sketch.shrunk(7).count_survivors()
  expect crowded.keys is :estimate(range) and range.low >= 8 and crowded.advice >= 8
}

test "exact advice is the smallest capacity that lists every key" (
  seed: Seed,
  updates: List<Update>,
) {
  sketch = sketch_of(updates, 8, seed)
  answer = sketch.count_survivors()
  for capacity in 1..=8 {
    expect (sketch.shrunk(capacity).recover() is :complete(_)) == (capacity >= answer.advice)
  }
}

// Estimates

test "estimates from real seeds seldom miss, and are close at the default capacity" {
  set_time_limit(120s)
  (key_count, capacity) = (each(60, 1000, 10_000), each(1, 16))
  var missed = 0, within_two = 0
  for number in 0..200 {
    answer = sketch_of(keys_below(key_count), capacity, seed_from(number)).count_survivors()
    Estimate { low, likely, high } = match answer.keys {
      :exact(count) => Estimate { low: count, likely: count, high: count }
      :estimate(range) => range
    }

    if not (low <= key_count <= high) { missed += 1 }
    if key_count <= 2 * likely and likely <= 2 * key_count { within_two += 1 }
  }

  expect missed <= 8
  expect capacity == 1 or within_two >= 178
}

fn sent_at(sketch: Sketch, capacity: Int) -> Sketch {
  Sketch.from_bytes_up_to(sketch.shrunk(capacity).to_bytes(), capacity)
}

test "a second round at the advised capacity lists every difference" {
  set_time_limit(120s)
  expected = List.filled_by(100, at => Survivor { key: 1000 + at, count: 1 })
  var listed = 0
  for number in 0..20 {
    ours = sketch_of(keys_below(1100), 256, seed_from(number))
    theirs = sketch_of(keys_below(1000), 256, seed_from(number))
    answer = ours.count_differences(sent_at(theirs, 16))
    expect answer.keys is :estimate(_)

    if ours.differences(sent_at(theirs, min(answer.advice, 256))) is :complete(all) {
      expect all.sorted_by(difference => difference.key) == expected
      listed += 1
    }
  }

  expect listed >= 18
}

test "a save whose levels are all crowded gives an estimate" {
  var rng = random.new(each(0..5))
  arbitrary = List.filled_by(level_count, _ => UncheckedLevel {
    sums: [i128(rng.next()) + 1, i128(rng.next()) + 1],
    fingerprint: i128(rng.next()) + 1,
  })

  sketch = Sketch.from_bytes(bytes.encode(Unchecked { seed: [7; seed_size], levels: arbitrary }))
  expect sketch.recover() == :partial([])
  answer = each(sketch.count_survivors(), Sketch.new(sketch.seed).count_differences(sketch))
  expect answer.keys is :estimate(range) and 2 <= range.low <= range.likely <= range.high
  expect answer.advice >= 2
  expect sketch.shrunk(answer.advice) fails CannotGrow { .. }
}

// Estimates when no keys are listed, as after a repair

fn estimated(low: Int, likely: Int, high: Int, advice: Int) -> Tally {
  Tally { keys: :estimate(Estimate { low, likely, high }), advice }
}

fn without_listed(take sketch: Sketch) -> Sketch {
  for survivor in sketch.recover().survivors() { sketch.remove(survivor.key, Int(survivor.count)) }
  sketch
}

test "once every listed difference is repaired, the estimate has no upper end" {
  (ours, empty) = (sketch_of(keys_below(1000)), Sketch.new(pinned_seed))
  listed = ours.differences(empty).survivors()
  expect listed.size == 27 and listed[0].key == 179
  expect ours.count_differences(empty) == estimated(397, 864, 1615, 877)
  expect ours.count_differences(repaired(empty, listed[..1])) == estimated(385, 832, 1567, 852)

  theirs = repaired(empty, listed)
  expect ours.differences(theirs) == :partial([])
  expect ours.count_differences(theirs) == estimated(139, 272, Int.max_value(), Int.max_value())
}

test "once every listed survivor is removed, the estimate has no upper end from capacity 8 up" {
  sketch = sketch_of(keys_below(1000), 8)
  expect sketch.recover().survivors().size == 15
  drained = without_listed(sketch)
  expect drained.count_survivors() == estimated(110, 288, Int.max_value(), Int.max_value())
  expect without_listed(sketch.shrunk(7)).count_survivors() == estimated(91, 256, 543, 311)
}

test "after a full repair, the estimate keeps its upper end if the smaller capacity is below 8" {
  (ours, empty) = (sketch_of(keys_below(1000)), Sketch.new(pinned_seed, 7))
  listed = ours.differences(empty).survivors()
  theirs = repaired(empty, listed)
  expect listed.size == 15 and ours.differences(theirs) == :partial([])
  expect ours.count_differences(theirs) == estimated(91, 256, 543, 311)
  expect theirs.count_differences(ours) == estimated(91, 256, 543, 311)
}

// The keys that are left were chosen by the sketch's own answer, so no stated chance covers them.
test "after a full repair, neither the range nor the advice falls short of what's left" (
  seed: Seed,
  key_count: KeyTotal,
) {
  capacity = each(8, 9, 16)
  (ours, empty) = (sketch_of(keys_below(key_count), 16, seed), Sketch.new(seed, capacity))
  listed = ours.differences(empty).survivors()
  var left = net_counts(keys_below(key_count))
  expect_right_tally(ours.count_differences(empty), left, empty)

  for difference in listed { _ = left.swap_remove(difference.key) }
  answer = ours.count_differences(repaired(empty, listed))
  expect match answer.keys {
    :exact(count) => count == left.size
    :estimate(range) => left.size <= range.high
  }

  expect level_sizes(left.keys(), ours).all(size => size <= answer.advice)
  expect_right_tally(answer, left, empty)
  expect without_listed(ours.shrunk(capacity)).count_survivors() == answer
}

// These keys are all in level 0, and key 2 is in level 1.
test "a sketch that lists no keys has no upper end, even if none was ever removed" {
  var sketch = Sketch.new(pinned_seed, 8)
  for key in [0, 1, 8, 9, 13, 14, 16, 19, 26] { sketch.add(key) }
  expect sketch.count_survivors() == estimated(9, 9, Int.max_value(), Int.max_value())
  expect sketch.net_count(2) fails Crowded {}
  expect sketch.net_difference(Sketch.new(pinned_seed, 8), 2) == 0

  sketch.add(2)
  expect sketch.count_survivors() == estimated(10, 10, 20, 17)
}

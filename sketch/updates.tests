// Adding and removing

import random
import sim
import tasks

test "removing what was added restores it" (seed: Seed, kept: List<Update>, undone: List<Update>) {
  var sketch = sketch_of(undone + kept, 3, seed)
  for (key, count) in undone { sketch.remove(key, count) }
  expect sketch == sketch_of(kept, 3, seed)
}

test "the order of updates doesn't matter" (seed: Seed, updates: List<Update>, order: Int) {
  var shuffled = copy updates, rng = random.new(order)
  rng.shuffle(edit shuffled)
  expect sketch_of(shuffled, 3, seed) == sketch_of(updates, 3, seed)
}

test "a net count may be negative, or too large for an Int" {
  count = each(Int.min_value(), -1, Int.max_value())
  var sketch = Sketch.new(seed_from(1))
  for _ in 0..3 { sketch.remove(-9, count) }
  expect sketch.draw() == Survivor { key: -9, count: -3 * i128(count) }
}

test "a count is exact below 2^126, and wraps from there" {
  sign = each(1, -1)
  var sketch = sketch_of([(9, sign)], 3, seed_from(1))
  for _ in 0..126 { sketch.merge(copy sketch) }
  largest: i128 = (1 << 126) - 1
  expect sketch.draw() == Survivor { key: 9, count: -sign * largest }

  sketch.remove(9, sign)
  expect sketch.draw() == Survivor { key: 9, count: sign * largest }
}

// Merging and subtracting. errors.tests has the sketches that are refused.

test "merging joins streams, and subtracting parts them" (
  seed: Seed,
  a: List<Update>,
  b: List<Update>,
) {
  var sketch = sketch_of(a, 3, seed)
  sketch.merge(sketch_of(b, 3, seed))
  expect sketch == sketch_of(a + b, 3, seed)
  sketch.subtract(sketch_of(a, 3, seed))
  expect sketch == sketch_of(b, 3, seed)
}

test "subtracting a copy, and then updating by 0, leaves a sketch as good as new" {
  var sketch = sketch_of(keys_below(1000))
  sketch.subtract(copy sketch)
  sketch.add(7, 0)
  sketch.remove(8, 0)
  expect sketch.is_empty()
  expect sketch.count_survivors() == Tally { keys: :exact(0), advice: 1 }
  expect sketch.to_bytes().size == 72 and sketch.to_bytes() == Sketch.new(pinned_seed).to_bytes()
}

test "a sketch merges and subtracts a larger one" {
  (larger, smaller) = larger_and_smaller(pinned_seed)
  var sketch = copy smaller
  sketch.merge(larger)
  expect sketch.capacity == 4 and sketch.recover() == complete([(3, 1), (2, 6), (1, 1)])
  sketch.subtract(larger)
  expect sketch == smaller
}

test "a larger sketch acts as if it had the smaller capacity" (
  seed: Seed,
  a: List<Update>,
  b: List<Update>,
) {
  (small_a, small_b, large_b) =
    (sketch_of(a, 2, seed), sketch_of(b, 2, seed), sketch_of(b, 5, seed))
  expect small_a.differences(large_b) == small_a.differences(small_b)
  expect large_b.differences(small_a) == small_b.differences(small_a)
  expect small_a.count_differences(large_b) == small_a.count_differences(small_b)
  expect large_b.count_differences(small_a) == small_a.count_differences(small_b)

  var sketch = copy small_a
  sketch.merge(large_b)
  expect sketch == sketch_of(a + b, 2, seed)
  sketch.subtract(sketch_of(a, 3, seed))
  expect sketch == small_b
}

// Shrinking

fn with_ten_keys_overdrawn(capacity: Capacity) -> Sketch {
  var sketch = sketch_of(keys_below(1000), capacity)
  for key in 0..10 {
    for _ in 0..3 { sketch.remove(key) }
  }

  sketch
}

test "a shrunk sketch is the one that its capacity would have given" {
  built = with_ten_keys_overdrawn(64)
  original = each(built, Sketch.from_bytes(old_bytes(built)))
  for capacity in [64, 16, 1] {
    expected = with_ten_keys_overdrawn(capacity)
    expect original.shrunk(capacity) == expected
    expect original.shrunk(capacity).to_bytes() == expected.to_bytes()
  }

  for requested in [65, Int.max_value()] {
    expect original.shrunk(requested) fails CannotGrow { capacity: 64, requested }
  }

  expect original == with_ten_keys_overdrawn(64)
}

test "a shrunk sketch takes further updates" (seed: Seed, early: List<Update>, late: List<Update>) {
  capacity = each(1..=3)
  var sketch = sketch_of(early, 3, seed).shrunk(capacity)
  for (key, count) in late { sketch.add(key, count) }
  expect sketch == sketch_of(early + late, capacity, seed)
}

test "shrinking to a capacity below 1 panics" {
  sim.allow_panics(1)
  capacity = each(0, -1)
  expect tasks.isolated(() => Sketch.new(seed_from(1)).shrunk(capacity)) fails tasks.StopReport {
    reason: :panic,
    ..,
  }
}

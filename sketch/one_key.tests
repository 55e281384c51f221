// In one sketch

import random

test "in an empty sketch, any key has a count of 0" {
  expect Sketch.new(pinned_seed).net_count(each(0, -1, Int.max_value())) == 0
}

test "a key's count is given by a sketch that was merged, shrunk or saved, and nothing changes" {
  var built = Sketch.new(pinned_seed)
  for _ in 0..3 { built.add(7) }
  for _ in 0..2 { built.remove(8) }
  built.add(9)
  built.remove(9)

  var merged = sketch_of([(7, 1), (9, 1)])
  merged.merge(sketch_of([(7, 2), (8, -2), (9, -1)], 32))
  sketch = each(
    built,
    merged,
    built.shrunk(2),
    Sketch.from_bytes(built.to_bytes()),
    Sketch.from_bytes(old_bytes(built)),
  )

  before = sketch.to_bytes()
  expect [7, 8, 9, 10].map(key => sketch.net_count(key)) == [3, -2, 0, 0]
  expect sketch.to_bytes() == before
}

test "a key's count may be too large for an Int" {
  var sketch = Sketch.new(pinned_seed)
  for _ in 0..2 { sketch.add(Int.min_value(), Int.max_value()) }
  expect sketch.net_count(Int.min_value()) == 18_446_744_073_709_551_614
}

test "keys that are left have their counts, and the many that canceled out have 0" {
  sketch = twenty_keys_left_of_many()
  expect [0, 19, 20, 99_999].map(key => sketch.net_count(key)) == [1, 1, 0, 0]
}

test "among many survivors, only the keys of the sparse levels have an answer" {
  sketch = sketch_of(keys_below(100_000) + keys_below(100_000))
  expect sketch.draw() == Survivor { key: 14_301, count: 2 }
  expect sketch.net_count(14_301) == 2
  :partial(examples) = sketch.recover() else panic("100,000 keys survive")
  for example in examples { expect sketch.net_count(example.key) == example.count }
  expect sketch.net_count(first_keys[20]) == 0

  // The sketch can't tell a key that survives from one that was never added.
  expect sketch.net_count(0) fails Crowded {}
  expect sketch.net_count(-1) fails Crowded {}
}

test "an empty level gives 0 as long as a denser or a sparser one gives back a key" {
  var sketch = sketch_of([(0, 1), (1, 1)], 1)
  expect sketch.recover() == :partial([])
  expect sketch.net_count(first_keys[2]) fails Crowded {}

  sketch.add(first_keys[each(1, 3)])
  expect sketch.net_count(first_keys[2]) == 0
}

test "one key's count agrees with a Map" (
  seed: Seed,
  large: List<Update>,
  small: List<SmallUpdate>,
  stranger: Int,
) {
  updates = large + widened(small)
  counts = net_counts(updates)
  sketch = sketch_of(updates, each(1, 4), seed)
  for key in Set.of(updates.map(((key, _)) => key) + [stranger]) {
    expect net_count_or_none(sketch, key) == model_net_count(key, counts, sketch)
  }
}

// Between two sketches. "differences agree with a Map", in listing.tests, asks about each key too.

test "one key's difference is given either way round, however much is shared" {
  (larger, smaller) = sharing_many_keys(larger_and_smaller(pinned_seed))
  before = (larger.to_bytes(), smaller.to_bytes())
  keys = [1, 2, 3, 4, 1000]
  expect keys.map(key => larger.net_difference(smaller, key)) == [1, 4, -1, 0, 0]
  expect keys.map(key => smaller.net_difference(larger, key)) == [-1, -4, 1, 0, 0]
  expect (larger.to_bytes(), smaller.to_bytes()) == before

  received = Sketch.from_bytes(each(smaller.to_bytes(), old_bytes(smaller)))
  expect larger.net_difference(received, 2) == 4
}

// Keys 0 and 1 share level 0, and key 2 is in level 1.
test "one key's difference is worked out at the smaller capacity" {
  ours = sketch_of(keys_below(3))
  expect ours.net_difference(Sketch.new(pinned_seed, 2), 0) == 1

  smallest = Sketch.new(pinned_seed, 1)
  expect ours.net_difference(smallest, 0) fails Crowded {}
  expect smallest.net_difference(ours, 0) fails Crowded {}
  expect ours.net_difference(smallest, 2) == 1
}

// After a repair

test "each repaired key differs by 0, though no key is listed any more" {
  (ours, empty) = (sketch_of(keys_below(1000)), Sketch.new(pinned_seed))
  listed = ours.differences(empty).survivors()
  var theirs = repaired(empty, listed)
  expect listed.size == 27 and ours.differences(theirs) == :partial([])
  for difference in listed {
    expect ours.net_difference(theirs, difference.key) == 0
    expect theirs.net_difference(ours, difference.key) == 0
  }

  expect ours.net_difference(theirs, 0) fails Crowded {}
  theirs.add(179)
  expect ours.net_difference(theirs, 179) == -1
}

test "a listed key can be asked about after any or all of the listed keys are repaired" (
  seed: Seed,
  key_count: KeyTotal,
  choices: Int,
) {
  var rng = random.new(choices)
  var ours = Sketch.new(seed, 4)
  var theirs = Sketch.new(seed, each(1, 3, 8))
  for key in 0..key_count {
    ours.add(key, rng.below(5) - 2)
    theirs.add(key, rng.below(5) - 2)
  }

  var listed = copy ours.differences(theirs).survivors()
  rng.shuffle(edit listed)
  for repair_count in 0..=listed.size {
    mended = repaired(theirs, listed[..repair_count])
    for at, difference in listed {
      left = if at < repair_count { 0 } else { difference.count }
      expect ours.net_difference(mended, difference.key) == left
      expect mended.net_difference(ours, difference.key) == -left
    }
  }
}

// Drawing and sampling

import sim
import tasks

test "the one survivor of many keys is drawn" {
  var sketch = sketch_of(keys_below(5000), seed: seed_from(1))
  sketch.add(1234, 6)
  for key in 0..5000 { sketch.remove(key) }
  expect not sketch.is_empty()
  expect sketch.draw() == Survivor { key: 1234, count: 6 }
  expect sketch.sample(9) == [Survivor { key: 1234, count: 6 }]
}

test "a draw moves on when its key is removed, and comes back with the key" {
  var sketch = sketch_of(keys_below(1000))
  expect sketch.sample(3).map(survivor => survivor.key) == [179, 872, 785]
  sketch.remove(179)
  expect sketch.draw() == Survivor { key: 872, count: 1 }
  sketch.add(179, -4)
  expect sketch.draw() == Survivor { key: 179, count: -4 }
}

// The ranks are a random order, so this is what makes a whole sample uniform.
test "a sample is the survivors with the lowest ranks" {
  var sketch = sketch_of(keys_below(2000), seed: seed_from(each(0..3)))
  for key in 300..2000 { sketch.remove(key) }
  by_rank = List.filled_by(300, key => key).sorted_by(key => hashes.rank(sketch.seed, key))
  expect sketch.sample(4).map(survivor => survivor.key) == by_rank[..4]
  expect sketch.recover().survivors()[..4] == sketch.sample(4)
}

// Each of three levels is empty, full or crowded, in every combination.
test "a sample fails just when it needs a crowded level, and is never cut short" {
  var sketch = Sketch.new(seed_from(1), 2)
  by_rank = List.filled_by(100, key => key).sorted_by(key => hashes.rank(sketch.seed, key))
  var readable = List<Survivor>(), before_crowded: Size? = none
  for at in reverse 0..3 {
    keys = by_rank.filter(key => level_of(sketch.seed, key) == at)[..each(0, 2, 3)]
    for key in keys { sketch.add(key) }
    if keys.size <= sketch.capacity {
      readable.append(keys.map(key => Survivor { key, count: 1 }))
    } else if before_crowded is none {
      before_crowded = readable.size
    }
  }

  expect sketch.recover()
    == if before_crowded is none { :complete(readable) } else { :partial(readable) }
  for size in 0..8 {
    if before_crowded is some(available) and size > available {
      expect sketch.sample(size) fails Crowded {}
    } else {
      expect sketch.sample(size) == readable.first_items(size)
    }
  }
}

expect sketch_of(keys_below(100), seed: seed_from(1)).sample(0) == []

test "a sample may be as large as any Int" {
  size = each(72_057_594_037_927_937, Int.max_value())
  var sketch = Sketch.new(pinned_seed)
  expect sketch.sample(size) == []
  expect sketch_of(keys_below(1000)).sample(size) fails Crowded {}

  for _ in 0..3 { sketch.add(7) }
  expect sketch.sample(size) == [Survivor { key: 7, count: 3 }]
}

// The compiler checks a size that's written in the source, so these take another path.
expect sketch_of([(7, 3)], 1).sample(72_057_594_037_927_937) == [Survivor { key: 7, count: 3 }]
expect sketch_of([(7, 3)], 1).sample(Int.max_value()) == [Survivor { key: 7, count: 3 }]

test "a sample of a negative size panics" {
  sim.allow_panics(1)
  size = each(-1, Int.min_value())
  expect tasks.isolated(() => Sketch.new(seed_from(1)).sample(size)) fails tasks.StopReport {
    reason: :panic,
    ..,
  }
}

// The stated chances

test "every survivor is drawn about as often, whatever its count" {
  var draws = [0; 10]
  for number in 0..2000 {
    var sketch = Sketch.new(seed_from(number), 10)
    for digit in 0..10 { sketch.add(digit << 32, (-10).pow(digit)) }
    survivor = sketch.draw() else panic("ten keys survive")
    draws[survivor.key >> 32] += 1
  }

  // A fair draw stays under this chi-squared value 999 times in 1000.
  expect F64(draws.sum(times => (times - 200).pow(2))) / 200.0 < 27.9
}

// Counts how many of 2000 seeds fail to give a sample.
fn failures(capacity: Capacity, key_count: Size, size: Size) -> Int {
  var failed = 0
  for number in 0..2000 {
    sketch = sketch_of(keys_below(key_count), capacity, seed_from(number))
    _ = sketch.sample(size) catch _ { failed += 1 }
  }

  failed
}

// Each limit is the stated chance, plus three standard deviations.
test "queries fail no more often than stated" {
  key_count = each(4, 50)
  expect 0 < failures(3, key_count, 1) <= 2000 / 15 + 34
  expect 0 < failures(3, key_count, 2) <= 2000 * 5 / 15 + 64
}

// Recovering

test "answers agree with a Map" (seed: Seed, large: List<Update>, small: List<SmallUpdate>) {
  updates = large + widened(small)
  counts = net_counts(updates)
  sketch = sketch_of(updates, each(1, 4), seed)
  expect sketch.is_empty() == counts.is_empty()
  expect_right_list(sketch.recover(), counts, sketch.capacity)
  expect_right_tally(sketch.count_survivors(), counts, sketch)

  sample = sketch.sample(2) catch _ {
    expect counts.size > sketch.capacity
    return
  }

  expect are_distinct_and_true(sample, counts) and sample.size == min(2, counts.size)
  expect sketch.draw() == sample.first()
}

test "keys that all share a level are recovered up to the capacity, and then refused" {
  var sketch = Sketch.new(seed_from(1))
  keys = List.filled_by(200, key => key).filter(key => level_of(sketch.seed, key) == 0)
  for key in keys[..sketch.capacity] { sketch.add(key) }
  expect sketch.recover() is :complete(found) and found.size == sketch.capacity

  sketch.add(keys[sketch.capacity])
  expect sketch.recover() == :partial([])
  expect sketch.draw() fails Crowded {}
}

test "the sparse levels are used, and each keeps its own keys" {
  var sketch = Sketch.new(pinned_seed, 1)
  for at, key in first_keys {
    sketch.add(key)
    expect not sketch.levels[at].is_empty()
    expect sketch.draw() == Survivor { key, count: 1 }
  }

  expect Sketch.from_bytes(sketch.to_bytes()).recover() is :complete(found)
    and found.map(survivor => survivor.key) == first_keys.reversed()
}

// Comparing

test "a few differences between two large streams are all found" {
  ours = sketch_of(keys_below(5000), seed: seed_from(1))
  var theirs = copy ours
  expect ours.differences(theirs) == :complete([])

  theirs.remove(17)
  theirs.add(4000, 2)
  :complete(found) = ours.differences(theirs) else panic("only two keys differ")
  expect found.map(survivor => (survivor.key, Int(survivor.count))).sorted()
    == [(17, 1), (4000, -2)]
}

test "many differences give examples" {
  ours = sketch_of(keys_below(3000), seed: seed_from(1))
  theirs = sketch_of(keys_below(2000), seed: seed_from(1))
  :partial(examples) = ours.differences(theirs) else panic("a thousand keys differ")
  expect examples.size > 0
  expect examples.all(example => 2000 <= example.key < 3000 and example.count == 1)
}

test "sketches of different capacities are compared, either way round" {
  (larger, smaller) = larger_and_smaller(pinned_seed)
  expect larger.differences(smaller) == complete([(3, -1), (2, 4), (1, 1)])
  expect smaller.differences(larger) == complete([(3, 1), (2, -4), (1, -1)])
  expect larger.count_differences(smaller).keys == :exact(3)
  expect smaller.count_differences(larger).keys == :exact(3)
}

expect Sketch.new(seed_from(1), 3).differences(Sketch.new(seed_from(1), 4)) == :complete([])

test "differences agree with a Map" (
  seed: Seed,
  common: List<Update>,
  a: List<SmallUpdate>,
  b: List<SmallUpdate>,
) {
  (ours, theirs) = (widened(a), widened(b))
  counts = net_counts(ours + theirs.map(((key, count)) => (key, -count)))
  (first, second) = (sketch_of(common + ours, 3, seed), sketch_of(theirs + common, 3, seed))
  expect_right_list(first.differences(second), counts, 3)
  expect_right_tally(first.count_differences(second), counts, first)
  for key in Set.of((common + ours + theirs).map(((key, _)) => key)) {
    answer: i128? = first.net_difference(second, key) catch Crowded(_) { none }
    expect answer == model_net_difference(key, counts, first)
  }
}

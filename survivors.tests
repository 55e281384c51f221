// The helpers that the tests of several subjects share, and then the tests of `Sketch.new`. Every
// other test is beside its code in sketch/, with any helpers that only it needs.

import random
import sim
import tasks

// Building sketches

const pinned_seed = "0123456789abcdef"
const other_seed = "fedcba9876543210"

// The first key that each level gets under the pinned seed, found by a search with a SipHash
// written in C. A stream needs billions of keys to reach the last of these levels.
const first_keys: List<Int> = [
  0, 2, 7, 3, 6, 32, 137, 97, 785, 872, 179, 1196, 20_478, 9048, 63_424, 13_002, 83_278, 14_301,
  110_368, 2_624_048, 3_197_655, 10_386_625, 18_596_301, 22_274_003, 12_830_320, 7_973_829,
  228_586_194, 125_177_927, 373_118_309, 1_540_651_204, 2_484_842_627, 995_645_348, 3_513_593_447,
]

// Returns one of as many different seeds as a test needs.
fn seed_from(number: Int) -> List<u8> {
  var rng = random.new(number)
  rng.bytes(seed_size)
}

// A key, and what's added to its count.
type Update = (Int, Int)

fn sketch_of(
  updates: [Update],
  capacity: Capacity = default_capacity,
  seed: [u8] = pinned_seed,
) -> Sketch {
  var sketch = Sketch.new(seed, capacity)
  for (key, count) in updates { sketch.add(key, count) }
  sketch
}

// Returns an update for each key from 0 up to the limit.
fn keys_below(limit: Size, count: Int = 1) -> List<Update> {
  List.filled_by(limit, key => (key, count))
}

// Generated updates of this kind land on a few keys, so that they often cancel.
type SmallUpdate = (SmallNumber, SmallNumber)
type SmallNumber = Int where -4 <= it <= 4

fn widened(updates: [SmallUpdate]) -> List<Update> {
  updates.map(((key, count)) => (Int(key), Int(count)))
}

// A generated number of keys, which is small enough to be quick.
type KeyTotal = Size where it <= 400

// Sketches of capacities 16 and 4, whose counts differ by 1, 4 and -1 for keys 1, 2 and 3.
fn larger_and_smaller(smaller_seed: [u8]) -> (Sketch, Sketch) {
  (sketch_of([(1, 1), (2, 5)]), sketch_of([(2, 1), (3, 1)], 4, smaller_seed))
}

fn sharing_many_keys(take pair: (Sketch, Sketch)) -> (Sketch, Sketch) {
  for key in 1000..10_000 {
    pair.0.add(key)
    pair.1.add(key)
  }

  pair
}

fn twenty_keys_left_of_many() -> Sketch {
  var sketch = sketch_of(keys_below(100_000))
  for key in 20..100_000 { sketch.remove(key) }
  sketch
}

// Makes up each of these differences in the sketch that was behind.
fn repaired(take theirs: Sketch, differences: [Survivor]) -> Sketch {
  for difference in differences { theirs.add(difference.key, Int(difference.count)) }
  theirs
}

// Writing answers

fn complete(counts: [(Int, Int)]) -> Recovery {
  :complete(counts.map(((key, count)) => Survivor { key, count }))
}

fn net_count_or_none(sketch: Sketch, key: Int) -> i128? {
  sketch.net_count(key) catch Crowded(_) { none }
}

// The slow model, which keeps every key's net count in a Map

fn net_counts(updates: [Update]) -> Map<Int, i128> {
  var counts = Map<Int, i128>()
  for (key, count) in updates { counts.get_or_insert(key, 0) += count }
  counts.retain((_, count) => count != 0)
  counts
}

// How many of these keys each level would get, under the sketch's seed.
fn level_sizes(keys: [Int], sketch: Sketch) -> List<Int> {
  var sizes = List.filled(level_count, 0)
  for key in keys { sizes[level_of(sketch.seed, key)] += 1 }
  sizes
}

fn are_distinct_and_true(found: [Survivor], counts: Map<Int, i128>) -> Bool {
  Set.of(found.map(survivor => survivor.key)).size == found.size
    and found.all(survivor => counts.get(survivor.key) == survivor.count)
}

fn expect_right_list(recovery: Recovery, counts: Map<Int, i128>, capacity: Capacity) {
  match recovery {
    :complete(found) => expect are_distinct_and_true(found, counts) and found.size == counts.size
    :partial(found) => {
      expect are_distinct_and_true(found, counts)
      expect counts.size > max(found.size, capacity)
    }
  }
}

fn expect_right_tally(answer: Tally, counts: Map<Int, i128>, sketch: Sketch) {
  sizes = level_sizes(counts.keys(), sketch)
  readable = sizes.filter(size => size <= sketch.capacity)
  if readable.size == level_count {
    expect answer.keys == :exact(counts.size) and answer.advice == (sizes + [1]).max()
  } else {
    expect answer.keys is :estimate(range)
      and max(sketch.capacity, readable.sum()) < range.low <= range.likely <= range.high
    expect answer.advice > sketch.capacity
    is_open = sketch.capacity >= 8 and readable.sum() == 0
    expect answer.keys is :estimate(range) and (range.high == Int.max_value()) == is_open
    expect (answer.advice == Int.max_value()) == is_open
  }
}

// What `net_difference` should give for these differences: none just if the key's level is crowded.
fn model_net_difference(key: Int, counts: Map<Int, i128>, sketch: Sketch) -> i128? {
  sizes = level_sizes(counts.keys(), sketch)
  if sizes[level_of(sketch.seed, key)] > sketch.capacity { return none }
  counts.get(key) else 0
}

// What `net_count` should give. That's the same as `model_net_difference`, except that it's also
// none if every used level is crowded.
fn model_net_count(key: Int, counts: Map<Int, i128>, sketch: Sketch) -> i128? {
  sizes = level_sizes(counts.keys(), sketch)
  if counts.size > 0 and sizes.all(size => size == 0 or size > sketch.capacity) { return none }
  model_net_difference(key, counts, sketch)
}

// Old saves

// What the releases before the checksum wrote. It shares no code with `to_bytes`.
fn old_bytes(sketch: Sketch) -> List<u8> {
  var kept = sketch.levels.map(level => UncheckedLevel {
    sums: level.sums.map(sum => i128(sum)),
    fingerprint: level.fingerprint,
  })

  while kept.size > 1 and sketch.levels[kept.size - 1].is_empty() { _ = kept.pop() }
  bytes.encode(Unchecked { seed: sketch.seed, levels: kept })
}

// The same layout as `Saved`, with no limits on the numbers.
data Unchecked is Bytes { seed: Seed, levels: List<UncheckedLevel> }
data UncheckedLevel { sums: List<i128>, fingerprint: i128 }

// Making a sketch

test "a new sketch is empty, and has nothing to draw" {
  sketch = Sketch.new(seed_from(1))
  expect sketch.is_empty() and sketch.draw() is none and sketch.sample(3) == []
}

// With another default, new sketches would refuse to merge with those that were saved.
expect Sketch.new(pinned_seed).capacity == 16

test "a seed of the wrong size panics, and so does a capacity outside 1 to 2^56" {
  sim.allow_panics(1)
  (size, capacity) = each((0, 1), (15, 1), (17, 1), (16, 0), (16, -1), (16, 72_057_594_037_927_937))
  seed = List.filled(size, u8(7))
  expect tasks.isolated(() => Sketch.new(seed, capacity)) fails tasks.StopReport {
    reason: :panic,
    ..,
  }
}

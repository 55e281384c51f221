// Their texts

expect "{Crowded {}}" == "a level has more survivors than the sketch's capacity"
expect "{Mismatch.different_seeds}" == "the sketches were built from different seeds"
expect "{Mismatch.different_capacities}" == "the sketches have different capacities"
expect "{Malformed {}}" == "the bytes aren't a sketch"

expect "{TooLarge { capacity: 17, max_capacity: 16 }}"
  == "the sketch's capacity of 17 is above the limit of 16"

expect "{CannotGrow { capacity: 64, requested: 65 }}" == "a sketch of capacity 64 can't grow to 65"

// Sketches that don't match

fn expect_refused_for_their_seeds(pair: (Sketch, Sketch)) {
  for (before, other) in [pair, (pair.1, pair.0)] {
    var sketch = copy before
    expect sketch.merge(other) fails :different_seeds
    expect sketch.subtract(other) fails :different_seeds
    expect sketch.differences(other) fails :different_seeds
    expect sketch.count_differences(other) fails :different_seeds
    expect sketch.net_difference(other, 1) fails Mismatch.different_seeds
    expect sketch == before
  }
}

test "another seed is refused either way round, whatever the capacities, and nothing changes" {
  // These seeds differ in just one byte.
  zeros = [u8(0); seed_size]
  for at in 0..seed_size {
    var changed = copy zeros
    changed[at] = 1
    expect_refused_for_their_seeds(
      (sketch_of(keys_below(5), seed: zeros), sketch_of(keys_below(5), seed: changed))
    )
  }

  for (ours, theirs) in [(16, 16), (3, 2), (3, 4)] {
    expect_refused_for_their_seeds(
      (Sketch.new(seed_from(1), ours), Sketch.new(seed_from(2), theirs))
    )
  }

  expect_refused_for_their_seeds(larger_and_smaller(other_seed))
  expect_refused_for_their_seeds(sharing_many_keys(larger_and_smaller(other_seed)))
}

test "a smaller capacity is refused, even in an empty sketch, and nothing changes" {
  (larger, smaller) = each(
    larger_and_smaller(pinned_seed),
    (Sketch.new(seed_from(1), 4), Sketch.new(seed_from(1), 3)),
  )

  var sketch = copy larger
  expect sketch.merge(smaller) fails :different_capacities
  expect sketch.subtract(smaller) fails :different_capacities
  expect sketch == larger
}

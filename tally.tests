import random

// How many of these keys a fair coin would keep. Tossing one for each of very many takes too long,
// and by then the normal curve is as good.
fn about_half(key_count: Int, edit rng: random.Rng) -> Int {
  if key_count > 4096 {
    return key_count / 2 + (rng.normal() * F64(key_count).sqrt() / 2.0).round().to_int_clamped()
  }

  var kept = 0
  for done in 0..key_count by 64 {
    kept += (rng.next() >> max(0, 64 - (key_count - done))).count_ones()
  }

  kept
}

// Deals keys into levels as a seed would, without the cost of hashing or recovering them.
fn dealt(key_count: Int, edit rng: random.Rng) -> List<Int> {
  var sizes = List<Int>(), left = key_count
  for _ in 0..63 {
    size = about_half(left, edit rng)
    sizes.push(size)
    left -= size
  }

  sizes + [left]
}

// How many of 1,000 seeds gave each outcome.
data Outcomes {
  missed: Int = 0,
  within_two: Int = 0,
  narrow: Int = 0,
  short: Int = 0,
  lean: Int = 0,
}

fn outcomes(key_count: Int, capacity: Capacity) -> Outcomes {
  var rng = random.new(key_count), seen = Outcomes {}
  for _ in 0..1000 {
    sizes = dealt(key_count, edit rng)
    tally = Tally.of_levels(
      sizes.map(size => if size <= capacity { Size.of(size) } else { none }),
      capacity,
    )
    Estimate { low, likely, high } = match tally.keys {
      :exact(count) => Estimate { low: count, likely: count, high: count }
      :estimate(range) => range
    }

    if not (low <= key_count <= high) { seen.missed += 1 }
    if key_count <= 2 * likely and likely <= 2 * key_count { seen.within_two += 1 }
    if high <= 5 * low { seen.narrow += 1 }

    needed = sizes.max() else panic("there are levels")
    if tally.advice < needed { seen.short += 1 }
    if tally.advice <= 3 * needed { seen.lean += 1 }
  }

  seen
}

// The chances nearly repeat each time that the keys double, so a few doublings are tried closely.
fn key_counts_for(capacity: Capacity) -> List<Int> {
  List.filled_by(36, step => (capacity + 1) * (step + 4) / 4)
    + List.filled_by(8, step => (8 + step) << 30)
    + [1 << 55]
}

test "a range misses, or advice falls short, for at most 1 seed in 100, at any capacity" {
  capacity = each(1, 2, 5, 100, 100_000)
  seen = outcomes(each(key_counts_for(capacity)), capacity)
  expect seen.missed <= 10 and seen.short <= 10
}

test "at the default capacity, an answer is close, its range narrow and its advice lean" {
  seen = outcomes(each(key_counts_for(16)), 16)
  expect seen.missed <= 10 and seen.within_two >= 950 and seen.narrow >= 500
  expect seen.short <= 10 and seen.lean >= 500
}

// No seed is likely to give these, but bytes from outside can give any.
test "any levels give an estimate that's in order" (some_sizes: List<Size?>, capacity: Capacity) {
  sizes = some_sizes.first_items(63) + [none]
  tally = Tally.of_levels(each(sizes, sizes.reversed()), capacity)
  expect tally.keys is :estimate(range) and capacity < range.low <= range.likely <= range.high
  expect tally.advice > capacity
}

// Without the bound that the empty levels give, `likely` would be 129 * 2^5, or 4,128.
test "empty levels still hold down the likely number of an estimate with no upper end" {
  drained = List<Size?>.filled_by(64, at => if at < 6 { none } else { some(0) })
  expect Tally.of_levels(drained, 128).keys
    == :estimate(Estimate { low: 3299, likely: 3299, high: Int.max_value() })
}

test "a high end that only stops at the largest Int still gets advice that's worked out from it" {
  tally = Tally.of_levels(List<Size?>.filled(64, none), 7)
  expect tally.keys is :estimate(range) and range.high == Int.max_value()
  expect tally.advice == 4_611_686_023_687_626_752
}

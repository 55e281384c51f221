// Samples five million survivors, counts them and asks about one, which only the sparse levels can
// do. It repairs the differences from an empty sketch that are listed, and asks about each. Then it
// saves the sketch and reads it back, removes all but a few keys, and finds those that are left.

import survivors { Sketch, Survivor }

const key_count = 5_000_000
const seed = "0123456789abcdef"

fn check_a_full_repair(ours: Sketch) {
  var theirs = Sketch.new(seed)
  listed = ours.differences(theirs).survivors()
  for difference in listed { theirs.add(difference.key) }
  for difference in listed {
    if ours.net_difference(theirs, difference.key) != 0 { panic("a repaired key still differs") }
  }

  if ours.count_differences(theirs).advice != Int.max_value() { panic("there's an upper end") }
}

fn main() {
  var sketch = Sketch.new(seed)
  for key in 0..key_count { sketch.add(key) }

  // These keys have the three lowest ranks, by a search with a SipHash written in C.
  lowest: List<Int> = [3_197_655, 2_624_048, 4_001_776]
  if sketch.sample(3) != lowest.map(key => Survivor { key, count: 1 }) {
    panic("the sample isn't the survivors with the lowest ranks")
  }

  :estimate(range) = sketch.count_survivors().keys else panic("a crowded count claims to be exact")
  if not (range.low <= key_count <= range.high <= 5 * range.low) { panic("the range is wrong") }

  if sketch.net_count(lowest[0]) != 1 { panic("a sampled key has the wrong count") }
  check_a_full_repair(sketch)

  sketch = Sketch.from_bytes(sketch.to_bytes(), require_checksum: true)
  for key in sketch.capacity..key_count { sketch.remove(key) }
  :complete(found) = sketch.recover() else panic("the last survivors weren't all recovered")
  expected = List.filled_by(sketch.capacity, key => Survivor { key, count: 1 })
  if found.sorted_by(survivor => survivor.key) != expected { panic("the wrong keys survived") }
  if sketch.sample(Int.max_value()) != found { panic("a sample with no limit isn't all of them") }
  if sketch.net_count(lowest[0]) != 0 { panic("a key that's gone still has a count") }
}

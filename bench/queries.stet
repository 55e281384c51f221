// Times the queries that get slow as the capacity grows, and one on bytes that were made to be
// slow.

import survivors { Capacity, Sketch }
import ../test/old_save
import ./timing { time_of, timed }

const seed = "0123456789abcdef"

fn measure(capacity: Capacity, key_count: Size) {
  var sketch = Sketch.new(seed, capacity)
  for key in 0..key_count { sketch.add(key) }

  (recovery, recovering) = timed(() => sketch.recover())
  counting = time_of(() => sketch.count_survivors())
  counting_shrunk = time_of(() => sketch.shrunk(16).count_survivors())

  // The last key that's listed is in the densest level that can be recovered, which is the slowest.
  last = recovery.survivors().last() else panic("some keys are listed")
  asking = time_of(() => sketch.net_count(last.key))

  Console.print("{key_count} keys at capacity {capacity}: recovered in {recovering}")
  Console.print("  counted in {counting}, or shrunk to 16 and counted in {counting_shrunk}")
  Console.print("  asked about a key in {asking}")
}

// An old save of one level, whose fingerprint is 1, and whose sums are a 1 and 1,970 zeros, twice
// over. They stand for 1,971 roots of unity, which are all found before the level is refused.
fn slow_save() -> List<u8> {
  half = concat([[u8(1)], List.filled(1970, u8(0))])
  old_save.with_one_level(half + half, 1, seed)
}

fn main() {
  for capacity in [16, 128, 512, 1024] { measure(capacity, 1_000_000) }
  measure(1024, 1250)

  save = slow_save()
  sketch = Sketch.from_bytes(save)
  recovering = time_of(() => sketch.recover())
  Console.print("{save.size} bytes of capacity {sketch.capacity}: recovered in {recovering}")
}

// Measures the second round of an exchange between two streams that share a million keys.

import survivors { Sketch }

const seed = "0123456789abcdef"

fn measure(theirs: Sketch, difference_count: Size) {
  var ours = copy theirs
  for key in 1..=difference_count { ours.add(-key) }

  first = theirs.shrunk(16).to_bytes()
  start = Clock.monotonic()
  advice = ours.count_differences(Sketch.from_bytes(first)).advice
  counted_at = Clock.monotonic()
  second = theirs.shrunk(advice).to_bytes()
  received = Sketch.from_bytes(second)
  sent_at = Clock.monotonic()
  found = ours.differences(received).survivors().size
  listing_time = Clock.monotonic() - sent_at

  Console.print("{difference_count} differ: {first.size} bytes, counted in {counted_at - start}")
  Console.print("  capacity {advice}: {second.size} bytes, sent in {sent_at - counted_at}")
  Console.print("  listed {found} in {listing_time}")
}

fn main() {
  var theirs = Sketch.new(seed, 2048)
  start = Clock.monotonic()
  for key in 0..1_000_000 { theirs.add(key) }
  Console.print("A million updates at capacity 2048 took {Clock.monotonic() - start}.")

  for difference_count in [60, 100, 300, 1000] { measure(theirs, difference_count) }
}

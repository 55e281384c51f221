// Measures the second round of an exchange between two streams that share a million keys.

import survivors { Sketch }
import ./timing { time_of, timed }

const seed = "0123456789abcdef"

fn measure(theirs: Sketch, difference_count: Size) {
  var ours = copy theirs
  for key in 1..=difference_count { ours.add(-key) }

  first = theirs.shrunk(16).to_bytes()
  (advice, counting) = timed(() => ours.count_differences(Sketch.from_bytes(first)).advice)
  (second, writing) = timed(() => theirs.shrunk(advice).to_bytes())
  (received, reading) = timed(() => Sketch.from_bytes(second))
  (found, listing) = timed(() => ours.differences(received).survivors().size)

  Console.print("{difference_count} differ: {first.size} bytes, counted in {counting}")
  Console.print("  capacity {advice}: {second.size} bytes, sent in {writing + reading}")
  Console.print("  listed {found} in {listing}")
}

fn main() {
  var theirs = Sketch.new(seed, 2048)
  updating = time_of(() => {
    for key in 0..1_000_000 { theirs.add(key) }
  })

  Console.print("A million updates at capacity 2048 took {updating}.")

  for difference_count in [60, 100, 300, 1000] { measure(theirs, difference_count) }
}

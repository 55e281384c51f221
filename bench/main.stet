// Times updates and queries on a stream of five million keys, of which all but a few are then
// removed.

import survivors { Capacity, Sketch }

const key_count = 5_000_000

fn slowest_question(sketch: Sketch) -> Duration {
  var slowest = 0s
  for key in 0..100 {
    start = Clock.monotonic()
    _ = sketch.net_count(key) catch _ {}
    slowest = max(slowest, Clock.monotonic() - start)
  }

  slowest
}

fn print_query_times(sketch: Sketch) {
  start = Clock.monotonic()
  drawn = sketch.draw() else panic("some keys survive")
  drawn_at = Clock.monotonic()
  outcome = match sketch.recover() {
    :complete(found) => "all {found.size}"
    :partial(found) => "{found.size} of many"
  }

  recovery_time = Clock.monotonic() - drawn_at
  Console.print("  drew {drawn.key} in {drawn_at - start}, recovered {outcome} in {recovery_time}")
  Console.print("  asked about a key in at most {slowest_question(sketch)}")
}

fn measure(capacity: Capacity) {
  var sketch = Sketch.new(Random.bytes(survivors.seed_size), capacity)
  start = Clock.monotonic()
  for key in 0..key_count { sketch.add(key) }
  nanoseconds = (Clock.monotonic() - start).micros() * 1000 / key_count
  Console.print("capacity {capacity}: {nanoseconds} ns an update, {sketch.to_bytes().size} bytes")
  print_query_times(sketch)

  for key in capacity..key_count { sketch.remove(key) }
  print_query_times(sketch)
}

fn main() {
  for capacity in [8, 16, 32, 128] { measure(capacity) }
}

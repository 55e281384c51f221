// Times updates and queries on a stream of five million keys, of which all but a few are then
// removed.

import survivors { Capacity, Sketch }
import ./timing { time_of, timed }

const key_count = 5_000_000

fn slowest_question(sketch: Sketch) -> Duration {
  var slowest = 0s
  for key in 0..100 {
    asking = time_of(() => {
      _ = sketch.net_count(key) catch _ {}
    })

    slowest = max(slowest, asking)
  }

  slowest
}

fn print_query_times(sketch: Sketch) {
  (drawn, drawing) = timed(() => sketch.draw() else panic("some keys survive"))
  (recovery, recovering) = timed(() => sketch.recover())
  outcome = match recovery {
    :complete(found) => "all {found.size}"
    :partial(found) => "{found.size} of many"
  }

  Console.print("  drew {drawn.key} in {drawing}, recovered {outcome} in {recovering}")
  Console.print("  asked about a key in at most {slowest_question(sketch)}")
}

fn measure(capacity: Capacity) {
  var sketch = Sketch.new(Random.bytes(survivors.seed_size), capacity)
  updating = time_of(() => {
    for key in 0..key_count { sketch.add(key) }
  })

  nanoseconds = updating.micros() * 1000 / key_count
  Console.print("capacity {capacity}: {nanoseconds} ns an update, {sketch.to_bytes().size} bytes")
  print_query_times(sketch)

  for key in capacity..key_count { sketch.remove(key) }
  print_query_times(sketch)
}

fn main() {
  for capacity in [8, 16, 32, 128] { measure(capacity) }
}

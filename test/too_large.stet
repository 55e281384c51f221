// The 200 KB save of an empty sketch of capacity 100,000 takes 200 MB to read. With a limit, it's
// refused in under 20 MB, whether it's old or new.

import survivors { Sketch, TooLarge }
import tasks
import ./old_save

const capacity = 100_000
const seed = "0123456789abcdef"

fn outcome_in_20_mb(save: [u8], max_capacity: Int) -> Text {
  tasks.isolated(limits: tasks.Limits { memory: 20_000_000 }, () => {
    _ = Sketch.from_bytes_up_to(save, max_capacity) catch TooLarge(_) { return "too large" }
    "read"
  }) catch tasks.StopReport { reason: :memory, .. } {
    "out of memory"
  }
}

fn main() {
  empty = Sketch.new(seed, capacity)
  empty_old_save = old_save.with_one_level(List.filled(2 * capacity, u8(0)), 0, seed)
  for save in [empty.to_bytes(), empty_old_save] {
    if Sketch.from_bytes(save) != empty { panic("with no limit, the save didn't read") }
    if outcome_in_20_mb(save, 64) != "too large" { panic("it wasn't refused in 20 MB") }

    // This shows that the cap on memory would notice if the sketch were built.
    if outcome_in_20_mb(save, capacity) != "out of memory" { panic("the cap did nothing") }
  }
}

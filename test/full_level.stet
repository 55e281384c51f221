// Fills one level to a capacity of 512, with keys and counts of full width. All of them come back,
// they're counted exactly, and one can be asked about. None come back once there's one more.

import random
import siphash
import survivors { Sketch, Survivor, Tally }

const capacity = 512
const seed: [u8; 16] = [7; 16]

// The package keeps this hash private, but can never change it.
fn rank(key: Int) -> u64 { siphash.siphash13(seed, u64.wrap(key), "r") }

// Level 0 has the top half of the ranks.
fn key_in_level_0(edit rng: random.Rng) -> Int {
  loop {
    key = Int.wrap(rng.next())
    if rank(key) >= 1 << 63 { return key }
  }
}

fn main() {
  var rng = random.new(1), sketch = Sketch.new(seed, capacity)
  added = List.filled_by(capacity, _ => {
    Survivor { key: key_in_level_0(edit rng), count: Int.wrap(rng.next()) }
  })

  for survivor in added { sketch.add(survivor.key, Int(survivor.count)) }
  by_rank = added.sorted_by(survivor => rank(survivor.key))
  if sketch.recover() != :complete(by_rank) { panic("a full level wasn't recovered") }
  if sketch.count_survivors() != Tally { keys: :exact(capacity), advice: capacity } {
    panic("a full level wasn't counted")
  }

  if Sketch.new(seed, capacity).net_difference(sketch, added[0].key) != -added[0].count {
    panic("a key in a full level differs by the wrong count")
  }

  sketch.add(key_in_level_0(edit rng))
  if sketch.recover() != :partial([]) { panic("a crowded level wasn't refused") }
}

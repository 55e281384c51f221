// Two servers each keep a large sketch. They find all of their differences in two rounds: a small
// sketch says how large a one is needed.

import survivors { Sketch, no_upper_end }

// The other server's side of a round.
fn reply(theirs: Sketch, capacity: Int) -> List<u8> {
  message = theirs.shrunk(capacity).to_bytes()
  Console.print("They sent capacity {capacity}, in {message.size.with_commas()} bytes.")
  message
}

fn exchange(ours: Sketch, theirs: Sketch) {
  small = Sketch.from_bytes_up_to(reply(theirs, 16), 16)
  tally = ours.count_differences(small)
  Console.print(match tally.keys {
    :exact(count) => "Exactly {count} keys differ."
    :estimate(range) if range.high == no_upper_end => "At least {range.low} keys differ."
    :estimate(range) => "About {range.likely} keys differ ({range.low} to {range.high})."
  })

  // An exact count means that the small sketch is enough. Both servers keep the same capacity.
  capacity = min(tally.advice, ours.capacity)
  enough = if tally.keys is :exact(_) {
    small
  } else {
    Sketch.from_bytes_up_to(reply(theirs, capacity), capacity)
  }

  match ours.differences(enough) {
    :complete(all) => for found in all { Console.print("{found.key} differs by {found.count}") }
    :partial([]) => Console.print("That lists no keys. Count again with a new seed.")
    :partial(_) => Console.print("That's too small. Try {ours.count_differences(enough).advice}.")
  }
}

fn main() {
  seed = Random.bytes(16)
  var ours = Sketch.new(seed, 256), theirs = Sketch.new(seed, 256)
  for key in 0..1100 { ours.add(key) }
  for key in 0..1000 { theirs.add(key) }
  exchange(ours, theirs)
}

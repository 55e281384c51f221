// Two servers open a million sessions between them, and a third closes nearly all of them. None
// keeps a list of sessions, and yet their sketches show which ones were mishandled.

import survivors { Sketch, Survivor }

fn describe(session: Survivor) -> Text {
  fault = if session.count > 0 { "is still open" } else { "was closed too often" }
  "session {session.key} {fault} (net count {session.count})"
}

fn audit(seed: [u8], session_count: Size) {
  require seed.size == survivors.seed_size

  var east = Sketch.new(seed), west = Sketch.new(seed), closed = Sketch.new(seed)
  for session in 0..session_count {
    if session % 2 == 0 { east.add(session) } else { west.add(session) }
    if session % 250_000 != 4321 { closed.add(session) }
  }

  closed.add(77)

  message = west.to_bytes()
  Console.print("The west server sent a sketch of {message.size.with_commas()} bytes.")

  var remaining = east
  remaining.merge(Sketch.from_bytes(message))
  remaining.subtract(closed)
  if remaining.draw() is some(session) { Console.print("A random survivor: {describe(session)}") }

  (heading, sessions) = match remaining.recover() {
    :complete(all) => ("All", all)
    :partial(examples) => ("Some of", examples)
  }

  Console.print("{heading} the survivors of {session_count.with_commas()} sessions:")
  for session in sessions.sorted_by(survivor => survivor.key) {
    Console.print("  {describe(session)}")
  }
}

fn main() { audit(Random.bytes(survivors.seed_size), 1_000_000) }

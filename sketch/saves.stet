// Writes a sketch as bytes, and reads it back.

part of survivors

// What's written for a sketch. It leaves out the empty levels at the sparse end, but always has
// level 0, whose size gives the capacity. So a sketch's memory is at most about 1,000 times its
// bytes.
data Saved is Bytes { seed: Seed, levels: List<Level> }

// Returns the sketch in a form that can be saved or sent. It includes the seed and a checksum.
pub fn Sketch.to_bytes(self) -> List<u8> {
  claim envelope.is_marked(result)

  envelope.seal(@bare_bytes())
}

// What goes in the envelope, which is all that earlier releases wrote.
internal fn Sketch.bare_bytes(self) -> List<u8> {
  last_used = @levels.find_last_where(level => not level.is_empty()) else 0
  bytes.encode(Saved { seed: @seed, levels: @levels[..last_used + 1] })
}

// Reads what `to_bytes` wrote, and refuses it if it has been damaged. It also reads the saves of
// earlier releases, which have no checksum, so that only their layout can be checked. Once you have
// none of those left, pass `require_checksum: true`, and they're all refused.
pub fn Sketch.from_bytes(encoded: [u8], require_checksum: Bool = false) -> Sketch fails Malformed {
  claim if succeeds and require_checksum { envelope.open(encoded) is not none }

  // Bytes that start like a new save are never read without their checksum.
  claim if succeeds and envelope.is_marked(encoded) { envelope.open(encoded) is not none }

  (saved, capacity) = read_saved(encoded, require_checksum)
  restore(saved, capacity)
}

// Like `from_bytes`, but refuses a capacity above the limit before it builds the sketch, which can
// take far more memory than its bytes. Use it for bytes from outside.
pub fn Sketch.from_bytes_up_to(
  encoded: [u8],
  max_capacity: Int,
  require_checksum: Bool = false,
) -> Sketch fails Malformed | TooLarge {
  claim if succeeds { result.capacity <= max_capacity }
  claim if require_checksum and envelope.open(encoded) is none { fails Malformed }

  (saved, capacity) = read_saved(encoded, require_checksum)
  if capacity > max_capacity { fail TooLarge { capacity, max_capacity } }
  restore(saved, capacity)
}

// Returns what was saved and its capacity, if they make a sketch. This takes memory in proportion
// to the bytes.
fn read_saved(encoded: [u8], require_checksum: Bool) -> (Saved, Capacity) fails Malformed {
  saved = decode(encoded, require_checksum) else fail Malformed {}
  if not (1 <= saved.levels.size <= level_count) { fail Malformed {} }
  capacity = Capacity.of(saved.levels[0].sums.size / 2) else fail Malformed {}
  if saved.levels.any(level => level.sums.size != 2 * capacity) { fail Malformed {} }
  (saved, capacity)
}

// An old save is just the contents, with no envelope.
fn decode(encoded: [u8], require_checksum: Bool) -> Saved? {
  if require_checksum or envelope.is_marked(encoded) {
    bytes.try_decode<Saved>(try envelope.open(encoded))
  } else {
    bytes.try_decode<Saved>(encoded)
  }
}

// Puts back the empty levels that were left out.
fn restore(take saved: Saved, capacity: Capacity) -> Sketch {
  proved require saved.levels.size <= level_count
  proved require every level in saved.levels { level.sums.size == 2 * capacity }

  saved.levels.grow_to(level_count, Level.new(capacity))
  Sketch { seed: saved.seed, capacity, levels: saved.levels }
}

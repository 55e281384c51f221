// Writes a sketch as bytes, and reads it back. There are two kinds of save.
//
// An old save, from the releases before the checksum, is just a `Saved` in the bytes format. It
// still has to be read, though nothing but its shape can be checked.
//
// A new save is those same bytes in an envelope, which has a checksum. A damaged one would escape
// that check if it passed for an old save, even one that it was being written over. So:
// - The envelope starts with a mark that the bytes format reserves, and no old save starts with.
// - It inverts the levels, so that a stretch of them doesn't fit into an old save.
// - It leaves the seed at the end alone. Any bytes would pass for an old save's seed, and these
//   keep it as it was.

part of survivors

// What's written for a sketch. It leaves out the empty levels at the sparse end, but always has
// level 0, whose size gives the capacity. So a sketch's memory is at most about 1,000 times its
// bytes.
data Saved is Bytes { seed: Seed, levels: List<Level> }

// Returns the sketch in a form that can be saved or sent. It includes the seed and a checksum.
pub fn Sketch.to_bytes(self) -> List<u8> {
  claim envelope.is_marked(result)

  envelope.seal(@bare_bytes())
}

// Returns what goes in the envelope.
internal fn Sketch.bare_bytes(self) -> List<u8> {
  last_used = @levels.find_last_where(level => not level.is_empty()) else 0
  bytes.encode(Saved { seed: @seed, levels: @levels[..last_used + 1] })
}

// Reads what `to_bytes` wrote, and refuses it if it has been damaged. It also reads the saves of
// earlier releases, which have no checksum, unless you pass `require_checksum: true`.
pub fn Sketch.from_bytes(encoded: [u8], require_checksum: Bool = false) -> Sketch fails Malformed {
  claim if succeeds and require_checksum { envelope.open(encoded) is not none }

  // Bytes that start like a new save are never read without their checksum.
  claim if succeeds and envelope.is_marked(encoded) { envelope.open(encoded) is not none }

  saved = decode_new_or_old(encoded, require_checksum) else fail Malformed {}
  capacity = saved.checked_capacity()
  saved.into_sketch(capacity)
}

// Like `from_bytes`, but refuses a capacity above the limit before it builds the sketch, which can
// take far more memory than its bytes. Use it for bytes from outside.
pub fn Sketch.from_bytes_up_to(
  encoded: [u8],
  max_capacity: Int,
  require_checksum: Bool = false,
) -> Sketch fails Malformed | TooLarge {
  claim if succeeds { result.capacity <= max_capacity }
  claim if require_checksum and envelope.open(encoded) is none { fails Malformed }

  saved = decode_new_or_old(encoded, require_checksum) else fail Malformed {}
  capacity = saved.checked_capacity()
  if capacity > max_capacity { fail TooLarge { capacity, max_capacity } }
  saved.into_sketch(capacity)
}

// This takes memory in proportion to the bytes.
fn decode_new_or_old(encoded: [u8], require_checksum: Bool) -> Saved? {
  if require_checksum or envelope.is_marked(encoded) {
    bytes.try_decode<Saved>(try envelope.open(encoded))
  } else {
    bytes.try_decode<Saved>(encoded)
  }
}

// Fails unless the number of levels and all of their sizes fit a sketch of some capacity.
fn Saved.checked_capacity(self) -> Capacity fails Malformed {
  if not (1 <= @levels.size <= level_count) { fail Malformed {} }
  capacity = Capacity.of(@levels[0].sums.size / 2) else fail Malformed {}
  if @levels.any(level => level.sums.size != 2 * capacity) { fail Malformed {} }
  capacity
}

// Puts back the empty levels that were left out.
fn Saved.into_sketch(take self, capacity: Capacity) -> Sketch {
  proved require @levels.size <= level_count
  proved require every level in @levels { level.sums.size == 2 * capacity }

  @levels.grow_to(level_count, Level.new(capacity))
  Sketch { seed: @seed, capacity, levels: @levels }
}

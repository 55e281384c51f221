// Changes a sketch, by one key or by a whole other sketch, and shrinks it.

part of survivors

// Adds to a key's net count. The count may be negative.
pub fn Sketch.add(edit self, key: Int, count: Int = 1) {
  claim @has_same_seed_and_capacity(old self)
  claim every at in 0..level_count {
    every slot in fingerprint_slot..2 * @capacity {
      @total(at, slot) == field.residue((old self).total(at, slot) + count * @share(key, at, slot))
    }
  }

  @levels[level_of(@seed, key)].add(@seed, key, count)
}

// Subtracts from a key's net count, which may go below 0.
pub fn Sketch.remove(edit self, key: Int, count: Int = 1) {
  claim @has_same_seed_and_capacity(old self)
  claim every at in 0..level_count {
    every slot in fingerprint_slot..2 * @capacity {
      @total(at, slot) == field.residue((old self).total(at, slot) - count * @share(key, at, slot))
    }
  }

  @levels[level_of(@seed, key)].add(@seed, key, -i128(count))
}

// Adds all of the other sketch's updates to this one, which keeps its capacity. The other's
// capacity has to be at least as large.
pub fn Sketch.merge(edit self, other: Sketch) fails Mismatch {
  claim fails == (@seed != other.seed or other.capacity < @capacity)
  claim (fails :different_seeds) == (@seed != other.seed)
  claim if fails { identical(self, old self) } else { @has_same_seed_and_capacity(old self) }
  claim fails or every at in 0..level_count {
    every slot in fingerprint_slot..2 * @capacity {
      @total(at, slot) == field.residue((old self).total(at, slot) + other.total(at, slot))
    }
  }

  @check_can_absorb(other)
  for at, level in other.levels { @levels[at].merge(level) }
}

// Removes all of the other sketch's updates, so the keys that survive are those whose counts
// differed. As with `merge`, the other's capacity has to be at least as large.
pub fn Sketch.subtract(edit self, other: Sketch) fails Mismatch {
  claim fails == (@seed != other.seed or other.capacity < @capacity)
  claim (fails :different_seeds) == (@seed != other.seed)
  claim if fails { identical(self, old self) } else { @has_same_seed_and_capacity(old self) }
  claim fails or every at in 0..level_count {
    every slot in fingerprint_slot..2 * @capacity {
      @total(at, slot) == field.residue((old self).total(at, slot) - other.total(at, slot))
    }
  }

  @check_can_absorb(other)
  for at, level in other.levels { @levels[at].subtract(level) }
}

fn Sketch.check_can_absorb(self, other: Sketch) fails Mismatch {
  if @seed != other.seed { fail :different_seeds }
  if other.capacity < @capacity { fail :different_capacities }
}

// Returns a sketch of the keys whose counts differ, at the smaller of the two capacities.
internal fn Sketch.minus(self, other: Sketch) -> Sketch fails Mismatch {
  var difference = @at_capacity(min(@capacity, other.capacity))
  difference.subtract(other)
  difference
}

// Returns the sketch that the same updates would have made at a capacity from 1 up to this one's.
pub fn Sketch.shrunk(self, capacity: Int) -> Sketch fails CannotGrow {
  require capacity >= 1
  claim fails == (capacity > @capacity)
  claim if succeeds { result.capacity == capacity and result.is_part_of(self) }

  if capacity > @capacity { fail CannotGrow { capacity: @capacity, requested: capacity } }
  @at_capacity(capacity)
}

fn Sketch.at_capacity(self, capacity: Capacity) -> Sketch {
  require capacity <= @capacity
  claim result.capacity == capacity and result.is_part_of(self)

  Sketch { seed: @seed, capacity, levels: @levels.map(level => level.shrunk(capacity)) }
}

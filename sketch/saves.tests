// The layouts, and reading back

import codec
import sim

test "a sketch reads back from its bytes" (seed: Seed, updates: List<Update>) {
  sketch = sketch_of(updates, 3, seed)
  expect Sketch.from_bytes(sketch.to_bytes()) == sketch
  expect Sketch.from_bytes(old_bytes(sketch)) == sketch
  expect sketch.to_bytes().size <= old_bytes(sketch).size + 32
}

// Sketches from different releases have to merge, so this pins the hashes as well as the layout.
test "a sketch's bytes don't change" {
  var sketch = Sketch.new(pinned_seed, 1)
  sketch.add(5, 3)
  sketch.remove(-2)
  expected_old = "82ad17e9eca202e79bf7fe62621fffffffffffffff7f1ffeffffffffffffff62"
    + "1fffffffffffffff7f01621fffffffffffffff7f1fc1410cf7101d248762030f"
    + "62011f62a439f1c1acb20c5030313233343536373839616263646566"

  // This was worked out from the old bytes, with a SipHash-2-4 written in Python.
  expected = "ff3bc4830c3868f8a47d52e816135dfd186408019d9de00000000000000080e00100"
    + "0000000000009de00000000000000080fe9de00000000000000080e03ebef308efe2"
    + "db789dfcf09dfee09d5bc60e3e534df3af30313233343536373839616263646566"

  expect codec.hex(old_bytes(sketch)) == expected_old
  expect codec.hex(sketch.to_bytes()) == expected
}

test "an empty sketch's bytes don't change" {
  expect codec.hex(Sketch.new(pinned_seed, 1).to_bytes())
    == "ff23405067c4564a807d52e816135efd186408019dffffffaf30313233343536373839616263646566"
}

test "a save from before the checksum reads, is saved anew, and merges" {
  hex = "82ad17e9eca302e79bf7fe620000006200000062031562011f1404ae18e597f708"
    + "5030313233343536373839616263646566"

  var sketch = Sketch.from_bytes(codec.from_hex(hex) else panic("it's hex"))
  expect sketch == sketch_of([(7, 3)], 1)
  expect sketch.to_bytes() == sketch_of([(7, 3)], 1).to_bytes()

  sketch.merge(sketch_of([(7, -2)], 1))
  expect sketch.recover() == :complete([Survivor { key: 7, count: 1 }])
}

test "a saved sum that's outside the field is refused" {
  var encoded = bytes.encode(Unchecked {
    seed: [0; seed_size],
    levels: [UncheckedLevel { sums: [0, 0], fingerprint: 0 }],
  })

  expect Sketch.from_bytes(encoded).is_empty()

  outside: i128 = each(-1, field.prime)
  level = each(
    UncheckedLevel { sums: [0, outside], fingerprint: 0 },
    UncheckedLevel { sums: [0, 0], fingerprint: outside },
  )
  encoded = bytes.encode(Unchecked { seed: [0; seed_size], levels: [level] })
  expect Sketch.from_bytes(encoded) fails Malformed {}
  expect Sketch.from_bytes(envelope.seal(encoded)) fails Malformed {}
}

test "saved levels of the wrong number or size are refused" {
  sizes: List<Size> = each([], [0], [1], [3], [2, 4], [4, 2], List.filled(level_count + 1, 2))
  misshapen = sizes.map(size => Level { sums: List.filled(size, 0), fingerprint: 0 })
  encoded = bytes.encode(Saved { seed: [0; seed_size], levels: misshapen })
  expect Sketch.from_bytes(encoded) fails Malformed {}
  expect Sketch.from_bytes(envelope.seal(encoded)) fails Malformed {}
  expect Sketch.from_bytes_up_to(encoded, 1) fails Malformed {}
}

// Damage to a new save is refused

type Damage =
  | changed(u8)
  | zeroed
  | left_out
  | added(List<u8>)
  | repeated
  | cut_short
  | from_another

// There are only a few, since each may double the size.
type Damages = List<Damage> where it.size <= 8

fn with_damage(save: [u8], another: [u8], damage: Damage) -> List<u8> {
  from = Sim.below(save.size + 1)
  to = from + Sim.below(save.size - from + 1)
  (before, part, after) = (save[..from], save[from..to], save[to..])
  match damage {
    :changed(bits) => concat([before, part.map(byte => byte ^ bits), after])
    :zeroed => concat([before, List.filled(part.size, u8(0)), after])
    :left_out => concat([before, after])
    :added(extra) => concat([before, extra, part, after])
    :repeated => concat([before, part, part, after])
    :cut_short => copy before
    :from_another => mixed(mixed(save, another, from), save, to)
  }
}

fn with_bit_changed(take encoded: List<u8>, bit: Size) -> List<u8> {
  encoded[bit / 8] ^= 1 << (bit % 8)
  encoded
}

fn expect_refused_unless_whole(encoded: [u8], saves: [List<u8>]) {
  if not saves.any(save => save == encoded) { expect Sketch.from_bytes(encoded) fails Malformed {} }
}

test "a save is refused after any damage" (
  seed: Seed,
  common: List<Update>,
  later: List<Update>,
  damages: Damages,
) {
  save = sketch_of(common + later, 3, seed).to_bytes()
  another = sketch_of(common, 3, seed).to_bytes()
  var encoded = copy save
  for damage in damages {
    expect_refused_unless_whole(with_damage(save, another, damage), [save, another])
    encoded = with_damage(encoded, another, damage)
    expect_refused_unless_whole(encoded, [save, another])
  }
}

test "a save with any bit changed, cut anywhere or with any byte added is refused" {
  save = sketch_of([(7, 3)], 1).to_bytes()
  for bit in 0..8 * save.size {
    expect Sketch.from_bytes(with_bit_changed(save, bit)) fails Malformed {}
  }

  for size in 0..save.size { expect Sketch.from_bytes(save[..size]) fails Malformed {} }
  for at in 0..=save.size {
    for byte in 0..256 {
      expect Sketch.from_bytes(concat([save[..at], [u8(byte)], save[at..]])) fails Malformed {}
    }
  }
}

test "a save that has lost either end, or both, doesn't pass as an old one" {
  save = sketch_of([(7, 3)], 1).to_bytes()
  for from in 0..save.size {
    for to in from..=save.size { expect_refused_unless_whole(save[from..to], [save]) }
  }
}

// So is a write that only partly lands on another save

// What a file holds if a write over it stops after `at` bytes.
fn mixed(start: [u8], rest: [u8], at: Size) -> List<u8> {
  concat([start.first_items(at), rest[min(at, rest.size)..]])
}

fn expect_every_mix_refused(a: List<u8>, b: List<u8>) {
  saves: List<List<u8>> = [a, b]
  for at in 0..=max(a.size, b.size) {
    expect_refused_unless_whole(mixed(a, b, at), saves)
    expect_refused_unless_whole(mixed(b, a, at), saves)
  }
}

// A large sketch, and the same one without a key of its densest level and a key of a sparse one.
fn before_and_after_two_removals() -> (Sketch, Sketch) {
  first = sketch_of(keys_below(100_000))
  var second = copy first
  second.remove(0)
  second.remove(785)
  (first, second)
}

test "a save that's only partly written over another is refused" {
  (first, second) = before_and_after_two_removals()
  expect Sketch.from_bytes(first.to_bytes()) == first
  expect Sketch.from_bytes(second.to_bytes()) == second
  expect second.differences(first)
    == :complete([Survivor { key: 785, count: -1 }, Survivor { key: 0, count: -1 }])
  expect Sketch.from_bytes(mixed(second.to_bytes(), first.to_bytes(), 4096)) fails Malformed {}
}

test "every mix of two saves is refused, even if one is old" (
  seed: Seed,
  common: List<Update>,
  later: List<Update>,
) {
  earlier = sketch_of(common, 1, seed)
  save = sketch_of(common + later, 1, seed).to_bytes()
  expect_every_mix_refused(save, each(earlier.to_bytes(), old_bytes(earlier)))
}

test "every mix of two large saves is refused, even if one is old" {
  (first, second) = before_and_after_two_removals()
  expect_every_mix_refused(second.to_bytes(), each(first.to_bytes(), old_bytes(first)))
}

// The end of the new save then lands on the old one's seed.
test "every mix with an old save of the same size is refused" {
  save = Sketch.new(pinned_seed, 2).to_bytes()
  var earlier = Sketch.new(pinned_seed, 1)
  earlier.add(0, 24)
  expect old_bytes(earlier).size == save.size
  expect_every_mix_refused(save, old_bytes(earlier))
}

// A disk may write sectors in any order. Levels vary in size, so a sector of the new save may line
// up with any nearby part of the old one.
test "an old save with one sector of a new one in it is refused" {
  (first, second) = before_and_after_two_removals()
  (old_save, save) = (old_bytes(first), second.to_bytes())
  for at in 512..old_save.size - 512 by 512 {
    for from in at - 32..=at + 32 {
      torn = concat([old_save[..at], save[from..from + 512], old_save[at + 512..]])
      expect Sketch.from_bytes(torn) fails Malformed {}
    }
  }
}

// Damage to an old save, which has no checksum

// What the releases before the checksum wrote for key 7 at count 3, but with its seed's last byte
// changed from f to d.
fn old_save_with_damaged_seed() -> List<u8> {
  var save = old_bytes(sketch_of([(7, 3)]))
  save[save.size - 1] = 'd'
  save
}

fn old_save_without_last_level() -> List<u8> {
  sketch = sketch_of(keys_below(10))
  last_used = sketch.levels.find_last_where(level => not level.is_empty()) else panic("ten survive")
  bytes.encode(Saved { seed: sketch.seed, levels: sketch.levels[..last_used] })
}

test "old bytes that are cut short, or have one bit changed, give no wrong answer" {
  updates = keys_below(2, count: -5)
  var encoded = old_bytes(sketch_of(updates, 2, seed_from(1)))
  at = each(0..encoded.size)
  expect Sketch.from_bytes(encoded[..at]) fails Malformed {}

  encoded[at] ^= each(1, 0x80)
  damaged = Sketch.from_bytes(encoded) catch _ { return }
  expect damaged.recover() is :partial(found) and are_distinct_and_true(found, net_counts(updates))
  for (key, _) in updates { expect net_count_or_none(damaged, key) is none | some(-5) }
}

test "damage to any one saved total is noticed, and spares the other levels" {
  var sketch = Sketch.new(pinned_seed, 2)
  for key in first_keys[..3] { sketch.add(key) }
  var saved = Saved { seed: sketch.seed, levels: sketch.levels[..5] }
  at = each(0..5)
  edit level = saved.levels[at]
  slot = each(fingerprint_slot..level.sums.size)
  edit total = if slot == fingerprint_slot { level.fingerprint } else { level.sums[slot] }
  total = field.add(total, 1)

  damaged = Sketch.from_bytes(bytes.encode(saved))
  spared =
    sketch.recover().survivors().filter(survivor => level_of(sketch.seed, survivor.key) != at)
  expect damaged.recover() == :partial(spared)
  expect damaged.sample(4) fails Crowded {}
  for key_at, key in first_keys[..5] {
    expect net_count_or_none(damaged, key)
      == if key_at == at { none } else { net_count_or_none(sketch, key) }
  }
}

// Each of these levels still matches its own fingerprint.
test "a saved level that's in the wrong place counts as crowded" {
  var sketch = Sketch.new(pinned_seed, 1)
  for key in first_keys[..2] { sketch.add(key) }
  (dense, sparse) = (sketch.levels[0], sketch.levels[1])
  (moved, kept): (List<Level>, List<Int>) =
    each(([sparse], []), ([sparse, dense], []), ([dense, dense], [first_keys[0]]))

  damaged = Sketch.from_bytes(bytes.encode(Saved { seed: sketch.seed, levels: moved }))
  expect damaged.recover() == :partial(kept.map(key => Survivor { key, count: 1 }))
  expect damaged.draw() fails Crowded {}
  expect damaged.net_count(first_keys[1]) fails Crowded {}
}

// Each byte of the seed is damaged in turn. Flipping 2 in the last one changes it from f to d.
test "an old save with a damaged seed is crowded by itself, and isn't compared with the original" {
  (capacity, flipped) = each((1, u8(1)), (16, u8(2)))
  intact = sketch_of([(7, 3)], capacity)
  var save = old_bytes(intact)
  save[save.size - each(1..=seed_size)] ^= flipped

  damaged = Sketch.from_bytes(save)
  expect damaged.net_count(7) fails Crowded {}
  expect damaged.differences(intact) fails :different_seeds
  expect damaged.net_difference(intact, 7) fails Mismatch.different_seeds
  expect intact.net_difference(damaged, 7) fails Mismatch.different_seeds
}

test "an old save that's saved again has a checksum, and keeps any damage that it had" {
  (old_save, expected): (List<u8>, Recovery) = each(
    (old_bytes(sketch_of([(7, 3)])), complete([(7, 3)])),
    (old_save_with_damaged_seed(), :partial([])),
  )

  save = Sketch.from_bytes(old_save).to_bytes()
  expect Sketch.from_bytes(save, require_checksum: true).recover() == expected
}

// A limit on the capacity

test "a save reads up to the limit, and is too large above it" {
  sketch = sketch_of(keys_below(5), 17)
  save = each(sketch.to_bytes(), old_bytes(sketch))
  expect Sketch.from_bytes(save) == sketch
  for limit in [17, 18, Int.max_value()] { expect Sketch.from_bytes_up_to(save, limit) == sketch }
  for limit in [16, 0, Int.min_value()] {
    expect Sketch.from_bytes_up_to(save, limit) fails TooLarge { capacity: 17, max_capacity: limit }
  }
}

test "a damaged save is malformed, whatever the limit" {
  save = sketch_of(keys_below(5), 17).to_bytes()
  for bit in 0..8 * save.size {
    encoded = with_bit_changed(save, bit)
    expect Sketch.from_bytes(encoded) fails Malformed {}
    for limit in 16..=18 {
      expect Sketch.from_bytes_up_to(encoded, limit) fails Malformed {}
    }
  }
}

// This wouldn't compile if `from_bytes` had another way to fail, and nor would such callers.
fn read_with_no_limit(encoded: [u8]) -> Sketch fails Malformed { Sketch.from_bytes(encoded) }

expect read_with_no_limit([]) fails Malformed {}

// Requiring a checksum

// Reads for a caller who accepts only saves that have a checksum.
fn read_checksummed(encoded: [u8], limit: Int?) -> Sketch fails Malformed | TooLarge {
  match limit {
    some(max_capacity) => Sketch.from_bytes_up_to(encoded, max_capacity, require_checksum: true)
    none => Sketch.from_bytes(encoded, require_checksum: true)
  }
}

test "old saves, damaged or intact, are malformed if a checksum is required" {
  intact = old_bytes(sketch_of([(7, 3)]))
  save = each(old_save_with_damaged_seed(), old_save_without_last_level(), intact)
  expect Sketch.from_bytes(save).capacity == 16
  expect read_checksummed(save, each(none, some(16), some(1))) fails Malformed {}
  expect Sketch.from_bytes(intact).recover() == complete([(7, 3)])
}

test "a new save reads in the same way if a checksum is required" {
  sketch = sketch_of([(7, 3)])
  var save = sketch.to_bytes()
  expect read_checksummed(save, none) == sketch and read_checksummed(save, 16) == sketch
  expect read_checksummed(save, 15) fails TooLarge { capacity: 16, max_capacity: 15 }

  save[save.size - 1] = 'd'
  expect read_checksummed(save, each(none, some(16), some(15))) fails Malformed {}
}

test "an old save that's slow to query is too large, or malformed if a checksum is required" {
  half = [i128(1)] + List.filled(1970, i128(0))
  level = UncheckedLevel { sums: half + half, fingerprint: 1 }
  save = bytes.encode(Unchecked { seed: Sketch.new(pinned_seed).seed, levels: [level] })
  expect save.size == 3974
  expect Sketch.from_bytes_up_to(save, 16) fails TooLarge { capacity: 1971, max_capacity: 16 }
  expect read_checksummed(save, each(none, some(16))) fails Malformed {}
}

test "if a checksum is required, nothing but a whole new save is read" (
  seed: Seed,
  updates: List<Update>,
  damages: Damages,
  limit: Int?,
) {
  sketch = sketch_of(updates, 3, seed)
  (save, old_save) = (sketch.to_bytes(), old_bytes(sketch))
  (first, another) = each((old_save, save), (save, old_save))
  var versions: List<List<u8>> = [first]
  for at, damage in damages { versions.push(with_damage(versions[at], another, damage)) }
  for encoded in versions {
    if encoded != save {
      expect read_checksummed(encoded, limit) fails Malformed {}
    } else if limit is some(max_capacity) and max_capacity < sketch.capacity {
      expect read_checksummed(encoded, limit) fails TooLarge { capacity: 3, max_capacity }
    } else {
      expect read_checksummed(encoded, limit) == sketch
    }
  }
}

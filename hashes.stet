// The two independent hashes of a key that the caller's randomness chooses. Saved sketches depend
// on them, so they can't change.

import siphash

pub type Seed = [u8; 16]

// Ranks put the keys in a random order, and a draw returns the survivor with the lowest.
pub fn rank(seed: Seed, key: Int) -> u64 { siphash.siphash13(seed, u64.wrap(key), "r") }

pub fn fingerprint(seed: Seed, key: Int) -> u64 { siphash.siphash13(seed, u64.wrap(key), "f") }

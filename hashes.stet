// The two independent hashes of a key that the caller's randomness chooses, and the checksum of a
// save. Saved sketches depend on them, so they can't change.

import siphash

pub const seed_size = 16

pub type Seed = [u8; seed_size]

// Ranks put the keys in a random order, and a draw returns the survivor with the lowest.
pub fn rank(seed: Seed, key: Int) -> u64 { siphash.siphash13(seed, u64.wrap(key), "r") }

pub fn fingerprint(seed: Seed, key: Int) -> u64 { siphash.siphash13(seed, u64.wrap(key), "f") }

// Its key is no secret, so it notices accidents and not forgery.
pub fn checksum(contents: [u8]) -> u64 { siphash.siphash([0; 16], contents) }

// Writes an old save by hand, for the scripts and benchmarks that need one that's very large. It
// follows `stet doc BYTES.binary`, where each field's name is a hash of two bytes.

// A record with two fields, named `levels` and `seed`.
const save_header: [u8; 5] = [0x82, 0xad, 0x17, 0xe9, 0xec]

// A list of one record with two fields, named `sums` and `fingerprint`.
const levels_header: [u8; 6] = [0xa1, 0x02, 0xe7, 0x9b, 0xf7, 0xfe]

// A run of 16 bytes.
const seed_header: u8 = 0x50

// A number below this is written as one byte. A larger one needs a header.
const short_limit = 24

pub fn with_one_level(sums: [u8], fingerprint: u8, seed: [u8]) -> List<u8> {
  require sums.all(sum => sum < short_limit) and fingerprint < short_limit
  require sums.size >= short_limit and seed.size == 16

  concat([
    save_header,
    levels_header,
    long_list_header(sums.size),
    sums,
    [fingerprint, seed_header],
    seed,
  ])
}

// The first byte is 0x78 if the size takes one byte, 0x79 if it takes two, and so on.
fn long_list_header(size: Size) -> List<u8> {
  size_bytes = u64(size).le_bytes()
  last_used = size_bytes.find_last_where(byte => byte != 0) else 0
  concat([[u8(0x78 + last_used)], size_bytes[..last_used + 1]])
}

// Wraps a save so that damage to it is noticed. An envelope is a mark, a checksum of the contents,
// and then the contents in disguise.
//
// Earlier releases wrote the bare contents, which still have to be read, and can't be checked. So
// what's left of a damaged envelope mustn't look like them, even when it's mixed with an old save.

import ./hashes { seed_size }

// The bytes format reserves this byte, so no old save starts with it.
const mark: u8 = 0xff
const header_size = 9

pub fn seal(contents: [u8]) -> List<u8> {
  claim result.size == contents.size + 9

  concat([header_for(contents), toggle_disguise(contents)])
}

// Returns what was sealed, or none if the envelope is damaged.
pub fn open(sealed: [u8]) -> List<u8>? {
  // No byte escapes the check: they all have to be just what `seal` would write.
  claim if result is some(contents) { seal(contents) == sealed }

  if sealed.size < header_size { return none }
  contents = toggle_disguise(sealed[header_size..])
  if sealed[..header_size] == header_for(contents) { contents } else { none }
}

pub fn is_marked(encoded: [u8]) -> Bool { encoded.first() == mark }

fn header_for(contents: [u8]) -> List<u8> { concat([[mark], hashes.checksum(contents).le_bytes()]) }

// Inverts the bytes, so that their levels don't fit into an old save. The seed at the end is left
// alone, since any bytes would pass for an old save's seed, and these keep it as it was.
fn toggle_disguise(contents: [u8]) -> List<u8> {
  List.filled_by(contents.size, at => {
    if at < contents.size - seed_size { ~contents[at] } else { contents[at] }
  })
}

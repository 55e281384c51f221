// Wraps a save so that damage to it is noticed. An envelope is a mark, a checksum of the contents,
// and then the contents in disguise. sketch/saves.stet says why it has the mark and the disguise.

import ./hashes { seed_size }

const mark: u8 = 0xff
const header_size = 9

pub fn seal(contents: [u8]) -> List<u8> {
  claim result.size == contents.size + 9

  concat([header_for(contents), toggle_disguise(contents)])
}

// Returns what was sealed, or none if the envelope is damaged.
pub fn open(sealed: [u8]) -> List<u8>? {
  // No byte escapes the check: they all have to be just what `seal` would write.
  claim if result is some(contents) { seal(contents) == sealed }

  if sealed.size < header_size { return none }
  contents = toggle_disguise(sealed[header_size..])
  if sealed[..header_size] == header_for(contents) { contents } else { none }
}

pub fn is_marked(encoded: [u8]) -> Bool { encoded.first() == mark }

fn header_for(contents: [u8]) -> List<u8> { concat([[mark], hashes.checksum(contents).le_bytes()]) }

// Inverts all of the bytes but the seed, which is at the end.
fn toggle_disguise(contents: [u8]) -> List<u8> {
  List.filled_by(contents.size, at => {
    if at < contents.size - seed_size { ~contents[at] } else { contents[at] }
  })
}

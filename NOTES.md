# Notes

## Open questions
- The spec doesn't say whether a key that was removed more often than it was added survives. Here it does, with a negative count, since that's how a difference between two streams shows up.
- The spec doesn't say how large a net count may be. A sketch of a fixed size can't hold every integer, so counts are kept modulo 2^127 - 1, and are exact while their magnitude is below 2^126. Passing that takes 2^63 of the largest updates, or doubling a sketch 63 times by merging.
- The spec doesn't say how far saved bytes are trusted. If a whole level is emptied or left out, they're the valid bytes of a sketch without its keys, so no query can notice. And they may name any capacity, which can cost about 1,000 times their size in memory. A checksum would change the saved layout, and a limit would refuse valid sketches, so both are left to the caller.

## Rules that must always hold
1. Adding a key and then removing it leaves my sketch exactly as it was.
2. The order of my updates never matters, and nor does how I split them among sketches that I merge.
3. I'm never given a key that's gone, or a wrong count: keys come back only when their fingerprint checks, and the chance that a wrong answer passes is stated.
4. Every survivor is as likely to be drawn as any other, whatever its count, and however much has canceled out.
5. If only a few keys survive, I get them all. If the sketch can't answer, it says so, and doesn't pass off a part as the whole.
6. Sketches built from different randomness refuse to merge, and a refusal changes nothing.

## Other rules
- A seed that isn't 16 bytes, or a capacity below 1, is the caller's mistake, and panics.
- If both the seeds and the capacities differ, the refusal names the seeds.
- Saved bytes have no checksum. Damage that leaves their layout valid is noticed by a query that reads the damaged level, and treats it as crowded. That includes a level that's in the wrong place, but not one that's lost altogether (see the open questions).
- The hashes, the default capacity and the saved layout stay the same between releases, so that old sketches still merge with new ones.

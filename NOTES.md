# Notes

## Open questions
None.

## Rules that must always hold
1. Adding a key and then removing it leaves my sketch exactly as it was.
2. The order of my updates never matters, and nor does how I split them among sketches that I merge.
3. I'm never given a key that's gone, or a wrong count: keys come back only when their fingerprint checks, and the chance that a wrong answer passes is stated.
4. Every survivor is as likely to be drawn as any other, whatever its count, and however much has canceled out.
5. If only a few keys survive, I get them all. If the sketch can't answer, it says so, and doesn't pass off a part as the whole.
6. Sketches built from different randomness refuse to merge, and a refusal changes nothing.
7. A save that I make reads back as exactly the sketch that I saved, or is refused.
8. The sketches that I saved before there was a checksum still read, unless I accept only saves with a checksum, and still merge with new ones.
9. If I name a largest capacity, I never get a sketch above it.
10. A shrunk sketch is exactly the sketch that I'd have had if I had used that capacity from the start.
11. An estimate is never passed off as an exact count, and the chance that its range misses is stated.
12. If recovering or comparing lists a key, asking about that key gives the same count.
13. Asking about a key changes neither sketch.
14. If comparing lists a key, I can still ask by how much it differs after I've repaired any or all of the listed keys.
15. No size of sample that isn't negative stops my program.
16. If I accept only saves with a checksum, I never get a sketch from any other.

## Other rules
- A key that was removed more often than it was added survives, with a negative count. That's how a difference between two streams shows up.
- Counts are exact while their magnitude is below 2^126. Beyond that they wrap around, modulo 2^127 - 1, with no warning. That's a stated limit on rule 3, since refusing would take a record of the sketch's history, which rule 1 forbids.
- A seed that isn't 16 bytes, or a new sketch's capacity outside 1 to 2^56, is the caller's mistake, and panics. That goes for shrinking to a capacity below 1, and for a sample of a negative size, too.
- Shrinking to more than a sketch's own capacity is a failure and never a panic, however large the number, so any advice can be passed straight in.
- Sketches with the same seed are compared at the smaller of their capacities. Merging and subtracting keep this sketch's capacity, and refuse another whose capacity is smaller.
- Asking about one key, in one sketch or between two, takes no longer than recovering or comparing does.
- If recovering would give `:partial([])`, asking that one sketch about any key fails with `Crowded`, even if its level is empty. An old save with a damaged seed looks just like that, and a 0 from it could be wrong. Two sketches don't follow that rule, since a damaged seed doesn't match the other's. If both have the same damage, a 0 can be wrong, which is one of the stated limits that old saves put on rule 3.
- A largest capacity below 1 isn't a mistake: every valid save is `TooLarge` for it.
- Bytes that don't make a sketch are `Malformed` whatever the limit, even if they're old.
- If both the seeds and the capacities differ, the refusal names the seeds.
- A level that's found to be damaged counts as crowded, so `Crowded`, `:partial` and an estimate can also mean damage, however few keys survive. Such an estimate may be far too high.
- An estimate's numbers stop at the largest Int. Unless it has no upper end, only damaged or forged bytes, or a stream that the chances don't cover, get that far.
- An estimate with no upper end keeps the `low` and `likely` that it would have had with one. Between two sketches, it's the smaller capacity that has to be 8 or more.
- The hashes and the default capacity stay the same between releases, and every saved layout still reads, so that old sketches still merge with new ones.

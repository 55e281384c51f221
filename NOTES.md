# Notes

## Rules that must always hold
1. Adding a key and then removing it leaves my sketch exactly as it was.
2. The order of my updates never matters, and nor does how I split them among sketches that I merge.
3. I'm never given a key that's gone, or a wrong count: keys come back only when their fingerprint checks, and the chance that a wrong answer passes is stated. So are the limits on that chance, such as damaged old saves and counts that wrap around.
4. Every survivor is as likely to be drawn as any other, whatever its count, and however much has canceled out.
5. If only a few keys survive, I get them all. If the sketch can't answer, it says so, and doesn't pass off a part as the whole.
6. Sketches built from different randomness refuse to merge, and a refusal changes nothing.
7. A save that I make reads back as exactly the sketch that I saved, or is refused.
8. My saves from every earlier release, even from before there was a checksum, still read and still merge with new sketches, so the hashes and the default capacity never change. But if I accept only saves with a checksum, I never get a sketch from any other.
9. If I name a largest capacity, I never get a sketch above it.
10. A shrunk sketch is exactly the sketch that I'd have had if I had used that capacity from the start.
11. An estimate is never passed off as an exact count, and the chance that its range misses is stated.
12. If recovering or comparing lists a key, asking about that key gives the same count, and changes neither sketch. If comparing listed it, I can still ask after I've repaired any or all of the listed keys.
13. No size of sample that isn't negative stops my program.

## Other rules
- A count that's too large wraps around modulo 2^127 - 1. It isn't refused, since that would take a record of the sketch's history, which rule 1 forbids.
- A largest capacity below 1 isn't a mistake: every valid save is `TooLarge` for it.
- A level that's found to be damaged counts as crowded, so `Crowded`, `:partial` and an estimate can also mean damage, however few keys survive. Such an estimate may be far too high.
- An estimate's numbers stop at the largest Int. Unless it has no upper end, only damaged or forged bytes, or a stream that the chances don't cover, get that far.

# Reviews

## 2027-01-08, at d32ac12
**No bug found.** One sentence under "What's proved" in README.md was false, and there are some gaps for the owner to decide on.

### What I tried
All of it went through a separate program that imports the package.
- 2,800 pairs of streams against a model in Python with its own SipHash, which predicted each list, draw, sample, exact count, key's count and refusal. They had extreme and patterned keys and counts, mixed capacities, shrinking, and merging or subtracting a sketch with itself. All agreed.
- About 180,000 damaged new saves, with bytes changed, zeroed or left out. All were refused. About 90,000 old saves with one byte changed gave no wrong list or count when asked straight after reading.
- The stated chances, with real seeds, at capacities 1, 2, 8 and 16, for 2 to 3,000 keys. At most 1 range in 1,000 missed, advice fell short no more often, and draws and samples failed within their bounds, allowing for noise.
- Crafted saves of a million levels, which were refused in under 30 times their size; capacities up to 100,000; the demos; and README.md's three programs.

### For the owner to decide
The seed is `0123456789abcdef` and the capacity is 16, unless it says otherwise.
1. **An old save with one bit of its seed changed gives wrong answers once it's updated.** Take the old save of `add(7, 3)`, change its last byte from `f` to `d`, and read it. Asking about key 7 fails with `Crowded`, as it should. After `add(8)`, `net_count(7)` gives 0, where the truth is 3. After `remove(7, 3)` instead, nothing survives, but `draw` gives key 7 with a count of -3, and `recover` and `net_count` give the same count. I don't count it as a bug, since old saves are only trusted if they're intact. But README.md said that one changed bit gives no wrong answer. Should a reader be able to refuse old saves?
2. **An old save that has lost a level is believed.** With keys 0 to 9 and its last level left out, `recover` is `:complete` without key 6, the count is exactly 9, and `net_count(6)` is 0. README.md warns of this. Refusing old saves would close it too.
3. **Asking about a key usually fails once many survive,** though the ticket says that a key that was never added has 0. With keys 0 to 99, `net_count(4711)` fails with `Crowded`. This is the open question in NOTES.md. I agree that no sketch of this size could always answer.
4. **README.md's way around that is slow.** It says to use a capacity that would list every key. With keys 0 to 4,999 at capacity 4,096, `net_count(0)` took 56 s, and `recover` 59 s. That meets the ticket, but half of all keys cost that much each time, so for several keys it's quicker to recover once. README.md only gives the 2 ms at the default capacity.
5. **Counting in a large sketch takes minutes, even for an estimate.** With a million keys, `count_survivors` took 27 s at capacity 1,024 and 340 s at 4,096. Shrunk to 16 first, it took 11 ms, for a wider range. A comment says that it takes as long as `recover`, but README.md only gives the few milliseconds at 16.
6. **A difference can wrap though both counts are in range.** With key 7 at 2^125 in one sketch and -2^125 in the other, `net_difference` gives -(2^126 - 1) for 2^126. That's the limit which the owner has accepted, and I only reached it by merging a sketch into itself 125 times.

### The false sentence
README.md called it proved that after merging in a second sketch, the `differences` from before are exactly what that sketch's `recover` gives. The claim only covers equal capacities. Merge keys 0 to 99 at capacity 64 into an empty sketch of capacity 16: `differences` is `:partial` with 27 keys, and the larger sketch's `recover` is `:complete` with 100. The program is right, so I corrected the sentence.

## 2027-01-08, at dc542da
**One small bug,** a panic that README.md rules out. The first gap below is likelier to hurt a user.

### What I tried
I looked where the review above didn't, from programs that took the package in with `stet add`.
- The real code of two releases from before the checksum (c021bb5 and cccca42), on 300 streams. Their saves read as equal sketches, and the first gave the same lists as today's. The second refused the new saves. A tear at any byte between an old save and a later new one was refused, unless it left one of them whole. So were two saves in a row, a save with a newline added, and one inside another's header.
- JavaScript, Wasm and native builds, on 200 streams with extreme keys and counts. Their bytes, lists and counts were the same. Sketches that were built in eight tasks merged to the known answer, and eight tasks could ask at once.
- How close and narrow an estimate is, with about 14,000 real seeds, for 30 to 200,000 keys at capacities 1, 16 and 128. README.md's figures held, and so did its "23 keys in n".
- Seven patterns of keys, such as squares, powers of two and timestamps, which all took about as long to recover. Asking about a key was always quicker. A 115 MB save at capacity 500,000 read back in about a second.
- Saves that declare 2^55 items, nest a million deep or have an unknown field, which were all refused at once.
- The largest sizes and capacities, using a sketch's answers to update it, and keys chosen against the seed. Those gave what follows.

The seed is `0123456789abcdef` and the capacity is 16, unless it says otherwise.

### Bug
1. **`sample` panics for a size above 2^56.**
   - **Input:** `add(7, 3)`, and then `sample(limit)`, where `limit` is read at run time and is 9,223,372,036,854,775,807, as someone might write for "no limit".
   - **Right answer:** key 7 with a count of 3. README.md says that `sample` returns "all if there are fewer", and calls it proved that no call panics as long as `sample` gets "a size that isn't negative".
   - **What it did:** it stopped with "not a valid Size" and exit code 101, in a release build too. So does 2^56 + 1, while 2^56 gives the right answer. If `Int.max_value()` is written in the source, the compiler refuses the call instead.
   - `Sketch.new` panics in the same way for a capacity above 2^56, where README.md only asks for at least 1. That matters less, since no such sketch would fit in memory.

### For the owner to decide
1. **Once the listed differences are repaired, the estimate of what's left is far too low, with no warning.** Ours has keys 0 to 999, and theirs is empty. `differences` lists 27 keys, and `count_differences` gives 397 to 1,615. Add those 27 to theirs, so that 973 differ. Now it gives **139 to 337**, and advises a capacity of 200, where 489 is needed. Over 1,000 seeds, the range missed 998 times after the repair, and never before it. With 40 keys it missed 333 times. I don't count it as a bug, since README.md's chances assume that updates don't depend on earlier answers. But its only example of that is removing each key that's drawn, and repairing what was listed is the usual reason to compare two servers. Should README.md say so beside the exchange, and tell users to count before they repair, or to change the seed?
2. **After that repair, the repaired keys can't be checked, and no more are listed.** In the same case, `net_difference` for key 179, the first one listed, fails with `Crowded` though the servers now agree on it. `differences` gives `:partial([])`. Asking failed for all 1,000 seeds, and for 882 of them with only 40 keys. It follows the rule in NOTES.md on `:partial([])`, which is there for old saves with a damaged seed. But neither sketch was ever saved, and checking a repaired record is the ticket's own example. Should that rule hold for these sketches too?
3. **Anyone who has seen a save can hide keys completely,** since a save has the seed. At capacity 4, add these keys with these counts: 0: -52593750, 1: 85733890, 8: -583136125, 9: 616799898, 13: 33022836, 14: 194865390, 16: -514465611, 19: 194719850, 26: 213912292, 28: -189965412, 29: 134245056, 30: -172231450, 33: -96267600, 36: 243815754, 39: -124173644 and 43: 15718626. All 16 survive, but `is_empty` is true, `recover` gives `:complete([])`, and `net_count(0)` is 0. A short script found them in seconds. README.md warns against showing the bytes to anyone who may choose keys, but every peer in an exchange sees them.
4. **4 KB of outside bytes can take 23 s, where README.md says 5 s.** Make an old save with one level, whose fingerprint is 1, and whose sums are a 1 and 1,970 zeros, twice over. It's 3,974 bytes, and `recover` took 23 s, against 5 s for random sums. `from_bytes_up_to` with a limit of 16 refuses it at once, as README.md advises.

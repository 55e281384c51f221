# Reviews

## 2027-01-08, at d32ac12
**No bug found.** One sentence under "What's proved" in README.md was false, and there are some gaps for the owner to decide on.

### What I tried
All of it went through a separate program that imports the package.
- 2,800 pairs of streams against a model in Python with its own SipHash, which predicted each list, draw, sample, exact count, key's count and refusal. They had extreme and patterned keys and counts, mixed capacities, shrinking, and merging or subtracting a sketch with itself. All agreed.
- About 180,000 damaged new saves, with bytes changed, zeroed or left out. All were refused. About 90,000 old saves with one byte changed gave no wrong list or count when asked straight after reading.
- The stated chances, with real seeds, at capacities 1, 2, 8 and 16, for 2 to 3,000 keys. At most 1 range in 1,000 missed, advice fell short no more often, and draws and samples failed within their bounds, allowing for noise.
- Crafted saves of a million levels, which were refused in under 30 times their size; capacities up to 100,000; the demos; and README.md's three programs.

### For the owner to decide
The seed is `0123456789abcdef` and the capacity is 16, unless it says otherwise.
1. **An old save with one bit of its seed changed gives wrong answers once it's updated.** Take the old save of `add(7, 3)`, change its last byte from `f` to `d`, and read it. Asking about key 7 fails with `Crowded`, as it should. After `add(8)`, `net_count(7)` gives 0, where the truth is 3. After `remove(7, 3)` instead, nothing survives, but `draw` gives key 7 with a count of -3, and `recover` and `net_count` give the same count. I don't count it as a bug, since old saves are only trusted if they're intact. But README.md said that one changed bit gives no wrong answer. Should a reader be able to refuse old saves?
2. **An old save that has lost a level is believed.** With keys 0 to 9 and its last level left out, `recover` is `:complete` without key 6, the count is exactly 9, and `net_count(6)` is 0. README.md warns of this. Refusing old saves would close it too.
3. **Asking about a key usually fails once many survive,** though the ticket says that a key that was never added has 0. With keys 0 to 99, `net_count(4711)` fails with `Crowded`. This is the open question in NOTES.md. I agree that no sketch of this size could always answer.
4. **README.md's way around that is slow.** It says to use a capacity that would list every key. With keys 0 to 4,999 at capacity 4,096, `net_count(0)` took 56 s, and `recover` 59 s. That meets the ticket, but half of all keys cost that much each time, so for several keys it's quicker to recover once. README.md only gives the 2 ms at the default capacity.
5. **Counting in a large sketch takes minutes, even for an estimate.** With a million keys, `count_survivors` took 27 s at capacity 1,024 and 340 s at 4,096. Shrunk to 16 first, it took 11 ms, for a wider range. A comment says that it takes as long as `recover`, but README.md only gives the few milliseconds at 16.
6. **A difference can wrap though both counts are in range.** With key 7 at 2^125 in one sketch and -2^125 in the other, `net_difference` gives -(2^126 - 1) for 2^126. That's the limit which the owner has accepted, and I only reached it by merging a sketch into itself 125 times.

### The false sentence
README.md called it proved that after merging in a second sketch, the `differences` from before are exactly what that sketch's `recover` gives. The claim only covers equal capacities. Merge keys 0 to 99 at capacity 64 into an empty sketch of capacity 16: `differences` is `:partial` with 27 keys, and the larger sketch's `recover` is `:complete` with 100. The program is right, so I corrected the sentence.

# survivors

This package finds the keys that remain in a stream of additions and removals, even after nearly everything has canceled out. Use it to pick a random session that's still open, or to find the records on which two servers disagree, without keeping a list of them. It sums up a stream in a *sketch*, which takes about 35 KB by default, however long the stream is.

## Draw a survivor, and compare two streams
Add the package to your project with `stet add PATH/TO/THIS/FOLDER sketches/survivors`, and run this program:

```stet
import sketches/survivors { Sketch }

fn main() {
  seed = Random.bytes(16)  // Sketches that will be merged or compared share a seed.
  var ours = Sketch.new(seed)
  for key in 0..1_000_000 { ours.add(key) }
  for key in 3..1_000_000 { ours.remove(key) }

  if ours.draw() is some(survivor) {
    Console.print("{survivor.key} survives, with count {survivor.count}")  // It's 0, 1 or 2.
  }

  var theirs = Sketch.new(seed)
  theirs.add(0)
  theirs.add(1)
  theirs.add(2, 5)
  for difference in ours.differences(theirs).survivors() {
    Console.print("{difference.key} differs by {difference.count}")  // 2 differs by -4
  }
}
```

A key is any Int, and it *survives* while its net count isn't 0, even if that count is negative. Every survivor is equally likely to be drawn, whatever its count. The seed makes the choice, so **drawing again gives the same key**. For several keys use `sample`, and for independent draws keep sketches with different seeds.

A sketch has a *capacity*, which is 16 by default. It can list all of the survivors, or all of the differences, whenever there are no more than that. With more, it may only have examples, and then it says that its list is `:partial`. A query that it can't answer fails with `Crowded`. The chance of a wrong answer is at most 2^-58, on [the assumptions below](#the-chances).

A seeded hash sends half of the keys to level 0, a quarter to level 1, and so on through 64 levels. Each level keeps some sums, from which up to `capacity` keys can be worked out, and a *fingerprint*, which checks them. A level with more survivors than that is *crowded*.

## What's proved, and what's only tested
It's proved that removing a key undoes adding it, that the order of updates never matters, that different seeds are refused, and that a save reads back. Every key that you're given is checked against its level's fingerprint, on every call. It's only tested that a level gives its keys back at all, that draws are fair, and that estimates are close. The chances are worked out by hand.

### What's proved
proved.stet has these same headings, and each leads to its laws and claims.

**Updates and merging**
- Adding a key and then removing it restores any sketch exactly, and so does merging a sketch and then subtracting it.
- The same updates in any order give equal sketches. So does cutting a stream in two and merging the sketches of its parts.
- `merge` and `subtract` refuse exactly when the seeds differ or the other's capacity is smaller, and name the seeds whenever those differ. A refusal changes nothing. A larger sketch has just the effect that it would if it were shrunk first.
- Shrinking a stream's sketch gives exactly the sketch of that stream at the smaller capacity. For any sketch, however it was made, `shrunk` keeps the seed, the fingerprints and the sums that fit, and fails exactly when it's asked to grow.
- An update changes each sum and fingerprint by exactly the key's share, modulo the prime.
- Level 0 gets the top half of the first hash's values, level 1 the next quarter, and so on through all 64 levels.

**Queries**
- A part isn't passed off as the whole, as far as the fingerprints can tell. `recover` and `differences` only say `:complete` if their keys account for every level's fingerprint. The same goes for a `sample` with fewer keys than you asked for.
- `draw` returns none exactly when all the sums and fingerprints are 0, which is what `is_empty` says. `differences` returns `:complete([])` exactly when the two sketches are equal at the smaller capacity.
- `differences`, `count_differences` and `net_difference` fail with a `Mismatch` exactly when the seeds differ, and otherwise answer just as they would if both sketches were shrunk to the smaller capacity.
- A sample is the start of the list that `recover` gives, which is in order of the first hash, and a draw is its first key. A sample or a draw never skips a crowded level, and fails only if it needs one.
- Every count that comes back is below 2^126 in magnitude, so -1 is never given as 2^127 - 2, which has the same fingerprint. A count or a difference that's really larger wraps around.
- The updates that two streams share have no effect on their `differences`. If you merge in a second sketch of the same capacity, the `differences` between the result and the original are exactly what the second sketch's `recover` gives.

**Asking about one key**
- If `recover` or `differences` lists a key, `net_count` or `net_difference` answers, with the same count. For a key that isn't listed, they give 0 or fail with `Crowded`. They never fail with it if the list is complete.
- They only answer, even with 0, if the listed keys account for the fingerprint of that key's level.
- `net_count` fails exactly when the key's level counts as crowded, or `recover` gives `:partial([])`.
- `net_difference` fails with `Crowded` exactly when that key's own level counts as crowded with differences. If the two sketches have the same sums and fingerprint for that level, it gives 0.

**Counting**
- A count is exact just when `recover` or `differences` is complete, and is then the size of that list. Its advice is then from 1 up to the capacity. For `count_survivors`, that advice is the number of keys in the fullest level, or 1 if there are none.
- An estimate has `low <= likely <= high`, with `low` above both the capacity and the number of examples, and its advice is above the capacity. The proofs don't say that it's near the truth.
- If the list would be `:partial([])` at a capacity of 8 or more, `high` and the advice are both the largest Int.

**Saves**
- Every sketch reads back from its bytes, and from the old layout too unless you require a checksum. Equal sketches give equal bytes.
- Bytes that start with a new save's first byte are only read if their checksum matches.
- With `require_checksum: true`, no bytes are read unless their checksum matches, and all others are `Malformed`, whatever the limit. Bytes that start like a new save read just as they otherwise would.
- `from_bytes_up_to` never gives a sketch above the limit. It fails with `TooLarge` exactly when `from_bytes` would give one, and otherwise answers just as `from_bytes` does.

**Any input**
- No call panics or runs forever, whatever bytes the sketch was read from, as long as `Sketch.new` gets 16 bytes and a capacity from 1 to 2^56, `shrunk` a capacity of at least 1, and `sample` a size that isn't negative. This doesn't limit a call's time, or rule out running out of memory.

**Checked on every call**

The keys that a level gives back belong in that level, are all different, have counts other than 0, and add up to its fingerprint. A level that fails this check counts as crowded. It's proved that `draw`, `sample`, `recover` and `differences` return no key that hasn't passed it, and that the fingerprint is the one that your updates add up to.

### What's only tested
The proofs check answers against the fingerprints that the sketch holds. A wrong list can still match one by chance, and 2^-58 is too small to test. A forged save, or a damaged [old one](#old-saves), can hold the wrong fingerprints. The proofs would also allow every level that isn't empty to count as crowded. The tests cover the following:

- A level with no more than `capacity` survivors gives them all back, so queries agree with a Map of the counts.
- Exact advice is the smallest capacity that would do.
- Draws are uniform, and fail no more often than stated.
- Estimates and their advice meet the stated chances. That's tried with real seeds for up to 10,000 keys (100 for advice), and with simulated levels for up to 2^55.
- A listed key can still be asked about after any or all of the listed keys are repaired.
- Repairing every listed key leaves an exact count, or from capacity 8 up an estimate with no upper end. Other estimates of ordinary streams have one.
- Damage makes the checksum differ, and doesn't let a new save pass as an old one.
- The old layout is what earlier releases wrote, and never passes for a save with a checksum.
- An old save that's cut short is refused. One with a single bit or total changed gives no wrong answer straight after it's read.
- The hashes, the default capacity and the saved layouts don't change.

The scripts in test/ try five million survivors and a full level of 512, and refuse a capacity of 100,000 in under 20 MB.

## The calls
| Call | What it does |
|-|-|
| `Sketch.new(seed, capacity = 16)` | Makes an empty sketch from a random seed. It panics unless the seed is 16 bytes and the capacity is from 1 to 2^56 (72,057,594,037,927,936). Memory runs out long before that. |
| `add(key, count = 1)`, `remove(key, count = 1)` | Changes a key's net count. The count is any Int. |
| `draw()` | Returns a random survivor, or none if there are none. Rarely, it fails with `Crowded`. |
| `sample(size)` | Returns that many different random survivors, or all if there are fewer. The size is any Int, and a negative one panics. It may fail with `Crowded`. |
| `recover()` | Returns `:complete(all)` or `:partial(examples)`. Call `survivors()` on either for the list. |
| `differences(other)` | The same, for the keys whose counts differ, each with this count minus the other's. |
| `net_count(key)` | Returns one key's net count, which is 0 if it was never added or has canceled out. It may fail with `Crowded`. |
| `net_difference(other, key)` | Returns this sketch's count for one key minus the other's, so 0 where they agree. It fails with `Crowded` if that key's level is. |
| `count_survivors()`, `count_differences(other)` | Returns a `Tally` of how many keys survive, or differ. Its `keys` is `:exact(n)` or `:estimate(range)`, and its `advice` is a capacity that would list them all. |
| `merge(other)`, `subtract(other)` | Adds or removes all of another sketch's updates. |
| `shrunk(capacity)` | Returns the sketch that you'd have had at that capacity. It fails with `CannotGrow` above this sketch's own, and panics below 1. |
| `is_empty()` | Says whether everything has canceled out. |
| `to_bytes()`, `Sketch.from_bytes(bytes)` | Writes and reads a sketch, with its seed. Reading fails with `Malformed` if the bytes are damaged. |
| `Sketch.from_bytes_up_to(bytes, max_capacity)` | Reads a sketch in the same way, but fails with `TooLarge` if its capacity is above the limit. |
| `require_checksum: true`, passed to either | Accepts only saves that have a checksum, so every [old save](#old-saves) is `Malformed`. |

A `Survivor` has a `key` and its net `count`. That's an i128, which is exact while its magnitude is below 2^126. Beyond that it wraps around, with no warning.

Two sketches need the same seed, or these calls fail with a `Mismatch`. Comparing them gives the answer that it would if both had the smaller capacity. `merge` and `subtract` keep this sketch's capacity, so they accept a larger sketch, and fail with a `Mismatch` for a smaller one. To merge that in, shrink yours first. `stet run demo/main.stet` merges three servers' sketches, to find the five mishandled sessions in a million.

## Asking about one key
`net_count` gives the same i128 that `recover` would, and always answers if that list would be complete or have the key. A count of 0 doesn't say whether the key was never added or has canceled out. Asking changes nothing, and takes no longer than `recover`. `net_difference` is the same for `differences`, so the keys that two sketches agree on don't get in its way, however many there are.

**`Crowded` doesn't mean 0.** It means that the sketch can't tell, because the key's level is crowded. `net_count` also fails if no level gives back any key. Neither happens while at most `capacity` keys survive, or differ. With many more it's the usual outcome, even for a key that was never added: at the default capacity, a sketch with n survivors can answer for about 23 keys in n. To ask about any key you like, use a capacity that would list them all, as `count_survivors` or `count_differences` advises.

## Listing every difference
Keep one large sketch on each server, and compare them in two rounds, as `stet run demo/exchange.stet` does:
1. The other server sends `theirs.shrunk(16).to_bytes()`, which you read with `from_bytes_up_to` and pass to `count_differences`. If the count is exact, this small sketch is enough to list them all.
2. Otherwise it sends its sketch shrunk to the tally's `advice`, or the whole sketch if that's smaller, and you pass that to `differences`.

Counting never fails for crowding, and each key counts once, whatever its net count. The count is exact just when `recover` or `differences` would be complete, and then the advice is the smallest capacity that would list those keys, or 1 if there are none. Otherwise it's an `Estimate`, with `low <= likely <= high`, and `low` and the advice are both above the capacity that it was worked out at. The advice is for this seed.

If `high` and the advice are `no_upper_end`, which is the largest Int, at least about `low` keys are left. The sketch can't tell how many more, and `likely` may be far too low. You get that answer whenever the list would be `:partial([])` at a capacity of 8 or more, for survivors as well as differences. It usually follows [a repair](#repairing-what-was-listed). Otherwise it's as rare as a failed draw, or comes from a damaged [old save](#old-saves). That advice isn't a capacity to build, so send the whole sketch that you kept, or count with a new seed.

**If the advice is above the capacity that you kept,** `shrunk` fails with `CannotGrow`, since a sketch can't get back the sums that it never had. Send the whole sketch anyway, as the demo does, unless even `low` is more than about twice its capacity. The advice is often twice what's needed, so it may still be complete. If it isn't, count again with it for closer advice, and replay both streams into new sketches of that capacity, with the same seed. For many thousands of differences, it's quicker to split the keys among several sketches as you replay, or to compare the data itself.

## Repairing what was listed
**Count before you repair, or use a new seed.** The keys that a sketch lists are the sample that its estimate rests on. So the stated chances don't cover repairing or removing keys because they were listed or drawn, and you shouldn't drain a large sketch that way.

- If you repair every listed key and others still differ, no more are listed. From a capacity of 8 up, the estimate then has no upper end.
- If you repair only some of them, the estimate is too low, and nothing warns of it. The same goes for repairing them all at a capacity below 8, or if more keys come to differ afterward.

Go by a count from before the repair, or replay both streams into new sketches with a new seed. You can always check the repair itself. Once `differences` has listed a key, `net_difference` still answers for it after you've repaired any or all of the listed keys.

## The chances
These chances are over the seed. They assume that SipHash-1-3 behaves like a random function, that far fewer than 2^63 keys survive, that net counts stay below 2^126 in magnitude, that no save was forged, and that any [old saves](#old-saves) were intact. They also assume that the updates depend on neither the seed nor the sketch's earlier answers, which rules out [repairs](#repairing-what-was-listed). A save includes the seed, so don't show one to anyone who may choose keys against it.

**A query gives a wrong answer with a chance of at most 2^-58,** or about 3.5 in 10^18. That covers a wrong key, a wrong count (even 0), and wrongly saying that there are no more. A wrong list matches a level's fingerprint at most once in 2^64, and there are 64 levels.

**A query may also be unable to answer, and then it says so.** That never happens while at most `capacity` keys survive. With more, `sample(size)` fails with a chance of at most

    (C(capacity + 1, 0) + … + C(capacity + 1, size - 1)) / (2^(capacity + 1) - 1)

where C is the binomial coefficient. Each level passes on about half of the keys that reach it, and a sample only fails if one of those halvings goes from more than `capacity` keys to fewer than `size`. A partial recovery is empty no more often than a draw fails. Asking again doesn't help, so choose the capacity for the samples that you need:

| Capacity | Memory | An update takes | `draw()` fails at most | `sample(3)` | `sample(10)` |
|-|-|-|-|-|-|
| 8 | 19 KB | 0.1 µs | 1 in 511 | 1 in 11 | usually |
| 16 | 35 KB | 0.2 µs | 1 in 131,071 | 1 in 851 | often |
| 32 | 68 KB | 0.3 µs | 1 in 8 billion | 1 in 15 million | 1 in 147 |

**An estimate's range misses the true number for at most 1 seed in 100, and its advice falls short for at most 1 seed in 100.** Both hold at any capacity and for any number of keys. A sparse level's keys are a sample of them all, and tally.stet works out the bounds from that. An exact count is wrong only when a query is.

At the default capacity, for any number of keys:
- The answer is within a factor of two of the truth for at least 95 seeds in 100.
- It's exact, or `high` is at most five times `low`, for at least half of all seeds.
- The advice is at most three times the smallest capacity that would do, for at least half of all seeds.

Those three come from simulation, where the worst numbers of keys gave 99, 100 and 69 seeds in 100. A larger capacity gives a closer range, and a smaller one a wider: `high` is typically 4 times `low` at 16, under twice at 128, and about 50 times at 1.

## What it costs
A sketch takes about 2 KB of memory and 9 ns an update, for each unit of capacity. With the default capacity and five million survivors, a draw takes about 0.1 ms, `net_count` under 2 ms, `recover()` about 15 ms, and `to_bytes()` gives about 13 KB. bench/main.stet measures these, for capacities up to 128.

**In a large sketch, recovering, counting and asking about one key all take seconds or minutes.** Their time grows with the square of the capacity, or of the number of keys if those all fit. Counting takes as long as recovering, even for an estimate. Between two sketches, it's the smaller capacity and the keys that differ that matter. bench/queries.stet measures these, which vary by about half from run to run:

| Keys | Capacity | Recovering or counting | Asking about one key | Shrinking to 16 and counting |
|-|-|-|-|-|
| 1,000,000 | 16 | 11 ms | 1 ms | 11 ms |
| 1,000,000 | 128 | 0.3 s | 40 ms | 11 ms |
| 1,000,000 | 512 | 5 s | 1.5 s | 11 ms |
| 1,000,000 | 1,024 | 19 s | 5.5 s | 11 ms |
| 1,250 | 1,024 | 3.5 s | 2.4 s | 7 ms |

The time for one key is for the fullest level that can be recovered. Failing with `Crowded` isn't free either: it took 1.5 s at 1,024, and `net_count` can take as long as `recover` in a sketch that lists no keys. At capacity 4,096, counting a million keys took 5 minutes.

- **Shrink before counting,** as in `sketch.shrunk(16).count_survivors()`. The range is wider, and you may get an estimate where the whole sketch would be exact.
- **For several keys, recover once.** Each question solves its key's level all over again. Call `recover` or `differences` and look the keys up in its list. A key that isn't there has 0 if the list is `:complete`, and is unknown if it's `:partial`.

**The second round of an exchange** is usually at a capacity close to the number of differences. It takes about 34 bytes for each unit of capacity in each level that the sender uses, and a sender with n survivors uses about log2(n) + 1 levels. Shrinking, saving and reading take a few milliseconds. bench/exchange.stet measures these, for streams that share a million keys. The first round there is 11 KB, and counting it at capacity 16 takes 2 to 6 ms.

| Keys that differ | Advice | Second round | Listing them takes |
|-|-|-|-|
| 60 | 88 | 63 KB | 12 ms |
| 100 | 105 | 75 KB | 30 ms |
| 300 | 377 | 271 KB | 0.2 s |
| 1,000 | 1,024 | 738 KB | 3.4 s |

At that rate, 10,000 differences would take several minutes, and 100,000 many hours.

## Saves
**`from_bytes` refuses a damaged save with `Malformed`, and the chance that damage passes is at most 2^-58.** That covers bytes that are changed, zeroed, left out, added, cut short or mixed with another save's. Each save has a 64-bit SipHash-2-4 checksum, which damage matches once in 2^64 if that hash behaves like a random function. **Deliberate forgery isn't covered,** since anyone can work out the checksum. A write that's cut short still loses the save that was there before, unless you use `io.save`, which replaces a file all at once.

### Bytes from outside
No bytes can make `from_bytes` or a later query panic, but they do choose the capacity, and so the cost. A sketch can take about 1,000 times as much memory as its bytes. The 3,974 bytes in bench/queries.stet make one query take 20 to 30 s, and others may do worse. That time grows with the square of the capacity, and each of 64 levels can cost as much. `from_bytes` reads every capacity, so read outside bytes with a limit, and keep it as small as you can:

```stet
theirs = Sketch.from_bytes_up_to(message, ours.capacity)
```

A valid save above the limit fails with `TooLarge`, which has its `capacity`. The sketch is never built, so the refusal takes at most a few tens of times as much memory as the bytes: about 4 MB for the 200 KB save of an empty sketch of capacity 100,000. You still have to limit how many bytes you accept. Outside bytes can also make the advice as large as they like, so cap it before you use it as a limit or a capacity. A damaged new save is `Malformed`, whatever the limit, but requiring a checksum is no substitute for a limit.

### Old saves
An old save is one from the releases before the checksum. **Once you have none left, read with `require_checksum: true`.**

```stet
ours = Sketch.from_bytes(save, require_checksum: true)
theirs = Sketch.from_bytes_up_to(message, ours.capacity, require_checksum: true)
```

Every old save, intact or not, is then `Malformed`, whatever the limit on capacity, and new saves read as usual. Without that choice, old saves still read as the same sketches, and a limit applies to them too.

**Upgrade your readers before your writers.** The old releases refuse the new saves, which are 9 bytes longer.

**Damage to an old save can give a wrong answer that says it's `:complete`, or a wrong count for a key that you ask about.** Only its layout is checked as it's read, and a query checks each level by itself.
- A level that was garbled or moved counts as crowded. But a query can't tell if one was emptied, left out or taken from another old save with the same seed.
- If the seed is damaged, queries find no keys at first. After further updates they can give a key that's gone, or 0 for one that survives. Comparing it with a sketch that has the true seed is refused. If both have the very same damaged seed, `net_difference` can give a wrong 0 straight away.
- Merging passes any damage on. Saving the sketch again gives it a checksum, but doesn't undo or reveal the damage. If you doubt an old save, replay its stream.

A damaged new save doesn't pass as an old one, even if it was being written over one. No old save starts with its first byte or ends with its last 17, and its levels are inverted so that a stretch of them doesn't fit into an old save. But if a write lands only a few bytes, inside an old save's numbers or seed, what's left is a damaged old save, with the limits above.

## Inside the package
Each level keeps the sums of `count * key^n` for `2 * capacity` values of n. Its fingerprint is the sum of `count * hash(key)`, under a different seeded hash from the one that chooses the level. All are kept modulo the prime 2^127 - 1. A query starts at the sparsest level, solves the sums for the keys and counts, and accepts them only if they add up to the fingerprint.

survivors.stet declares the sketch, and sketch/ has a file for each subject, with its tests beside it. The helpers that those tests share are in survivors.tests. level.stet and algebra/ do the sums, tally.stet makes the estimates, and envelope.stet adds the checksum.

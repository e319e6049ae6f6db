# Reviews

The bug and the four questions below were settled by the ticket "Records lost after a shift, a two-minute pause, and three smaller faults".

## 2027-01-08, at 3971f4a
**No bug found.**

### What I tried
All of it ran in a separate program that added the package with `stet add`.
- 8.4 million random calls of every kind, beside a plain list, on tables of up to 832 entries. The hashes were good, plain ids, all equal, all of one tag, or ended in 253 to 255. Half of the calls had functions that could fail, and each of the 330,000 failures left the index as it was.
- A `hash_of` that can't fail and gives wrong answers, with u32 positions, which the proofs against panics leave out. Nothing panicked, and no position was lost or invented.
- Twelve shapes of hash, each filling a table of 1.7 million and replacing every entry three times. Beyond 10,000 records, growing hashed at most one in 45, and cleaning one in 97.
- 4 million records in batches of 1 to 4 million for each key (0.2 to 0.7 s), 30 million replacements in part-full tables, a copy in the order of `each`, and an index of 60 million.
- The least and greatest Int as positions, an empty batch, a change of key made twice, a wrong old hash with the right tag, and a `hash_of` that fails with `NotIndexed` itself.
- README.md's examples, and a release of a program that says `must only panic explicitly` and makes every call.

### For the owner to decide
Neither breaks a rule that's written down, but each could hurt a user.

1. **On a crowded key, one addition can take minutes.** Load 1,000,000 records under one key and 500,000 under a second, by two calls of `insert_all` (0.05 s). `remove_all` the second key, and `insert_all` 500,000 under a third. That call cleans the table, and took **103 s**. A larger batch, which grows the table instead, took 0.12 s. An index of orders by status would have this shape, and it uses only the calls that are meant for crowded keys. The ticket for those calls let cleaning stay slow, and README.md gives the square law, but the longest pause that it shows is 12.5 s. Is that still acceptable?
2. **Storing several new keys before their `change_key` calls makes some of the calls fail.** Index 106,496 different names, which fills the table. Store a new name in every record, and then call `change_key` for each, with a `hash_of` that reads the list. 360 calls failed with `NotIndexed`. With 100,000 records, 100 to a key, 58,379 did. Carrying on past the failures, every record was found under its new key, but a caller who stops at the first is left half done. This breaks the rule that `hash_of` returns the hash that a record was added under. Yet "you can store the new key before the call or after it" invites it, and a test on a roomy table would pass. Should README.md say to change one record at a time?

## 2027-01-08, at e2e2532
**One minor bug, which costs time but gives no wrong answer.**

### The bug: samples from several indexes pile up when they're copied into one
**Input.** Make 1,000 indexes of Int positions, each with capacity 100,000. Give the kth the positions from 100,000k to 100,000k + 99,999, under `xxh64(u64(position).le_bytes())`. Copy the first 100 that `each` visits in each of them into one new index, by `insert_new`. Then `find` each of those 100,000 records. That's how I'd gather a sample from each of many files.

**The right answer.** It should cost about what any other 100,000 records do. NOTES.md says that copying entries in the order of `each` "doesn't make them pile up", and hashindex.tests holds a sample of one index to that. README.md says that with a good hash, few records are compared, and growing hashes about one in 50.

**What it did.** Every record was found, but they piled up. The first row is for comparison, and takes each index's lowest 100 positions instead. Each row has 100,000 records, and the counts are the same on every run.

| What's copied | Hashed by growing | Compared by a lookup: mean | Worst | Adding all | Finding all |
|-|-:|-:|-:|-:|-:|
| The lowest 100 positions of 1,000 indexes | 1,988 | 1.03 | 4 | 2 ms | 1 ms |
| The first 1,000 visited of 100 indexes | 83,818 | 3.6 | 51 | 26 ms | 22 ms |
| The first 100 visited of 1,000 indexes | 101,846 | 23 | 162 | 120 ms | 140 ms |
| The first 10 visited of 10,000 indexes | 105,523 | 180 | 1,067 | 740 ms | 1,130 ms |

With records on a disk, each hash and comparison is a read. Merging 64 whole indexes didn't pile up, and nor did copying all of one that removals had left sparse.

### What else I tried
I looked where the last review didn't, again from a separate program. Nothing else broke a rule.
- 3 million random calls beside a plain list, on tables of up to 53,248 entries, with a few crowded keys among many rare ones, and some failed reads. The plain, `--dev`, Wasm and JavaScript builds gave the same counts, and the same order from `each`.
- An index of 500 million, with positions down from the greatest u32. I grew it from empty, removed a third by `remap`, cleaned it, and looked up every position. It took 6.8 GB.
- Distinct, Decimal, i8, i32 and F32 positions. A ranged type, `Size` or an `index of` type is refused by the compiler.
- An index built as a `const`, then searched, copied and grown. A `hash_of` that calls a method of the record that holds the index is refused by the compiler, so nothing is copied unseen.
- A cache that evicts by `remap`, 900,000 unique keys beside one key of 800,000, and replacing keys' batches of 10 to 10,000 again and again. All stayed fast.

### For the owner to decide
The last review's two questions are still open. These two are new, and neither breaks a rule that's written down.

1. **Repairing a shifted list by `move`, in the wrong order, loses records later and with no error.** Index the ids 7 and 263 at positions 0 and 1, each as its own hash. To put a record in front of them, call `move(7, 0, 1)` and then `move(263, 1, 2)`. Both succeed. Add id 1 at position 0, and then the ids from 1,000 up. 7 and 263 are still found at size 14, but at size 27 neither is. With lists of 100 names under `xxh64`, shifted up by one and then grown to 400, 45 of 1,000 lost records, though none had just after the moves. Moving the last record first lost none. The first move gives position 1 two entries for a moment, which the comment on `move` and "Your part" rule out. But README.md's row for `move` doesn't say that the new position must have no entry, and a test right after the moves would pass. Should it say so, and point to `remap` for a shift?
2. **Taking "any one entry" by stopping `each` at its first visit gets slow as the index empties.** Emptying an index that way, with a `remove` after each visit, took 4.6 s for 100,000 records, 19 s for 200,000 and 84 s for 400,000. Collecting the positions by one `each`, and then removing them, took 0.03 s for 400,000. Other hash tables do this too, and README.md says that the table never shrinks, but not that `each` takes time by the capacity. Should it?

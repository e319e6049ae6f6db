# Reviews

## 2027-01-08, at 3971f4a
**No bug found.**

### What I tried
All of it ran in a separate program that added the package with `stet add`.
- 8.4 million random calls of every kind, beside a plain list, on tables of up to 832 entries. The hashes were good, plain ids, all equal, all of one tag, or ended in 253 to 255. Half of the calls had functions that could fail, and each of the 330,000 failures left the index as it was.
- A `hash_of` that can't fail and gives wrong answers, with u32 positions, which the proofs against panics leave out. Nothing panicked, and no position was lost or invented.
- Twelve shapes of hash, each filling a table of 1.7 million and replacing every entry three times. Beyond 10,000 records, growing hashed at most one in 45, and cleaning one in 97.
- 4 million records in batches of 1 to 4 million for each key (0.2 to 0.7 s), 30 million replacements in part-full tables, a copy in the order of `each`, and an index of 60 million.
- The least and greatest Int as positions, an empty batch, a change of key made twice, a wrong old hash with the right tag, and a `hash_of` that fails with `NotIndexed` itself.
- README.md's examples, and a release of a program that says `must only panic explicitly` and makes every call.

### For the owner to decide
Neither breaks a rule that's written down, but each could hurt a user.

1. **On a crowded key, one addition can take minutes.** Load 1,000,000 records under one key and 500,000 under a second, by two calls of `insert_all` (0.05 s). `remove_all` the second key, and `insert_all` 500,000 under a third. That call cleans the table, and took **103 s**. A larger batch, which grows the table instead, took 0.12 s. An index of orders by status would have this shape, and it uses only the calls that are meant for crowded keys. The ticket for those calls let cleaning stay slow, and README.md gives the square law, but the longest pause that it shows is 12.5 s. Is that still acceptable?
2. **Storing several new keys before their `change_key` calls makes some of the calls fail.** Index 106,496 different names, which fills the table. Store a new name in every record, and then call `change_key` for each, with a `hash_of` that reads the list. 360 calls failed with `NotIndexed`. With 100,000 records, 100 to a key, 58,379 did. Carrying on past the failures, every record was found under its new key, but a caller who stops at the first is left half done. This breaks the rule that `hash_of` returns the hash that a record was added under. Yet "you can store the new key before the call or after it" invites it, and a test on a roomy table would pass. Should README.md say to change one record at a time?

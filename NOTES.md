# Notes

## Rules that must always hold
1. Every record that I've indexed is found, at its position, and one that I've removed isn't. So removing one entry never makes another unreachable. That holds however many calls have failed, if `hash_of` either fails or gives the right hash.
2. A record is compared only when its tag matches, and my functions are only asked about positions that have an entry.
3. When deletion markers are what fills the table, it cleans itself in place, at the same size. If `hash_of` gives the right hashes, a cleaning keeps every record findable, and takes time roughly in proportion to the table, however many records share a key, and whether or not `hash_of` can fail. With wrong hashes it may be slow.
4. The table grows only when my live entries need the room.
5. Find-or-reserve never gives one key a second entry.
6. Once I've told the table that records moved, each is found at its new position, and the rest where they were. I may only move a record to a position that has no entry.
7. `each` and `remap` come to every entry exactly once.
8. `size` and `deletion_markers` say how many entries and markers the table really has.
9. A call that fails, through any function of mine or with `NotIndexed`, leaves the index exactly as it was. So a batch goes in whole or not at all, and removing all takes every match or none.
10. After any mix of calls, listing a key gives each of its indexed records that my check accepts exactly once, and nothing that my check rejects. Counting agrees, and removing all takes just those, leaving every other record findable.
11. Once I've changed a record's key, it's found under the new key and no longer under the old one, and it still has just one entry. Every other record is found as before.

## Other rules
- "Holds only positions" means no keys. Besides what's in its slots, each group of 16 has two bytes of its own.
- A capacity is rounded up to 13 times a power of two, so even an empty index has 16 slots.
- A hash whose low byte is 254 or 255 has the tag 253, since those two bytes stand for deleted and empty slots.
- A removal leaves a deletion marker only if its group has no empty slot, and a new entry can take a marker's slot.
- If a key has several entries, `find`, `find_or_reserve` and `remove` may pick any that matches.
- If a batch repeats a position, that position gets two entries.
- A call that needs no hash succeeds, even if `hash_of` would fail.
- Find-or-reserve only calls `hash_of` once `matches` has ruled out every candidate. So if both would fail, I get the error from `matches`.
- Growing hashes a record at most once, in the order of their positions, however many doublings it takes. Cleaning hashes them in any order, and may hash one more than once if `hash_of` can't fail.
- If `hash_of` returns the wrong hash for a record, its entry is indexed under that hash from then on.
- `move`, `swap` and `change_key` may succeed if I name an entry by a wrong hash that has the right tag, and they then act on that position's entry. It stays under its true hash, unless `change_key` was given a new hash that differs from the old one that I gave.
- I'd rather have a stop than a wrong answer, so the index keeps its guards and its panic.

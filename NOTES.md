# Notes

## Rules that must always hold
1. Every record that I've indexed is found, at its position, and one that I've removed isn't.
2. Removing one entry never makes another unreachable.
3. A record is compared only when its tag matches.
4. When deletion markers are what fills the table, it cleans itself in place, at the same size.
5. The table grows only when my live entries need the room.
6. Find-or-reserve never gives one key a second entry.
7. Once I've told the table that records moved, each is found at its new position, and the rest where they were. I may only move a record to a position that has no entry.
8. `each` and `remap` come to every entry exactly once.
9. `size` and `deletion_markers` say how many entries and markers the table really has.
10. My functions are only asked about positions that have an entry.
11. A call that fails, through any function of mine, leaves the index exactly as it was.
12. If `hash_of` either fails or gives the right hash, every record that I've indexed is found, however many calls have failed.
13. After any mix of calls, listing a key gives each of its indexed records that my check accepts exactly once, and nothing that my check rejects. Counting agrees, and removing all takes just those, leaving every other record findable.
14. A batch goes in whole or not at all, and removing all takes every match or none.
15. Once I've changed a record's key, it's found under the new key and no longer under the old one, and it still has just one entry. Every other record is found as before.
16. A cleaning takes time roughly in proportion to the table, however many records share a key, and whether or not `hash_of` can fail. It keeps every record findable.

## Other rules
- "Holds only positions" means no keys. A slot also has a tag and one more byte, and each group of 16 slots has two, which save nearly all the hashing.
- The table keeps too little of a hash to place every entry again, so the calls that add an entry take `hash_of`.
- Find-or-reserve takes the new position up front, and makes its entry at once.
- Find-or-reserve only calls `hash_of` once `matches` has ruled out every candidate. So if both would fail, I get the error from `matches`.
- A call that needs no hash succeeds, even if `hash_of` would fail.
- I'd rather have a stop than a wrong answer. So the index keeps its guards and its panic, though a program that says `must not panic` then can't add or remove an entry.
- A hash whose low byte is 254 or 255 has the tag 253, since those two bytes mark deleted and empty slots.
- A capacity is rounded up to 13 times a power of two, so even an empty index has 16 slots.
- A removal leaves a deletion marker only if its group has no empty slot, and a new entry can take a marker's slot.
- Growing and cleaning forget which groups the removed entries had passed, so those no longer lengthen a search.
- If `hash_of` returns the wrong hash for a record, its entry is indexed under that hash from then on.
- A `move` or a `swap` that fails changes nothing. One that's given a wrong hash with the right tag may succeed, and then repairs that position's entry under its true hash.
- Changing a key leaves the size, the capacity and the markers that a removal and then an addition would, and cleans the table just when that addition would. It compares no record, and `hash_of` is never asked about its position.
- If `hash_of` fails as a key is changed, the entry stays under its old hash, where those two calls would have lost it. If I've stored the new key already, I make the call again or put the old key back.
- Changing a key fails as a `move` does if the position has no entry under the old hash. One that's given a wrong old hash with the right tag may succeed, and then changes that position's entry.
- If the old and new hashes are equal, changing a key only checks that the entry is there. So it doesn't mend an entry whose true hash is another with that tag.
- If a key has several entries, `find`, `find_or_reserve` and `remove` may pick any that matches.
- Listing, counting and removing all ask only about records whose tag is the hash's, at most once each, and search no further than a lookup that finds nothing. A check that accepts another key's record with that tag may be given it too.
- Removing all hashes nothing, keeps the capacity, and leaves the markers that removing them one at a time would.
- A batch compares no record, and `hash_of` is never asked about its positions. If it repeats a position, that position gets two entries.
- If the entries and a batch together exceed the capacity, the table grows to the smallest that holds them. Otherwise it's cleaned first if they and the markers would exceed 14 of every 16 slots. Otherwise nothing is hashed.
- Loading by one batch for each key takes time roughly in proportion to the records, growth included, however many share a key.
- Growing hashes a record at most once, in the order of their positions, however many doublings it takes. Cleaning hashes them in any order, and may hash one more than once if `hash_of` can't fail.
- Copying entries to another index in the order that `each` or `remap` visits them doesn't make them pile up there, even if they're samples of many indexes that hold different keys.

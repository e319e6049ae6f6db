# Notes

## Open questions
- **Where do the hashes come from when the table grows or cleans itself?** The spec has each call supply a hash and a check, but the table keeps too little of a hash to place every entry again. So the calls that add an entry also take `hash_of`, which hashes the record at a position. Storing whole hashes would avoid that, at 13 bytes a slot in place of 6.
- **Should `hash_of` be able to fail?** `matches` can, so records can be on a disk, but a read that fails in `hash_of` leaves its caller only a panic, or a wrong hash that makes the record unfindable. To let it fail and change nothing, growing and cleaning would have to get their hashes first, which costs an extra pass, and memory for a cleaning.
- **Does a program that says `must not panic` need to use this?** Today its release is rejected if it adds or removes an entry. Accepting it would take counters that wrap and no panic for a full table, so a later bug would give wrong answers where it now stops.
- **May a slot hold more than a position and a tag?** The spec says that the table "holds only positions", which is read here as "no keys". Each slot has one more byte, and each group of 16 has two, since time comes before memory. They make the index 22% larger, and save nearly all the hashing when it grows or cleans itself.
- **What does find-or-reserve reserve?** Here the caller names the position that a new record would get, and the entry is made at once. The other reading is a token for a vacant slot, to be filled later, but any other change to the table would make that token stale.

## Rules that must always hold
1. Every record that I've indexed is found, at its position, and one that I've removed isn't.
2. Removing one entry never makes another unreachable.
3. A record is compared only when its tag matches.
4. When deletion markers are what fills the table, it cleans itself in place, at the same size.
5. The table grows only when my live entries need the room.
6. Find-or-reserve never gives one key a second entry.
7. Once I've told the table that records moved, each is found at its new position, and the rest where they were.
8. `each` and `remap` come to every entry exactly once.
9. `size` and `deletion_markers` say how many entries and markers the table really has.
10. My functions are only asked about positions that have an entry.

## Other rules
- A hash whose low byte is 254 or 255 has the tag 253, since those two bytes mark deleted and empty slots.
- A capacity is rounded up to 13 times a power of two, so even an empty index has 16 slots.
- A removal leaves a deletion marker only if its group has no empty slot, and a new entry can take a marker's slot.
- Growing and cleaning forget which groups the removed entries had passed, so those no longer lengthen a search.
- If `hash_of` returns the wrong hash for a record, its entry is indexed under that hash from then on.
- A `move` or a `swap` that fails changes nothing. One that's given a wrong hash with the right tag may succeed, and then repairs that position's entry under its true hash.
- If `insert_new` is given one key twice, both entries are kept, and `find` and `remove` may pick either.
- Growing hashes a record at most once, in the order of their positions. Cleaning may hash one more than once, in any order.
- Copying entries to another index in the order that `each` or `remap` visits them doesn't make them pile up there.

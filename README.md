# hashindex
hashindex lets you look up a big list of records by name, without keeping a second copy of each name. It's a hash table that holds only positions in your own storage. Each entry takes a slot, which has its position, a one-byte *tag* from its key's hash, and a byte that says where it belongs. That's 6 bytes with u32 positions. A lookup scans 16 tags at once, and only asks you about records whose tag matches.

## Getting started
Add it to your program with `stet add PATH/TO/THIS/FOLDER local/hashindex`.

The index never sees a key, so you give a call the key's hash, and up to two functions. `matches` says whether the record at a position is the one that you want. `hash_of` returns the hash of the record at a position, since the table keeps too little of each hash to rearrange itself alone. This example stores each name once, and then looks one up.

```stet
import local/hashindex { HashIndex }
import xxh { xxh64 }

fn main() {
  var names = List<Text>(), index = HashIndex<u32>.new()
  for name in ["heron", "otter", "heron"] {
    lookup = index.find_or_reserve(
      xxh64(name),
      u32(names.size),  // Where the record will go if it's new.
      at => names[at] == name,  // Is this the record?
      at => xxh64(names[at]),  // A record's hash, for when the table grows or cleans itself.
    )

    if lookup is :reserved { names.push(name) }
  }

  if index.find(xxh64("otter"), at => names[at] == "otter") is some(position) {
    Console.print("otter is at {position} of {names.size}")  // otter is at 1 of 2
  }
}
```

[demo/main.stet](demo/main.stet) is a fuller program to start from, which also removes and sorts records.

## Your part
The index can't see your records, so it can't check that you keep these rules.
- Give each position at most one entry, even within a batch, and have `hash_of` return the hash that it was added under. If it can't read the record, have it fail, since a made-up hash loses that record. To change a key, call [`change_key`](#changing-a-key). To look up by a second key, use a second index.
- Only `move` a record to a position that has no entry, so [shift a list](#shifting-a-list) in a safe order.
- After `:reserved`, store the record before you use the index again, or give the reservation up with `remove(hash, at => at == new_position)`. After `insert_new` or `insert_all`, store the records before you use it again too.
- Use a hash whose low byte varies, since that's the tag. If strangers choose the keys, use `siphash` with a secret key. A poor hash makes the index slow, but not wrong.

## The calls
| Call | What it does |
|-|-|
| `HashIndex<u32>.new(capacity = 0)` | Makes an empty index. Use `HashIndex<Int>` for larger positions, such as offsets in a file. |
| `find(hash, matches)` | Returns the position of a record that matches, or none. |
| `find_or_reserve(hash, new_position, matches, hash_of)` | Returns `:found(position)`, or makes an entry for `new_position` and returns `:reserved`. |
| `insert_new(hash, position, hash_of)` | Adds a key that you know is new, without comparing any record. |
| `remove(hash, matches)` | Removes an entry and returns its position, or none. |
| `find_all(hash, matches)` | Returns the position of every record that matches, in ascending order. |
| `count_all(hash, matches)` | Returns how many match, without allocating. |
| `insert_all(hash, positions, hash_of)` | Adds an entry for each position, beside any that the key has, without comparing any record. |
| `remove_all(hash, matches)` | Removes every entry that matches, and returns their positions in ascending order. |
| `change_key(position, old_hash, new_hash, hash_of)` | Indexes a record under its new key in place of its old one, without comparing any record. Fails with `NotIndexed` if it has no entry under the old hash. |
| `move(hash, from, to)` | Repairs the entry of a record that moved. Fails with `NotIndexed` if it has none. A record may only move to a position that has no entry. That isn't checked, and breaking it can lose records later, with no error. See [shifting a list](#shifting-a-list). |
| `swap(first_hash, first, second_hash, second)` | Repairs the entries of two records that traded places. Give their old positions. Fails with `NotIndexed` if either has none. |
| `remap(new_position)` | Repairs every entry after a sort or a compaction, and removes those that get none. |
| `clean_up(hash_of)` | Clears deletion markers now, instead of when they fill the table. |
| `each(visit)` | Visits every position, in no particular order. Like `remap`, it takes [time by the capacity](#size-and-speed). |
| `size()`, `capacity()`, `deletion_markers()` | Count the entries, how many fit before it grows, and the markers. |

`matches` and `hash_of` may fail, as when they read from a disk, and their errors needn't have the same type. The call then fails with that error, asks about no more records, and leaves the index exactly as it was. You can make the same call again, or any other. If your functions can't fail, they add no failure to handle.

## Shifting a list
To put a record in front of others, either move the last record first, or repair every entry with one `remap`.

```stet
import local/hashindex { HashIndex }
import xxh { xxh64 }

fn main() {
  var names: List<Text> = ["heron", "otter"], index = HashIndex<u32>.new()
  for position, name in names {
    index.insert_new(xxh64(name), u32(position), at => xxh64(names[at]))
  }

  // One way: move the last record first, so that each goes to a position that has no entry.
  for position, name in reverse names { index.move(xxh64(name), u32(position), u32(position + 1)) }
  names.insert(0, "wren")
  index.insert_new(xxh64("wren"), 0, at => xxh64(names[at]))

  // The other: repair every entry at once.
  index.remap(at => at + 1)
  names.insert(0, "stoat")
  index.insert_new(xxh64("stoat"), 0, at => xxh64(names[at]))

  if index.find(xxh64("otter"), at => names[at] == "otter") is some(position) {
    Console.print("otter is at {position} of {index.size()}")  // otter is at 3 of 4
  }
}
```

If you start with the first record, it moves onto a position that still has an entry, and the next `move` may take the wrong one of the two. Every call succeeds and lookups look right, but records can be lost when the table next grows or cleans itself. To close a gap, the safe order is the opposite one: start with the record that moves into it.

## Keys that many records share
This keeps orders in a list, indexed by number and by customer, and deletes one customer's orders.

```stet
import local/hashindex { HashIndex }
import xxh { xxh64 }

data Order { number: u64, customer: Text }

// Where an order is once those that have gone are taken out of the list.
fn new_position(at: u32, gone: [u32]) -> u32? {
  earlier = gone.partition_point(gap => gap < at)
  if gone.get(earlier) == at { none } else { at - u32(earlier) }
}

fn main() {
  var orders = List<Order>(), by_number = HashIndex<u32>.new(), by_customer = HashIndex<u32>.new()
  for (customer, numbers) in [("ann", [101, 104]), ("bob", [102, 106]), ("cy", [103, 105])] {
    var batch = List<u32>()
    for number in numbers {
      position = u32(orders.size)
      orders.push(Order { number: u64(number), customer })
      by_number.insert_new(u64(number), position, at => orders[at].number)
      batch.push(position)
    }

    by_customer.insert_all(xxh64(customer), batch, at => xxh64(orders[at].customer))
  }

  // The orders that remain move down, so both indexes are repaired, each in one pass.
  gone = by_customer.remove_all(xxh64("ann"), at => orders[at].customer == "ann")
  orders.retain(order => order.customer != "ann")
  by_number.remap(at => new_position(at, gone))
  by_customer.remap(at => new_position(at, gone))

  Console.print("{by_customer.count_all(xxh64("ann"), at => orders[at].customer == "ann")}")  // 0
  Console.print("{by_customer.find_all(xxh64("cy"), at => orders[at].customer == "cy")}")  // [2, 3]
  if by_number.find(106, at => orders[at].number == 106) is some(position) {
    Console.print("order 106 is at {position} of {by_number.size()}")  // order 106 is at 1 of 4
  }
}
```

`matches` may accept just some of a key's records. It has to check the key as well, since it's also asked about other keys that have the same tag.

## Changing a key
```stet
import local/hashindex { HashIndex }
import xxh { xxh64 }

fn main() {
  var names: List<Text> = ["heron", "otter", "wren"], index = HashIndex<u32>.new()
  for position, name in names {
    index.insert_new(xxh64(name), u32(position), at => xxh64(names[at]))
  }

  index.change_key(1, xxh64(names[1]), xxh64("stoat"), at => xxh64(names[at]))
  names[1] = "stoat"

  if index.find(xxh64("stoat"), at => names[at] == "stoat") is some(position) {
    Console.print("stoat is at {position} of {index.size()}")  // stoat is at 1 of 3
  }
}
```

`change_key` does what `remove` and then `insert_new` would, in about the same time, as [bench/renames.stet](bench/renames.stet) shows. So it may clean the table, but never grows it. If other records have the new key, this one joins them, so look first if your keys have to be unique. If the two hashes are equal, it only checks that the entry is there.

`hash_of` isn't asked about this position, so you can store the new key before the call or after it. If `hash_of` fails, the entry is still under the old hash. So if you stored the key first, make the call again or put the old key back.

That freedom covers only the record being changed, since a cleaning may hash any other. So to change many keys, either change one record at a time, or have `hash_of` give the old hash for each record that's still waiting for its call. Otherwise a cleaning can index a waiting record under its new key, and its own call then fails with `NotIndexed`.

## Size and speed
The table doubles when you add an entry and live ones already take 13 of every 16 slots. A removal may leave a *deletion marker* in its slot. If it's markers that have brought the table to 14 of 16, it *cleans* itself, which clears them in the same memory. With a good hash, either one hashes only about one record in 50. It never shrinks.

`each` and `remap` take time by the capacity, however few entries remain. So to empty an index, or to take its entries one by one, collect the positions in one visit and then remove them. For 400,000 entries that takes about 0.03 s, where a new visit for each entry takes over a minute.

The order of `each` and `remap` depends on the hashes that an index has been given, so the same calls give the same order on every run, and adding an entry may change all of it. Entries that you copy in that order spread out in the new index, even if they're the first few of many indexes that hold different keys. Some cost remains, since entries are visited a group of up to 16 at a time, and those can stay neighbors. With the first 100 from each of 1,000 indexes of 100,000, growing hashes about 16,000 records where other keys take 2,000, and a lookup compares 1.08 records where other keys take 1.03.

`insert_all` makes room for its whole batch first, by those same limits, so a batch that fits beside the entries and markers hashes nothing. If it takes more than one doubling, it hashes every record that's already indexed, and fills a second table.

If a function that you give the call can fail, a cleaning gets all its hashes before it changes anything. That takes 16 bytes for each record that it hashes, until the call ends, and nothing for the other entries. Otherwise a cleaning allocates nothing.

[bench/load.stet](bench/load.stet) fills a list with names of 30 to 80 bytes, looks them up, replaces them, and repairs the index after a sort. These are its seconds on one core of a shared Intel Xeon, where they vary by a third from run to run. Most of the time goes to cache misses on the records and their names.

| | Fill | Lookups | Turnover | Repair |
|-|-:|-:|-:|-:|
| 6.5 million records, 10 million lookups and replacements | 1.3 | 2.0 | 6.2 | 0.05 |
| The same scaled to 50,000 records, 100 times | 0.4 | 0.5 | 1.5 | 0.02 |

Nanoseconds for each call, with names of 40 bytes, on one AMD EPYC core. To repeat this, build [bench/versus_map.stet](bench/versus_map.stet) with `stet build bench/versus_map.stet -o tmp/versus_map`, and run `tmp/versus_map 10000000`.

| | Add | Hit | Miss | Remove and add |
|-|-:|-:|-:|-:|
| hashindex, 1 million names | 50 | 150 | 35 | 570 |
| `Map<Text, u32>`, 1 million | 150 | 140 | 50 | 580 |
| hashindex, 10 million | 85 | 190 | 60 | 740 |
| `Map<Text, u32>`, 10 million | 220 | 170 | 60 | 720 |

The index of 10 million names takes 103 MB, where the Map's copies of them alone take 400 MB. It doubles by extending its lists, and not by filling a second table.

### On a crowded key
The entries of one key lie along one path. The four `_all` calls go along it once, but so does each call on a single entry. Growing and cleaning hash nearly every record of a crowded key. If `hash_of` is right, they take time roughly in proportion to the table, however many records share a key, and whether or not `hash_of` can fail.

[bench/crowded.stet](bench/crowded.stet) measures a million records under ten keys, so 100,000 for each, on one core of a shared Intel Xeon.

| | Milliseconds |
|-|-:|
| Loading them all, by ten calls of `insert_all` | 150 |
| Loading them all, by `insert_new` | 14,000 |
| `find_all` of one key | 3.5 |
| `count_all` of one key | 2.3 |
| `remove_all` of one key | 4.5 |
| One `insert_new` | 0.02 |
| One `find`, `remove` or `move` of a particular record, on average | 0.12 |
| Cleaning the table | 35 |

So to delete many records, repair the index with one `remap`, as the example does, and not with a `move` for each.

## What's proved, and what's tested
If you keep to [your part](#your-part), you can rely on these, which are all proved, within [the limits below](#the-limits-of-the-proofs).
- A record that you've indexed is found, and one that you've removed isn't. Removing one entry never makes another unreachable.
- A call that fails changes nothing, whether `matches` failed or `hash_of` did.
- A record is compared only when its tag is the hash's.
- `find_or_reserve` never gives a key a second entry.
- The table grows only when your live entries need the room. If markers fill it, it's cleaned at the same size.
- `size()` and `deletion_markers()` are the true numbers of entries and markers.

How fast the calls are is only tested.

### What's proved of each call
Here, "`hash_of` is right" means that it either fails or returns the hash that the entry was added under. The claims are in [hashindex.stet](hashindex.stet) and src/.

**Finding.** A lookup returns an indexed position that matches, or none only if no entry under that hash does. `find_all` lists every match that's indexed under the hash, in ascending order, and only indexed positions that match. It doesn't list a position twice if that has one entry, and `count_all` is the size of its list. A search goes on past a group of 16 slots only if the table has noted that an entry with that tag may lie further on. `find_all`, `count_all` and `remove_all` compare no entry twice.

**Adding.** `find_or_reserve` adds an entry only if none under that hash matches, and otherwise changes nothing. If `hash_of` is right, then `insert_new`, `insert_all` and a reservation give each new position one entry, and change no other.

**Removing.** `remove` takes out one entry at the position that it returns, and keeps the rest. `remove_all` returns the list that `find_all` would. The positions in it lose their one entry, the others keep theirs, and the capacity stays.

**Growing and cleaning.** A new index is the smallest that has the capacity you asked for. Adding an entry grows the table exactly when the live entries are at capacity. `insert_all` grows it only if the entries and the batch exceed the capacity, and then to the smallest that holds them. Otherwise it cleans the table if the batch wouldn't fit beside the markers, and if it needs neither, it can't fail. Growing and cleaning leave no marker when they succeed, and keep every entry if `hash_of` is right.

**Memory.** If `hash_of` can't fail, `clean_up` allocates nothing beyond what `hash_of` does. If it can, a cleaning only allocates before it starts to change the table.

**Changing a key.** `change_key` puts a position's one entry under the new hash, and changes no other, if you give its true old hash and `hash_of` is right about the other records. The size and the capacity stay, and equal hashes change nothing. It fails if the position has no entry with the old hash's tag. Given the true old hash, it can only fail if the hashes differ and markers fill the table.

**Moving and visiting.** `move` and `swap` succeed, and change just the entries that you name, if each position is indexed only under the hash that you give. They fail for a position that has no entry. `remap` gives every entry its new position or removes it, and `each` comes to every entry once.

### What's proved of calls together
[proved.stet](proved.stet) uses the index as you would, with Int positions, on one list whose keys are unique and on one whose keys are shared.

With unique keys, a lookup gives the same answer as a search of the whole list, and no key is stored twice. That holds through any mix of `find_or_reserve`, removals, swaps, cleanings and changes to an unused key, however many additions and cleanings have failed to read a record.

With shared keys, a listing gives each of the key's records that `matches` accepts exactly once, and no other. That holds through any mix of `insert_all`, `remove_all` and `change_key`, however many of them have failed. Counting allocates nothing.

Either way, your functions are only asked about positions that have a record. `hash_of` isn't asked about a batch's own positions, or the record whose key is changing. For `find_or_reserve` and `change_key` with functions that can fail, that's only tested.

None of those calls on unique keys panics or hangs. Nor does any call on an index of u32 positions with a `hash_of` that can fail, even if your functions do fail or give wrong answers. A `hash_of` that can't fail makes cleaning run other code, which is proved not to panic or hang only on the unique keys, where its answers are right.

### The limits of the proofs
The proofs hold at any size and with any hashes, but they have these limits.
- They're checked for u32 and Int positions, and for the functions that this project passes in. Some of those take their answers, and their failures, from an arbitrary list.
- They suppose that your functions edit nothing and use no port, so that a position always gets the same answer. Functions that keep state or wait, as one that reads a disk does, are only tested.
- Those against panics and hangs suppose that your functions return, and that memory doesn't run out.
- Nothing checks [your part](#your-part).

Your own build doesn't use the proofs against panics. So `must not panic` rejects code that adds or removes an entry, though `must only panic explicitly` accepts it. `stet add` reports 7 guards and 1 call of `panic`, which are checked at run time, and 2 loops that may not end. The guards are on counters and on where an entry goes as the table grows, the panic is for a table with no free slot, and the loops are those that list and count. In the cases above, proved.stet shows that none of the checks is set off, and that the loops end.

### What's only tested
- A call fails with your function's own error, and asks about no record after that.
- `matches` and `visit` are only called at the steps that the proofs count, and `visit` is given that entry's own position. The rules above on where a search stops, on comparing no entry twice and on `each` rely on this.
- Listing, counting and removing all ask about just the records that a lookup would if it found nothing, and `remap` asks about each position once.
- Growing and cleaning hash few records if the hash is good, and growing hashes each of those once, in order.
- Loading by batches takes time in proportion to the records, and cleaning takes time in proportion to the table.
- `remove_all` leaves the markers that single removals would. `change_key` leaves those that a removal and an addition would, and cleans just when they would.
- The table doesn't clean itself before markers fill it, or for a batch that fits beside them.
- An addition that cleans the table allocates nothing if your functions can't fail. If they can, a cleaning takes only 16 bytes for each record that it hashes.
- Hashes spread evenly, so few records are compared, even when you copy entries from one index or many in the order of `each` or `remap`. The same calls give the same order.
- After a cleaning, entries that were removed no longer lengthen a search. That's proved for growing, but for cleaning only when every entry is in the first group that a search for it tries.

The tests also compare the index with a plain search of a list, through every call, with keys that are unique or shared and hashes that are good or all collide. They compare it with a Map on thousands of names. They try other types of position, and functions that wait or answer at random, and they fail every read of each call in turn.

The largest tests replace, move and visit every entry in a full table of 1.7 million, and load a million records under anything from one key to a million. They time the cleaning of large tables whose keys are shared in many ways. They rename every record of a full index ten times over, beside one that's given a removal and an addition for each. The examples on this page are run too.

## How the project is laid out
[hashindex.stet](hashindex.stet) has every call that you can make. The table behind it is src/slots.stet, with a file beside it for each of cleaning, doubling, listing and walking. src/soundness.stet states the table's own rules, and src/proofs/ has the definitions and lemmas for each part. proofs/ has the proofs that Stet has saved, bench/ the benchmarks, and demo/ a program to start from. [NOTES.md](NOTES.md) lists the rules that must always hold, and a few small ones that this page leaves out.

`stet prove --thorough` checks the proofs, and `stet test --thorough --scripts` runs every test. Stet takes .tests files from tests/, and programs from test/, so there are both. A new test goes in the first of these that fits it.

| The test | Where it goes |
|-|-|
| It has a time limit, or is too slow for a development build. | test/optimized/, whose programs test/optimized.sh builds and runs |
| It's too large for a .tests file, or has to run a command. | test/ |
| It copies entries in the order of a visit. | tests/copying.tests |
| It looks inside the table. | The .tests file beside that code, in src/ |
| It compares a long run of calls with a plain list or a Map. | model.tests, shared_model.tests or names.tests, in tests/ |
| It's about growing, cleaning, moves, visits, shared keys, changed keys, failed reads or unusual callers. | The file in tests/ that's named for that |
| It adds, finds or removes single entries. | hashindex.tests |

The helpers that any test can use are in test/helpers.stet, and those that are just for .tests files are in tests/fixtures.tests.

// Tries the calls that take all the records of one key.
import hashindex { HashIndex }
import sim
import splitmix
import xxh { xxh64 }
import /test/helpers { BadRead, Disk, counts, span }
import ./fixtures { NoHash, fail_each_read, full_index, index_of, snapshot }

// The last order is added first.
fn by_customer(customers: [Text]) -> HashIndex<Int> {
  var index = HashIndex<Int>.new()
  for position, name in reverse customers {
    index.insert_new(xxh64(name), position, at => xxh64(customers[at]))
  }

  index
}

fn orders_of(index: HashIndex<Int>, customers: [Text], name: Str) -> List<Int> fails nothing {
  positions = index.find_all(xxh64(name), at => customers[at] == name)
  expect index.count_all(xxh64(name), at => customers[at] == name) == positions.size
  positions
}

test "each customer's orders are listed in ascending order, and counted" {
  customers: List<Text> = ["ann", "bob", "ann", "cy", "ann", "bob", "ann"]
  index = by_customer(customers)
  expect orders_of(index, customers, "ann") == [0, 2, 4, 6]
  expect orders_of(index, customers, "bob") == [1, 5]
  expect orders_of(index, customers, "dee") == []
}

test "some of a customer's orders can be removed, and others added and moved" {
  var customers: List<Text> = ["ann", "bob", "ann", "cy", "ann", "bob", "ann"]
  var index = by_customer(customers)
  expect index.remove_all(xxh64("ann"), at => customers[at] == "ann" and at > 1) == [2, 4, 6]
  expect counts(index) == (4, 13, 0)
  expect index.remove_all(xxh64("ann"), at => customers[at] == "ann" and at > 1) == []

  index.insert_all(xxh64("ann"), [9, 2], at => xxh64(customers[at]))
  index.move(xxh64("ann"), 0, 8)
  customers.grow_to(10, "ann")
  expect orders_of(index, customers, "ann") == [2, 8, 9]
}

// The hashes of 832 records, which have few tags between them.
fn crowded_hashes(keys: Int) -> List<u64> {
  List.filled_by(832, at => splitmix.mix(u64(at % keys)) & ~0xec)
}

// It has markers too.
fn crowded_index(hashes: [u64]) -> HashIndex<Int> {
  var index = index_of(hashes)
  index.remap(at => if at % 7 == 0 { none } else { at })
  index
}

test "listing, counting and removing all ask just what a lookup that finds nothing does" {
  hashes = crowded_hashes(each(1, 5, 40, 1000))
  var index = crowded_index(hashes)
  for hash in hashes[..40] {
    var lookup = Disk {}, listing = Disk {}, counting = Disk {}, removing = Disk {}
    expect index.find(hash, at => lookup.read(at, false)) is none
    expect index.find_all(hash, at => listing.read(at, true)) == lookup.asked.sorted()
    expect index.count_all(hash, at => counting.read(at, true)) == lookup.asked.size
    _ = index.remove_all(hash, at => removing.read(at, at % 10 == 0))
    for disk in [listing, counting, removing] { expect disk.asked == lookup.asked }
    expect Set.of(lookup.asked).size == lookup.asked.size
  }
}

test "listing and counting can fail at any question, and then ask no more" {
  index = full_index()
  for number in 0..104 {
    var listing = Disk { bad_read: number }, counting = Disk { bad_read: number }
    expect index.find_all(7, at => listing.read(at, true)) fails BadRead { number }
    expect index.count_all(7, at => counting.read(at, true)) fails BadRead { number }
    expect listing.asked.size == number + 1 and counting.asked.size == number + 1
  }

  expect index.find_all(7, _ => true) == span(0, 103)
}

test "counting allocates nothing, even if the check can fail" {
  index = full_index()
  var evens = 0, all = 0
  allocated = sim.bytes_allocated(() => {
    evens = index.count_all(7, at => at % 2 == 0)
    all = index.count_all(7, at => if at < 104 { true } else { fail BadRead { number: at } })
  })

  expect allocated == 0 and evens == 52 and all == 104
}

test "removing all can fail at any question, and then asks no more and changes nothing" {
  var index = full_index()
  for number in 0..104 {
    var disk = Disk { bad_read: number }
    expect index.remove_all(7, at => disk.read(at, at % 2 == 0)) fails BadRead { number }
    expect disk.asked.size == number + 1
    expect counts(index) == (104, 104, 0) and index.find_all(7, _ => true) == span(0, 103)
  }

  var disk = Disk {}
  expect index.remove_all(7, at => disk.read(at, at % 2 == 0)) == List.filled_by(52, at => 2 * at)
  expect counts(index) == (52, 104, 48)
  expect index.find_all(7, _ => true) == List.filled_by(52, at => 2 * at + 1)
}

test "removing all leaves the index that removing them one at a time would" {
  hashes = crowded_hashes(each(1, 5, 40, 1000))
  var together = crowded_index(hashes), singly = crowded_index(hashes)
  for hash in hashes[..40] {
    for gone in reverse together.remove_all(hash, at => hashes[at] == hash and at % 3 != 0) {
      expect singly.remove(hash, at => at == gone) == gone
    }

    expect snapshot(together) == snapshot(singly)
  }
}

test "keys that share a tag are told apart, and one with another tag isn't asked about" {
  hashes = List.filled_by(80, at => u64(if at < 40 { 7 } else if at < 60 { 263 } else { 8 }))
  var index = HashIndex<Int>.new()
  for (first, last) in [(0, 39), (40, 59), (60, 79)] {
    index.insert_all(hashes[first], span(first, last), at => hashes[at])
  }

  expect counts(index) == (80, 104, 0)
  var listing = Disk {}, removing = Disk {}
  expect index.find_all(7, at => listing.read(at, hashes[at] == 7)) == span(0, 39)
  expect index.remove_all(7, at => removing.read(at, hashes[at] == 7)) == span(0, 39)
  for disk in [listing, removing] {
    expect disk.asked.all(at => at < 60) and Set.of(disk.asked).size == disk.asked.size
  }

  expect index.find_all(263, at => hashes[at] == 263) == span(40, 59)
}

// Adds a batch under the hash 9 to an index whose entries all have the hash 7, failing each read in
// turn. Returns the positions that were read once none failed.
fn add_batch(edit index: HashIndex<Int>, batch: [Int]) -> List<Int> {
  listed = index.find_all(7, _ => true)
  asked = fail_each_read(
    edit index,
    [7, 9],
    (table, disk) => table.insert_all(9, batch, at => disk.read(at, u64(7))),
  )

  expect index.find_all(7, _ => true) == listed and index.find_all(9, _ => true) == batch
  asked
}

test "a batch that takes several doublings can fail at any read, and then changes nothing" {
  (last, expected) = each((599, (504, 832, 0)), (511, (416, 416, 0)), (304, (209, 416, 0)))
  var index = full_index()
  expect add_batch(edit index, span(200, last)) == span(0, 103)
  expect counts(index) == expected
}

test "a batch that takes one doubling reads just what a single entry would" {
  var index = full_index(), single = full_index(), disk = Disk {}
  single.insert_new(9, 200, at => disk.read(at, u64(7)))
  expect add_batch(edit index, span(200, each(200, 303))) == disk.asked
  expect index.capacity() == 208 and disk.asked.size == 56
}

fn index_with_markers() -> HashIndex<Int> {
  var index = full_index()
  expect index.remove_all(7, at => at < 20) == span(0, 19)
  expect counts(index) == (84, 104, 20)
  index
}

test "an empty batch changes nothing, and reads nothing" {
  var index = if each(false, true) { index_with_markers() } else { full_index() }
  before = snapshot(index)
  index.insert_all(9, [], _ => fail NoHash {})
  expect snapshot(index) == before
}

test "a batch that fits beside the markers reads nothing" {
  var index = index_with_markers()
  index.insert_all(9, span(200, 207), _ => fail NoHash {})
  expect index.size() == 92 and index.capacity() == 104
}

test "a larger batch cleans the table, or grows it if the entries need the room" {
  (last, expected) = each((208, (93, 104, 0)), (219, (104, 104, 0)), (220, (105, 208, 0)))
  var index = index_with_markers()
  expect index.insert_all(9, span(200, last), _ => fail NoHash {}) fails NoHash {}
  expect counts(index) == (84, 104, 20)
  expect add_batch(edit index, span(200, last)).all(at => 20 <= at < 104)
  expect counts(index) == expected
}

test "a batch cleans the table without allocating, if hash_of can't fail" {
  var index = index_with_markers()
  batch = span(200, 219)
  expect sim.bytes_allocated(() => index.insert_all(9, batch, _ => 7)) == 0
  expect counts(index) == (104, 104, 0)
}

test "a first batch reads nothing, however large it is" {
  var index = HashIndex<Int>.new()
  index.insert_all(7, span(0, 999).reversed(), _ => fail NoHash {})
  expect counts(index) == (1000, 1664, 0) and index.find_all(7, _ => true) == span(0, 999)
}

test "a position that a batch repeats gets two entries" {
  var index = HashIndex<Int>.new()
  index.insert_all(7, [5, 3, 5], _ => 7)
  expect index.size() == 3
  expect index.find_all(7, _ => true) == [3, 5, 5] and index.count_all(7, _ => true) == 3
  expect index.remove(7, at => at == 5) == 5
  expect index.find_all(7, _ => true) == [3, 5]
}

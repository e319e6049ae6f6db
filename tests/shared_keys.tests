// Tries the calls that take all the records of one key.
import hashindex { HashIndex }
import sim
import splitmix
import xxh { xxh64 }

// Questions are numbered from 0, in each call.
data BadRead { number: Int }

// Notes the positions that a call asks about, and fails one of its questions.
type Disk { bad_read: Int? = none, asked: List<Int> = [] }

fn Disk.read<T: Plain>(edit self, position: Int, answer: T) -> T fails BadRead {
  number = @asked.size
  @asked.push(position)
  if number == @bad_read { fail BadRead { number } }
  answer
}

fn span(first: Int, last: Int) -> List<Int> { List.filled_by(last - first + 1, at => first + at) }

// Positions 0 to 103, at capacity, all under the hash 7.
fn full_index() -> HashIndex<Int> {
  var index = HashIndex<Int>.new(104)
  for position in 0..104 { index.insert_new(7, position, _ => 7) }
  index
}

fn counts(index: HashIndex<Int>) -> (Int, Int, Int) {
  (index.size(), index.capacity(), index.deletion_markers())
}

fn visited(index: HashIndex<Int>) -> List<Int> {
  var positions = List<Int>()
  index.each(at => positions.push(at))
  positions
}

fn index_of(customers: [Text]) -> HashIndex<Int> {
  var index = HashIndex<Int>.new()
  for position, name in reverse customers {
    index.insert_new(xxh64(name), position, at => xxh64(customers[at]))
  }

  index
}

fn orders_of(index: HashIndex<Int>, customers: [Text], name: Str) -> List<Int> fails nothing {
  positions = index.find_all(xxh64(name), at => customers[at] == name)
  expect index.count_all(xxh64(name), at => customers[at] == name) == positions.size
  positions
}

test "each customer's orders are listed in ascending order, and counted" {
  customers: List<Text> = ["ann", "bob", "ann", "cy", "ann", "bob", "ann"]
  index = index_of(customers)
  expect orders_of(index, customers, "ann") == [0, 2, 4, 6]
  expect orders_of(index, customers, "bob") == [1, 5]
  expect orders_of(index, customers, "dee") == []
}

test "some of a customer's orders can be removed" {
  customers: List<Text> = ["ann", "bob", "ann", "cy", "ann", "bob", "ann"]
  var index = index_of(customers)
  expect index.remove_all(xxh64("ann"), at => customers[at] == "ann" and at > 1) == [2, 4, 6]
  expect counts(index) == (4, 13, 0)
  expect index.remove_all(xxh64("ann"), at => customers[at] == "ann" and at > 1) == []
}

// The hashes of 832 records, which have few tags between them.
fn crowded_hashes(keys: Int) -> List<u64> {
  List.filled_by(832, at => splitmix.mix(u64(at % keys)) & ~0xec)
}

// It has markers too.
fn crowded_index(hashes: [u64]) -> HashIndex<Int> {
  var index = HashIndex<Int>.new()
  for position, hash in hashes { index.insert_new(hash, position, at => hashes[at]) }
  index.remap(at => if at % 7 == 0 { none } else { at })
  index
}

test "listing, counting and removing all ask just what a lookup that finds nothing does" {
  hashes = crowded_hashes(each(1, 5, 40, 1000))
  var index = crowded_index(hashes)
  for hash in hashes[..40] {
    var lookup = Disk {}, listing = Disk {}, counting = Disk {}, removing = Disk {}
    expect index.find(hash, at => lookup.read(at, false)) is none
    expect index.find_all(hash, at => listing.read(at, true)) == lookup.asked.sorted()
    expect index.count_all(hash, at => counting.read(at, true)) == lookup.asked.size
    _ = index.remove_all(hash, at => removing.read(at, at % 10 == 0))
    for disk in [listing, counting, removing] { expect disk.asked == lookup.asked }
    expect Set.of(lookup.asked).size == lookup.asked.size
  }
}

test "listing and counting can fail at any question, and then ask no more" {
  index = full_index()
  for number in 0..104 {
    var listing = Disk { bad_read: number }, counting = Disk { bad_read: number }
    expect index.find_all(7, at => listing.read(at, true)) fails BadRead { number }
    expect index.count_all(7, at => counting.read(at, true)) fails BadRead { number }
    expect listing.asked.size == number + 1 and counting.asked.size == number + 1
  }

  expect index.find_all(7, _ => true) == span(0, 103)
}

test "counting allocates nothing, even if the check can fail" {
  index = full_index()
  var evens = 0, all = 0
  allocated = sim.bytes_allocated(() => {
    evens = index.count_all(7, at => at % 2 == 0)
    all = index.count_all(7, at => if at < 104 { true } else { fail BadRead { number: at } })
  })

  expect allocated == 0 and evens == 52 and all == 104
}

test "removing all can fail at any question, and then asks no more and changes nothing" {
  var index = full_index()
  for number in 0..104 {
    var disk = Disk { bad_read: number }
    expect index.remove_all(7, at => disk.read(at, at % 2 == 0)) fails BadRead { number }
    expect disk.asked.size == number + 1
    expect counts(index) == (104, 104, 0) and index.find_all(7, _ => true) == span(0, 103)
  }

  var disk = Disk {}
  expect index.remove_all(7, at => disk.read(at, at % 2 == 0)) == List.filled_by(52, at => 2 * at)
  expect counts(index) == (52, 104, 48)
  expect index.find_all(7, _ => true) == List.filled_by(52, at => 2 * at + 1)
}

test "removing all leaves the index that removing them one at a time would" {
  hashes = crowded_hashes(each(1, 5, 40, 1000))
  var together = crowded_index(hashes), singly = crowded_index(hashes)
  for hash in hashes[..40] {
    for gone in reverse together.remove_all(hash, at => hashes[at] == hash and at % 3 != 0) {
      expect singly.remove(hash, at => at == gone) == gone
    }

    expect counts(together) == counts(singly) and visited(together) == visited(singly)
  }
}

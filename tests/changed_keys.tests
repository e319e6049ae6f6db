// Tries changing the key of a record that stays where it is.
import hashindex { HashIndex, NotIndexed }
import random
import sim
import xxh { xxh64 }
import /test/helpers { BadRead, Disk, counts, span, visited }
import ./fixtures { fail_each_read, full_index, index_of, snapshot }

fn no_hash(position: Int) -> u64 { panic("{position} was hashed") }

fn listed(index: HashIndex<Int>, names: [Text], name: Str) -> List<Int> {
  index.find_all(xxh64(name), at => names[at] == name)
}

test "a record is found by its new name, and its old one is free again" {
  var names: List<Text> = ["heron", "otter", "wren"]
  var index = index_of(names.map(name => xxh64(name)))
  index.change_key(1, xxh64("otter"), xxh64("stoat"), no_hash)
  names[1] = "stoat"
  for position, name in names {
    expect index.find(xxh64(name), at => names[at] == name) == position
  }

  expect index.find(xxh64("otter"), _ => true) is none
  expect counts(index) == (3, 13, 0)
  expect index.find_or_reserve(xxh64("stoat"), 3, at => names[at] == "stoat", no_hash) == :found(1)
  expect index.find_or_reserve(xxh64("otter"), 3, at => names[at] == "otter", no_hash) == :reserved
}

test "an order joins those that its new customer already has" {
  var customers: List<Text> = ["ann", "bob", "ann", "cy", "ann"]
  var index = index_of(customers.map(name => xxh64(name)))
  customers[2] = "bob"
  index.change_key(2, xxh64("ann"), xxh64("bob"), no_hash)
  expect listed(index, customers, "ann") == [0, 4] and listed(index, customers, "bob") == [1, 2]

  customers[3] = "ann"
  index.change_key(3, xxh64("cy"), xxh64("ann"), no_hash)
  expect index.count_all(xxh64("cy"), _ => true) == 0
  expect listed(index, customers, "ann") == [0, 3, 4] and index.size() == 5
}

test "a position that has no entry under the old hash is refused, and nothing is added" {
  var index = index_of([7, 8])
  expect index.change_key(5, 7, 9, no_hash) fails NotIndexed {}
  expect index.change_key(1, 7, 9, no_hash) fails NotIndexed {}
  expect index.change_key(5, 7, 7, no_hash) fails NotIndexed {}
  expect index.size() == 2 and index.find_all(9, _ => true) == []
  expect index.find(7, at => at == 0) == 0 and index.find(8, at => at == 1) == 1
}

test "an entry follows a new hash that has the same tag, as the table grows" {
  var index = index_of([7])
  index.change_key(0, 7, 263, no_hash)
  for position in 1..1000 {
    index.insert_new(u64(1000 + position), position, at => if at == 0 {
      263
    } else {
      u64(1000 + at)
    })
  }

  expect index.size() == 1000 and index.capacity() == 1664
  expect index.find(263, at => at == 0) == 0 and visited(index).count(at => at == 0) == 1
}

test "a change to the same hash changes nothing, and hashes nothing" {
  var index = full_index()
  before = visited(index)
  index.change_key(0, 7, 7, no_hash)
  expect counts(index) == (104, 104, 0) and visited(index) == before
}

test "changing every key of a full index cleans it, and never hashes the record that's changing" {
  stores_first = each(true, false)
  var index = full_index(), hashes = List.filled(104, u64(7))
  for position in 0..104 {
    var hashed = List<Int>()
    if stores_first { hashes[position] = 9 }
    index.change_key(position, 7, 9, at => {
      hashed.push(at)
      hashes[at]
    })

    hashes[position] = 9
    expect index.size() == 104 and index.capacity() == 104 and not hashed.has(position)
    if position < 8 {
      expect hashed == [] and index.deletion_markers() == position + 1
    }

    if position == 8 { expect hashed != [] and index.deletion_markers() == 0 }
    expect index.find_all(7, _ => true) == span(position + 1, 103)
    expect index.find_all(9, _ => true) == span(0, position)
  }

  expect index.count_all(7, _ => true) == 0
}

// The full index, once its first eight keys have changed. The next change cleans it.
fn index_due_for_cleaning() -> HashIndex<Int> {
  var index = full_index()
  for position in 0..8 {
    index.change_key(position, 7, 9, no_hash) catch _ { panic("not indexed") }
  }

  index
}

test "a change can fail at any read, and then reads no more and keeps the old entry" {
  var index = index_due_for_cleaning()
  before = visited(index)
  for number in 0..56 {
    var disk = Disk { bad_read: number }
    expect index.change_key(8, 7, 9, at => disk.read(at, u64(7))) fails BadRead { number }
    expect disk.asked.size == number + 1
    expect counts(index) == (104, 104, 8) and visited(index) == before
    expect index.find_all(7, _ => true) == span(8, 103)
    expect index.find_all(9, _ => true) == span(0, 7)
  }

  index.change_key(8, 7, 9, at => if at > 8 { 7 } else { fail BadRead { number: at } })
  expect counts(index) == (104, 104, 0) and index.find_all(9, _ => true) == span(0, 8)
}

test "a change that's refused, or is to the same hash, sets off no cleaning" {
  var index = index_due_for_cleaning()
  expect index.change_key(0, 7, 9, no_hash) fails NotIndexed {}
  index.change_key(8, 7, 7, no_hash)
  expect counts(index) == (104, 104, 8)
}

test "a change that cleans the table allocates nothing if hash_of can't fail" {
  var index = index_due_for_cleaning()
  allocated = sim.bytes_allocated(() => index.change_key(8, 7, 9, at => if at < 8 { 9 } else { 7 }))
  expect allocated == 0 and index.deletion_markers() == 0
}

test "a wrong old hash that has the right tag changes the position's one entry" {
  var index = index_of([7])
  index.change_key(0, 263, 9, no_hash)
  expect index.find_all(7, _ => true) == [] and index.find_all(9, _ => true) == [0]
}

// With few hashes, most entries are far from home and have to be hashed.
type HashCount = Int where 2 <= it <= 12

test "a change leaves what a removal and an addition do, however many reads failed first" (
  hash_count: HashCount,
  seed: u64,
) {
  // The hashes have two tags between them.
  choices = List.filled_by(hash_count, at => seed +% u64(at * 128))
  var rng = random.new(seed), hashes = List.filled_by(104, _ => choices[rng.below(hash_count)])
  var index = index_of(hashes), plain = index_of(hashes)
  for _ in 0..200 {
    (position, hash) = (rng.below(104), choices[rng.below(hash_count)])
    var plain_disk = Disk {}
    if hash != hashes[position] {
      expect plain.remove(hashes[position], at => at == position) == position
      plain.insert_new(hash, position, at => plain_disk.read(at, hashes[at]))
    }

    hashed = fail_each_read(edit index, [hashes[position]], (table, disk) => {
      table.change_key(position, hashes[position], hash, at => {
        expect at != position
        disk.read(at, hashes[at])
      }) catch NotIndexed {
        panic("{position} wasn't found")
      }
    })

    expect hashed == plain_disk.asked and snapshot(index) == snapshot(plain)
    hashes[position] = hash
  }

  for hash in choices {
    expect index.find_all(hash, at => hashes[at] == hash)
      == span(0, 103).filter(at => hashes[at] == hash)
  }
}

test "a change between equal hashes doesn't mend an entry whose true hash is another" {
  var index = index_of([7])
  index.change_key(0, 263, 263, no_hash)
  for key in 1000..=1998 {
    index.insert_new(u64(key), key, at => if at == 0 { 7 } else { u64(at) })
  }

  expect index.find(7, at => at == 0) == 0 and index.find(263, at => at == 0) is none
}

// Tries functions that fail, as they do when they can't read a record from a disk. The failures of
// batches, listings, changes of key and visits are with those calls' other tests.
import hashindex { HashIndex }
import random
import xxh { xxh64 }
import /test/helpers { BadRead, Disk, counts, visited }
import ./fixtures { NoHash, fail_each_read, filled, full_index }

fn add_name(edit index: HashIndex<u32>, names: [Text], position: Int, bad_read: Int?) -> Bool {
  var disk = Disk { bad_read }
  lookup = index.find_or_reserve(
    xxh64(names[position]),
    u32(position),
    at => names[at] == names[position],
    at => disk.read(at, xxh64(names[at])),
  )

  lookup is :reserved
}

// The names before `count` are found at their positions, and the rest aren't found.
fn check_names(index: HashIndex<u32>, names: [Text], count: Int) {
  for position, name in names {
    found = index.find(xxh64(name), at => names[at] == name)
    expect found == if position < count { u32(position) } else { none }
  }
}

test "an add whose first read fails as the table grows loses no name, and can be made again" {
  names = List.filled_by(106_497, number => "name{number}")
  var index = HashIndex<u32>.new(100_000)
  for position in 0..106_496 { expect add_name(edit index, names, position, none) }

  expect add_name(edit index, names, 106_496, 0) fails BadRead { number: 0 }
  expect index.size() == 106_496 and index.capacity() == 106_496
  check_names(index, names, 106_496)

  expect add_name(edit index, names, 106_496, none)
  expect index.size() == 106_497 and index.capacity() == 212_992
  check_names(index, names, 106_497)
}

// In the next tests a record's key is its position.
fn hash(key: Int) -> u64 {
  if key < 200 { 7 } else { 9 }
}

fn finds_just(index: HashIndex<Int>, first: Int, last: Int) -> Bool {
  every key in 0..200 {
    (index.find(7, at => at == key) == key) == (first <= key <= last)
  }
}

test "growing can fail at any read, and then reads no more and changes nothing" {
  var index = full_index()
  for number in 0..56 {
    var disk = Disk { bad_read: number }
    expect index.insert_new(7, 104, at => disk.read(at, hash(at))) fails BadRead { number }
    expect disk.asked.size == number + 1
    expect counts(index) == (104, 104, 0) and finds_just(index, 0, 103)
  }

  var disk = Disk {}
  index.insert_new(7, 104, at => disk.read(at, hash(at)))
  expect disk.asked.size == 56
  expect counts(index) == (105, 208, 0) and finds_just(index, 0, 104)
}

test "clean_up can fail at any read, and then reads no more and changes nothing" {
  var index = full_index(removed: 20)
  for number in 0..56 {
    var disk = Disk { bad_read: number }
    expect index.clean_up(at => disk.read(at, hash(at))) fails BadRead { number }
    expect disk.asked.size == number + 1
    expect counts(index) == (84, 104, 20) and finds_just(index, 20, 103)
  }

  var disk = Disk {}
  index.clean_up(at => disk.read(at, hash(at)))
  expect disk.asked.size == 56
  expect counts(index) == (84, 104, 0) and finds_just(index, 20, 103)
}

data NoMatch {}

test "an add that sets off a cleaning fails with it, and changes nothing" {
  var index = full_index(removed: 20)
  for key in 200..208 { index.insert_new(9, key, hash) }
  expect counts(index) == (92, 104, 20)

  before = visited(index)
  expect index.find_or_reserve(9, 208, at => at == 208, _ => fail NoHash {}) fails NoHash {}
  expect counts(index) == (92, 104, 20) and visited(index) == before

  var disk = Disk {}
  expect index.find_or_reserve(9, 208, at => at == 208, at => disk.read(at, hash(at))) == :reserved
  expect counts(index) == (93, 104, 0)
}

test "a call that needs no hash succeeds, though every read would fail" {
  var full = full_index(), small = HashIndex<Int>.new()
  expect full.find_or_reserve(7, 104, at => at == 5, _ => fail NoHash {}) == :found(5)
  expect full.clean_up(_ => fail NoHash {}) succeeds
  for key in 0..13 {
    expect small.insert_new(7, key, _ => fail NoHash {}) succeeds
  }

  expect small.size() == 13
}

test "matches and hash_of each fail with their own error, and matches is asked first" {
  var index = full_index(), disk = Disk { bad_read: 0 }
  expect index.find_or_reserve(
    7,
    104,
    _ => fail NoMatch {},
    at => disk.read(at, hash(at)),
  ) fails NoMatch {}
  expect disk.asked.size == 0

  expect index.find_or_reserve(
    7,
    104,
    at => if at < 104 { false } else { fail NoMatch {} },
    at => disk.read(at, hash(at)),
  ) fails BadRead { number: 0 }
  expect counts(index) == (104, 104, 0) and finds_just(index, 0, 103)
}

type Call = find_or_reserve(Int) | insert_new(Int) | remove(Int) | clean_up

// Only a record that's indexed may be read.
fn read_indexed(edit disk: Disk, position: Int, hashes: [u64], indexed: [Int]) -> u64 {
  expect indexed.has(position)
  disk.read(position, hashes[position])
}

fn Call.make(self, edit index: HashIndex<Int>, hashes: [u64], edit disk: Disk) {
  indexed = visited(index)
  match self {
    :find_or_reserve(key) => _ = index.find_or_reserve(
      hashes[key],
      key,
      at => if indexed.has(at) { at == key } else { panic("{at} isn't indexed") },
      at => read_indexed(edit disk, at, hashes, indexed),
    )
    :insert_new(key) =>
      index.insert_new(hashes[key], key, at => read_indexed(edit disk, at, hashes, indexed))
    :remove(key) => _ = index.remove(
      hashes[key],
      at => read_indexed(edit disk, at, hashes, indexed) == hashes[key] and at == key,
    )
    :clean_up => index.clean_up(at => read_indexed(edit disk, at, hashes, indexed))
  }
}

// With so few hashes, many entries are far from home and have to be hashed.
type HashCount = Int where 1 <= it <= 12

test "no read that fails changes anything, whatever calls came before" (
  hash_count: HashCount,
  seed: u64,
) {
  var rng = random.new(seed), index = HashIndex<Int>.new(), keys = List<Int>()
  different_hashes = List.filled_by(hash_count, at => seed +% u64(at))
  hashes = List.filled_by(200, _ => different_hashes[rng.below(hash_count)])
  for key in 0..hashes.size {
    var calls: List<Call> = [
      if rng.below(2) == 0 { :find_or_reserve(key) } else { :insert_new(key) },
    ]
    keys.push(key)
    if keys.size == 104 and key < 190 or rng.below(8) == 0 {
      calls.push(:remove(keys.swap_remove(rng.below(keys.size))))
    }

    if rng.below(60) == 0 { calls.push(:clean_up) }
    for call in calls {
      _ = fail_each_read(
        edit index,
        different_hashes,
        (table, disk) => call.make(edit table, hashes, edit disk),
      )
    }
  }

  for key, its_hash in hashes {
    expect (index.find(its_hash, at => at == key) == key) == keys.has(key)
  }
}

data Unreadable { position: Int }

test "a closure's failure reaches the caller" {
  var index = filled(:identity, 1)
  expect index.find(0, position => fail Unreadable { position }) fails Unreadable { position: 0 }
  expect index.each(position => fail Unreadable { position }) fails Unreadable { position: 0 }
  expect index.remove(0, position => fail Unreadable { position }) fails Unreadable { position: 0 }
  expect index.find_or_reserve(
    0,
    1,
    position => fail Unreadable { position },
    _ => 0,
  ) fails Unreadable { position: 0 }
  expect visited(index).sorted() == [0]
}

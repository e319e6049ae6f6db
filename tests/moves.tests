// Tries repairing the index once records have moved, by `move`, `swap` and `remap`.
import hashindex { HashIndex, NotIndexed }
import random
import /test/helpers { visited }
import ./fixtures { Hashing, filled, holds }

test "a record that moved is found at its new position, and the rest where they were" {
  hashing = each(Hashing.all)
  var index = filled(hashing, 40)
  index.move(hashing.of(39), 39, 70)
  expect index.find(hashing.of(39), at => at == 70) == 70
  for key in 0..40 { expect holds(index, hashing, key) == (key != 39) }
}

test "any two records can trade places, even with one tag and paths that cross" {
  hashing = each(Hashing.same_tag, Hashing.five_with_one_tag)
  start = filled(hashing, 104)
  for first in 0..104 {
    for second in 0..104 {
      var index = copy start
      (first_hash, second_hash) = (hashing.of(first), hashing.of(second))
      index.swap(first_hash, first, second_hash, second)
      expect index.find(first_hash, at => at == second) == second
      expect index.find(second_hash, at => at == first) == first
    }
  }
}

test "remap follows a compaction" {
  hashing = each(Hashing.all)
  var index = filled(hashing, 100)
  index.remap(at => if at % 2 == 0 { at / 2 } else { none })
  expect index.size() == 50 and visited(index).sorted() == List.filled_by(50, at => at)
  for position in 0..50 {
    expect index.find(hashing.of(2 * position), at => at == position) == position
  }
}

test "a repair of a record that isn't indexed fails, and changes nothing" {
  var index = filled(:identity, 2)
  expect index.move(5, 5, 6) fails NotIndexed {}
  expect index.move(0, 1, 6) fails NotIndexed {}
  expect index.swap(0, 0, 5, 5) fails NotIndexed {}
  expect index.swap(5, 5, 0, 0) fails NotIndexed {}
  expect index.swap(5, 5, 5, 5) fails NotIndexed {}
  expect holds(index, :identity, 0) and holds(index, :identity, 1)
}

test "a move that's refused says why" {
  var index = HashIndex<Int>.new(), message = ""
  index.insert_new(7, 0, _ => 7)
  index.move(9, 0, 4) catch error { message = "{error}" }
  expect message == "the index has no entry for that hash and position" and index.size() == 1
}

test "a move by a wrong hash that has the right tag leaves the entry under its true hash" {
  var index = HashIndex<Int>.new()
  index.insert_new(7, 0, _ => 7)
  index.move(263, 0, 5)
  for key in 1000..=1998 {
    index.insert_new(u64(key), key, at => if at == 5 { 7 } else { u64(at) })
  }

  expect index.size() == 1000 and index.capacity() == 1664
  expect index.find(7, at => at == 5) == 5
  expect visited(index).count(at => at == 5) == 1 and not visited(index).has(0)
}

// The safe ways to put a record in front of a list.
type Repair = last_record_first | remap

// A record is just its hash.
type Store { records: List<u64> = [], index: HashIndex<Int> = HashIndex<Int>.new() }

fn Store.push(edit self, record: u64) {
  @index.insert_new(record, @records.size, at => @records[at])
  @records.push(record)
}

fn Store.push_front(edit self, record: u64, repair: Repair) {
  match repair {
    :last_record_first => for at, moved in reverse @records { @index.move(moved, at, at + 1) }
    :remap => @index.remap(at => at + 1)
  }

  @records.insert(0, record)
  @index.insert_new(record, 0, at => @records[at])
}

fn Store.find(self, record: u64) -> Int? { @index.find(record, at => @records[at] == record) }

test "two ids with one tag are still found after a shift, once the table has grown" {
  var store = Store {}
  for id in [7, 263] { store.push(u64(id)) }
  store.push_front(1, each(Repair.all))
  for id in u64(1000)..=1023 { store.push(id) }

  expect store.index.size() == 27 and store.index.capacity() == 52
  expect store.find(7) == 1 and store.find(263) == 2
}

test "three ids with one tag are told apart after a gap is closed, once the table has grown" {
  var store = Store {}
  for id in [7, 263, 519] { store.push(u64(id)) }
  expect store.index.remove(7, at => store.records[at] == 7) == 0
  store.index.move(263, 1, 0)
  store.index.move(519, 2, 1)
  _ = store.records.remove(0)
  for id in u64(1000)..=1024 { store.push(id) }

  expect store.index.size() == 27 and store.index.capacity() == 52
  expect store.find(263) == 0 and store.find(519) == 1 and store.find(7) is none
}

// A move tells entries apart by their tags and positions, so these records have just two tags.
test "no record is lost after any shifts, however the table grows" (repair: Repair, seed: u64) {
  var rng = random.new(seed), store = Store {}
  for number in u64(0)..220 {
    record = (seed +% number) <<% 8 | u64(rng.below(2))
    if rng.below(10) == 0 { store.push_front(record, repair) } else { store.push(record) }
  }

  for position, record in store.records { expect store.find(record) == position }
}

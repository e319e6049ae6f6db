// Tries adding, finding and removing single entries. README.md says where the other tests are.
import xxh
import /test/helpers { visited }
import ./tests/fixtures { Hashing, drop, filled, holds }

// Lets a test that has built a table itself visit it as a user would. Only this file can make one.
pub fn index_over(take slots: Slots<Int>) -> HashIndex<Int> { HashIndex { slots } }

test "every entry is found, however poor the hash" {
  hashing = each(Hashing.all)
  count = each(0, 1, 13, 14, 300)
  index = filled(hashing, count)
  expect index.size() == count
  expect visited(index).sorted() == List.filled_by(count, key => key)
  for key in 0..count + 20 { expect holds(index, hashing, key) == (key < count) }
}

test "a record is compared only when its tag matches" {
  index = filled(:good, 3328)
  expect index.size() == index.capacity()

  var wasted = 0
  for key in 0..10_000 {
    hash = Hashing.good.of(key)
    _ = index.find(hash, at => {
      expect min(Hashing.good.of(at) % 256, 253) == min(hash % 256, 253)
      wasted += Int(at != key)
      at == key
    })
  }

  // Even in this full table, under one lookup in ten compares a record that it doesn't want.
  expect wasted < 1000
}

test "any number of its type can be a position" {
  var narrow = HashIndex<u32>.new(), wide = HashIndex<Int>.new()
  narrow.insert_new(0, u32.max_value(), _ => 0)
  wide.insert_new(0, Int.max_value(), _ => 0)
  expect narrow.find(0, _ => true) == u32.max_value()
  expect wide.find(0, _ => true) == Int.max_value()
}

test "removing one entry never makes another unreachable" {
  hashing = each(Hashing.all)
  var index = filled(hashing, 52)
  for gone in 0..52 {
    expect drop(edit index, hashing, gone) == gone
    expect drop(edit index, hashing, gone) is none
    for key in 0..52 { expect holds(index, hashing, key) == (key > gone) }
  }
}

test "find-or-reserve gives each name one entry, and asks only about records that are stored" {
  var names = List<Text>(), index = HashIndex<u32>.new()
  for n in 0..300 {
    name = "name {n % 100}"
    lookup = index.find_or_reserve(
      xxh.xxh64(name),
      u32(names.size),
      at => names[at] == name,
      at => xxh.xxh64(names[at]),
    )

    expect lookup == if n < 100 { :reserved } else { :found(u32(n % 100)) }
    if lookup is :reserved { names.push(name) }
  }

  expect index.size() == 100
}

test "finding a key in a table at capacity doesn't grow it" {
  var index = filled(:identity, 13)
  expect index.find_or_reserve(5, 13, at => at == 5, at => u64(at)) == :found(5)
  expect index.size() == 13 and index.capacity() == 13
}

test "find-or-reserve looks beyond a free slot for the key" {
  var index = filled(:constant, 50)
  kept = each(0..50)
  for key in 0..50 {
    if key != kept { _ = drop(edit index, :constant, key) }
  }

  hash = Hashing.constant.of(kept)
  expect index.find_or_reserve(hash, 50, at => at == kept, _ => hash) == :found(kept)
}

test "a reservation can be given up" {
  var index = filled(:same_tag, 3)
  expect index.find_or_reserve(0x300, 3, _ => false, at => Hashing.same_tag.of(at)) == :reserved
  expect index.remove(0x300, at => at == 3) == 3
  expect visited(index).sorted() == [0, 1, 2]
}

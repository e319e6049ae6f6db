import sim
import xxh
import /test/helpers { fallible, visited }
import ./tests/fixtures { Hashing, add, drop, filled, holds }

data Unreadable { position: Int }

test "every entry is found, however poor the hash" {
  hashing = each(Hashing.all)
  count = each(0, 1, 13, 14, 300)
  index = filled(hashing, count)
  expect index.size() == count
  expect visited(index).sorted() == List.filled_by(count, key => key)
  for key in 0..count + 20 { expect holds(index, hashing, key) == (key < count) }
}

test "it doubles when an entry is added at capacity, and no sooner" {
  var index = HashIndex<Int>.new(100)
  for key in 0..104 { add(edit index, :good, key) }
  expect index.capacity() == 104
  add(edit index, :good, 104)
  expect index.capacity() == 208
}

test "growing hashes few records, each once, in the order of their positions" {
  var index = filled(:good, 3328), asked = List<Int>()
  index.insert_new(Hashing.good.of(3328), 3328, at => {
    asked.push(at)
    Hashing.good.of(at)
  })

  expect index.capacity() == 2 * 3328 and 0 < asked.size < 3328 / 20
  expect asked == List.filled_by(3328, at => at).filter(at => asked.has(at))
  for key in 0..=3328 { expect holds(index, :good, key) }
}

test "a record is compared only when its tag matches" {
  index = filled(:good, 3328)
  expect index.size() == index.capacity()

  var wasted = 0
  for key in 0..10_000 {
    hash = Hashing.good.of(key)
    _ = index.find(hash, at => {
      expect min(Hashing.good.of(at) % 256, 253) == min(hash % 256, 253)
      wasted += Int(at != key)
      at == key
    })
  }

  // Even in this full table, under one lookup in ten compares a record that it doesn't want.
  expect wasted < 1000
}

test "any number of its type can be a position" {
  var narrow = HashIndex<u32>.new(), wide = HashIndex<Int>.new()
  narrow.insert_new(0, u32.max_value(), _ => 0)
  wide.insert_new(0, Int.max_value(), _ => 0)
  expect narrow.find(0, _ => true) == u32.max_value()
  expect wide.find(0, _ => true) == Int.max_value()
}

test "removing one entry never makes another unreachable" {
  hashing = each(Hashing.all)
  var index = filled(hashing, 52)
  for gone in 0..52 {
    expect drop(edit index, hashing, gone) == gone
    expect drop(edit index, hashing, gone) is none
    for key in 0..52 { expect holds(index, hashing, key) == (key > gone) }
  }
}

test "a steady turnover at capacity cleans the table now and then, and never grows it" {
  var index = filled(:good, 208), cleanings = 0, hashes = 0
  for key in 208..5000 {
    expect drop(edit index, :good, key - 208) == key - 208
    markers = index.deletion_markers()
    var rehashed = 0
    index.insert_new(Hashing.good.of(key), key, at => {
      rehashed += 1
      Hashing.good.of(at)
    })

    // Of 256 slots, 224 may be in use.
    if 207 + markers == 224 {
      expect index.deletion_markers() == 0
      cleanings += 1
      hashes += rehashed
    } else {
      expect rehashed == 0 and markers - 1 <= index.deletion_markers() <= markers
    }

    expect index.capacity() == 208
  }

  // A cleaning only hashes the records whose entries are far from home.
  expect hashes < cleanings * 207 / 20
  expect cleanings > 0
  for key in 0..5000 { expect holds(index, :good, key) == (key >= 5000 - 208) }
}

test "cleaning allocates nothing if hash_of can't fail" {
  hashing = each(Hashing.good, Hashing.same_tag)
  var index = filled(hashing, 208), cleanings = 0
  allocated = sim.bytes_allocated(() => {
    for key in 208..2000 {
      _ = drop(edit index, hashing, key - 208)
      cleanings += Int(207 + index.deletion_markers() == 224)
      add(edit index, hashing, key)
    }
  })

  expect allocated == 0 and cleanings > 0
}

fn counted(hash: u64, edit hashed: Int) -> u64 {
  hashed += 1
  fallible(hash)
}

test "if hash_of can fail, cleaning takes 16 bytes for each record that it hashes, and no more" {
  hashing = each(Hashing.good, Hashing.same_tag, Hashing.three_values)
  var index = filled(hashing, 832), cleanings = 0
  for key in 832..3000 {
    _ = drop(edit index, hashing, key - 832)
    markers = index.deletion_markers()
    var hashed = 0
    allocated = sim.bytes_allocated(() => {
      if key % 1000 == 0 { index.clean_up(at => counted(hashing.of(at), edit hashed)) }

      index.insert_new(hashing.of(key), key, at => counted(hashing.of(at), edit hashed))
    })

    expect allocated == 16 * hashed
    cleanings += Int(markers > 1 and index.deletion_markers() == 0)
  }

  expect cleanings > 0
}

test "markers can be cleared on request" {
  var index = filled(:constant, 50)
  for key in 0..40 { _ = drop(edit index, :constant, key) }
  expect index.deletion_markers() >= 38
  index.clean_up(at => Hashing.constant.of(at))
  expect index.deletion_markers() == 0 and index.capacity() == 52
  for key in 0..50 { expect holds(index, :constant, key) == (key >= 40) }
  index.clean_up(_ => panic("there's nothing to clean"))
}

test "find-or-reserve gives each name one entry, and asks only about records that are stored" {
  var names = List<Text>(), index = HashIndex<u32>.new()
  for n in 0..300 {
    name = "name {n % 100}"
    lookup = index.find_or_reserve(
      xxh.xxh64(name),
      u32(names.size),
      at => names[at] == name,
      at => xxh.xxh64(names[at]),
    )

    expect lookup == if n < 100 { :reserved } else { :found(u32(n % 100)) }
    if lookup is :reserved { names.push(name) }
  }

  expect index.size() == 100
}

test "finding a key in a table at capacity doesn't grow it" {
  var index = filled(:identity, 13)
  expect index.find_or_reserve(5, 13, at => at == 5, at => u64(at)) == :found(5)
  expect index.size() == 13 and index.capacity() == 13
}

test "find-or-reserve looks beyond a free slot for the key" {
  var index = filled(:constant, 50)
  kept = each(0..50)
  for key in 0..50 {
    if key != kept { _ = drop(edit index, :constant, key) }
  }

  hash = Hashing.constant.of(kept)
  expect index.find_or_reserve(hash, 50, at => at == kept, _ => hash) == :found(kept)
}

test "a reservation can be given up" {
  var index = filled(:same_tag, 3)
  expect index.find_or_reserve(0x300, 3, _ => false, at => Hashing.same_tag.of(at)) == :reserved
  expect index.remove(0x300, at => at == 3) == 3
  expect visited(index).sorted() == [0, 1, 2]
}

test "a record that moved is found at its new position, and the rest where they were" {
  hashing = each(Hashing.all)
  var index = filled(hashing, 40)
  index.move(hashing.of(39), 39, 70)
  expect index.find(hashing.of(39), at => at == 70) == 70
  for key in 0..40 { expect holds(index, hashing, key) == (key != 39) }
}

test "any two records can trade places, even with one tag and paths that cross" {
  hashing = each(Hashing.same_tag, Hashing.five_with_one_tag)
  start = filled(hashing, 104)
  for first in 0..104 {
    for second in 0..104 {
      var index = copy start
      (first_hash, second_hash) = (hashing.of(first), hashing.of(second))
      index.swap(first_hash, first, second_hash, second)
      expect index.find(first_hash, at => at == second) == second
      expect index.find(second_hash, at => at == first) == first
    }
  }
}

test "a repair of a record that isn't indexed fails, and changes nothing" {
  var index = filled(:identity, 2)
  expect index.move(5, 5, 6) fails NotIndexed {}
  expect index.move(0, 1, 6) fails NotIndexed {}
  expect index.swap(0, 0, 5, 5) fails NotIndexed {}
  expect index.swap(5, 5, 0, 0) fails NotIndexed {}
  expect index.swap(5, 5, 5, 5) fails NotIndexed {}
  expect holds(index, :identity, 0) and holds(index, :identity, 1)
}

test "remap follows a compaction" {
  hashing = each(Hashing.all)
  var index = filled(hashing, 100)
  index.remap(at => if at % 2 == 0 { at / 2 } else { none })
  expect index.size() == 50 and visited(index).sorted() == List.filled_by(50, at => at)
  for position in 0..50 {
    expect index.find(hashing.of(2 * position), at => at == position) == position
  }
}

test "each and remap reach every entry once, in a table of any size" {
  var index = HashIndex<Int>.new(13 << each(0..=13)), asked = List<Int>()
  keys = List.filled_by(min(index.capacity(), 5000), key => Int(key))
  for key in keys { add(edit index, :good, key) }
  expect visited(index).sorted() == keys

  index.remap(at => {
    asked.push(at)
    at + 1
  })

  expect asked.sorted() == keys
  for key in keys {
    expect index.find(Hashing.good.of(key), at => at == key + 1) == key + 1
  }
}

test "a sample that's copied in the order of each hashes and compares few records" {
  var sample = HashIndex<Int>.new(), hashed = 0, compared = 0
  for key in visited(filled(:good, 50_000))[..1000] {
    _ = sample.find_or_reserve(
      Hashing.good.of(key),
      key,
      at => {
        compared += 1
        at == key
      },
      at => {
        hashed += 1
        Hashing.good.of(at)
      },
    )
  }

  // The keys below 1000 take 26 hashes and 37 comparisons.
  expect sample.size() == 1000 and hashed < 100 and compared < 100
}

test "a hash_of that gives the wrong hashes loses no position" {
  var index = HashIndex<Int>.new()
  for key in 0..300 { index.insert_new(7, key, at => Hashing.good.of(at + key)) }
  index.remap(at => if at < 200 { at } else { none })
  index.clean_up(at => Hashing.three_values.of(at))
  expect index.size() == 200 and index.deletion_markers() == 0
  expect visited(index).sorted() == List.filled_by(200, key => key)
}

test "a closure's failure reaches the caller" {
  var index = filled(:identity, 1)
  expect index.find(0, position => fail Unreadable { position }) fails Unreadable { position: 0 }
  expect index.each(position => fail Unreadable { position }) fails Unreadable { position: 0 }
  expect index.remove(0, position => fail Unreadable { position }) fails Unreadable { position: 0 }
  expect index.find_or_reserve(
    0,
    1,
    position => fail Unreadable { position },
    _ => 0,
  ) fails Unreadable { position: 0 }
  expect visited(index).sorted() == [0]
}

// A record's key is an id, which is also its hash.
fn add_ids(edit index: HashIndex<Int>, edit ids: List<u64>, added: [u64]) {
  for id in added {
    index.insert_new(id, ids.size, at => ids[at])
    ids.push(id)
  }
}

test "records with one tag that closed a gap are still found once the table has grown" {
  var index = HashIndex<Int>.new(), ids = List<u64>()
  add_ids(edit index, edit ids, [7, 263, 519])
  expect index.remove(7, at => ids[at] == 7) == 0
  index.move(263, 1, 0)
  index.move(519, 2, 1)
  _ = ids.remove(0)
  add_ids(edit index, edit ids, List.filled_by(25, at => u64(1000 + at)))

  expect index.size() == 27 and index.capacity() == 52
  expect index.find(263, at => ids[at] == 263) == 0 and index.find(519, at => ids[at] == 519) == 1
  expect index.find(7, at => ids[at] == 7) is none
}

test "a move by a wrong hash that has the right tag leaves the entry under its true hash" {
  var index = HashIndex<Int>.new()
  index.insert_new(7, 0, _ => 7)
  index.move(263, 0, 5)
  for key in 1000..=1998 {
    index.insert_new(u64(key), key, at => if at == 5 { 7 } else { u64(at) })
  }

  expect index.size() == 1000 and index.capacity() == 1664
  expect index.find(7, at => at == 5) == 5
  expect visited(index).count(at => at == 5) == 1 and not visited(index).has(0)
}

test "a move that's refused says why" {
  var index = HashIndex<Int>.new(), message = ""
  index.insert_new(7, 0, _ => 7)
  index.move(9, 0, 4) catch error { message = "{error}" }
  expect message == "the index has no entry for that hash and position" and index.size() == 1
}

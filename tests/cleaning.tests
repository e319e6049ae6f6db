// Tries when the table cleans itself, and what that hashes and allocates.
import hashindex { HashIndex }
import sim
import /test/helpers { counts, fallible, span, visited }
import ./fixtures { Hashing, NoHash, add, drop, filled, full_index, holds }

test "a steady turnover at capacity cleans the table now and then, and never grows it" {
  var index = filled(:good, 208), cleanings = 0, hashes = 0
  for key in 208..5000 {
    expect drop(edit index, :good, key - 208) == key - 208
    markers = index.deletion_markers()
    var rehashed = 0
    index.insert_new(Hashing.good.of(key), key, at => {
      rehashed += 1
      Hashing.good.of(at)
    })

    // Of 256 slots, 224 may be in use.
    if 207 + markers == 224 {
      expect index.deletion_markers() == 0
      cleanings += 1
      hashes += rehashed
    } else {
      expect rehashed == 0 and markers - 1 <= index.deletion_markers() <= markers
    }

    expect index.capacity() == 208
  }

  // A cleaning only hashes the records whose entries are far from home.
  expect hashes < cleanings * 207 / 20
  expect cleanings > 0
  for key in 0..5000 { expect holds(index, :good, key) == (key >= 5000 - 208) }
}

test "markers can be cleared on request" {
  var index = filled(:constant, 50)
  for key in 0..40 { _ = drop(edit index, :constant, key) }
  expect index.deletion_markers() >= 38
  index.clean_up(at => Hashing.constant.of(at))
  expect index.deletion_markers() == 0 and index.capacity() == 52
  for key in 0..50 { expect holds(index, :constant, key) == (key >= 40) }
  index.clean_up(_ => panic("there's nothing to clean"))
}

test "an index that a repair has emptied is cleaned without a hash, and its copy is untouched" {
  var index = full_index()
  (other, order) = (copy index, visited(index))
  index.remap(_ => none)
  expect counts(index) == (0, 104, 96) and visited(index) == []

  expect index.clean_up(_ => fail NoHash {}) succeeds
  expect counts(index) == (0, 104, 0)
  expect counts(other) == (104, 104, 0) and visited(other) == order
}

test "a hash_of that gives the wrong hashes loses no position" {
  var index = HashIndex<Int>.new()
  for key in 0..300 { index.insert_new(7, key, at => Hashing.good.of(at + key)) }
  index.remap(at => if at < 200 { at } else { none })
  index.clean_up(at => Hashing.three_values.of(at))
  expect index.size() == 200 and index.deletion_markers() == 0
  expect visited(index).sorted() == List.filled_by(200, key => key)
}

test "cleaning allocates nothing if hash_of can't fail" {
  hashing = each(Hashing.good, Hashing.same_tag)
  var index = filled(hashing, 208), cleanings = 0
  allocated = sim.bytes_allocated(() => {
    for key in 208..2000 {
      _ = drop(edit index, hashing, key - 208)
      cleanings += Int(207 + index.deletion_markers() == 224)
      add(edit index, hashing, key)
    }
  })

  expect allocated == 0 and cleanings > 0
}

fn counted(hash: u64, edit hashed: Int) -> u64 {
  hashed += 1
  fallible(hash)
}

test "if hash_of can fail, cleaning takes 16 bytes for each record that it hashes, and no more" {
  hashing = each(Hashing.good, Hashing.same_tag, Hashing.three_values)
  var index = filled(hashing, 832), cleanings = 0
  for key in 832..3000 {
    _ = drop(edit index, hashing, key - 832)
    markers = index.deletion_markers()
    var hashed = 0
    allocated = sim.bytes_allocated(() => {
      if key % 1000 == 0 { index.clean_up(at => counted(hashing.of(at), edit hashed)) }

      index.insert_new(hashing.of(key), key, at => counted(hashing.of(at), edit hashed))
    })

    expect allocated == 16 * hashed
    cleanings += Int(markers > 1 and index.deletion_markers() == 0)
  }

  expect cleanings > 0
}

test "cleaning crowded keys allocates nothing, or 16 bytes for each hash if hash_of can fail" {
  keys = each(10, 100, 1000, 10_000)
  var index = HashIndex<Int>.new()
  index.insert_all(u64(keys), span(100_000, 109_999), _ => fail NoHash {})
  for key in 0..keys {
    batch = List.filled_by(100_000 / keys, at => at * keys + key)
    index.insert_all(u64(key), batch, at => u64(if at < 100_000 { at % keys } else { keys }))
  }

  _ = index.remove_all(u64(keys), at => at >= 100_000)
  expect index.deletion_markers() > 0

  var other = copy index, hashed = 0
  expect sim.bytes_allocated(() => index.clean_up(at => u64(at % keys))) == 0
  allocated = sim.bytes_allocated(() => other.clean_up(at => {
    hashed += 1
    if at < 100_000 { u64(at % keys) } else { fail NoHash {} }
  }))

  expect allocated == 16 * hashed and hashed <= 100_000
  expect counts(index) == (100_000, 212_992, 0) and counts(other) == counts(index)
}

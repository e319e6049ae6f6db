// Tries that `each` and `remap` come to every entry. What their order is for is in copying.tests.
import hashindex { HashIndex }
import /test/helpers { BadRead, Disk, visited }
import ./fixtures { Hashing, add, full_index }

test "each and remap reach every entry once, in a table of any size" {
  var index = HashIndex<Int>.new(13 << each(0..=13)), asked = List<Int>()
  keys = List.filled_by(min(index.capacity(), 5000), key => Int(key))
  for key in keys { add(edit index, :good, key) }
  expect visited(index).sorted() == keys

  index.remap(at => {
    asked.push(at)
    at + 1
  })

  expect asked.sorted() == keys
  for key in keys {
    expect index.find(Hashing.good.of(key), at => at == key + 1) == key + 1
  }
}

test "a visit that fails comes to no more positions" {
  index = full_index()
  var disk = Disk { bad_read: 19 }
  expect index.each(at => disk.read(at, ())) fails BadRead { number: 19 }
  expect disk.asked == visited(index)[..20]
}

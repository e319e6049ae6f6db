// Tries when the table grows, and what it hashes. Growing for a batch is in shared_keys.tests.
import hashindex { HashIndex }
import ./fixtures { Hashing, add, filled, holds }

test "it doubles when an entry is added at capacity, and no sooner" {
  var index = HashIndex<Int>.new(100)
  for key in 0..104 { add(edit index, :good, key) }
  expect index.capacity() == 104
  add(edit index, :good, 104)
  expect index.capacity() == 208
}

test "growing hashes few records, each once, in the order of their positions" {
  var index = filled(:good, 3328), asked = List<Int>()
  index.insert_new(Hashing.good.of(3328), 3328, at => {
    asked.push(at)
    Hashing.good.of(at)
  })

  expect index.capacity() == 2 * 3328 and 0 < asked.size < 3328 / 20
  expect asked == List.filled_by(3328, at => at).filter(at => asked.has(at))
  for key in 0..=3328 { expect holds(index, :good, key) }
}

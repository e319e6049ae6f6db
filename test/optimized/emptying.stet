// Empties a large index in the way that README.md advises.
import hashindex { HashIndex }
import ../helpers { check, position_hash, visited }

fn main() {
  var index = HashIndex<u32>.new()
  for position in u32(0)..400_000 {
    index.insert_new(position_hash(position), position, position_hash)
  }

  start = Clock.monotonic()
  positions = visited(index)
  for position in positions {
    removed = index.remove(position_hash(position), at => at == position)
    check(removed == position, "each is removed")
  }

  check(Clock.monotonic() - start < 1s, "it's emptied in under a second")
  check(index.size() == 0 and index.capacity() == 425_984, "it's empty, and keeps its capacity")
  check(positions.size == 400_000 and visited(index).is_empty(), "another visit comes to nothing")
}

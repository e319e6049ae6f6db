// Empties a large index in the way that README.md advises.
import hashindex { HashIndex }
import xxh { xxh64 }

fn check(holds: Bool, rule: Str) {
  if not holds { panic("it isn't true that {rule}") }
}

fn hash_of(position: u32) -> u64 { xxh64(u64(position).le_bytes()) }

fn main() {
  var index = HashIndex<u32>.new(), positions = List<u32>()
  for position in u32(0)..400_000 { index.insert_new(hash_of(position), position, hash_of) }

  start = Clock.monotonic()
  index.each(at => positions.push(at))
  for position in positions {
    check(index.remove(hash_of(position), at => at == position) == position, "each is removed")
  }

  check(Clock.monotonic() - start < 1s, "it's emptied in under a second")
  check(index.size() == 0 and index.capacity() == 425_984, "it's empty, and keeps its capacity")
  index.each(at => positions.push(at))
  check(positions.size == 400_000, "another visit comes to nothing")
}

// Fills a large index exactly to its capacity, replaces every entry, and then moves them all.
import hashindex { HashIndex }
import splitmix { mix }

const count: u32 = 13 << 17

fn check(holds: Bool, rule: Str) {
  if not holds { panic("it isn't true that {rule}") }
}

fn main() {
  var index = HashIndex<u32>.new(), rehashed = 0
  for key in u32(0)..count { index.insert_new(mix(key), key, at => mix(at)) }

  for gone in u32(0)..count {
    check(index.remove(mix(gone), at => at == gone) == gone, "each old key is removed")
    index.insert_new(mix(count + gone), count + gone, at => {
      rehashed += 1
      mix(at)
    })
  }

  check(index.size() == count and index.capacity() == count, "the table kept its size")
  check(0 < rehashed < 13 * Int(count), "cleaning cost under 13 hashes for each removal")
  for key in u32(0)..2 * count {
    is_found = index.find(mix(key), at => at == key) is not none
    check(is_found == (key >= count), "just the new keys are found")
  }

  index.remap(at => at - count)
  var visits = List.filled(count, 0)
  index.each(at => { visits[at] += 1 })
  check(visits.all(times => times == 1), "each position is visited once")
  for position in u32(0)..count {
    check(index.find(mix(count + position), at => at == position) == position, "each key moved")
  }

  Console.print("{count} replacements took {rehashed} hashes to clean up after")
}

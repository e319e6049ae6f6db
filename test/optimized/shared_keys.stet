// Loads a million records by one batch for each key, and lists, counts and removes them.
import hashindex { HashIndex }
import ../helpers { check }

const count = 1_000_000

// The record at position p has the key p mod `keys`, which is also its hash.
fn positions_of(key: Int, keys: Int) -> List<u32> {
  List.filled_by(count / keys, at => u32(at * keys + key))
}

fn load(keys: Int) -> HashIndex<u32> {
  var index = HashIndex<u32>.new()
  start = Clock.monotonic()
  for key in 0..keys {
    index.insert_all(u64(key), positions_of(key, keys), at => u64(at % keys))
  }

  // It takes about a tenth of this, and ten times this if each entry starts from its home.
  check(Clock.monotonic() - start < 2s, "{keys} batches load in under two seconds")
  check(index.size() == count and index.capacity() == 1_703_936, "the table just holds them")
  index
}

fn main() {
  for keys in [1, 2, 10, 100, 10_000, count] {
    index = load(keys)
    for key in 0..keys {
      listed = index.find_all(u64(key), at => at % keys == key)
      check(listed == positions_of(key, keys), "each key lists its records")
    }
  }

  var index = load(10), questions = 0
  for key in 0..10 {
    check(index.count_all(u64(key), at => at % 10 == key) == 100_000, "each key counts 100,000")
  }

  removed = index.remove_all(0, at => {
    questions += 1
    at % 10 == 0 and at >= 500_000
  })

  check(questions == 100_000, "each of the key's records is asked about once")
  check(removed == positions_of(0, 10)[50_000..], "the later half is removed")
  for key in 0..10 {
    left = index.count_all(u64(key), at => at % 10 == key)
    check(left == if key == 0 { 50_000 } else { 100_000 }, "the others are still counted")
  }
}

// Copies a sample of each of many indexes into one, however those were built.
import hashindex { HashIndex }
import random
import /test/helpers { visited }
import ./fixtures { Hashing, add }

// These give every key a hash of its own, with any tag.
type EvenHashing = Hashing where it is :good | :identity

// The ways that an entry can come to be under its key.
type Arrival = insert_new | find_or_reserve | insert_all | change_key

fn Arrival.add(self, edit index: HashIndex<Int>, hashing: Hashing, key: Int) {
  hash = hashing.of(key)
  match self {
    :insert_new => add(edit index, hashing, key)
    :find_or_reserve => _ = index.find_or_reserve(hash, key, at => at == key, at => hashing.of(at))
    :insert_all => index.insert_all(hash, [key], at => hashing.of(at))
    :change_key => {
      index.insert_new(0, key, at => hashing.of(at))
      index.change_key(key, 0, hash, at => hashing.of(at))
    }
  }
}

// What happens to every index once it has its keys.
type Ending = nothing | cleaning | growth

// Every index has a batch under this hash for a moment, so they all end with the same calls.
const passing_hash: u64 = 12_345

fn Ending.apply(self, edit index: HashIndex<Int>, hashing: Hashing) {
  if self is :nothing { return }
  count = if self is :growth { 2 * index.capacity() } else { index.capacity() - index.size() }
  index.insert_all(passing_hash, List.filled_by(count, at => -1 - at), at => hashing.of(at))
  _ = index.remove_all(passing_hash, at => at < 0)
  index.clean_up(at => hashing.of(at))
}

// The positions, in the order that `remap` or else `each` comes to them.
fn walk_order(edit index: HashIndex<Int>, should_remap: Bool) -> List<Int> {
  if not should_remap { return visited(index) }
  var positions = List<Int>()
  index.remap(at => {
    positions.push(at)
    at
  })

  positions
}

// How many records a lookup compares on average, once these have been copied to a new index.
fn mean_compared(sample: [Int], hashing: Hashing) -> F64 {
  var index = HashIndex<Int>.new(), compared = 0
  for key in sample { add(edit index, hashing, key) }
  for key in sample {
    expect index.find(hashing.of(key), at => {
      compared += 1
      at == key
    }) == key
  }

  F64(compared) / F64(sample.size)
}

type SourceSize = Int where 200 <= it <= 800
type SampleSize = Int where 5 <= it <= 40

test "samples from many indexes spread out in one" (
  hashing: EvenHashing,
  arrival: Arrival,
  ending: Ending,
  source_size: SourceSize,
  sample_size: SampleSize,
  should_remap: Bool,
  seed: u64,
) {
  var sample = List<Int>(), next_key = 1 + random.new(seed).below(1 << 40)
  for _ in 0..100 {
    var index = HashIndex<Int>.new()
    for key in next_key..next_key + source_size { arrival.add(edit index, hashing, key) }
    next_key += source_size
    ending.apply(edit index, hashing)
    sample.extend(walk_order(edit index, should_remap)[..sample_size])
  }

  expect mean_compared(sample, hashing) < 1.5
}

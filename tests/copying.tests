// Tries that entries don't pile up when they're copied in the order of a visit. The same is tried
// at full size in test/optimized/copying.stet.
import hashindex { HashIndex, index_over }
import random
import /src/group { empty }
import /src/path { Probe }
import /src/slots { Slots }
import /test/helpers { visited }
import ./fixtures { Hashing, add, filled }

// The positions, in the order that `remap` or else `each` comes to them.
fn walk_order(edit index: HashIndex<Int>, should_remap: Bool) -> List<Int> {
  if not should_remap { return visited(index) }
  var positions = List<Int>()
  index.remap(at => {
    positions.push(at)
    at
  })

  positions
}

test "a sample that's copied in the order of each hashes and compares few records" {
  var sample = HashIndex<Int>.new(), hashed = 0, compared = 0
  for key in visited(filled(:good, 50_000))[..1000] {
    _ = sample.find_or_reserve(
      Hashing.good.of(key),
      key,
      at => {
        compared += 1
        at == key
      },
      at => {
        hashed += 1
        Hashing.good.of(at)
      },
    )
  }

  // The keys below 1000 take 26 hashes and 37 comparisons.
  expect sample.size() == 1000 and hashed < 100 and compared < 100
}

// These give every key a hash of its own, with any tag.
type EvenHashing = Hashing where it is :good | :identity

// The ways that an entry can come to be under its key.
type Arrival = insert_new | find_or_reserve | insert_all | change_key

fn Arrival.add(self, edit index: HashIndex<Int>, hashing: Hashing, key: Int) {
  hash = hashing.of(key)
  match self {
    :insert_new => add(edit index, hashing, key)
    :find_or_reserve => _ = index.find_or_reserve(hash, key, at => at == key, at => hashing.of(at))
    :insert_all => index.insert_all(hash, [key], at => hashing.of(at))
    :change_key => {
      index.insert_new(0, key, at => hashing.of(at))
      index.change_key(key, 0, hash, at => hashing.of(at))
    }
  }
}

// What happens to every index once it has its keys.
type Ending = nothing | cleaning | growth

// Every index has a batch under this hash for a moment, so they all end with the same calls.
const passing_hash: u64 = 12_345

fn Ending.apply(self, edit index: HashIndex<Int>, hashing: Hashing) {
  if self is :nothing { return }
  count = if self is :growth { 2 * index.capacity() } else { index.capacity() - index.size() }
  index.insert_all(passing_hash, List.filled_by(count, at => -1 - at), at => hashing.of(at))
  _ = index.remove_all(passing_hash, at => at < 0)
  index.clean_up(at => hashing.of(at))
}

// How many records a lookup compares on average, once these have been copied to a new index.
fn mean_compared(sample: [Int], hashing: Hashing) -> F64 {
  var index = HashIndex<Int>.new(), compared = 0
  for key in sample { add(edit index, hashing, key) }
  for key in sample {
    expect index.find(hashing.of(key), at => {
      compared += 1
      at == key
    }) == key
  }

  F64(compared) / F64(sample.size)
}

type SourceSize = Int where 200 <= it <= 800
type SampleSize = Int where 5 <= it <= 40

test "samples from many indexes spread out in one" (
  hashing: EvenHashing,
  arrival: Arrival,
  ending: Ending,
  source_size: SourceSize,
  sample_size: SampleSize,
  should_remap: Bool,
  seed: u64,
) {
  var sample = List<Int>(), next_key = 1 + random.new(seed).below(1 << 40)
  for _ in 0..100 {
    var index = HashIndex<Int>.new()
    for key in next_key..next_key + source_size { arrival.add(edit index, hashing, key) }
    next_key += source_size
    ending.apply(edit index, hashing)
    sample.extend(walk_order(edit index, should_remap)[..sample_size])
  }

  expect mean_compared(sample, hashing) < 1.5
}

// The rest build a table directly, since they look at each entry's home.
test "entries that are copied from a large table don't pile up in a small one" {
  var large = Slots<Int>.new(1024), counts = [0; 16]
  for key in 0..1024 * 13 { large.add(u64(key), key) }
  var index = index_over(large)
  for key in walk_order(edit index, each(false, true))[..1600] {
    counts[Probe(u64(key), 16).group] += 1
  }

  expect counts.all(count => count <= 150)
}

type Doublings = Int where 1 <= it <= 7
type GroupLoad = Int where 1 <= it <= 16

// Each group is home to the same number of entries, so only the walk's order can make a pile.
test "at no point in a walk is one home of a smaller table a full group ahead of another" (
  doublings: Doublings,
  load: GroupLoad,
  should_remap: Bool,
  seed: u64,
) {
  groups = 1 << doublings
  var large = Slots<Int>.new(groups), hashes = List<u64>(), hash = seed
  while large.live < load * groups {
    hash +%= 1
    if large.tags[Probe(hash, groups).group].count(byte => byte != empty) < load {
      large.add(hash, hashes.size)
      hashes.push(hash)
    }
  }

  var index = index_over(large)
  order = walk_order(edit index, should_remap)
  for halvings in 1..=doublings {
    var counts = List.filled(groups >> halvings, 0)
    for at in order {
      home = Probe(hashes[at], counts.size).group
      counts[home] += 1
      expect counts[home] <= (try counts.min()) + 16
    }
  }
}

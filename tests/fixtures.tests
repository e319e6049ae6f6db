// The indexes that tests start from, and the checks that several of them make. The helpers that a
// program can use too are in test/helpers.stet.
import hashindex { HashIndex }
import splitmix
import /test/helpers { BadRead, Disk, counts, visited }

// In many tests a record's key is its position, and this is how keys are hashed.
pub type Hashing = good | identity | same_tag | three_values | five_with_one_tag | constant

pub fn Hashing.of(self, key: Int) -> u64 {
  match self {
    :good => splitmix.mix(u64(key))
    :identity => u64(key)
    :same_tag => u64(key) << 8
    :three_values => u64(key % 3)
    :five_with_one_tag => u64(key % 5) << 8
    :constant => u64.max_value()
  }
}

pub fn add(edit index: HashIndex<Int>, hashing: Hashing, key: Int) {
  index.insert_new(hashing.of(key), key, at => hashing.of(at))
}

pub fn drop(edit index: HashIndex<Int>, hashing: Hashing, key: Int) -> Int? {
  index.remove(hashing.of(key), at => at == key)
}

pub fn holds(index: HashIndex<Int>, hashing: Hashing, key: Int) -> Bool {
  index.find(hashing.of(key), at => at == key) == key
}

// An index of the keys below `count`.
pub fn filled(hashing: Hashing, count: Int) -> HashIndex<Int> {
  index_of(List.filled_by(count, key => hashing.of(key)))
}

// An index that has each position under its hash, added one at a time.
pub fn index_of(hashes: [u64], capacity: Size = 0) -> HashIndex<Int> {
  var index = HashIndex<Int>.new(capacity)
  for position, hash in hashes { index.insert_new(hash, position, at => hashes[at]) }
  index
}

// Positions 0 to 103, at capacity and all under the hash 7. Then the first few are removed.
pub fn full_index(removed: Int = 0) -> HashIndex<Int> {
  var index = index_of(List.filled(104, u64(7)), capacity: 104)
  for position in 0..removed { expect index.remove(7, at => at == position) == position }
  index
}

// The failure of a `hash_of` that never gives a hash.
pub data NoHash {}

// All that a caller can see of an index without giving it a hash.
pub fn snapshot(index: HashIndex<Int>) -> ((Int, Int, Int), List<Int>) {
  (counts(index), visited(index))
}

// The records that a lookup of each hash compares, in order, if none of them matches.
fn compared(index: HashIndex<Int>, hashes: [u64]) -> List<List<Int>> {
  hashes.map(hash => {
    var positions = List<Int>()
    _ = index.find(hash, at => {
      positions.push(at)
      false
    })

    positions
  })
}

// Makes a call until it succeeds, failing each of its reads in turn. Each failure has to be that
// read's own, and change neither the snapshot nor a lookup of any of these hashes. Returns the
// positions that were read once none failed.
pub fn fail_each_read(
  edit index: HashIndex<Int>,
  hashes: [u64],
  call: fn(edit HashIndex<Int>, edit Disk) fails BadRead,
) -> List<Int> {
  before = (snapshot(index), compared(index, hashes))
  var disk = Disk { bad_read: 0 }
  loop {
    {
      call(edit index, edit disk)
      return disk.asked
    } catch BadRead { number } {
      expect number == disk.bad_read and disk.asked.size == number + 1
      expect (snapshot(index), compared(index, hashes)) == before
      disk = Disk { bad_read: number + 1 }
    }
  }
}

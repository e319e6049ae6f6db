// Rules about several calls together. This file is only here for its proofs, and the package's
// users can't import it.

import ./hashindex { HashIndex, count_covers_every_entry }
import ./src/group { tag_of }
import ./src/slots { Slots, no_free_slot }

// A key brings its own hash, so the proofs cover every hash function, however poor.
pub data Key { name: Int, hash: u64 }

// A list and its index, kept together in the way that the README asks. Its closures panic if
// they're given a position that has no record, or asked to compare a record with another tag. So
// each `never panics` also proves that the index does neither.
pub type IndexedList { keys: List<Key>, index: HashIndex<Int> }
  // Each record has one entry, and there are no others.
  claim every hash: u64 {
    every at: Int {
      @index.count(hash, at) == Int(0 <= at < @keys.size and @keys[at].hash == hash)
    }
  }
  // No key is stored twice.
  claim every later in 0..@keys.size {
    every earlier in 0..later { @keys[earlier] != @keys[later] }
  }

pub fn IndexedList.new(capacity: Size) -> IndexedList {
  claim never panics
  claim terminates

  IndexedList { keys: [], index: HashIndex<Int>.new(capacity) }
}

// Whatever has been added, removed or moved, a lookup agrees with a search of the whole list.
pub fn IndexedList.find(self, key: Key) -> Int? {
  claim result == @keys.find(key)
  claim never panics
  claim terminates

  proof count_covers_every_entry(@index)
  @index.find(key.hash, at => is_same_key(@keys[at], key))
}

pub fn IndexedList.add(edit self, key: Key) {
  claim @keys == if (old @keys).has(key) { old @keys } else { old @keys + [key] }
  claim never panics
  claim terminates

  proof count_covers_every_entry(@index)
  lookup = @index.find_or_reserve(
    key.hash,
    @keys.size,
    at => is_same_key(@keys[at], key),
    at => @keys[at].hash,
  )
  if lookup is :reserved { @keys.push(key) }
}

// Adds a key while only some records can be read. The list's claims hold however this ends, so no
// number of failures loses a record. That it only reads records that exist is left to the tests.
pub fn IndexedList.add_from_disk(edit self, key: Key, readable: [Bool]) {
  claim @keys == if fails or (old @keys).has(key) { old @keys } else { old @keys + [key] }
  claim never panics except [read_key]
  claim terminates

  proof count_covers_every_entry(@index)
  lookup = @index.find_or_reserve(
    key.hash,
    @keys.size,
    at => is_same_key(read_key(@keys, at, readable), key),
    at => read_key(@keys, at, readable).hash,
  )
  if lookup is :reserved { @keys.push(key) }
}

// The last record fills the gap.
pub fn IndexedList.swap_remove(edit self, key: Key) {
  claim succeeds
  claim @keys
    == if (old @keys).find(key) is some(gap) { (old @keys).swap_removed(gap) } else { old @keys }
  claim never panics
  claim terminates

  proof count_covers_every_entry(@index)
  gap = @index.remove(key.hash, at => is_same_key(@keys[at], key)) else return
  _ = @keys.swap_remove(gap)
  if gap < @keys.size { @index.move(@keys[gap].hash, @keys.size, gap) }
}

// The records after the gap all move down.
pub fn IndexedList.remove_at(edit self, gap: Size) {
  require gap < @keys.size
  claim @keys == (old @keys).without(gap)
  claim never panics
  claim terminates

  proof count_covers_every_entry(@index)
  @index.remap(at => {
    _ = @keys[at]
    if at == gap { none } else if at > gap { at - 1 } else { at }
  })

  _ = @keys.remove(gap)
}

pub fn IndexedList.swap(edit self, first: Size, second: Size) {
  require first < @keys.size, second < @keys.size
  claim succeeds
  claim @keys
    == (old @keys).with_item_at(first, (old @keys)[second]).with_item_at(second, (old @keys)[first])
  claim never panics
  claim terminates

  @index.swap(@keys[first].hash, first, @keys[second].hash, second)
  @keys.swap(first, second)
}

// The new key is stored first. The list's claim then says that the record has just one entry.
pub fn IndexedList.change_key(edit self, position: Size, key: Key) {
  require position < @keys.size, not @keys.has(key)
  claim succeeds
  claim @keys == (old @keys).with_item_at(position, key)
  claim never panics
  claim terminates

  proof count_covers_every_entry(@index)
  old_key = replace(edit @keys[position], key)
  prove @index.has_once(old_key.hash, position)
  prove every hash: u64 {
    every at: Int {
      if @index.has(hash, at) { 0 <= at < @keys.size }
    }
  }

  @index.change_key(position, old_key.hash, key.hash, at => {
    if at == position { panic("the record that's changing was hashed") }
    @keys[at].hash
  })
}

pub fn IndexedList.clean_up(edit self) {
  claim @keys == old @keys and @index.deletion_markers() == 0
  claim never allocates
  claim never panics
  claim terminates

  proof count_covers_every_entry(@index)
  @index.clean_up(at => @keys[at].hash)
}

pub fn IndexedList.clean_up_from_disk(edit self, readable: [Bool]) {
  claim @keys == old @keys and (fails or @index.deletion_markers() == 0)
  claim never panics
  claim terminates

  proof count_covers_every_entry(@index)
  @index.clean_up(at => read_key(@keys, at, readable).hash)
}

// This also has the claim on `each` proved for Int positions.
pub fn IndexedList.walk(self) {
  claim never panics
  claim terminates

  proof count_covers_every_entry(@index)
  @index.each(at => { _ = @keys[at] })
}

// A list whose records may share a key. One that has been removed leaves a gap. Its closures panic
// in the same cases, and also if they're given a gap.
pub type SharedList { keys: List<Key?>, index: HashIndex<Int> }
  // Each record has one entry, and there are no others.
  claim every hash: u64 {
    every at: Int {
      @index.count(hash, at) == Int(@key_at(at) is some(key) and key.hash == hash)
    }
  }

pub spec fn SharedList.key_at(self, at: Int) -> Key? {
  if 0 <= at < @keys.size { @keys[at] } else { none }
}

pub fn SharedList.new(capacity: Size) -> SharedList {
  claim never panics
  claim terminates

  SharedList { keys: [], index: HashIndex<Int>.new(capacity) }
}

// It lists what a search of the whole list would. `wanted` says which of a key's records to accept,
// and those beyond its end can't be read.
pub fn SharedList.find_all(self, key: Key, wanted: [Bool]) -> List<Int> {
  claim if succeeds { result.is_sorted() }
  claim if succeeds {
    every at: Int {
      result.count_of(at) == Int(@key_at(at) == key and wanted.get(at) == true)
    }
  }

  claim never panics
  claim terminates

  proof count_covers_every_entry(@index)
  @index.find_all(key.hash, at => is_wanted(@keys, at, key, wanted))
}

pub fn SharedList.count(self, key: Key, wanted: [Bool]) -> Size {
  claim never allocates
  claim never panics
  claim terminates

  proof count_covers_every_entry(@index)
  @index.count_all(key.hash, at => is_wanted(@keys, at, key, wanted))
}

// The list's claim holds however this ends, so every other record can still be found.
pub fn SharedList.remove_all(edit self, key: Key, wanted: [Bool]) {
  claim every at: Int {
    is_taken = succeeds and (old self).key_at(at) == key and wanted.get(at) == true
    @key_at(at) == if is_taken { none } else { (old self).key_at(at) }
  }

  claim never panics
  claim terminates

  proof count_covers_every_entry(@index)
  gone = @index.remove_all(key.hash, at => is_wanted(@keys, at, key, wanted))
  @keys = List.filled_by(@keys.size, at => if gone.has(at) { none } else { @keys[at] })
}

// The records are stored afterward, so reading one of them would panic. That the table has room for
// them is left to `make_any_call`.
pub fn SharedList.add_all(edit self, key: Key, count: Size, readable: [Bool]) {
  claim every at: Int {
    is_new = succeeds and old @keys.size <= at < old @keys.size + count
    @key_at(at) == if is_new { key } else { (old self).key_at(at) }
  }

  claim never panics except [no_free_slot, Slots.count_entry]
  claim terminates

  proof count_covers_every_entry(@index)
  batch = List.filled_by(count, at => @keys.size + at)
  @index.insert_all(key.hash, batch, at => read_shared_key(@keys, at, readable).hash)
  proof run_has_each_once(batch, @keys.size)
  @keys.grow_by(count, key)
}

// The new key is stored afterward, and others may have it already. The list's claim holds however
// this ends, so a failed read loses no record. Which records it reads is left to the tests.
pub fn SharedList.change_key(edit self, position: Size, key: Key, readable: [Bool]) {
  require position < @keys.size, @keys[position] is not none
  claim every at: Int {
    @key_at(at) == if succeeds and at == position { key } else { (old self).key_at(at) }
  }

  claim never panics
  claim terminates

  old_key = @keys[position] else never
  @index.change_key(position, old_key.hash, key.hash, at => {
    if readable.get(at) != true or not 0 <= at < @keys.size { fail Unreadable {} }
    (@keys[at] else fail Unreadable {}).hash
  })

  @keys[position] = key
}

proof fn run_has_each_once(run: [Int], first: Int) {
  require every offset, at in run { at == first + offset }
  decreases run.size
  claim every at: Int { run.count_of(at) == Int(first <= at < first + run.size) }

  if run.size > 0 { run_has_each_once(run[..run.size - 1], first) }
}

fn is_wanted(keys: [Key?], at: Int, key: Key, wanted: [Bool]) -> Bool {
  is_same = is_same_key(keys[at] else panic("a gap was compared"), key)
  (wanted.get(at) else fail Unreadable {}) and is_same
}

fn read_shared_key(keys: [Key?], at: Int, readable: [Bool]) -> Key {
  key = keys[at] else panic("a gap was hashed")
  if readable.get(at) == true { key } else { fail Unreadable {} }
}

fn read_key(keys: [Key], at: Int, readable: [Bool]) -> Key {
  key = keys[at]
  if readable.get(at) == true { key } else { fail Unreadable {} }
}

fn is_same_key(stored: Key, wanted: Key) -> Bool {
  require tag_of(stored.hash) == tag_of(wanted.hash)

  stored == wanted
}

// What a caller's functions say about a position. None of it has to be true.
pub data Answers { is_match: Bool?, hash: u64?, new_position: u32? }

pub data Unreadable {}

pub type Call =
  | find(u64)
  | find_or_reserve(u64, u32)
  | insert_new(u64, u32)
  | remove(u64)
  | find_all(u64)
  | count_all(u64)
  | insert_all(u64, List<u32>)
  | remove_all(u64)
  | change_key(u32, u64, u64)
  | move(u64, u32, u32)
  | swap(u64, u32, u64, u32)
  | remap
  | clean_up
  | each

// Even a caller who breaks the README's rules can't make a call panic, hang or fail halfway. This
// also has each call's own claims proved for u32 positions, whatever its functions return.
pub fn make_any_call(edit index: HashIndex<u32>, call: Call, answers: [Answers]) {
  claim if fails { identical(index, old index) }
  claim never panics
  claim terminates

  match call {
    :find(hash) => _ = index.find(hash, at => is_match(answers, at))
    :find_or_reserve(hash, position) => _ = index.find_or_reserve(
      hash,
      position,
      at => is_match(answers, at),
      at => hash_for(answers, at),
    )
    :insert_new(hash, position) => index.insert_new(hash, position, at => hash_for(answers, at))
    :remove(hash) => _ = index.remove(hash, at => is_match(answers, at))
    :find_all(hash) => _ = index.find_all(hash, at => is_match(answers, at))
    :count_all(hash) => _ = index.count_all(hash, at => is_match(answers, at))
    :insert_all(hash, positions) => index.insert_all(hash, positions, at => hash_for(answers, at))
    :remove_all(hash) => _ = index.remove_all(hash, at => is_match(answers, at))
    :change_key(position, old_hash, new_hash) =>
      index.change_key(position, old_hash, new_hash, at => hash_for(answers, at))
    :move(hash, from, to) => index.move(hash, from, to)
    :swap(first_hash, first, second_hash, second) =>
      index.swap(first_hash, first, second_hash, second)
    :remap => index.remap(at => answers.get(at)?.new_position)
    :clean_up => index.clean_up(at => hash_for(answers, at))
    :each => index.each(at => { _ = is_match(answers, at) })
  }
}

fn is_match(answers: [Answers], at: u32) -> Bool {
  answers.get(at)?.is_match else fail Unreadable {}
}

fn hash_for(answers: [Answers], at: u32) -> u64 { answers.get(at)?.hash else fail Unreadable {} }

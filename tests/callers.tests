// Tries the callers that the proofs leave out: those with other types of position, and those whose
// functions keep state or wait.
import hashindex { HashIndex }
import random
import tasks

// The record at `positions[key]` has that key. With three hashes, most entries are far from home.
fn hash_at<Position: Number>(positions: [Position], at: Position) -> u64 {
  u64((positions.find(at) else panic("{at} was never indexed")) % 3)
}

// Indexes the first half of the positions, removes every other one, and moves the rest to the
// second half. A half has to be a multiple of three, so that a record keeps its hash.
fn check_positions<Position: Number>(positions: [Position]) {
  half = positions.size / 2
  var index = HashIndex<Position>.new()
  for position in positions[..half] {
    index.insert_new(hash_at(positions, position), position, at => hash_at(positions, at))
  }

  for key, position in positions[..half] {
    if key % 2 == 0 {
      expect index.remove(hash_at(positions, position), at => at == position) == position
    } else {
      index.move(hash_at(positions, position), position, positions[half + key])
    }
  }

  expect index.deletion_markers() > 0
  index.clean_up(at => hash_at(positions, at))
  for key, position in positions {
    found = index.find(hash_at(positions, position), at => at == position)
    expect found == if key >= half and (key - half) % 2 == 1 { position } else { none }
  }
}

test "positions can be any kind of number" {
  check_positions(List.filled_by(240, key => u8(255 - key)))
  check_positions(List.filled_by(240, key => u16(key * 257)))
  check_positions(List.filled_by(240, key => u64.max_value() - u64(key)))
  check_positions(List.filled_by(240, key => i128(Int.min_value()) - key))
  check_positions(List.filled_by(240, key => F64(key) / 8.0))
}

test "functions that answer at random lose no position, and invent none" (seed: u64) {
  var rng = random.new(seed), index = HashIndex<Int>.new(), indexed = Set<Int>()
  for position in 0..600 {
    hash = u64(rng.below(8))
    index.insert_new(hash, position, at => {
      expect indexed.has(at)
      u64(rng.below(8))
    })

    indexed.add(position)
    if index.size() >= 104 and index.remove(hash, _ => rng.below(2) == 0) is some(removed) {
      expect indexed.swap_remove(removed)
    }

    if position % 100 == 0 { index.clean_up(_ => u64(rng.below(8))) }
  }

  expect index.size() == indexed.size
  index.each(at => { expect indexed.swap_remove(at) })
  expect indexed.is_empty()
}

fn read_slowly(position: Int) -> u64 {
  _ = tasks.sleep(1ms)
  u64(position)
}

test "matches and hash_of can wait" {
  var index = HashIndex<Int>.new()
  for step in 0..240 {
    key = u64(step % 120)
    lookup =
      index.find_or_reserve(key % 2, step, at => read_slowly(at) == key, at => read_slowly(at) % 2)

    expect lookup == if step < 120 { :reserved } else { :found(step - 120) }
  }
}

data Unreadable {}

fn is_key(position: Int, key: Int) -> Bool {
  if position < 0 { fail Unreadable {} }
  position == key
}

fn salted(position: Int, salt: u64) -> u64 { u64(position) ^ salt }

// Its list of failures shows that only `matches` adds to them.
fn reserve<E>(
  edit index: HashIndex<Int>,
  key: Int,
  matches: fn(Int) -> Bool fails E,
  hash_of: fn(Int) -> u64,
) fails E {
  _ = index.find_or_reserve(hash_of(key), key, matches, hash_of)
}

fn insert_and_clean(edit index: HashIndex<Int>, key: Int, hash_of: fn(Int) -> u64) fails nothing {
  index.insert_new(hash_of(key), key, hash_of)
  index.clean_up(hash_of)
}

test "a hash_of that can't fail adds no failure, however it's passed" {
  var index = HashIndex<Int>.new()
  stored = salted(_, 7)
  reserve(edit index, 0, at => is_key(at, 0), stored)
  insert_and_clean(edit index, 1, stored)
  expect index.find_or_reserve<Unreadable>(stored(2), 2, at => is_key(at, 2), stored) == :reserved
  expect index.size() == 3
}

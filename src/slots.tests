// Tries searching, adding and erasing, and the rules that every kind of change has to keep.
import random

// Eight groups that hold the positions below `count`, all under one hash.
fn crowded(hash: u64, count: Size) -> Slots<Int> {
  var slots = Slots<Int>.new(8)
  for position in 0..count { slots.add(hash, position) }
  slots
}

fn erase_position(edit slots: Slots<Int>, hash: u64, position: Int) {
  slots.erase(slots.find(hash, at => at == position) else panic("{position} is unreachable"))
}

fn check_counts(slots: Slots<Int>) {
  expect slots.live == slots.tags.sum(tags => tags.count(byte => byte < 254))
  expect slots.markers == slots.tags.sum(tags => tags.count(byte => byte == 254))
}

test "entries that overflow their group are found further on" (hash: u64) {
  slots = crowded(hash, 127)
  for position in 0..127 {
    expect slots.position(try slots.find(hash, at => at == position)) == position
  }

  expect slots.find(hash, at => at == 127) is none
}

test "erasing any one entry leaves the rest reachable" {
  var slots = crowded(7, 50)
  gone = each(0..50)
  erase_position(edit slots, 7, gone)
  for position in 0..50 {
    expect (slots.find(7, at => at == position) is none) == (position == gone)
  }
}

test "a search passes a group that has only markers" {
  var slots = crowded(7, 17)
  for position in 0..16 { erase_position(edit slots, 7, position) }
  expect slots.markers == 16
  expect slots.position(try slots.find(7, _ => true)) == 16
}

test "a search ends even if its tag has passed every group" {
  var slots = crowded(7, 100), compared = 0
  for edit overflow in slots.overflows { overflow.add(7) }
  found = slots.find(7, _ => {
    compared += 1
    false
  })

  expect found is none and compared == 100
  expect slots.find_all(7, _ => true).size == 100 and slots.count_all(7, _ => true) == 100
}

test "a group that has an empty slot needs no marker" {
  var slots = crowded(7, 15)
  erase_position(edit slots, 7, 3)
  expect slots.live == 14 and slots.markers == 0
}

test "a new entry takes a marker's slot" {
  var slots = crowded(7, 20)
  erase_position(edit slots, 7, 3)
  expect slots.markers == 1
  slots.add(7, 20)
  expect slots.live == 20 and slots.markers == 0
}

test "a key isn't plainly new if its tag is at its home, or has passed it" {
  var slots = Slots<Int>.new(8)
  expect slots.add_if_plainly_new(7, 0)
  expect not slots.add_if_plainly_new(7, 1)
  for position in 1..17 { slots.add(7, position) }
  for position in 0..16 { erase_position(edit slots, 7, position) }
  expect not slots.add_if_plainly_new(7, 17) and slots.live == 1
}

test "a search stops at the first group that its tag never passed" {
  // These all have the tag 0, and are too few to fill any group.
  var slots = Slots<Int>.new(8)
  for key in 0..40 { slots.add(u64(key) << 8, key) }
  for key in 40..80 {
    hash = u64(key) << 8
    _ = slots.find(hash, at => {
      expect Probe(u64(at) << 8, 8).group == Probe(hash, 8).group
      false
    })
  }
}

fn tidy(edit slots: Slots<Int>, should_grow: Bool, hash_of: fn(Int) -> u64) {
  if should_grow { slots.double(hash_of) } else { slots.clean(hash_of) }
}

test "cleaning and doubling forget the markers and overflows of entries that have gone" {
  var slots = crowded(7, 100)
  for position in 0..90 { erase_position(edit slots, 7, position) }
  expect slots.markers == 90 and slots.overflows.count(overflow => overflow.has(7)) == 6

  tidy(edit slots, each(false, true), _ => 7)
  expect slots.markers == 0 and slots.overflows.all(overflow => overflow == no_overflow)
}

test "the counts agree with the tag bytes through every kind of change" (seed: u64) {
  var rng = random.new(seed), slots = Slots<Int>.new(2), hashes = List<u64>()
  for round in 0..6 {
    while slots.live < 15 * slots.groups() {
      hash = seed +% u64(rng.below(20))
      if not slots.add_if_plainly_new(hash, hashes.size) { slots.add(hash, hashes.size) }
      hashes.push(hash)
    }

    check_counts(slots)
    slots.remap(at => if rng.below(3) == 0 { none } else { at })
    check_counts(slots)

    // Every third round leaves its markers for new entries to take.
    if round % 3 != 0 { tidy(edit slots, round % 3 == 1, at => hashes[at]) }
    check_counts(slots)
  }
}

import random
import /hashindex { index_over }
import /test/helpers { visited }

// Eight groups that hold the positions below `count`, all under one hash.
fn crowded(hash: u64, count: Size) -> Slots<Int> {
  var slots = Slots<Int>.new(8)
  for position in 0..count { slots.add(hash, position) }
  slots
}

test "entries that overflow their group are found further on" (hash: u64) {
  slots = crowded(hash, 127)
  for position in 0..127 {
    expect slots.position(try slots.find(hash, at => at == position)) == position
  }

  expect slots.find(hash, at => at == 127) is none
}

test "doubling keeps every entry" {
  var larger = crowded(7, 100)
  larger.double(_ => 7)
  expect larger.groups() == 16 and larger.live == 100
  for position in 0..100 { expect larger.find(7, at => at == position) is not none }
}

fn positions_by_slot(slots: Slots<Int>) -> List<List<Int>> {
  slots.entries.map(entries => entries.map(entry => entry.position))
}

test "placing hashed entries puts each where a search for room from its home would" (seed: u64) {
  var rng = random.new(seed), resumed = Slots<Int>.new(64), plain = Slots<Int>.new(64)
  hash_count = 1 + rng.below(6)
  hashes = List.filled_by(64 * 13, _ => seed +% u64(rng.below(hash_count)))
  resumed.place_hashed(List.filled_by(hashes.size, at => Entry<Int>.new(hashes[at], at)), hashes)
  for position, hash in hashes { plain.add(hash, position) }

  expect resumed.tags == plain.tags and resumed.clues == plain.clues
  expect resumed.overflows == plain.overflows
  expect positions_by_slot(resumed) == positions_by_slot(plain)
}

fn erase_position(edit slots: Slots<Int>, hash: u64, position: Int) {
  slots.erase(slots.find(hash, at => at == position) else panic("{position} is unreachable"))
}

test "erasing any one entry leaves the rest reachable" {
  var slots = crowded(7, 50)
  gone = each(0..50)
  erase_position(edit slots, 7, gone)
  for position in 0..50 {
    expect (slots.find(7, at => at == position) is none) == (position == gone)
  }
}

test "rebuilding keeps every entry and no marker, and hashes each record once, in order" {
  var slots = crowded(7, 100), asked = List<Int>()
  for position in 0..20 { erase_position(edit slots, 7, position) }
  slots.rebuild(64, at => {
    asked.push(at)
    7
  })

  expect slots.groups() == 64 and slots.live == 80 and slots.markers == 0
  check_counts(slots)
  expect asked == List.filled_by(80, at => 20 + at)
  expect slots.sorted_positions(slots.find_all(7, _ => true)) == asked
}

test "a search passes a group that has only markers" {
  var slots = crowded(7, 17)
  for position in 0..16 { erase_position(edit slots, 7, position) }
  expect slots.markers == 16
  expect slots.position(try slots.find(7, _ => true)) == 16
}

test "a search ends even if its tag has passed every group" {
  var slots = crowded(7, 100), compared = 0
  for edit overflow in slots.overflows { overflow.add(7) }
  found = slots.find(7, _ => {
    compared += 1
    false
  })

  expect found is none and compared == 100
  expect slots.find_all(7, _ => true).size == 100 and slots.count_all(7, _ => true) == 100
}

test "a group that has an empty slot needs no marker" {
  var slots = crowded(7, 15)
  erase_position(edit slots, 7, 3)
  expect slots.live == 14 and slots.markers == 0
}

test "a new entry takes a marker's slot" {
  var slots = crowded(7, 20)
  erase_position(edit slots, 7, 3)
  expect slots.markers == 1
  slots.add(7, 20)
  expect slots.live == 20 and slots.markers == 0
}

test "a key isn't plainly new if its tag is at its home, or has passed it" {
  var slots = Slots<Int>.new(8)
  expect slots.add_if_plainly_new(7, 0)
  expect not slots.add_if_plainly_new(7, 1)
  for position in 1..17 { slots.add(7, position) }
  for position in 0..16 { erase_position(edit slots, 7, position) }
  expect not slots.add_if_plainly_new(7, 17) and slots.live == 1
}

data Unreadable {}

// Cleaning takes another route if `hash_of` can fail, whether or not it does.
fn clean(edit slots: Slots<Int>, can_fail: Bool, hash_of: fn(Int) -> u64) {
  if can_fail {
    slots.clean(at => if at >= 0 { hash_of(at) } else { fail Unreadable {} })
  } else {
    slots.clean(hash_of)
  }
}

test "cleaning brings an entry back to the start of its path" {
  var slots = crowded(7, 33)
  for position in 0..32 { erase_position(edit slots, 7, position) }
  clean(edit slots, each(false, true), _ => 7)
  expect (try slots.find(7, at => at == 32)).group == Probe(7, 8).group
}

// With so few hashes the paths cross, and many entries are too far from home to retrace.
test "cleaning keeps every entry and no marker" (seed: u64, can_fail: Bool) {
  var rng = random.new(seed), slots = Slots<Int>.new(8)
  hashes = List.filled_by(127, _ => seed +% u64(rng.below(5)))
  is_kept = List.filled_by(127, _ => rng.below(4) != 0)
  for position, hash in hashes { slots.add(hash, position) }
  for position, hash in hashes {
    if not is_kept[position] { erase_position(edit slots, hash, position) }
  }

  clean(edit slots, can_fail, at => hashes[at])
  expect slots.markers == 0 and slots.tags.all(tags => not tags.has(deleted))
  expect slots.tags.sum(tags => tags.count(byte => byte != empty)) == is_kept.count(kept => kept)
  for position, hash in hashes {
    expect (slots.find(hash, at => at == position) is not none) == is_kept[position]
  }
}

fn tidy(edit slots: Slots<Int>, should_grow: Bool, hash_of: fn(Int) -> u64) {
  if should_grow { slots.double(hash_of) } else { slots.clean(hash_of) }
}

test "cleaning and doubling forget the markers and overflows of entries that have gone" {
  var slots = crowded(7, 100)
  for position in 0..90 { erase_position(edit slots, 7, position) }
  expect slots.markers == 90 and slots.overflows.count(overflow => overflow.has(7)) == 6

  tidy(edit slots, each(false, true), _ => 7)
  expect slots.markers == 0 and slots.overflows.all(overflow => overflow == no_overflow)
}

// The overflows that the table's entries need, where they are now.
fn needed_overflows(slots: Slots<Int>, hashes: [u64]) -> List<Overflow> {
  var needed = List.filled(slots.groups(), no_overflow)
  for group, tags in slots.tags {
    for lane in live_lanes(tags) {
      var probe = Probe(hashes[slots.position(Slot { group, lane })], slots.groups())
      while probe.group != group {
        needed[probe.group].add(tags[lane])
        probe.advance(slots.groups())
      }
    }
  }

  needed
}

test "cleaning leaves no overflow unless an entry that remains had passed that group" (
  seed: u64,
  can_fail: Bool,
) {
  var rng = random.new(seed), slots = Slots<Int>.new(16)
  hash_count = 1 + rng.below(60)
  hashes = List.filled_by(16 * 14, _ => seed +% u64(rng.below(hash_count)))
  for position, hash in hashes { slots.add(hash, position) }
  slots.remap(at => if rng.below(4) == 0 { none } else { at })

  needed = needed_overflows(slots, hashes)
  clean(edit slots, can_fail, at => hashes[at])
  for group, overflow in slots.overflows {
    for tag in u8(0)..16 { expect needed[group].has(tag) or not overflow.has(tag) }
  }
}

// How many strides each position's entry is from its home.
fn strides_from_home(slots: Slots<Int>, hashes: [u64]) -> Map<Int, Int> {
  var strides = Map<Int, Int>()
  for group, tags in slots.tags {
    for lane in live_lanes(tags) {
      position = slots.position(Slot { group, lane })
      var probe = Probe(hashes[position], slots.groups())
      while probe.group != group { probe.advance(slots.groups()) }
      strides[position] = probe.stride
    }
  }

  strides
}

// A few keys with two tags fill the table, so their paths cross, and are long enough to be
// gathered. Then a run of positions goes, and some others.
fn with_long_paths(edit rng: random.Rng) -> (Slots<Int>, List<u64>) {
  (first_hash, hash_count) = (u64(rng.below(1 << 40)), 1 + rng.below(3))
  hashes = List.filled_by(128 * 14, _ => first_hash + 128 * u64(rng.below(hash_count)))
  var slots = Slots<Int>.new(128)
  for position, hash in hashes { slots.add(hash, position) }

  (gap, width) = (rng.below(hashes.size), rng.below(400))
  slots.remap(at => if gap <= at < gap + width or rng.below(20) == 0 { none } else { at })
  (slots, hashes)
}

test "cleaning long paths keeps every entry, and takes none further from home" (
  seed: u64,
  can_fail: Bool,
) {
  var rng = random.new(seed)
  var (slots, hashes) = with_long_paths(edit rng)
  (before, needed) = (strides_from_home(slots, hashes), needed_overflows(slots, hashes))
  clean(edit slots, can_fail, at => hashes[at])

  check_counts(slots)
  expect slots.markers == 0 and slots.live == before.size
  for position, strides in strides_from_home(slots, hashes) { expect strides <= before[position] }
  for hash in Set.of(hashes) {
    expect slots.sorted_positions(slots.find_all(hash, at => hashes[at] == hash))
      == before.keys().filter(at => hashes[at] == hash).sorted()
  }

  for group, overflow in slots.overflows {
    for tag in u8(0)..16 { expect needed[group].has(tag) or not overflow.has(tag) }
  }
}

test "cleaning long paths loses no position, though the hashes are given at random" (
  seed: u64,
  can_fail: Bool,
) {
  var rng = random.new(seed)
  var (slots, hashes) = with_long_paths(edit rng)
  before = visited(index_over(slots)).sorted()
  clean(edit slots, can_fail, at => if rng.below(4) == 0 { hashes[at] + 128 } else { hashes[at] })

  check_counts(slots)
  expect slots.markers == 0 and visited(index_over(slots)).sorted() == before
}

test "a search stops at the first group that its tag never passed" {
  // These all have the tag 0, and are too few to fill any group.
  var slots = Slots<Int>.new(8)
  for key in 0..40 { slots.add(u64(key) << 8, key) }
  for key in 40..80 {
    hash = u64(key) << 8
    _ = slots.find(hash, at => {
      expect Probe(u64(at) << 8, 8).group == Probe(hash, 8).group
      false
    })
  }
}

fn check_counts(slots: Slots<Int>) {
  expect slots.live == slots.tags.sum(tags => tags.count(byte => byte < 254))
  expect slots.markers == slots.tags.sum(tags => tags.count(byte => byte == 254))
}

test "the counts agree with the tag bytes through every kind of change" (seed: u64) {
  var rng = random.new(seed), slots = Slots<Int>.new(2), hashes = List<u64>()
  for round in 0..6 {
    while slots.live < 15 * slots.groups() {
      hash = seed +% u64(rng.below(20))
      if not slots.add_if_plainly_new(hash, hashes.size) { slots.add(hash, hashes.size) }
      hashes.push(hash)
    }

    check_counts(slots)
    slots.remap(at => if rng.below(3) == 0 { none } else { at })
    check_counts(slots)

    // Every third round leaves its markers for new entries to take.
    if round % 3 != 0 { tidy(edit slots, round % 3 == 1, at => hashes[at]) }
    check_counts(slots)
  }
}

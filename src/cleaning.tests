// Tries both routes of a cleaning. The other helpers are in slots.tests.
import random
import /hashindex { index_over }
import /test/helpers { fallible, visited }

fn clean(edit slots: Slots<Int>, can_fail: Bool, hash_of: fn(Int) -> u64) {
  if can_fail { slots.clean(at => fallible(hash_of(at))) } else { slots.clean(hash_of) }
}

test "cleaning brings an entry back to the start of its path" {
  var slots = crowded(7, 33)
  for position in 0..32 { erase_position(edit slots, 7, position) }
  clean(edit slots, each(false, true), _ => 7)
  expect (try slots.find(7, at => at == 32)).group == Probe(7, 8).group
}

// With so few hashes the paths cross, and many entries are too far from home to retrace.
test "cleaning keeps every entry and no marker" (seed: u64, can_fail: Bool) {
  var rng = random.new(seed), slots = Slots<Int>.new(8)
  hashes = List.filled_by(127, _ => seed +% u64(rng.below(5)))
  is_kept = List.filled_by(127, _ => rng.below(4) != 0)
  for position, hash in hashes { slots.add(hash, position) }
  for position, hash in hashes {
    if not is_kept[position] { erase_position(edit slots, hash, position) }
  }

  clean(edit slots, can_fail, at => hashes[at])
  expect slots.markers == 0 and slots.tags.all(tags => not tags.has(deleted))
  expect slots.tags.sum(tags => tags.count(byte => byte != empty)) == is_kept.count(kept => kept)
  for position, hash in hashes {
    expect (slots.find(hash, at => at == position) is not none) == is_kept[position]
  }
}

// For each position, the groups that lie between its entry and its home, starting with the home.
fn groups_passed(slots: Slots<Int>, hashes: [u64]) -> Map<Int, List<Size>> {
  var passed = Map<Int, List<Size>>()
  for group, tags in slots.tags {
    for lane in live_lanes(tags) {
      position = slots.position(Slot { group, lane })
      var probe = Probe(hashes[position], slots.groups()), groups = List<Size>()
      while probe.group != group {
        groups.push(probe.group)
        probe.advance(slots.groups())
      }

      passed[position] = groups
    }
  }

  passed
}

// The table has no overflow but those that these entries would have left.
fn check_overflows(slots: Slots<Int>, passed: Map<Int, List<Size>>, hashes: [u64]) {
  var needed = List.filled(slots.groups(), no_overflow)
  for position, groups in passed {
    for group in groups { needed[group].add(tag_of(hashes[position])) }
  }

  for group, overflow in slots.overflows {
    for tag in u8(0)..16 { expect needed[group].has(tag) or not overflow.has(tag) }
  }
}

test "cleaning leaves no overflow unless an entry that remains had passed that group" (
  seed: u64,
  can_fail: Bool,
) {
  var rng = random.new(seed), slots = Slots<Int>.new(16)
  hash_count = 1 + rng.below(60)
  hashes = List.filled_by(16 * 14, _ => seed +% u64(rng.below(hash_count)))
  for position, hash in hashes { slots.add(hash, position) }
  slots.remap(at => if rng.below(4) == 0 { none } else { at })

  before = groups_passed(slots, hashes)
  clean(edit slots, can_fail, at => hashes[at])
  check_overflows(slots, before, hashes)
}

// A few keys with two tags fill the table, so their paths cross, and are long enough to be
// gathered. Then a run of positions goes, and some others.
fn with_long_paths(edit rng: random.Rng) -> (Slots<Int>, List<u64>) {
  (first_hash, hash_count) = (u64(rng.below(1 << 40)), 1 + rng.below(3))
  hashes = List.filled_by(128 * 14, _ => first_hash + 128 * u64(rng.below(hash_count)))
  var slots = Slots<Int>.new(128)
  for position, hash in hashes { slots.add(hash, position) }

  (gap, width) = (rng.below(hashes.size), rng.below(400))
  slots.remap(at => if gap <= at < gap + width or rng.below(20) == 0 { none } else { at })
  (slots, hashes)
}

test "cleaning long paths keeps every entry, and takes none further from home" (
  seed: u64,
  can_fail: Bool,
) {
  var rng = random.new(seed)
  var (slots, hashes) = with_long_paths(edit rng)
  before = groups_passed(slots, hashes)
  clean(edit slots, can_fail, at => hashes[at])

  check_counts(slots)
  expect slots.markers == 0 and slots.live == before.size
  for position, groups in groups_passed(slots, hashes) {
    expect groups.size <= before[position].size
  }

  for hash in Set.of(hashes) {
    expect slots.sorted_positions(slots.find_all(hash, at => hashes[at] == hash))
      == before.keys().filter(at => hashes[at] == hash).sorted()
  }

  check_overflows(slots, before, hashes)
}

test "cleaning long paths loses no position, though the hashes are given at random" (
  seed: u64,
  can_fail: Bool,
) {
  var rng = random.new(seed)
  var (slots, hashes) = with_long_paths(edit rng)
  before = visited(index_over(slots)).sorted()
  clean(edit slots, can_fail, at => if rng.below(4) == 0 { hashes[at] + 128 } else { hashes[at] })

  check_counts(slots)
  expect slots.markers == 0 and visited(index_over(slots)).sorted() == before
}

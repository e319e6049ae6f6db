// Tries growing a table. The helpers are in slots.tests.
import random

test "doubling keeps every entry" {
  var larger = crowded(7, 100)
  larger.double(_ => 7)
  expect larger.groups() == 16 and larger.live == 100
  for position in 0..100 { expect larger.find(7, at => at == position) is not none }
}

test "rebuilding keeps every entry and no marker, and hashes each record once, in order" {
  var slots = crowded(7, 100), asked = List<Int>()
  for position in 0..20 { erase_position(edit slots, 7, position) }
  slots.rebuild(64, at => {
    asked.push(at)
    7
  })

  expect slots.groups() == 64 and slots.live == 80 and slots.markers == 0
  check_counts(slots)
  expect asked == List.filled_by(80, at => 20 + at)
  expect slots.sorted_positions(slots.find_all(7, _ => true)) == asked
}

fn positions_by_slot(slots: Slots<Int>) -> List<List<Int>> {
  slots.entries.map(entries => entries.map(entry => entry.position))
}

test "placing hashed entries puts each where a search for room from its home would" (seed: u64) {
  var rng = random.new(seed), resumed = Slots<Int>.new(64), plain = Slots<Int>.new(64)
  hash_count = 1 + rng.below(6)
  hashes = List.filled_by(64 * 13, _ => seed +% u64(rng.below(hash_count)))
  resumed.place_hashed(List.filled_by(hashes.size, at => Entry<Int>.new(hashes[at], at)), hashes)
  for position, hash in hashes { plain.add(hash, position) }

  expect resumed.tags == plain.tags and resumed.clues == plain.clues
  expect resumed.overflows == plain.overflows
  expect positions_by_slot(resumed) == positions_by_slot(plain)
}

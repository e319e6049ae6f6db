// How large a table is, and what it does when it runs out of room.

// Live entries may take this many of every 16 slots.
const live_per_group = 13

// Entries and markers together may take this many. Markers are left in groups that have been full,
// so this also decides when the overflows that lengthen searches are cleaned out. It's more than
// live_per_group so that a table at capacity isn't cleaned after every removal.
const used_per_group = 14

pub fn capacity_of(groups: Size) -> Int { groups * live_per_group }

// Returns the smallest power of two of groups that has room for this many entries.
pub fn groups_for(entries: Int) -> Size {
  require entries <= 1 << 57  // That has room for the sum of any two sizes.
  claim result.is_power_of_two() and result * live_per_group >= entries
  claim result == 1 or result / 2 * live_per_group < entries

  var groups = 1
  while capacity_of(groups) < entries { groups *= 2 }
  groups
}

// The ways to make room. A table can double where it is, but to grow any further at once, it has to
// be rebuilt with that many groups.
pub type Upkeep = clean | double | rebuild(Size)

// What a table has to do, if anything, before it takes this many more entries.
pub inline fn upkeep_for(groups: Size, live: Size, markers: Size, added: Size = 1) -> Upkeep? {
  // However many markers there are, only live entries make it grow.
  claim (result == :double) == (13 * groups < live + added <= 26 * groups)
  claim (result is some(:rebuild(_))) == (live + added > 26 * groups)
  claim if groups > 0 and result is some(:rebuild(larger)) {
    larger.is_power_of_two() and live + added <= 13 * larger < 2 * (live + added)
  }

  // A cleaning frees more than one slot in 16, so its cost is spread over that many removals.
  claim if result == :clean { markers > groups }

  // Entries that need no upkeep still leave one slot in 8 empty.
  claim if result is none { 16 * groups - (live + markers + added) >= 2 * groups }

  needed = live + added
  if needed > capacity_of(groups) {
    return if needed > 2 * capacity_of(groups) { :rebuild(groups_for(needed)) } else { :double }
  }

  if needed + markers > groups * used_per_group { :clean } else { none }
}

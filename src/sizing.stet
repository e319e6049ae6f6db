// How large a table is, and what it does when it runs out of room.

// Live entries may take this many of every 16 slots.
const live_per_group = 13

// Entries and markers together may take this many. The other slots stay empty, to end searches.
// It's more than live_per_group so that a table at capacity isn't cleaned after every removal.
const used_per_group = 14

pub fn capacity_of(groups: Size) -> Int { groups * live_per_group }

// Returns the smallest power of two of groups that has room for this many entries.
pub fn groups_for(entries: Size) -> Size {
  var groups = 1
  while capacity_of(groups) < entries { groups *= 2 }
  groups
}

pub type Upkeep = grow | clean

// What a table has to do, if anything, before it takes one more entry.
pub inline fn upkeep_for(groups: Size, live: Size, markers: Size) -> Upkeep? {
  if live >= capacity_of(groups) { return :grow }
  if live + markers >= groups * used_per_group { :clean } else { none }
}

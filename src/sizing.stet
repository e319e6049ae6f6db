// How large a table is, and what it does when it runs out of room.

// Live entries may take this many of every 16 slots.
const live_per_group = 13

pub fn capacity_of(groups: Size) -> Int { groups * live_per_group }

// Returns the smallest power of two of groups that has room for this many entries.
pub fn groups_for(entries: Size) -> Size {
  var groups = 1
  while capacity_of(groups) < entries { groups *= 2 }
  groups
}

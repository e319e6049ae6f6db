// The definitions and lemmas for the claims in listing.stet.

part of slots

// A search for this hash that finds nothing compares this slot's record.
spec fn Slots.is_candidate(self, group: Int, lane: Int, hash: u64) -> Bool {
  0 <= group < @groups()
    and 0 <= lane < group_size
    and @tags[group][lane] == tag_of(hash)
    and reaches(@overflows, hash, group)
}

spec fn Slots.is_match<Position: Number, E>(
  self,
  slot: Slot,
  hash: u64,
  matches: fn(Position) -> Bool fails E,
) -> Bool {
  @is_candidate(slot.group, slot.lane, hash) and matches(@entry(slot).position) returns true
}

// The list has each slot that's a match once, and no other.
pub spec fn Slots.lists_matches<Position: Number, E>(
  self,
  found: [Slot],
  hash: u64,
  matches: fn(Position) -> Bool fails E,
) -> Bool {
  are_distinct(found) and every slot: Slot { found.has(slot) == @is_match(slot, hash, matches) }
}

// These are the slots' positions, in ascending order.
pub spec fn Slots.has_positions(self, found: [Slot], positions: [Position]) -> Bool {
  positions.is_sorted() and positions.size == found.size and every at: Position {
    positions.count_of(at) == found.count(slot => @holds(slot, at))
  }
}

pub spec fn Slots.holds(self, slot: Slot, position: Position) -> Bool {
  slot.group < @groups() and @entry(slot).position == position
}

spec fn are_distinct(found: [Slot]) -> Bool {
  every later in 0..found.size {
    every earlier in 0..later { found[earlier] != found[later] }
  }
}

pub spec fn Slots.has_removed_all(self, before: Slots<Position>, found: [Slot]) -> Bool {
  @groups() == before.groups()
    and @live == before.live - found.size
    and @markers <= before.markers + found.size
    and (every entry: Entry<Position> {
      @count(:copy_of(entry)) == before.count(:copy_of(entry)) - before.count_held(found, entry)
    })
    and if before.is_sound() { @is_sound() }
}

// How many of these slots hold the entry.
pub spec fn Slots.count_held(self, found: [Slot], entry: Entry<Position>) -> Int {
  found.count(slot => @is_live(slot) and @entry(slot) == entry)
}

spec fn Candidates.is_on_path(self) -> Bool {
  @probe.is_on_path(@hash, @tags.size)
    and passes(@overflows, @hash, @probe.stride)
    and every lane in 0..group_size {
      if @lanes.includes(lane) { @tags[@probe.group][lane] == tag_of(@hash) }
    }
}

spec fn Candidates.walks<Position: Number>(self, slots: Slots<Position>, hash: u64) -> Bool {
  identical(@tags, slots.tags)
    and identical(@overflows, slots.overflows)
    and @hash == hash
    and @is_on_path()
}

// This slot is still to come.
spec fn Candidates.includes(self, group: Int, lane: Int) -> Bool {
  0 <= group < @tags.size
    and 0 <= lane < group_size
    and @tags[group][lane] == tag_of(@hash)
    and reaches(@overflows, @hash, group)
    and if group == @probe.group {
      @lanes.includes(lane)
    } else {
      strides_to(@hash, group, @tags.size) > @probe.stride
    }
}

spec fn Candidates.has_slot(self, slot: Slot) -> Bool { @includes(slot.group, slot.lane) }

spec fn Candidates.has_same_slots(self, before: Candidates) -> Bool {
  every group in 0..@tags.size {
    every lane in 0..group_size { @includes(group, lane) == before.includes(group, lane) }
  }
}

// It has given up just this slot, or else it had none left.
spec fn Candidates.has_given(self, before: Candidates, given: Slot?) -> Bool {
  (if given is some(slot) { before.has_slot(slot) }) and every group in 0..@tags.size {
    every lane in 0..group_size {
      match given {
        some(slot) => @includes(group, lane)
          == (before.includes(group, lane) and not (group == slot.group and lane == slot.lane))
        none => not before.includes(group, lane) and not @includes(group, lane)
      }
    }
  }
}

// No more slots than this are still to come.
spec fn Candidates.limit(self) -> Int {
  group_size * (@tags.size - 1 - @probe.stride) + @lanes.size()
}

proof fn one_candidate_fewer(found: [Slot], slot: Slot) {
  claim every more: Candidates {
    every fewer: Candidates {
      if are_distinct(found) and fewer.tags.size == more.tags.size and fewer.has_given(more, slot) {
        found.count(other => more.has_slot(other)) - found.count(other => fewer.has_slot(other))
          == Int(found.has(slot))
      }
    }
  } by {
    if found.find(slot) is some(at) {
      count_differs_at(found, at, other => more.has_slot(other), other => fewer.has_slot(other))
    }
  }
}

pub proof fn lone_entry_is_listed_once<Position: Number>(
  slots: Slots<Position>,
  found: [Slot],
  entry: Entry<Position>,
) {
  require are_distinct(found), slots.count(:copy_of(entry)) == 1
  require every slot in found {
    if slots.holds(slot, entry.position) { slots.is_live(slot) and slots.entry(slot) == entry }
  }

  claim found.count(slot => slots.holds(slot, entry.position)) <= 1

  prove every slot in found {
    if slots.holds(slot, entry.position) { slot == slots.slot_with(entry) }
  } by {
    twins_count_twice(slots, slot, slots.slot_with(entry))
  }
}

proof fn twins_count_twice<Position: Number>(slots: Slots<Position>, first: Slot, second: Slot) {
  require slots.is_live(first), slots.is_live(second), slots.entry(first) == slots.entry(second)
  claim first == second or slots.count(:copy_of(slots.entry(first))) >= 2

  one_slot_changes_counts(slots, slots.without(first), first)
  slot_is_counted(slots.without(first), second)
}

spec fn Slots.without(self, slot: Slot) -> Slots<Position> {
  require slot.group < @groups()

  var rest = self
  rest.tags[slot.group][slot.lane] = empty
  rest
}

// What's true partway through a search for every match.

part of slots

spec fn Candidates.is_on_path(self) -> Bool {
  @probe.is_on_path(@hash, @tags.size)
    and passes(@overflows, @hash, @probe.stride)
    and every lane in 0..group_size {
      if @lanes.includes(lane) { @tags[@probe.group][lane] == tag_of(@hash) }
    }
}

spec fn Candidates.walks<Position: Number>(self, slots: Slots<Position>, hash: u64) -> Bool {
  identical(@tags, slots.tags)
    and identical(@overflows, slots.overflows)
    and @hash == hash
    and @is_on_path()
}

// This slot is still to come.
spec fn Candidates.includes(self, group: Int, lane: Int) -> Bool {
  0 <= group < @tags.size
    and 0 <= lane < group_size
    and @tags[group][lane] == tag_of(@hash)
    and reaches(@overflows, @hash, group)
    and if group == @probe.group {
      @lanes.includes(lane)
    } else {
      strides_to(@hash, group, @tags.size) > @probe.stride
    }
}

spec fn Candidates.has_slot(self, slot: Slot) -> Bool { @includes(slot.group, slot.lane) }

spec fn Candidates.has_same_slots(self, before: Candidates) -> Bool {
  every group in 0..@tags.size {
    every lane in 0..group_size { @includes(group, lane) == before.includes(group, lane) }
  }
}

// It has given up just this slot, or else it had none left.
spec fn Candidates.has_given(self, before: Candidates, given: Slot?) -> Bool {
  (if given is some(slot) { before.has_slot(slot) }) and every group in 0..@tags.size {
    every lane in 0..group_size {
      match given {
        some(slot) => @includes(group, lane)
          == (before.includes(group, lane) and not (group == slot.group and lane == slot.lane))
        none => not before.includes(group, lane) and not @includes(group, lane)
      }
    }
  }
}

// No more slots than this are still to come.
spec fn Candidates.limit(self) -> Int {
  group_size * (@tags.size - 1 - @probe.stride) + @lanes.size()
}

proof fn one_candidate_fewer(found: [Slot], slot: Slot) {
  claim every more: Candidates {
    every fewer: Candidates {
      if are_distinct(found) and fewer.tags.size == more.tags.size and fewer.has_given(more, slot) {
        found.count(other => more.has_slot(other)) - found.count(other => fewer.has_slot(other))
          == Int(found.has(slot))
      }
    }
  } by {
    if found.find(slot) is some(at) {
      count_differs_at(found, at, other => more.has_slot(other), other => fewer.has_slot(other))
    }
  }
}

// Each group has one place on a path, and a search gets there just if it passes all those before.
proof fn reach_follows_strides(overflows: [Overflow], hash: u64) {
  spec groups = overflows.size

  require overflows.size.is_power_of_two()

  claim every strides in 0..groups {
    strides_to(hash, group_at(hash, strides, groups), groups) == strides
  } by {
    no_group_comes_twice(hash, strides, groups)
  }

  claim every group in 0..groups {
    reaches(overflows, hash, group) == passes(overflows, hash, strides_to(hash, group, groups))
  }
}

pub proof fn lone_entry_is_listed_once<Position: Number>(
  slots: Slots<Position>,
  found: [Slot],
  entry: Entry<Position>,
) {
  require are_distinct(found), slots.count(:copy_of(entry)) == 1
  require every slot in found {
    if slots.holds(slot, entry.position) { slots.is_live(slot) and slots.entry(slot) == entry }
  }

  claim found.count(slot => slots.holds(slot, entry.position)) <= 1

  prove every slot in found {
    if slots.holds(slot, entry.position) { slot == slots.slot_with(entry) }
  } by {
    twins_count_twice(slots, slot, slots.slot_with(entry))
  }
}

proof fn twins_count_twice<Position: Number>(slots: Slots<Position>, first: Slot, second: Slot) {
  require slots.is_live(first), slots.is_live(second), slots.entry(first) == slots.entry(second)
  claim first == second or slots.count(:copy_of(slots.entry(first))) >= 2

  one_slot_changes_counts(slots, slots.without(first), first)
  slot_is_counted(slots.without(first), second)
}

spec fn Slots.without(self, slot: Slot) -> Slots<Position> {
  require slot.group < @groups()

  var rest = self
  rest.tags[slot.group][slot.lane] = empty
  rest
}

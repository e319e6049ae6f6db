// Lemmas about how far a search goes.

part of slots

proof fn gains_keep_reach(before: [Overflow], after: [Overflow]) {
  require only_gained(before, after)
  claim every hash: u64 {
    every group in 0..before.size {
      if reaches(before, hash, group) { reaches(after, hash, group) }
    }
  }
}

proof fn search_starts_at_home(overflows: [Overflow], hash: u64) {
  spec home = group_at(hash, 0, overflows.size)

  require overflows.size > 0

  claim reaches(overflows, hash, home)
  claim every group in 0..overflows.size {
    if reaches(overflows, hash, group) { group == home or overflows[home].has(tag_of(hash)) }
  }
}

proof fn only_displaced_need_overflows<Position: Number>(slots: Slots<Position>, group: Int) {
  require 0 <= group < slots.groups()
  claim every lane in 0..group_size {
    if slots.is_labeled(group, lane) and not is_displaced(slots.clues[group][lane]) {
      slots.is_reachable(group, lane)
    }
  }
}

pub proof fn entries_can_be_reached<Position: Number>(slots: Slots<Position>, hash: u64) {
  require slots.is_sound()
  claim every position: Position {
    if slots.count(:copy_of(Entry(hash, position))) > 0 {
      slot = slots.slot_with(Entry(hash, position))
      slots.byte(slot) == tag_of(hash) and reaches(slots.overflows, hash, slot.group)
    }
  }
}

proof fn path_has_room<Position: Number>(slots: Slots<Position>, hash: u64) {
  claim if slots.count(:entry) < group_size * slots.groups() {
    any stride in 0..slots.groups() {
      not is_full(slots.tags[group_at(hash, stride, slots.groups())])
    }
  } by {
    group = slots.group_with_room(0)
    prove group_at(hash, strides_to(hash, group, slots.groups()), slots.groups()) == group
  }
}

spec fn Slots.group_with_room(self, first: Int) -> Int {
  opaque

  require 0 <= first <= @groups()
  require count_from(@tags, @entries, first, :entry) < group_size * (@groups() - first)
  decreases @groups() - first
  claim first <= result < @groups() and not is_full(@tags[result])

  if not is_full(@tags[first]) { return first }
  prove count_in(@tags[first], @entries[first], :entry) == group_size
  @group_with_room(first + 1)
}

// Each group has one place on a path, and a search gets there just if it passes all those before.
proof fn reach_follows_strides(overflows: [Overflow], hash: u64) {
  spec groups = overflows.size

  require overflows.size.is_power_of_two()

  claim every strides in 0..groups {
    strides_to(hash, group_at(hash, strides, groups), groups) == strides
  } by {
    no_group_comes_twice(hash, strides, groups)
  }

  claim every group in 0..groups {
    reaches(overflows, hash, group) == passes(overflows, hash, strides_to(hash, group, groups))
  }
}

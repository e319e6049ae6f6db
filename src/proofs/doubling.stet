// The definitions and lemmas for the claims in doubling.stet.

part of slots

spec fn Slots.only_full_groups_overflow(self) -> Bool {
  every group in 0..@groups() { is_full(@tags[group]) or @overflows[group] == no_overflow }
}

spec fn Leftovers.count(self, kind: Kind<Position>) -> Int {
  match kind {
    :marker => 0
    :entry => @strays.size + @to_hash.size
    :copy_of(entry) => @strays.count(stray => stray.entry == entry) + @to_hash.count_of(entry)
  }
}

spec fn count_among<Position: Number>(entries: [Entry<Position>], kind: Kind<Position>) -> Int {
  match kind {
    :marker => 0
    :entry => entries.size
    :copy_of(entry) => entries.count_of(entry)
  }
}

spec fn are_labeled<Position: Number>(strays: [Stray<Position>], groups: Int) -> Bool {
  every stray in strays {
    stray.tag == tag_of(stray.entry.hash) and stray.start().is_on_path(stray.entry.hash, groups)
  }
}

spec fn Slots.is_same_group(self, before: Slots<Position>, group: Int) -> Bool {
  require 0 <= group < min(@groups(), before.groups())

  identical(@tags[group], before.tags[group])
    and identical(@clues[group], before.clues[group])
    and identical(@entries[group], before.entries[group])
}

// The group's tags and clues are right for a table of this size.
spec fn Slots.is_group_labeled(self, group: Int, groups: Int) -> Bool {
  require 0 <= group < @groups()

  every lane in 0..group_size {
    hash: u64 = @entries[group][lane].hash
    if @tags[group][lane] < deleted {
      @tags[group][lane] == tag_of(hash) and clue_fits(@clues[group][lane], group, hash, groups)
    }
  }
}

spec fn Slots.is_at_home(self, group: Int) -> Bool {
  require 0 <= group < @groups()

  @is_group_labeled(group, @groups())
    and every lane in 0..group_size { not is_displaced(@clues[group][lane]) }
}

spec fn Slots.has_taken_in(self, before: Slots<Position>, entries: Int) -> Bool {
  @count(:entry) == before.count(:entry) + entries
    and @count(:marker) <= before.count(:marker)
    and (if before.is_in_order() { @is_in_order() })
    and (if before.only_full_groups_overflow() { @only_full_groups_overflow() })
}

spec fn Slots.count_lanes(self, group: Int, lanes: Lanes, kind: Kind<Position>) -> Int {
  opaque

  require 0 <= group < @groups()
  claim if every lane in 0..group_size { not lanes.includes(lane) } { result == 0 }
  claim result <= count_in(@tags[group], @entries[group], kind)

  range_list(0, group_size).count(
    lane => lanes.includes(lane) and kind.includes(@tags[group][lane], @entries[group][lane])
  )
}

// How many slots of this kind splitting drops, from this group on.
spec fn Slots.count_dropped(self, first: Int, kind: Kind<Position>) -> Int {
  require 0 <= first <= @groups()
  decreases @groups() - first
  claim if kind is :marker { result == 0 }
  claim result <= count_from(@tags, @entries, first, kind)

  if first == @groups() { return 0 }
  @count_lanes(first, @dropped_lanes(first), kind) + @count_dropped(first + 1, kind)
}

proof fn one_lane_fewer<Position: Number>(slots: Slots<Position>, group: Int, lane: Lane) {
  require 0 <= group < slots.groups()
  claim every more: Lanes {
    every fewer: Lanes {
      every kind: Kind<Position> {
        if more.includes(lane) and every at in 0..group_size {
          fewer.includes(at) == (more.includes(at) and at != lane)
        } {
          slots.count_lanes(group, more, kind) - slots.count_lanes(group, fewer, kind)
            == Int(kind.includes(slots.tags[group][lane], slots.entries[group][lane]))
        }
      }
    }
  } by {
    count_differs_at(
      range_list(0, group_size),
      lane,
      at => more.includes(at) and kind.includes(slots.tags[group][at], slots.entries[group][at]),
      at => fewer.includes(at) and kind.includes(slots.tags[group][at], slots.entries[group][at]),
    )
  }
}

proof fn live_lanes_have_every_entry<Position: Number>(slots: Slots<Position>, group: Int) {
  require 0 <= group < slots.groups()
  claim every kind: Kind<Position> {
    kind is :marker
      or slots.count_lanes(group, live_lanes(slots.tags[group]), kind)
        == count_in(slots.tags[group], slots.entries[group], kind)
  }
}

// What a slot's byte becomes in the lower half of its group, which is 0, or in the upper.
spec fn byte_in_half(byte: u8, clue: Clue, half: Int) -> u8 {
  if byte < deleted and can_split(clue) and Int(goes_to_upper_half(clue)) == half {
    byte
  } else {
    empty
  }
}

spec fn Slots.has_half_of(self, before: Slots<Position>, group: Int, half: Int) -> Bool {
  0 <= group
    and 0 <= half <= 1
    and 2 * group + 1 < @groups()
    and @groups() == before.groups()
    and every lane in 0..group_size {
      clue = before.clues[group][lane]
      @tags[2 * group + half][lane] == byte_in_half(before.tags[group][lane], clue, half)
        and @clues[2 * group + half][lane] == later_turns(clue)
        and @entries[2 * group + half][lane] == before.entries[group][lane]
    }
}

proof fn half_is_at_home<Position: Number>(
  before: Slots<Position>,
  after: Slots<Position>,
  group: Int,
  half: Int,
  groups: Int,
) {
  require after.has_half_of(before, group, half), after.groups() == 2 * groups
  require before.is_group_labeled(group, groups)
  claim after.is_at_home(2 * group + half)

  prove every lane in 0..group_size { after.is_labeled(2 * group + half, lane) } by {
    split_leaves_true_clue(
      before.clues[group][lane],
      group,
      before.entries[group][lane].hash,
      groups,
    )
  }
}

proof fn split_keeps_counts<Position: Number>(
  before: Slots<Position>,
  after: Slots<Position>,
  group: Size,
  kind: Kind<Position>,
) {
  require after.has_half_of(before, group, 0), after.has_half_of(before, group, 1)
  require every later in 2 * group + 2..after.groups() { after.is_same_group(before, later) }
  claim count_from(after.tags, after.entries, 2 * group, kind)
      + before.count_lanes(group, before.dropped_lanes(group), kind)
    == count_from(before.tags, before.entries, 2 * group + 2, kind)
      + if kind is :marker { 0 } else { count_in(before.tags[group], before.entries[group], kind) }

  count_from_differs_at(before, after, 2 * group + 2, Slot { group: 0, lane: 0 }, kind)
  unfold count_from(after.tags, after.entries, 2 * group, kind) 2
  if kind is :marker {
    count_in_is_positive(after.tags[2 * group], after.entries[2 * group], kind)
    count_in_is_positive(after.tags[2 * group + 1], after.entries[2 * group + 1], kind)
  } else {
    lanes_are_shared_out(before, after, group, before.dropped_lanes(group), kind, group_size)
  }
}

// Each entry in the first few lanes is in one of the two halves, or else is dropped.
proof fn lanes_are_shared_out<Position: Number>(
  before: Slots<Position>,
  after: Slots<Position>,
  group: Size,
  dropped: Lanes,
  kind: Kind<Position>,
  few: Int,
) {
  spec lanes = range_list(0, few)

  require after.has_half_of(before, group, 0), after.has_half_of(before, group, 1)
  require 0 <= few <= group_size, kind is not :marker, dropped == before.dropped_lanes(group)

  claim lanes.count(lane => kind.includes(before.tags[group][lane], before.entries[group][lane]))
    == lanes.count(
      lane => kind.includes(after.tags[2 * group][lane], after.entries[2 * group][lane])
    )
      + lanes.count(
        lane => kind.includes(after.tags[2 * group + 1][lane], after.entries[2 * group + 1][lane])
      )
      + lanes.count(
        lane => dropped.includes(lane)
          and kind.includes(before.tags[group][lane], before.entries[group][lane])
      )

  if few > 0 {
    lanes_are_shared_out(before, after, group, dropped, kind, few - 1)
  }
}

proof fn filling_keeps_stops<Position: Number>(before: Slots<Position>, after: Slots<Position>) {
  require after.has_only_filled(before)
  claim every hash: u64 {
    every probe: Probe {
      if can_resume(before.tags, before.overflows, hash, probe) {
        can_resume(after.tags, after.overflows, hash, probe)
      }
    }
  }
}

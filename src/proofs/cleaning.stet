// The definitions and lemmas for the claims in cleaning.stet.

part of slots

spec fn Slots.is_far(self, group: Int, lane: Int) -> Bool {
  require 0 <= group < @groups(), 0 <= lane < group_size

  @tags[group][lane] < deleted and is_too_far(@clues[group][lane])
}

spec fn has_set_waiting(before: [Clue; group_size], after: [Clue; group_size]) -> Bool {
  every lane in 0..group_size {
    after[lane] == if is_too_far(before[lane]) { waiting } else { before[lane] }
  }
}

proof fn waiting_keeps_order<Position: Number>(before: Slots<Position>, after: Slots<Position>) {
  require identical(after.tags, before.tags), identical(after.entries, before.entries)
  require identical(after.overflows, before.overflows)
  require every group in 0..after.groups() {
    has_set_waiting(before.clues[group], after.clues[group])
  }

  claim if before.is_in_order() { after.is_in_order() }

  waiting_fits_anywhere(after.groups())
}

spec fn has_cleared_markers(before: Group, after: Group) -> Bool {
  every lane in 0..group_size {
    after[lane] == if before[lane] == deleted { empty } else { before[lane] }
  }
}

proof fn clearing_keeps_counts<Position: Number>(
  before: Slots<Position>,
  after: Slots<Position>,
  kind: Kind<Position>,
) {
  require identical(after.entries, before.entries)
  require every group in 0..after.groups() {
    has_cleared_markers(before.tags[group], after.tags[group])
  }

  claim after.count(kind) == if kind is :marker { 0 } else { before.count(kind) }

  if kind is :marker {
    count_is_positive(after, kind)
  } else {
    count_from_differs_at(before, after, 0, Slot { group: 0, lane: 0 }, kind)
  }
}

// The table would be sound, but that any displaced entry may be out of reach. It has no marker, and
// every far entry is waiting.
spec fn Slots.is_ready_to_place(self) -> Bool {
  @count(:marker) == 0 and @count(:entry) == @live and every group in 0..@groups() {
    every lane in 0..group_size {
      @is_labeled(group, lane) and if @is_far(group, lane) { @clues[group][lane] == waiting }
    }
  }
}

// The entry that was in this slot is now within reach, and has spoiled nothing.
spec fn Slots.has_placed_again(self, before: Slots<Position>, slot: Slot) -> Bool {
  @groups() == before.groups()
    and @count(:marker) <= before.count(:marker)
    and @count(:entry) == before.count(:entry)
    and every group in 0..@groups() {
      every lane in 0..group_size {
        is_moved = group == slot.group and lane == slot.lane
        (if before.tags[group][lane] < deleted and not is_moved {
          @is_same_at(before, group, lane)
        })
          and (if before.is_labeled(group, lane) { @is_labeled(group, lane) })
          and (if is_moved or before.is_reachable(group, lane) { @is_reachable(group, lane) })
      }
    }
}

// Some entries have been placed again, and have spoiled nothing. Any that's still waiting or out of
// reach hasn't moved.
spec fn Slots.has_placed_some_again(self, before: Slots<Position>) -> Bool {
  @groups() == before.groups()
    and @count(:marker) <= before.count(:marker)
    and @count(:entry) == before.count(:entry)
    and every group in 0..@groups() {
      every lane in 0..group_size {
        is_waiting = @tags[group][lane] < deleted and @clues[group][lane] == waiting
        (if before.is_labeled(group, lane) { @is_labeled(group, lane) })
          and (if before.is_reachable(group, lane) { @is_reachable(group, lane) })
          and (if is_waiting or not @is_reachable(group, lane) { @is_same_at(before, group, lane) })
      }
    }
}

// So `hash_of` is only asked about entries that the table had, whatever it has answered so far.
proof fn waiting_entries_were_counted<Position: Number>(
  before: Slots<Position>,
  after: Slots<Position>,
) {
  claim every slot: Slot {
    if after.has_placed_some_again(before) and after.is_live(slot) and after.is_waiting(slot) {
      before.is_waiting(slot)
        and before.entry(slot) == after.entry(slot)
        and before.count(:copy_of(after.entry(slot))) > 0
    }
  } by {
    slot_is_counted(before, slot)
  }
}

spec fn Slots.waiting_entries_agree<Position: Number, E>(
  self,
  hash_of: fn(Position) -> u64 fails E,
) -> Bool {
  every slot: Slot {
    if @is_live(slot) and @is_waiting(slot) { @entry(slot).agrees_with(hash_of) }
  }
}

// In the groups before `done`, only the entries that are waiting can be out of reach.
spec fn Slots.has_placed_near(self, before: Slots<Position>, done: Int) -> Bool {
  @has_placed_some_again(before)
    and @has_same_entries(before)
    and every group in 0..min(done, @groups()) {
      every lane in 0..group_size { @is_reachable(group, lane) or @clues[group][lane] == waiting }
    }
}

// The list has the far entries of the slots that are numbered below `end`, in order.
spec fn Slots.lists_far_entries(self, far: [FarEntry], end: Int) -> Bool {
  are_in_order(far)
    and (every entry in far {
      entry.number < min(end, group_size * @groups())
        and @is_far(entry.slot().group, entry.slot().lane)
    })
    and every group in 0..@groups() {
      every lane in 0..group_size {
        if group_size * group + lane < end and @is_far(group, lane) {
          is_listed(far, 0, group, lane)
        }
      }
    }
}

spec fn are_in_order(far: [FarEntry]) -> Bool {
  every later in 0..far.size {
    every earlier in 0..later { far[earlier].number < far[later].number }
  }
}

spec fn is_listed(far: [FarEntry], first: Int, group: Int, lane: Int) -> Bool {
  any at in max(first, 0)..far.size { far[at].number == group_size * group + lane }
}

// Each hash in the list is the one that its entry was added under.
spec fn Slots.has_hashes(self, far: [FarEntry]) -> Bool {
  every entry in far {
    @is_live(entry.slot()) and @entry(entry.slot()).hash == entry.hash
  }
}

// Each hash in the list is right, if its entry is still waiting.
spec fn Slots.has_waiting_hashes(self, far: [FarEntry]) -> Bool {
  every entry in far {
    if @is_live(entry.slot()) and @is_waiting(entry.slot()) {
      @entry(entry.slot()).hash == entry.hash
    }
  }
}

// The table would be sound, but that the list's entries from `first` on may be out of reach while
// they wait.
spec fn Slots.awaits(self, far: [FarEntry], first: Int) -> Bool {
  @count(:marker) == 0 and @count(:entry) == @live and every group in 0..@groups() {
    every lane in 0..group_size {
      @is_labeled(group, lane)
        and (@is_reachable(group, lane)
          or @clues[group][lane] == waiting and is_listed(far, first, group, lane))
    }
  }
}

// The slot holds an entry, and a search for room can resume at the probe, which hasn't passed it.
spec fn Slots.can_move(self, slot: Slot, probe: Probe, tag: u8, hash: u64) -> Bool {
  @is_live(slot)
    and tag == tag_of(hash)
    and can_resume(@tags, @overflows, hash, probe)
    and probe.stride <= strides_to(hash, slot.group, @groups())
}

// The slot that's freed isn't in a group that the probe has passed, so the search can still resume.
proof fn removal_leaves_room<Position: Number>(
  before: Slots<Position>,
  after: Slots<Position>,
  slot: Slot,
  probe: Probe,
  tag: u8,
  hash: u64,
) {
  require slot.group < before.groups(), after.is_same_except(before, slot)
  require after.byte(slot) == empty, identical(after.overflows, before.overflows)
  claim if before.can_move(slot, probe, tag, hash) {
    tag == tag_of(hash)
      and can_resume(after.tags, after.overflows, hash, probe)
      and after.count(:entry) < group_size * after.groups()
  }

  one_slot_changes_counts(before, after, slot)
  reach_follows_strides(after.overflows, hash)
}

// The search for room can resume at the writer, which hasn't passed the reader, and an entry that
// it places won't seem to be waiting. The reader's lanes all hold waiting entries.
spec fn Slots.can_gather(self, gathering: Gathering, hash: u64) -> Bool {
  gathering.hash == hash
    and gathering.reader.is_on_path(hash, @groups())
    and gathering.writer.stride <= gathering.reader.stride
    and gathering.writer.has_all_turns()
    and can_resume(@tags, @overflows, hash, gathering.writer)
    and gathering.fits(@groups())
    and every lane in 0..group_size {
      group = gathering.reader.group
      if gathering.lanes.includes(lane) {
        @tags[group][lane] < deleted and @clues[group][lane] == waiting
      }
    }
}

// The slot's entry is waiting, and the reader has just taken it out of its lanes.
spec fn Slots.is_next(self, slot: Slot, gathering: Gathering) -> Bool {
  @is_live(slot) and @is_waiting(slot) and not gathering.lanes.includes(slot.lane)
}

proof fn writer_can_move<Position: Number>(
  slots: Slots<Position>,
  slot: Slot,
  gathering: Gathering,
) {
  spec hash = gathering.hash

  require slots.is_live(slot), slot.group == gathering.reader.group, gathering.fits(slots.groups())

  claim if slots.can_gather(gathering, hash) {
    slots.can_move(slot, gathering.writer, tag_of(hash), hash)
      and strides_to(hash, slot.group, slots.groups()) == gathering.reader.stride
  }

  no_group_comes_twice(hash, gathering.reader.stride, slots.groups())
}

spec fn Slots.has_waiting_entries_of(self, other: Slots<Position>) -> Bool {
  every slot: Slot {
    if other.is_live(slot) and other.is_waiting(slot) { @count(:copy_of(other.entry(slot))) > 0 }
  }
}

// The definitions and lemmas for the claims in cleaning.stet.

part of slots

spec fn Slots.is_far(self, group: Int, lane: Int) -> Bool {
  require 0 <= group < @groups(), 0 <= lane < group_size

  @tags[group][lane] < deleted and is_too_far(@clues[group][lane])
}

spec fn is_marked(before: [Clue; group_size], after: [Clue; group_size]) -> Bool {
  every lane in 0..group_size {
    after[lane] == if is_too_far(before[lane]) { waiting } else { before[lane] }
  }
}

spec fn Slots.is_ready_to_sweep(self) -> Bool {
  @is_sound() and every group in 0..@groups() {
    every lane in 0..group_size {
      if @is_far(group, lane) { @clues[group][lane] == waiting }
    }
  }
}

proof fn marking_keeps_order<Position: Number>(before: Slots<Position>, after: Slots<Position>) {
  require identical(after.tags, before.tags), identical(after.entries, before.entries)
  require identical(after.overflows, before.overflows)
  require every group in 0..after.groups() { is_marked(before.clues[group], after.clues[group]) }
  claim if before.is_in_order() { after.is_in_order() }

  waiting_fits_anywhere(after.groups())
}

// An entry can only be out of reach if it hasn't moved, and the sweep has skipped it or has yet to
// come to its group. One that's waiting hasn't moved either.
spec fn Slots.has_swept(self, before: Slots<Position>, done: Int, skips_far: Bool) -> Bool {
  @groups() == before.groups()
    and @live == before.live
    and @markers == 0
    and if before.is_ready_to_sweep() {
      @count(:marker) == 0 and @count(:entry) == @live and every group in 0..@groups() {
        every lane in 0..group_size {
          @is_labeled(group, lane)
            and (if @tags[group][lane] < deleted and @clues[group][lane] == waiting {
              @is_same_at(before, group, lane)
            })
            and if skips_far and before.is_far(group, lane) {
              @is_same_at(before, group, lane)
            } else {
              @is_reachable(group, lane) or group >= done and @is_same_at(before, group, lane)
            }
        }
      }
    }
}

// The list has the far entries of the slots that are numbered below `end`, in order.
spec fn Slots.lists_far_entries(self, far: [FarEntry], end: Int) -> Bool {
  are_in_order(far)
    and (every entry in far {
      entry.number < min(end, group_size * @groups())
        and @is_far(entry.slot().group, entry.slot().lane)
    })
    and every group in 0..@groups() {
      every lane in 0..group_size {
        if group_size * group + lane < end and @is_far(group, lane) {
          is_listed(far, 0, group, lane)
        }
      }
    }
}

spec fn are_in_order(far: [FarEntry]) -> Bool {
  every later in 0..far.size {
    every earlier in 0..later { far[earlier].number < far[later].number }
  }
}

spec fn is_listed(far: [FarEntry], first: Int, group: Int, lane: Int) -> Bool {
  any at in max(first, 0)..far.size { far[at].number == group_size * group + lane }
}

// Each hash in the list is the one that its entry was added under.
spec fn Slots.has_hashes(self, far: [FarEntry]) -> Bool {
  every entry in far {
    @is_live(entry.slot()) and @entry(entry.slot()).hash == entry.hash
  }
}

// The same, but only for the entries that are still waiting.
spec fn Slots.has_waiting_hashes(self, far: [FarEntry]) -> Bool {
  every entry in far {
    if @is_live(entry.slot()) and @is_waiting(entry.slot()) {
      @entry(entry.slot()).hash == entry.hash
    }
  }
}

// The table would be sound, but that the list's entries from `first` on may be out of reach while
// they wait.
spec fn Slots.awaits(self, far: [FarEntry], first: Int) -> Bool {
  @count(:marker) == 0 and @count(:entry) == @live and every group in 0..@groups() {
    every lane in 0..group_size {
      @is_labeled(group, lane)
        and (@is_reachable(group, lane)
          or @clues[group][lane] == waiting and is_listed(far, first, group, lane))
    }
  }
}

// `hash_of` is right about each waiting entry that `can_hash` accepts.
spec fn Slots.waiting_entries_agree<Position: Number, E>(
  self,
  hash_of: fn(Position) -> u64 fails E,
  can_hash: fn(Slot) -> Bool,
) -> Bool {
  every slot: Slot {
    if @is_live(slot) and @is_waiting(slot) and can_hash(slot) { @entry(slot).agrees_with(hash_of) }
  }
}

// A search for room can resume at the probe, and the entry that it places won't seem to be waiting.
spec fn Slots.can_write(self, hash: u64, probe: Probe) -> Bool {
  probe.has_all_turns() and can_resume(@tags, @overflows, hash, probe)
}

// The slot holds an entry, and a search for room can resume at the probe, which hasn't passed it.
spec fn Slots.can_move(self, slot: Slot, probe: Probe, tag: u8, hash: u64) -> Bool {
  @is_live(slot)
    and tag == tag_of(hash)
    and can_resume(@tags, @overflows, hash, probe)
    and probe.stride <= strides_to(hash, slot.group, @groups())
}

proof fn home_can_move<Position: Number>(
  slots: Slots<Position>,
  slot: Slot,
  home: Probe,
  hash: u64,
) {
  require home.stride == 0
  claim if slots.is_live(slot) and home.is_on_path(hash, slots.groups()) {
    slots.can_move(slot, home, tag_of(hash), hash)
  }
}

proof fn writer_can_move<Position: Number>(
  slots: Slots<Position>,
  slot: Slot,
  reader: Probe,
  writer: Probe,
  hash: u64,
) {
  require slots.is_live(slot), slot.group == reader.group, reader.is_on_path(hash, slots.groups())
  require slots.can_write(hash, writer), writer.stride <= reader.stride < slots.groups()
  claim slots.can_move(slot, writer, tag_of(hash), hash)
  claim strides_to(hash, slot.group, slots.groups()) == reader.stride

  no_group_comes_twice(hash, reader.stride, slots.groups())
}

proof fn waiting_entry_was_counted<Position: Number>(
  before: Slots<Position>,
  after: Slots<Position>,
  slot: Slot,
) {
  require after.has_placed_waiting(before), slot.group < after.groups()
  claim if after.is_waiting(slot) {
    before.is_waiting(slot)
      and before.entry(slot) == after.entry(slot)
      and before.count(:copy_of(after.entry(slot))) > 0
  }

  slot_is_counted(before, slot)
}

// The slot that's freed isn't in a group that the probe has passed, so the search can still resume.
proof fn removal_leaves_room<Position: Number>(
  before: Slots<Position>,
  after: Slots<Position>,
  slot: Slot,
  probe: Probe,
  tag: u8,
  hash: u64,
) {
  require slot.group < before.groups(), after.is_same_except(before, slot)
  require after.byte(slot) == empty, identical(after.overflows, before.overflows)
  claim if before.can_move(slot, probe, tag, hash) {
    tag == tag_of(hash)
      and can_resume(after.tags, after.overflows, hash, probe)
      and after.count(:entry) < group_size * after.groups()
  }

  one_slot_changes_counts(before, after, slot)
  reach_follows_strides(after.overflows, hash)
}

// Some entries have been placed again, and have spoiled nothing. Any that's still waiting or out of
// reach hasn't moved.
spec fn Slots.has_placed_waiting(self, before: Slots<Position>) -> Bool {
  @groups() == before.groups()
    and @count(:marker) <= before.count(:marker)
    and @count(:entry) == before.count(:entry)
    and every group in 0..@groups() {
      every lane in 0..group_size {
        is_waiting = @tags[group][lane] < deleted and @clues[group][lane] == waiting
        (if before.is_labeled(group, lane) { @is_labeled(group, lane) })
          and (if before.is_reachable(group, lane) { @is_reachable(group, lane) })
          and (if is_waiting or not @is_reachable(group, lane) { @is_same_at(before, group, lane) })
      }
    }
}

// So `hash_of` is only asked about entries that the table had, whatever it has answered so far.
proof fn waiting_entries_are_unmoved<Position: Number>(
  before: Slots<Position>,
  after: Slots<Position>,
  done: Int,
  skips_far: Bool,
) {
  require after.has_swept(before, done, skips_far)
  claim every slot: Slot {
    if before.is_ready_to_sweep() and after.is_live(slot) and after.is_waiting(slot) {
      before.count(:copy_of(after.entry(slot))) > 0
    }
  } by {
    slot_is_counted(before, slot)
  }
}

// The entry that was in this slot is now within reach, and has spoiled nothing.
spec fn Slots.has_placed_again(self, before: Slots<Position>, slot: Slot) -> Bool {
  @groups() == before.groups()
    and @count(:marker) <= before.count(:marker)
    and @count(:entry) == before.count(:entry)
    and every group in 0..@groups() {
      every lane in 0..group_size {
        is_moved = group == slot.group and lane == slot.lane
        (if before.tags[group][lane] < deleted and not is_moved {
          @is_same_at(before, group, lane)
        })
          and (if before.is_labeled(group, lane) { @is_labeled(group, lane) })
          and (if is_moved or before.is_reachable(group, lane) { @is_reachable(group, lane) })
      }
    }
}

spec fn is_unmarked(before: Group, after: Group) -> Bool {
  every lane in 0..group_size {
    after[lane] == if before[lane] == deleted { empty } else { before[lane] }
  }
}

proof fn unmarking_keeps_counts<Position: Number>(
  before: Slots<Position>,
  after: Slots<Position>,
  kind: Kind<Position>,
) {
  require identical(after.entries, before.entries)
  require every group in 0..after.groups() { is_unmarked(before.tags[group], after.tags[group]) }
  claim after.count(kind) == if kind is :marker { 0 } else { before.count(kind) }

  if kind is :marker {
    count_is_positive(after, kind)
  } else {
    count_from_differs_at(before, after, 0, Slot { group: 0, lane: 0 }, kind)
  }
}

// However its entries have moved, each slot holds one that `hash_of` is right about.
proof fn every_slot_agrees<Position: Number, E>(
  before: Slots<Position>,
  after: Slots<Position>,
  hash_of: fn(Position) -> u64 fails E,
) {
  claim every slot: Slot {
    if before.agrees_with(hash_of) and after.has_same_entries(before) and after.is_live(slot) {
      before.count(:copy_of(after.entry(slot))) > 0 and after.entry(slot).agrees_with(hash_of)
    }
  } by {
    slot_is_counted(after, slot)
  }
}

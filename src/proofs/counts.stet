// Lemmas about counting slots.

part of slots

pub proof fn slot_is_counted<Position: Number>(slots: Slots<Position>, slot: Slot) {
  claim if slots.is_live(slot) { slots.count(:copy_of(slots.entry(slot))) > 0 } by {
    count_is_positive(slots, :copy_of(slots.entry(slot)))
  }
}

// One of the slots that hold this entry.
pub spec fn Slots.slot_with(self, entry: Entry<Position>) -> Slot {
  opaque

  require @count(:copy_of(entry)) > 0
  claim @is_live(result) and @entry(result) == entry

  proof count_is_positive(self, :copy_of(entry))

  for group in 0..@groups() {
    invariant every done in 0..group {
      every lane in 0..group_size {
        @tags[done][lane] >= deleted or @entries[done][lane] != entry
      }
    }

    for lane in 0..group_size {
      invariant every done in 0..lane {
        @tags[group][done] >= deleted or @entries[group][done] != entry
      }

      if @tags[group][lane] < deleted and @entries[group][lane] == entry {
        return Slot { group, lane }
      }
    }
  }

  never
}

proof fn count_is_positive<Position: Number>(slots: Slots<Position>, kind: Kind<Position>) {
  claim (slots.count(kind) > 0) == any group in 0..slots.groups() {
    any lane in 0..group_size {
      kind.includes(slots.tags[group][lane], slots.entries[group][lane])
    }
  }

  count_from_is_positive(slots, 0, kind)
}

proof fn count_from_is_positive<Position: Number>(
  slots: Slots<Position>,
  first: Int,
  kind: Kind<Position>,
) {
  require 0 <= first <= slots.groups()
  decreases slots.groups() - first
  claim (count_from(slots.tags, slots.entries, first, kind) > 0)
    == any group in first..slots.groups() {
      any lane in 0..group_size {
        kind.includes(slots.tags[group][lane], slots.entries[group][lane])
      }
    }

  if first < slots.groups() {
    count_in_is_positive(slots.tags[first], slots.entries[first], kind)
    count_from_is_positive(slots, first + 1, kind)
  }
}

proof fn count_in_is_positive<Position: Number>(
  tags: Group,
  entries: [Entry<Position>; group_size],
  kind: Kind<Position>,
) {
  claim (count_in(tags, entries, kind) > 0)
    == any lane in 0..group_size { kind.includes(tags[lane], entries[lane]) }
}

proof fn one_slot_changes_counts<Position: Number>(
  before: Slots<Position>,
  after: Slots<Position>,
  slot: Slot,
) {
  require slot.group < before.groups(), after.is_same_except(before, slot)
  claim after.counts_follow(before, slot)

  prove every kind: Kind<Position> {
    after.count(kind) - before.count(kind) == gain_at(before, after, slot.group, slot.lane, kind)
  } by {
    count_from_differs_at(before, after, 0, slot, kind)
  }
}

// What the change to one slot adds to a count.
spec fn gain_at<Position: Number>(
  before: Slots<Position>,
  after: Slots<Position>,
  group: Int,
  lane: Int,
  kind: Kind<Position>,
) -> Int {
  require 0 <= group < min(before.groups(), after.groups()), 0 <= lane < group_size

  Int(kind.includes(after.tags[group][lane], after.entries[group][lane]))
    - Int(kind.includes(before.tags[group][lane], before.entries[group][lane]))
}

proof fn count_from_differs_at<Position: Number>(
  before: Slots<Position>,
  after: Slots<Position>,
  first: Int,
  slot: Slot,
  kind: Kind<Position>,
) {
  require after.groups() == before.groups(),
    0 <= first <= before.groups(),
    slot.group < before.groups()
  require every group in first..before.groups() {
    every lane in 0..group_size {
      if group != slot.group or lane != slot.lane { gain_at(before, after, group, lane, kind) == 0 }
    }
  }

  decreases before.groups() - first
  claim count_from(after.tags, after.entries, first, kind)
      - count_from(before.tags, before.entries, first, kind)
    == if slot.group < first { 0 } else { gain_at(before, after, slot.group, slot.lane, kind) }

  if first < before.groups() {
    count_in_differs_at(before, after, first, slot.lane, kind)
    count_from_differs_at(before, after, first + 1, slot, kind)
  }
}

proof fn count_in_differs_at<Position: Number>(
  before: Slots<Position>,
  after: Slots<Position>,
  group: Int,
  changed: Lane,
  kind: Kind<Position>,
) {
  require 0 <= group < min(before.groups(), after.groups())
  require every lane in 0..group_size {
    lane == changed or gain_at(before, after, group, lane, kind) == 0
  }

  claim count_in(after.tags[group], after.entries[group], kind)
      - count_in(before.tags[group], before.entries[group], kind)
    == gain_at(before, after, group, changed, kind)

  count_differs_at(
    range_list(0, group_size),
    changed,
    lane => kind.includes(before.tags[group][lane], before.entries[group][lane]),
    lane => kind.includes(after.tags[group][lane], after.entries[group][lane]),
  )
}

pub proof fn counts_match<Position: Number>(
  before: Slots<Position>,
  was: Entry<Position>,
  after: Slots<Position>,
  now: Entry<Position>,
  first: Int,
) {
  require after.groups() == before.groups(), 0 <= first <= before.groups()
  require every slot: Slot {
    (before.is_live(slot) and before.entry(slot) == was)
      == (after.is_live(slot) and after.entry(slot) == now)
  }

  decreases before.groups() - first
  claim count_from(after.tags, after.entries, first, :copy_of(now))
    == count_from(before.tags, before.entries, first, :copy_of(was))

  if first < before.groups() {
    counts_match(before, was, after, now, first + 1)
    prove every lane in 0..group_size {
      (before.tags[first][lane] < deleted and before.entries[first][lane] == was)
        == (after.tags[first][lane] < deleted and after.entries[first][lane] == now)
    } by {
      prove before.entry(Slot { group: first, lane }) == before.entries[first][lane]
    }
  }
}

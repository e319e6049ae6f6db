// Lemmas about counting slots.

part of slots

pub proof fn count_is_positive<Position: Number>(slots: Slots<Position>, kind: Kind<Position>) {
  claim (slots.count(kind) > 0) == any group in 0..slots.groups() {
    any lane in 0..group_size {
      kind.includes(slots.tags[group][lane], slots.entries[group][lane])
    }
  }

  count_from_is_positive(slots, 0, kind)
}

proof fn count_from_is_positive<Position: Number>(
  slots: Slots<Position>,
  first: Int,
  kind: Kind<Position>,
) {
  require 0 <= first <= slots.groups()
  decreases slots.groups() - first
  claim (count_from(slots.tags, slots.entries, first, kind) > 0)
    == any group in first..slots.groups() {
      any lane in 0..group_size {
        kind.includes(slots.tags[group][lane], slots.entries[group][lane])
      }
    }

  unfold count_from(slots.tags, slots.entries, first, kind)
  if first < slots.groups() {
    count_in_is_positive(slots.tags[first], slots.entries[first], kind)
    count_from_is_positive(slots, first + 1, kind)
  }
}

proof fn count_in_is_positive<Position: Number>(
  tags: Group,
  entries: [Entry<Position>; group_size],
  kind: Kind<Position>,
) {
  claim (count_in(tags, entries, kind) > 0)
    == any lane in 0..group_size { kind.includes(tags[lane], entries[lane]) }
}

proof fn one_slot_changes_counts<Position: Number>(
  before: Slots<Position>,
  after: Slots<Position>,
  slot: Slot,
) {
  require slot.group < before.groups(), after.is_same_except(before, slot)
  claim after.counts_follow(before, slot)

  prove every kind: Kind<Position> {
    after.count(kind) - before.count(kind) == gain_at(before, after, slot.group, slot.lane, kind)
  } by {
    count_from_differs_at(before, after, 0, slot, kind)
  }
}

// What the change to one slot adds to a count.
spec fn gain_at<Position: Number>(
  before: Slots<Position>,
  after: Slots<Position>,
  group: Int,
  lane: Int,
  kind: Kind<Position>,
) -> Int {
  require 0 <= group < min(before.groups(), after.groups()), 0 <= lane < group_size

  Int(kind.includes(after.tags[group][lane], after.entries[group][lane]))
    - Int(kind.includes(before.tags[group][lane], before.entries[group][lane]))
}

proof fn count_from_differs_at<Position: Number>(
  before: Slots<Position>,
  after: Slots<Position>,
  first: Int,
  slot: Slot,
  kind: Kind<Position>,
) {
  require after.groups() == before.groups(),
    0 <= first <= before.groups(),
    slot.group < before.groups()
  require every group in first..before.groups() {
    every lane in 0..group_size {
      if group != slot.group or lane != slot.lane { gain_at(before, after, group, lane, kind) == 0 }
    }
  }

  decreases before.groups() - first
  claim count_from(after.tags, after.entries, first, kind)
      - count_from(before.tags, before.entries, first, kind)
    == if slot.group < first { 0 } else { gain_at(before, after, slot.group, slot.lane, kind) }

  unfold count_from(after.tags, after.entries, first, kind)
  unfold count_from(before.tags, before.entries, first, kind)
  if first < before.groups() {
    count_in_differs_at(before, after, first, slot.lane, kind)
    count_from_differs_at(before, after, first + 1, slot, kind)
  }
}

proof fn count_in_differs_at<Position: Number>(
  before: Slots<Position>,
  after: Slots<Position>,
  group: Int,
  changed: Lane,
  kind: Kind<Position>,
) {
  require 0 <= group < min(before.groups(), after.groups())
  require every lane in 0..group_size {
    lane == changed or gain_at(before, after, group, lane, kind) == 0
  }

  claim count_in(after.tags[group], after.entries[group], kind)
      - count_in(before.tags[group], before.entries[group], kind)
    == gain_at(before, after, group, changed, kind)

  count_differs_at(
    range_list(0, group_size),
    changed,
    lane => kind.includes(before.tags[group][lane], before.entries[group][lane]),
    lane => kind.includes(after.tags[group][lane], after.entries[group][lane]),
  )
}

proof fn unmarking_keeps_counts<Position: Number>(
  before: Slots<Position>,
  after: Slots<Position>,
  kind: Kind<Position>,
) {
  require identical(after.entries, before.entries)
  require every group in 0..after.groups() { is_unmarked(before.tags[group], after.tags[group]) }
  claim after.count(kind) == if kind is :marker { 0 } else { before.count(kind) }

  if kind is :marker {
    count_is_positive(after, kind)
  } else {
    count_from_differs_at(before, after, 0, Slot { group: 0, lane: 0 }, kind)
  }
}

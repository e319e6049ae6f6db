// The table's own rules, and the other definitions that the claims in slots.stet are written in.
// One that's only for cleaning, doubling, listing or walking is in that part's file in proofs/.
// None of this is compiled.

part of slots

// What's true of a table between calls.
pub spec fn Slots.is_sound(self) -> Bool {
  opaque

  @live == @count(:entry) and @markers == @count(:marker) and @is_in_order()
}

spec fn Slots.is_in_order(self) -> Bool {
  every group in 0..@groups() {
    every lane in 0..group_size { @is_labeled(group, lane) and @is_reachable(group, lane) }
  }
}

// If this slot holds an entry, its tag and its clue are that entry's.
spec fn Slots.is_labeled(self, group: Int, lane: Int) -> Bool {
  require 0 <= group < @groups(), 0 <= lane < group_size

  hash: u64 = @entries[group][lane].hash
  if @tags[group][lane] < deleted {
    @tags[group][lane] == tag_of(hash) and clue_fits(@clues[group][lane], group, hash, @groups())
  }
}

// If this slot holds an entry, a search for its hash gets here.
spec fn Slots.is_reachable(self, group: Int, lane: Int) -> Bool {
  require 0 <= group < @groups(), 0 <= lane < group_size

  if @tags[group][lane] < deleted { reaches(@overflows, @entries[group][lane].hash, group) }
}

// The first few groups on a hash's path all have its tag in their overflow.
spec fn passes(overflows: [Overflow], hash: u64, strides: Int) -> Bool {
  overflows.size > 0 and every stride in 0..strides {
    overflows[group_at(hash, stride, overflows.size)].has(tag_of(hash))
  }
}

// A search for this hash gets as far as this group.
spec fn reaches(overflows: [Overflow], hash: u64, group: Int) -> Bool {
  opaque

  any strides in 0..overflows.size {
    group_at(hash, strides, overflows.size) == group and passes(overflows, hash, strides)
  }
}

// The probe is on the hash's path, and each group before it is full and has the hash's tag in its
// overflow. So a search for room may as well start here.
spec fn can_resume(tags: [Group], overflows: [Overflow], hash: u64, probe: Probe) -> Bool {
  probe.is_on_path(hash, tags.size)
    and passes(overflows, hash, probe.stride)
    and every stride in 0..probe.stride { is_full(tags[group_at(hash, stride, tags.size)]) }
}

// None of the group's entries with this hash's tag is a match.
spec fn Slots.rejects<Position: Number, E>(
  self,
  group: Int,
  hash: u64,
  matches: fn(Position) -> Bool fails E,
) -> Bool {
  require 0 <= group < @groups()

  every lane in 0..group_size {
    if @tags[group][lane] == tag_of(hash) { matches(@entries[group][lane].position) returns false }
  }
}

spec fn only_gained(before: [Overflow], after: [Overflow]) -> Bool {
  after.size == before.size and every group in 0..before.size {
    every tag: u8 {
      if before[group].has(tag) { after[group].has(tag) }
    }
  }
}

spec fn Slots.has_no_overflows(self) -> Bool {
  every overflow in @overflows { overflow == no_overflow }
}

spec fn is_full(tags: Group) -> Bool {
  every lane in 0..group_size { tags[lane] < deleted }
}

pub spec fn Slots.byte(self, slot: Slot) -> u8 {
  require slot.group < @groups()

  @tags[slot.group][slot.lane]
}

pub spec fn Slots.entry(self, slot: Slot) -> Entry<Position> {
  require slot.group < @groups()

  @entries[slot.group][slot.lane]
}

pub spec fn Slots.is_live(self, slot: Slot) -> Bool {
  slot.group < @groups() and @byte(slot) < deleted
}

// What a slot may be counted as.
pub spec type Kind<Position: Number> = marker | entry | copy_of(Entry<Position>)

spec fn Kind.includes(self, byte: u8, entry: Entry<Position>) -> Bool {
  match self {
    :marker => byte == deleted
    :entry => byte < deleted
    :copy_of(wanted) => byte < deleted and entry == wanted
  }
}

spec fn count_in<Position: Number>(
  tags: Group,
  entries: [Entry<Position>; group_size],
  kind: Kind<Position>,
) -> Int {
  opaque

  claim 0 <= result <= group_size

  range_list(0, group_size).count(lane => kind.includes(tags[lane], entries[lane]))
}

spec fn count_from<Position: Number>(
  tags: [Group],
  entries: [[Entry<Position>; group_size]],
  first: Int,
  kind: Kind<Position>,
) -> Int {
  opaque

  require 0 <= first <= tags.size, entries.size == tags.size
  decreases tags.size - first
  claim 0 <= result <= group_size * (tags.size - first)

  if first == tags.size { return 0 }
  count_in(tags[first], entries[first], kind) + count_from(tags, entries, first + 1, kind)
}

// How many slots are of this kind.
pub spec fn Slots.count(self, kind: Kind<Position>) -> Int { count_from(@tags, @entries, 0, kind) }

// `hash_of` either fails or gives the hash that this entry was added under.
spec fn Entry.agrees_with<Position: Number, E>(self, hash_of: fn(Position) -> u64 fails E) -> Bool {
  if hash_of(@position) returns hash { hash == @hash }
}

pub spec fn Slots.agrees_with<Position: Number, E>(
  self,
  hash_of: fn(Position) -> u64 fails E,
) -> Bool {
  every entry: Entry<Position> {
    if @count(:copy_of(entry)) > 0 { entry.agrees_with(hash_of) }
  }
}

// The rest compare a table with what it was before a change.

spec fn Slots.is_same_at(self, before: Slots<Position>, group: Int, lane: Int) -> Bool {
  require 0 <= group < min(@groups(), before.groups()), 0 <= lane < group_size

  @tags[group][lane] == before.tags[group][lane]
    and @clues[group][lane] == before.clues[group][lane]
    and @entries[group][lane] == before.entries[group][lane]
}

pub spec fn Slots.is_same_except(self, before: Slots<Position>, slot: Slot) -> Bool {
  @groups() == before.groups() and every group in 0..@groups() {
    every lane in 0..group_size {
      if group != slot.group or lane != slot.lane { @is_same_at(before, group, lane) }
    }
  }
}

// Each count has changed just as this slot has.
pub spec fn Slots.counts_follow(self, before: Slots<Position>, slot: Slot) -> Bool {
  slot.group < min(@groups(), before.groups()) and every kind: Kind<Position> {
    @count(kind) - Int(kind.includes(@byte(slot), @entry(slot)))
      == before.count(kind) - Int(kind.includes(before.byte(slot), before.entry(slot)))
  }
}

// The entry has taken a free slot, whose byte was `replaced`, and has spoiled nothing.
spec fn Slots.has_placed(
  self,
  before: Slots<Position>,
  entry: Entry<Position>,
  replaced: u8,
) -> Bool {
  @groups() == before.groups()
    and @count(:marker) == before.count(:marker) - Int(replaced == deleted)
    and @count(:entry) == before.count(:entry) + 1
    and @has_one_more(before, entry)
    and (every group in 0..@groups() {
      is_full(@tags[group]) or @overflows[group] == before.overflows[group]
    })
    and every group in 0..@groups() {
      every lane in 0..group_size {
        (if before.tags[group][lane] < deleted { @is_same_at(before, group, lane) })
          and (if before.is_labeled(group, lane) { @is_labeled(group, lane) })
          and (if before.is_reachable(group, lane) { @is_reachable(group, lane) })
      }
    }
}

// Any slot that has changed is in the probe's group, and has its clue.
spec fn Slots.has_written_at(self, before: Slots<Position>, probe: Probe) -> Bool {
  opaque

  @groups() == before.groups() and every group in 0..@groups() {
    every lane in 0..group_size {
      @is_same_at(before, group, lane)
        or group == probe.group and @clues[group][lane] == probe.clue()
    }
  }
}

pub spec fn Slots.has_same_entries(self, before: Slots<Position>) -> Bool {
  every entry: Entry<Position> { @count(:copy_of(entry)) == before.count(:copy_of(entry)) }
}

// It holds the same entries as `other`, and this one too.
pub spec fn Slots.has_one_more(self, other: Slots<Position>, extra: Entry<Position>) -> Bool {
  every entry: Entry<Position> {
    @count(:copy_of(entry)) == other.count(:copy_of(entry)) + Int(entry == extra)
  }
}

pub spec fn Slots.has_added(self, before: Slots<Position>, entry: Entry<Position>) -> Bool {
  @groups() == before.groups()
    and @live == before.live + 1
    and @markers <= before.markers
    and @has_one_more(before, entry)
    and if before.is_sound() { @is_sound() }
}

pub spec fn Slots.has_added_all(
  self,
  before: Slots<Position>,
  hash: u64,
  positions: [Position],
) -> Bool {
  @groups() == before.groups()
    and @live == before.live + positions.size
    and @markers <= before.markers
    and (every entry: Entry<Position> {
      @count(:copy_of(entry)) - before.count(:copy_of(entry))
        == if entry.hash == hash { positions.count_of(entry.position) } else { 0 }
    })
    and if before.is_sound() { @is_sound() }
}

// No group has stopped being full or lost an overflow, so a search for room can resume wherever it
// could before.
spec fn Slots.has_only_filled(self, before: Slots<Position>) -> Bool {
  only_gained(before.overflows, @overflows) and every group in 0..@groups() {
    if is_full(before.tags[group]) { is_full(@tags[group]) }
  }
}

pub spec fn Slots.has_removed(self, before: Slots<Position>, entry: Entry<Position>) -> Bool {
  @groups() == before.groups()
    and @live == before.live - 1
    and @markers <= before.markers + 1
    and before.has_one_more(self, entry)
    and if before.is_sound() { @is_sound() }
}

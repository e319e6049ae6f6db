// The table itself: where an entry goes, and how it's found again.
//
// Each hash has a path through the groups, and its entry goes in the first of them that has a free
// slot. Everything here keeps one rule: each group before an entry on its path has the entry's tag
// in its overflow. So a search can stop at the first group that doesn't. soundness.stet states that
// rule and the table's others, as `is_sound`.
//
// The pub functions claim "if it was sound", in place of a `proved require`, which each program
// that imports the package would have to prove again.

part cleaning
part doubling
part listing
part soundness
part walking
part proofs/cleaning
part proofs/counts
part proofs/doubling
part proofs/listing
part proofs/reach
part proofs/walking

import ./group {
  Group, Lane, Lanes, Overflow, deleted, empty, empty_group, free_lanes, group_size, has_empty,
  lanes_where, lanes_with, live_lanes, no_overflow, tag_of,
}
import ./path {
  Clue, Probe, Turns, clue_fits, clue_limits_strides, goes_to_upper_half, group_at, has_turn,
  is_displaced, is_too_far, later_turns, max_strides, no_group_comes_twice, probe_leaves_true_clue,
  retrace, retrace_doubled, scattered, scattering_undoes_itself, split_leaves_true_clue, strides_to,
  waiting, waiting_fits_anywhere,
}

// Only the position takes any memory. The hash that it was added under is there for the proofs.
pub data Entry<Position: Number> { position: Position, hash: ProofOnly<u64> }

pub inline fn Entry.new(hash: u64, position: Position) -> Entry<Position> {
  Entry { position, hash: proof_only(hash) }
}

// Each part of a group has its own list, so that the small parts that searches read can stay in the
// cache. No search reads the clues.
pub type Slots<Position: Number> {
  pub readonly tags: List<Group>,
  pub readonly overflows: List<Overflow>,
  pub readonly clues: List<[Clue; group_size]>,
  pub readonly entries: List<[Entry<Position>; group_size]>,
  pub readonly live: Size,
  pub readonly markers: Size,
  // A digest of every hash that has been added, which chooses where a walk starts.
  history: u64,
}
  where tags.size.is_power_of_two()
    and overflows.size == tags.size
    and clues.size == tags.size
    and entries.size == tags.size

pub data Slot { group: Size, lane: Lane }

pub fn Slots.new(groups: Size) -> Slots<Position> {
  require groups.is_power_of_two()
  claim result.groups() == groups and result.live == 0 and result.markers == 0
  claim every kind: Kind<Position> { result.count(kind) == 0 } by {
    count_is_positive(result, kind)
  }

  claim result.is_sound()

  unused = Entry<Position>.new(0, 0)
  Slots {
    tags: List.filled(groups, empty_group),
    overflows: List.filled(groups, no_overflow),
    clues: List.filled(groups, [u8(0); group_size]),
    entries: List.filled(groups, [unused; group_size]),
    live: 0,
    markers: 0,
    history: 0,
  }
}

pub fn Slots.groups(self) -> Size { @tags.size }

pub fn Slots.position(self, slot: Slot) -> Position {
  require slot.group < @groups()

  @entries[slot.group][slot.lane].position
}

pub fn Slots.set_position(edit self, slot: Slot, position: Position) {
  require slot.group < @groups()
  claim @is_same_except(old self, slot) and identical(@tags, old @tags)
  claim @live == old @live and @markers == old @markers
  claim @entry(slot) == Entry((old self).entry(slot).hash, position)
  claim @counts_follow(old self, slot)
  claim if (old self).is_sound() { @is_sound() }

  @entries[slot.group][slot.lane].position = position
  proof one_slot_changes_counts(old self, self, slot)
}

// A search ends at the first group that its tag never passed. Overflows can outlast their entries,
// so every group might have the tag, and then it ends after one lap.
inline fn ends_search(overflows: [Overflow], probe: Probe, tag: u8) -> Bool {
  require probe.group < overflows.size

  not overflows[probe.group].has(tag) or probe.stride + 1 == overflows.size
}

// Returns the first slot on the hash's path that has its tag, and a position that matches. It tries
// the slots that `Candidates` would give, but has its own loop for speed, since it prefetches.
pub inline fn Slots.find<Position: Number, E>(
  self,
  hash: u64,
  matches: fn(Position) -> Bool fails E,
) -> Slot? fails E {
  claim if succeeds and result is some(slot) { slot.group < @groups() }
  claim if succeeds and result is some(slot) { @tags[slot.group][slot.lane] == tag_of(hash) }
  claim if succeeds and result is some(slot) { matches(@position(slot)) returns true }

  // It gives up only once it has tried every slot with that tag that's within its reach.
  claim if succeeds and result is none {
    every group in 0..@groups() {
      if reaches(@overflows, hash, group) { @rejects(group, hash, matches) }
    }
  }

  // And it goes no further than that.
  claim before Slots.compare(_, slot, _, _) { reaches(@overflows, hash, slot.group) }

  var probe = Probe(hash, @groups())
  loop {
    invariant probe.group < @groups() and probe.stride < @groups()
    invariant probe.is_on_path(hash, @groups()) and passes(@overflows, hash, probe.stride)
    invariant every stride in 0..probe.stride {
      @rejects(group_at(hash, stride, @groups()), hash, matches)
    }

    prove reaches(@overflows, hash, probe.group)
    tags = @tags[probe.group]

    // These overlap the cache misses, which makes a hit in a large table a quarter faster.
    @entries.prefetch(probe.group)
    @overflows.prefetch(probe.group)
    for lane in lanes_with(tags, tag_of(hash)) {
      invariant every left in 0..group_size {
        if _rest.includes(left) { tags[left] == tag_of(hash) }
      }

      invariant every done in 0..group_size {
        if tags[done] == tag_of(hash) and not _rest.includes(done) {
          matches(@entries[probe.group][done].position) returns false
        }
      }

      slot = Slot { group: probe.group, lane }
      if @compare(slot, hash, matches) { return slot }
    }

    if ends_search(@overflows, probe, tag_of(hash)) { return none }
    probe.advance(@groups())
  }
}

// The only place where a caller's record is compared.
inline fn Slots.compare<Position: Number, E>(
  self,
  slot: Slot,
  hash: u64,
  matches: fn(Position) -> Bool fails E,
) -> Bool fails E {
  proved require @tags[slot.group][slot.lane] == tag_of(hash)

  matches(@position(slot))
}

// Returns the byte that the slot had.
inline fn Slots.write(edit self, probe: Probe, lane: Lane, tag: u8, entry: Entry<Position>) -> u8 {
  spec slot = Slot { group: probe.group, lane }

  require probe.group < @groups()
  claim @is_same_except(old self, slot) and identical(@overflows, old @overflows)
  claim @live == old @live and @markers == old @markers
  claim result == (old self).byte(slot) and @byte(slot) == tag and @entry(slot) == entry
  claim @clues[probe.group][lane] == probe.clue()
  claim if (old self).is_sound() and result == deleted { @markers > 0 } by {
    count_is_positive(old self, :marker)
  }

  claim @counts_follow(old self, slot)

  @clues[probe.group][lane] = probe.clue()
  @entries[probe.group][lane] = entry
  replaced = replace(edit @tags[probe.group][lane], tag)
  proof one_slot_changes_counts(old self, self, slot)
  replaced
}

// Returns the first free slot on a path from `start` on, and adds the tag to the overflow of each
// group that it passes. It's none only if the rest of the path is full.
inline fn find_room(
  tags: [Group],
  edit overflows: [Overflow],
  start: Probe,
  tag: u8,
) -> (Probe, Lane)? {
  require tags.size.is_power_of_two(), overflows.size == tags.size
  require start.group < tags.size, start.stride < tags.size
  claim if result is some((probe, _)) { probe.group < tags.size and probe.stride < tags.size }
  claim if result is some((probe, lane)) { tags[probe.group][lane] >= deleted }
  claim if result is some((probe, _)) { probe.turns == start.turns }
  claim only_gained(old overflows, overflows)
  claim every group in 0..tags.size {
    is_full(tags[group]) or overflows[group] == (old overflows)[group]
  }

  claim every hash: u64 {
    if can_resume(tags, old overflows, hash, start) and tag == tag_of(hash) {
      match result {
        some((probe, _)) =>
          can_resume(tags, overflows, hash, probe) and reaches(overflows, hash, probe.group)
        none => every stride in 0..tags.size { is_full(tags[group_at(hash, stride, tags.size)]) }
      }
    }
  }

  var probe = start
  loop {
    invariant probe.turns == start.turns
    invariant every hash: u64 {
      if can_resume(tags, old overflows, hash, start) and tag == tag_of(hash) {
        can_resume(tags, overflows, hash, probe)
      }
    }

    decreases tags.size - probe.stride

    if free_lanes(tags[probe.group]).lowest() is some(lane) { return (probe, lane) }
    overflows[probe.group].add(tag)
    probe.advance(tags.size)
    if probe.stride == tags.size { return none }
  }
}

// If each of a crowded key's entries were placed from home, the time would go up with the square of
// their number. So on a long path, growing and cleaning both resume the search for room, but at
// different costs. Growing just remembers a probe in a Map, which is worth it as soon as a path is
// longer than unique keys ordinarily make it. Cleaning may not allocate, so it makes an extra trip
// to gather the key's entries, and on a shorter path than this it's as quick to start from home.
const strides_worth_remembering = 8
const strides_worth_gathering = 64

// Puts an entry in the first free slot from the probe on, and returns the byte that the slot had.
// The probe is left at the entry's group. The next entry with that hash can start there, so long as
// no slot has been freed.
inline fn Slots.place(edit self, edit probe: Probe, tag: u8, entry: Entry<Position>) -> u8 {
  spec can_start =
    can_resume(old @tags, old @overflows, entry.hash, old probe) and tag == tag_of(entry.hash)

  require probe.group < @groups(), probe.stride < @groups()
  claim probe.group < @groups() and probe.stride < @groups() and probe.turns == old probe.turns
  claim @groups() == (old self).groups() and @live == old @live and @markers == old @markers
  claim if can_start {
    @has_placed(old self, entry, result) and can_resume(@tags, @overflows, entry.hash, probe)
  }

  claim @has_written_at(old self, probe)
  claim if tag < deleted { @has_only_filled(old self) }
  claim if (old self).is_sound() and result == deleted { @markers > 0 }

  proof path_has_room(self, entry.hash)
  (stop, lane) = find_room(@tags, edit @overflows, probe, tag) else no_free_slot()
  probe = stop
  proof gains_keep_reach(old @overflows, @overflows)
  proof if probe.is_on_path(entry.hash, @groups()) {
    probe_leaves_true_clue(probe, entry.hash, @groups())
  }

  @write(probe, lane, tag, entry)
}

pub fn no_free_slot() -> never { panic("the table has no free slot") }

// Some slot has to be free.
pub inline fn Slots.add(edit self, hash: u64, position: Position) {
  claim @has_added(old self, Entry(hash, position))

  var probe = Probe(hash, @groups())
  replaced = @place(edit probe, tag_of(hash), Entry(hash, position))
  prove if (old self).is_sound() and replaced == deleted { @markers > 0 }
  @count_entry(replaced)
  @stir_history(hash)
}

// Adds an entry for each position, in one trip along the hash's path. They all have to fit.
pub inline fn Slots.add_all(edit self, hash: u64, positions: [Position]) {
  claim @has_added_all(old self, hash, positions)

  var probe = Probe(hash, @groups())
  for at, position in positions {
    invariant can_resume(@tags, @overflows, hash, probe)
    invariant @has_added_all(old self, hash, positions[..at])

    @count_entry(@place(edit probe, tag_of(hash), Entry(hash, position)))
    @stir_history(hash)
  }
}

// Adds an entry if its home has room, and shows that a search would compare no record. That's so
// for most new keys. Returns whether it did.
pub inline fn Slots.add_if_plainly_new(edit self, hash: u64, position: Position) -> Bool {
  claim if result { @has_added(old self, Entry(hash, position)) } else { identical(self, old self) }

  // No slot that a search could reach had the tag.
  claim every group in 0..(old self).groups() {
    if result and reaches(old @overflows, hash, group) { not (old @tags)[group].has(tag_of(hash)) }
  }

  (home, tag) = (Probe(hash, @groups()), tag_of(hash))
  tags = @tags[home.group]
  @entries.prefetch(home.group)
  if lanes_with(tags, tag).lowest() is not none or @overflows[home.group].has(tag) { return false }
  lane = free_lanes(tags).lowest() else return false
  proof search_starts_at_home(@overflows, hash)
  proof probe_leaves_true_clue(home, hash, @groups())
  @count_entry(@write(home, lane, tag, Entry(hash, position)))
  @stir_history(hash)
  true
}

// Counts an entry that has taken a slot whose byte was `replaced`.
inline fn Slots.count_entry(edit self, replaced: u8) {
  @markers -= Int(replaced == deleted)
  @live += 1
}

// Frees a slot that holds an entry. If its group has been full, other entries may lie beyond it, so
// the slot gets a deletion marker, which counts toward the next cleaning.
pub inline fn Slots.erase(edit self, slot: Slot) {
  require slot.group < @groups()

  // No other entry is touched, and no search stops any sooner than it did.
  claim @byte(slot) >= deleted and @is_same_except(old self, slot)
  claim identical(@overflows, old @overflows)
  claim identical(@clues, old @clues) and identical(@entries, old @entries)

  // A group that has been full gets no empty slot.
  claim every group, tags in @tags { tags.has(empty) == (old @tags)[group].has(empty) }
  claim if (old self).byte(slot) < deleted { @has_removed(old self, (old self).entry(slot)) }

  proof count_is_positive(self, :entry)
  needs_marker = not has_empty(@tags[slot.group])
  @tags[slot.group][slot.lane] = if needs_marker { deleted } else { empty }
  @markers += Int(needs_marker)
  @live -= 1
  proof one_slot_changes_counts(old self, self, slot)
}

// Undoes `erase`, which leaves all of an entry in its slot but the tag. Nothing else may have
// changed in between.
pub fn Slots.restore(edit self, slot: Slot, tag: u8) {
  require slot.group < @groups()

  @count_entry(replace(edit @tags[slot.group][slot.lane], tag))
}

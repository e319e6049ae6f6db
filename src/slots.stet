// The table itself: where an entry goes, and how it's found again.
//
// Each hash has a path through the groups, and its entry goes in the first of them that has a free
// slot. Everything here keeps one rule: each group before an entry on its path has the entry's tag
// in its overflow. So a search can stop at the first group that doesn't.

part soundness, proofs/counts, proofs/doubling, proofs/reach

import ./group {
  Group, Lane, Lanes, Overflow, deleted, empty, empty_group, free_lanes, group_size, has_empty,
  lanes_where, lanes_with, live_lanes, no_overflow, tag_of,
}
import ./path {
  Clue, Probe, Turns, clue_fits, group_at, goes_to_upper_half, has_turn, is_displaced, later_turns,
  scattering_undoes_itself, split_leaves_true_clue, probe_leaves_true_clue, strides_to, retrace,
  retrace_doubled, scattered,
}

// A walk over the table takes this many neighboring groups together.
const run_size = 8

// Only the position takes any memory. The hash that it was added under is there for the proofs.
pub data Entry<Position: Number> { position: Position, hash: ProofOnly<u64> }

pub inline fn Entry.new(hash: u64, position: Position) -> Entry<Position> {
  Entry { position, hash: proof_only(hash) }
}

// Each part of a group has its own list, so that the small parts that searches read can stay in the
// cache. No search reads the clues.
pub type Slots<Position: Number> {
  pub readonly tags: List<Group>,
  pub readonly overflows: List<Overflow>,
  pub readonly clues: List<[Clue; group_size]>,
  pub readonly entries: List<[Entry<Position>; group_size]>,
  pub readonly live: Size,
  pub readonly markers: Size,
}
  where tags.size.is_power_of_two()
    and overflows.size == tags.size
    and clues.size == tags.size
    and entries.size == tags.size

pub data Slot { group: Size, lane: Lane }

pub fn Slots.new(groups: Size) -> Slots<Position> {
  require groups.is_power_of_two()
  claim result.groups() == groups and result.live == 0 and result.markers == 0
  claim every kind: Kind<Position> { result.count(kind) == 0 } by {
    count_is_positive(result, kind)
  }

  claim result.is_sound()

  unused = Entry<Position>.new(0, 0)
  Slots {
    tags: List.filled(groups, empty_group),
    overflows: List.filled(groups, no_overflow),
    clues: List.filled(groups, [u8(0); group_size]),
    entries: List.filled(groups, [unused; group_size]),
    live: 0,
    markers: 0,
  }
}

pub fn Slots.groups(self) -> Size { @tags.size }

pub fn Slots.position(self, slot: Slot) -> Position {
  require slot.group < @groups()

  @entries[slot.group][slot.lane].position
}

pub fn Slots.set_position(edit self, slot: Slot, position: Position) {
  require slot.group < @groups()
  claim @is_same_except(old self, slot) and identical(@tags, old @tags)
  claim @live == old @live and @markers == old @markers
  claim @entry(slot) == Entry((old self).entry(slot).hash, position)
  claim @counts_follow(old self, slot)
  claim if (old self).is_sound() { @is_sound() }

  @entries[slot.group][slot.lane].position = position
  proof one_slot_changes_counts(old self, self, slot)
}

// Returns the first slot on the hash's path that has its tag, and a position that matches.
pub inline fn Slots.find<Position: Number, E>(
  self,
  hash: u64,
  matches: fn(Position) -> Bool fails E,
) -> Slot? fails E {
  claim if succeeds and result is some(slot) { slot.group < @groups() }
  claim if succeeds and result is some(slot) { @tags[slot.group][slot.lane] == tag_of(hash) }
  claim if succeeds and result is some(slot) { matches(@position(slot)) returns true }

  // It gives up only once it has tried every slot with that tag that's within its reach.
  claim if succeeds and result is none {
    every group in 0..@groups() {
      if reaches(@overflows, hash, group) { @rejects(group, hash, matches) }
    }
  }

  // And it goes no further than that.
  claim before Slots.compare(_, slot, _, _) { reaches(@overflows, hash, slot.group) }

  var probe = Probe(hash, @groups())
  loop {
    invariant probe.group < @groups() and probe.stride < @groups()
    invariant probe.is_on_path(hash, @groups()) and passes(@overflows, hash, probe.stride)
    invariant every stride in 0..probe.stride {
      @rejects(group_at(hash, stride, @groups()), hash, matches)
    }

    prove reaches(@overflows, hash, probe.group)
    tags = @tags[probe.group]

    // These overlap the cache misses, which makes a hit in a large table a quarter faster.
    @entries.prefetch(probe.group)
    @overflows.prefetch(probe.group)
    for lane in lanes_with(tags, tag_of(hash)) {
      invariant every left in 0..group_size {
        if _rest.includes(left) { tags[left] == tag_of(hash) }
      }

      invariant every done in 0..group_size {
        if tags[done] == tag_of(hash) and not _rest.includes(done) {
          matches(@entries[probe.group][done].position) returns false
        }
      }

      slot = Slot { group: probe.group, lane }
      if @compare(slot, hash, matches) { return slot }
    }

    if not @overflows[probe.group].has(tag_of(hash)) { return none }
    probe.advance(@groups())

    // Overflows can outlast their entries, so every group might have this tag.
    if probe.stride == @groups() { return none }
  }
}

// The only place where a caller's record is compared.
inline fn Slots.compare<Position: Number, E>(
  self,
  slot: Slot,
  hash: u64,
  matches: fn(Position) -> Bool fails E,
) -> Bool fails E {
  proved require @tags[slot.group][slot.lane] == tag_of(hash)

  matches(@position(slot))
}

// Returns the byte that the slot had.
inline fn Slots.write(edit self, probe: Probe, lane: Lane, tag: u8, entry: Entry<Position>) -> u8 {
  spec slot = Slot { group: probe.group, lane }

  require probe.group < @groups()
  claim @is_same_except(old self, slot) and identical(@overflows, old @overflows)
  claim @live == old @live and @markers == old @markers
  claim result == (old self).byte(slot) and @byte(slot) == tag and @entry(slot) == entry
  claim @clues[probe.group][lane] == probe.clue()
  claim if (old self).is_sound() and result == deleted { @markers > 0 } by {
    count_is_positive(old self, :marker)
  }

  claim @counts_follow(old self, slot)

  @clues[probe.group][lane] = probe.clue()
  @entries[probe.group][lane] = entry
  replaced = replace(edit @tags[probe.group][lane], tag)
  proof one_slot_changes_counts(old self, self, slot)
  replaced
}

// Returns the first free slot on a path, and adds the tag to the overflow of each group before it.
inline fn find_room(
  tags: [Group],
  edit overflows: [Overflow],
  home: Probe,
  tag: u8,
) -> (Probe, Lane)? {
  require tags.size.is_power_of_two(), overflows.size == tags.size
  require home.group < tags.size, home.stride == 0
  claim if result is some((probe, _)) { probe.group < tags.size }
  claim if result is some((probe, lane)) { tags[probe.group][lane] >= deleted }
  claim only_gained(old overflows, overflows)
  claim every group in 0..tags.size {
    is_full(tags[group]) or overflows[group] == (old overflows)[group]
  }

  claim every hash: u64 {
    if home.is_on_path(hash, tags.size) and tag == tag_of(hash) {
      match result {
        some((probe, _)) =>
          probe.is_on_path(hash, tags.size) and reaches(overflows, hash, probe.group)
        none => every stride in 0..tags.size { is_full(tags[group_at(hash, stride, tags.size)]) }
      }
    }
  }

  var probe = home
  loop {
    invariant probe.group < tags.size and probe.stride < tags.size

    invariant every hash: u64 {
      if home.is_on_path(hash, tags.size) and tag == tag_of(hash) {
        probe.is_on_path(hash, tags.size) and passes(overflows, hash, probe.stride)
      }
    }

    invariant every hash: u64 {
      if home.is_on_path(hash, tags.size) and tag == tag_of(hash) {
        every stride in 0..probe.stride { is_full(tags[group_at(hash, stride, tags.size)]) }
      }
    }

    decreases tags.size - probe.stride

    if free_lanes(tags[probe.group]).lowest() is some(lane) { return (probe, lane) }
    overflows[probe.group].add(tag)
    probe.advance(tags.size)
    if probe.stride == tags.size { return none }
  }
}

// Puts an entry in the first free slot on its path, and returns the byte that the slot had.
inline fn Slots.place(edit self, home: Probe, tag: u8, entry: Entry<Position>) -> u8 {
  require home.group < @groups(), home.stride == 0
  claim @groups() == (old self).groups() and @live == old @live and @markers == old @markers
  claim if home.is_on_path(entry.hash, @groups()) and tag == tag_of(entry.hash) {
    @has_placed(old self, entry, result)
  }

  proof path_has_room(self, entry.hash)
  (probe, lane) =
    find_room(@tags, edit @overflows, home, tag) else panic("the table has no free slot")
  proof gains_keep_reach(old @overflows, @overflows)
  proof if probe.is_on_path(entry.hash, @groups()) {
    probe_leaves_true_clue(probe, entry.hash, @groups())
  }

  @write(probe, lane, tag, entry)
}

inline fn Slots.place_by_hash(edit self, hash: u64, position: Position) -> u8 {
  claim @groups() == (old self).groups() and @live == old @live and @markers == old @markers
  claim @has_placed(old self, Entry(hash, position), result)
  claim if (old self).is_sound() and result == deleted { @markers > 0 }

  @place(Probe(hash, @groups()), tag_of(hash), Entry(hash, position))
}

// Some slot has to be free.
pub inline fn Slots.add(edit self, hash: u64, position: Position) {
  claim @has_added(old self, Entry(hash, position))

  @count_entry(@place_by_hash(hash, position))
}

// Adds an entry if its home has room, and shows that a search would compare no record. That's so
// for most new keys. Returns whether it did.
pub inline fn Slots.add_if_plainly_new(edit self, hash: u64, position: Position) -> Bool {
  claim if result { @has_added(old self, Entry(hash, position)) } else { identical(self, old self) }

  // No slot that a search could reach had the tag.
  claim every group in 0..(old self).groups() {
    if result and reaches(old @overflows, hash, group) { not (old @tags)[group].has(tag_of(hash)) }
  }

  (home, tag) = (Probe(hash, @groups()), tag_of(hash))
  tags = @tags[home.group]
  @entries.prefetch(home.group)
  if lanes_with(tags, tag).lowest() is not none or @overflows[home.group].has(tag) { return false }
  lane = free_lanes(tags).lowest() else return false
  proof search_starts_at_home(@overflows, hash)
  proof probe_leaves_true_clue(home, hash, @groups())
  @count_entry(@write(home, lane, tag, Entry(hash, position)))
  true
}

inline fn Slots.count_entry(edit self, replaced: u8) {
  @markers -= Int(replaced == deleted)
  @live += 1
}

// Frees a slot that holds an entry. If its group has been full, other entries may lie beyond it, so
// the slot gets a deletion marker, which counts toward the next cleaning.
pub inline fn Slots.erase(edit self, slot: Slot) {
  require slot.group < @groups()

  // No other entry is touched, and no search stops any sooner than it did.
  claim @byte(slot) >= deleted and @is_same_except(old self, slot)
  claim identical(@overflows, old @overflows)
  claim identical(@clues, old @clues) and identical(@entries, old @entries)

  // A group that has been full gets no empty slot.
  claim every group, tags in @tags { tags.has(empty) == (old @tags)[group].has(empty) }
  claim if (old self).byte(slot) < deleted { @has_removed(old self, (old self).entry(slot)) }

  proof count_is_positive(self, :entry)
  needs_marker = not has_empty(@tags[slot.group])
  @tags[slot.group][slot.lane] = if needs_marker { deleted } else { empty }
  @markers += Int(needs_marker)
  @live -= 1
  proof one_slot_changes_counts(old self, self, slot)
}

fn Slots.runs(self) -> Size {
  claim result.is_power_of_two()

  @groups().ceil_div(run_size)
}

// Returns the groups that a walk over the table takes at this step, and fetches those for the next.
inline fn Slots.run_at(self, step: Size) -> (Size, Size) {
  require step < @runs()
  claim result.0 <= result.1 <= @groups()
  claim every group in 0..@groups() {
    (result.0 <= group < result.1) == (step_for(group, @runs()) == step)
  } by {
    scattering_undoes_itself(Size(group / run_size), @runs())
  }

  upcoming = run_size * scattered(step + 1, @runs())
  for offset in 0..run_size {
    @tags.prefetch(upcoming + offset)
    @entries.prefetch(upcoming + offset)
  }

  start = run_size * scattered(step, @runs())
  (start, min(start + run_size, @groups()))
}

pub fn Slots.each<Position: Number, E>(self, visit: fn(Position) fails E) fails E {
  // It visits each entry once, and no other slot.
  claim if succeeds {
    every slot: Slot { Slots.visit_slot(_, slot).calls.size == Int(@is_live(slot)) }
  }

  for step in 0..@runs() {
    invariant every slot: Slot {
      Slots.visit_slot(_, slot).calls.size == Int(@is_live(slot) and @is_walked(slot, step, 0))
    }

    (start, end) = @run_at(step)
    for group in start..end {
      invariant every slot: Slot {
        Slots.visit_slot(_, slot).calls.size
          == Int(@is_live(slot) and @is_walked(slot, step, group))
      }

      for lane in live_lanes(@tags[group]) {
        invariant every left in 0..group_size {
          if _rest.includes(left) { @tags[group][left] < deleted }
        }

        invariant every slot: Slot {
          is_done = if slot.group == group {
            not _rest.includes(slot.lane)
          } else {
            @is_walked(slot, step, group)
          }

          Slots.visit_slot(_, slot).calls.size == Int(@is_live(slot) and is_done)
        }

        @visit_slot(Slot { group, lane }, visit)
      }
    }
  }
}

inline fn Slots.visit_slot<Position: Number, E>(self, slot: Slot, visit: fn(Position) fails E)
    fails E {
  visit(@position(slot))
}

// Gives each entry a new position, or erases it.
pub fn Slots.remap(edit self, new_position: fn(Position) -> Position?) {
  claim @has_kept_sound(old self)
  claim every slot: Slot { @has_remapped(old self, slot, new_position) }

  for step in 0..@runs() {
    invariant @has_kept_sound(old self)
    invariant every slot: Slot {
      if @is_walked(slot, step, 0) {
        @has_remapped(old self, slot, new_position)
      } else {
        @has_left(old self, slot)
      }
    }

    (start, end) = @run_at(step)
    for group in start..end {
      invariant @has_kept_sound(old self)
      invariant every slot: Slot {
        if @is_walked(slot, step, group) {
          @has_remapped(old self, slot, new_position)
        } else {
          @has_left(old self, slot)
        }
      }

      @remap_group(group, new_position)
    }
  }
}

inline fn Slots.remap_group(edit self, group: Size, new_position: fn(Position) -> Position?) {
  require group < @groups()
  claim @has_kept_sound(old self)
  claim every slot: Slot {
    if slot.group == group {
      @has_remapped(old self, slot, new_position)
    } else {
      @has_left(old self, slot)
    }
  }

  for lane in live_lanes(@tags[group]) {
    invariant @has_kept_sound(old self)
    invariant every left in 0..group_size {
      if _rest.includes(left) { @tags[group][left] < deleted }
    }

    invariant every other: Slot {
      if other.group == group and not _rest.includes(other.lane) {
        @has_remapped(old self, other, new_position)
      } else {
        @has_left(old self, other)
      }
    }

    slot = Slot { group, lane }
    match new_position(@position(slot)) {
      some(position) => @set_position(slot, position)
      none => @erase(slot)
    }
  }
}

// An entry that has been taken out, to be placed again.
data Stray<Position: Number> { home: Size, turns: Turns, tag: u8, entry: Entry<Position> }

inline fn Stray.start(self) -> Probe { Probe { group: @home, stride: 0, turns: @turns } }

// The entries that splitting drops. Those whose clues don't tell their new homes have to be hashed.
data Leftovers<Position: Number> { strays: List<Stray<Position>>, to_hash: List<Entry<Position>> }

// Doubles the table where it is. Most entries are at home, and go to the same lane of one of its
// halves. The others are placed again afterward.
pub fn Slots.double(edit self, hash_of: fn(Position) -> u64) {
  claim @groups() == 2 * (old self).groups() and @live == old @live and @markers == 0
  claim if (old self).is_sound() { @is_sound() and @only_full_groups_overflow() }
  claim if (old self).is_sound() and (old self).agrees_with(hash_of) { @has_same_entries(old self) }

  var leftovers = @split_all()
  @place_strays(leftovers.strays)
  prove if (old self).agrees_with(hash_of) {
    every entry in leftovers.to_hash { hash_of(entry.position) == entry.hash }
  } by {
    prove every entry in leftovers.to_hash { (old self).count(:copy_of(entry)) > 0 }
  }

  @place_hashed(edit leftovers.to_hash, hash_of)
}

fn Slots.split_all(edit self) -> Leftovers<Position> {
  claim @groups() == 2 * (old self).groups() and @live == old @live and @markers == 0
  claim result.strays.all(stray => stray.home < @groups())
  claim @has_no_overflows() and @count(:marker) == 0
  claim @count(:entry) + result.strays.size + result.to_hash.size == (old self).count(:entry)
  claim every entry: Entry<Position> {
    @count(:copy_of(entry)) + result.count(:copy_of(entry)) == (old self).count(:copy_of(entry))
  }

  claim if (old self).is_sound() { @is_in_order() and are_labeled(result.strays, @groups()) }

  groups = @groups()
  var leftovers = Leftovers<Position> { strays: [], to_hash: [] }
  @add_groups()

  // Going backward, a group's halves only overwrite groups that have been split already.
  for group in reverse 0..groups {
    invariant every left in 0..group { @is_same_group(old self, left) }
    invariant every kind: Kind<Position> {
      count_from(@tags, @entries, 2 * group, kind) + leftovers.count(kind)
        == if kind is :marker { 0 } else { count_from(old @tags, old @entries, group, kind) }
    }

    invariant if (old self).is_sound() {
      are_labeled(leftovers.strays, 2 * groups)
        and every done in 2 * group..2 * groups { @is_at_home(done) }
    }

    prove if (old self).is_sound() { @is_group_labeled(group, groups) }
    @set_aside(group, groups, edit leftovers)
    @split(group)
  }

  @markers = 0
  @overflows.fill(no_overflow)
  prove every group in 0..@groups() {
    if @is_at_home(group) {
      every lane in 0..group_size { @is_reachable(group, lane) }
    }
  } by {
    only_displaced_need_overflows(self, group)
  }

  leftovers
}

fn Slots.add_groups(edit self) {
  claim @groups() == 2 * (old self).groups() and @live == old @live
  claim every group in 0..(old self).groups() { @is_same_group(old self, group) }

  unused = Entry<Position>.new(0, 0)
  groups = doubled(@groups())
  extend_list(edit @tags, groups, empty_group)
  extend_list(edit @overflows, groups, no_overflow)
  extend_list(edit @clues, groups, [u8(0); group_size])
  extend_list(edit @entries, groups, [unused; group_size])
}

fn doubled(groups: Size) -> Int {
  require groups.is_power_of_two()
  claim result == 2 * groups and result.is_power_of_two()

  2 * groups
}

fn extend_list<T: Plain>(edit items: List<T>, size: Size, filler: T) {
  require size >= items.size, size.is_power_of_two()
  claim items.size == size and items.size.is_power_of_two()

  items.reserve_exact(size - items.size)
  items.grow_to(size, filler)
}

inline fn can_split(clue: Clue) -> Bool { has_turn(clue) & (not is_displaced(clue)) }

// Saves the entries that splitting this group will drop. `groups` is the table's old size.
inline fn Slots.set_aside(self, group: Size, groups: Size, edit leftovers: Leftovers<Position>) {
  require groups.is_power_of_two(), group < groups <= @groups()
  claim if (old leftovers).strays.all(stray => stray.home < 2 * groups) {
    leftovers.strays.all(stray => stray.home < 2 * groups)
  }

  claim every kind: Kind<Position> {
    leftovers.count(kind)
      == (old leftovers).count(kind) + @count_lanes(group, @dropped_lanes(group), kind)
  }

  claim if @is_group_labeled(group, groups) and are_labeled(old leftovers.strays, 2 * groups) {
    are_labeled(leftovers.strays, 2 * groups)
  }

  for lane in @dropped_lanes(group) {
    invariant every left in 0..group_size {
      if _rest.includes(left) { @tags[group][left] < deleted }
    }

    invariant every kind: Kind<Position> {
      leftovers.count(kind) + @count_lanes(group, _rest, kind)
        == (old leftovers).count(kind) + @count_lanes(group, @dropped_lanes(group), kind)
    }

    (tag, entry) = (@tags[group][lane], @entries[group][lane])
    match retrace_doubled(group, @clues[group][lane], groups) {
      some(home) => leftovers.strays.push(Stray { home: home.group, turns: home.turns, tag, entry })
      none => leftovers.to_hash.push(entry)
    }

    proof one_lane_fewer(self, group, lane)
  }
}

inline fn Slots.dropped_lanes(self, group: Size) -> Lanes {
  require group < @groups()
  claim every lane in 0..group_size {
    result.includes(lane) == (@tags[group][lane] < deleted and not can_split(@clues[group][lane]))
  }

  (tags, clues) = (@tags[group], @clues[group])
  lanes_where(at => (tags[at] < deleted) & (not can_split(clues[at])))
}

// Shares out a group's entries between its two halves, and drops those that can't be split.
inline fn Slots.split(edit self, group: Size) {
  require 2 * group + 1 < @groups()
  claim @groups() == (old self).groups() and @live == old @live
  claim every other in 0..@groups() { other / 2 == group or @is_same_group(old self, other) }
  claim every kind: Kind<Position> {
    count_from(@tags, @entries, 2 * group, kind)
        + (old self).count_lanes(group, (old self).dropped_lanes(group), kind)
      == count_from(old @tags, old @entries, 2 * group + 2, kind)
        + if kind is :marker {
          0
        } else {
          count_in((old @tags)[group], (old @entries)[group], kind)
        }
  } by {
    split_keeps_counts(old self, self, group, kind)
  }

  claim if (old self).is_group_labeled(group, @groups() / 2) and @groups() % 2 == 0 {
    @is_at_home(2 * group) and @is_at_home(2 * group + 1)
  } by {
    // The reason is the same for both halves.
    half_is_at_home(old self, self, group, 0, @groups() / 2)
    half_is_at_home(old self, self, group, 1, @groups() / 2)
  }

  (tags, clues, entries) = (@tags[group], @clues[group], @entries[group])
  var lower = empty_group, upper = empty_group, new_clues = clues
  for lane in 0..group_size {
    tag = if (tags[lane] < deleted) & can_split(clues[lane]) { tags[lane] } else { empty }
    lower[lane] = if goes_to_upper_half(clues[lane]) { empty } else { tag }
    upper[lane] = if goes_to_upper_half(clues[lane]) { tag } else { empty }
    new_clues[lane] = later_turns(clues[lane])
  }

  for half in 0..2 {
    @tags[2 * group + half] = if half == 0 { lower } else { upper }
    @clues[2 * group + half] = new_clues
    @entries[2 * group + half] = entries
  }
}

fn Slots.place_strays(edit self, strays: [Stray<Position>]) {
  claim @groups() == (old self).groups() and @live == old @live and @markers == old @markers
  claim if are_labeled(strays, @groups()) {
    @has_taken_in(old self, strays.size) and every entry: Entry<Position> {
      @count(:copy_of(entry))
        == (old self).count(:copy_of(entry)) + strays.count(stray => stray.entry == entry)
    }
  }

  for at, stray in reverse strays {
    invariant if are_labeled(strays, @groups()) {
      @has_taken_in(old self, strays.size - at) and every entry: Entry<Position> {
        @count(:copy_of(entry))
          == (old self).count(:copy_of(entry)) + strays[at..].count(done => done.entry == entry)
      }
    }

    _ = @place(stray.start(), stray.tag, stray.entry)
  }
}

inline fn Slots.place_hashed(
  edit self,
  edit entries: [Entry<Position>],
  hash_of: fn(Position) -> u64,
) {
  spec is_agreed = every entry in old entries { hash_of(entry.position) == entry.hash }

  claim @groups() == (old self).groups() and @live == old @live and @markers == old @markers
  claim @has_taken_in(old self, entries.size)
  claim if is_agreed {
    every entry: Entry<Position> {
      @count(:copy_of(entry)) == (old self).count(:copy_of(entry)) + (old entries).count_of(entry)
    }
  }

  // Reading the records in their own order, and not the table's, saves cache misses.
  entries.sort_by(entry => entry.position)
  for at, entry in entries {
    invariant @groups() == (old self).groups() and @live == old @live and @markers == old @markers
    invariant @has_taken_in(old self, at)
    invariant if is_agreed {
      every other: Entry<Position> {
        @count(:copy_of(other)) == (old self).count(:copy_of(other)) + entries[..at].count_of(other)
      }
    }

    _ = @place_by_hash(hash_of(entry.position), entry.position)
  }
}

// Gets rid of every deletion marker, and of the overflows of entries that have gone. Entries that
// are at home stay there, and the others are placed again, no further from home than they were.
pub fn Slots.clean(edit self, hash_of: fn(Position) -> u64) {
  claim never allocates
  claim @groups() == (old self).groups() and @live == old @live
  claim @markers == 0
  claim if (old self).is_sound() { @is_sound() }
  claim if (old self).is_sound() and (old self).agrees_with(hash_of) { @has_same_entries(old self) }

  // No overflow is carried over, so there's none unless an entry had to be placed again.
  claim Slots.place_again called or @has_no_overflows()

  @clear_markers()
  @overflows.fill(no_overflow)

  // Paths run forward, so in this order an entry's home has usually made all the room that it can.
  for group in 0..@groups() {
    invariant @has_cleaned(old self, group)
    invariant Slots.place_again called or @has_no_overflows()
    invariant if (old self).is_sound() and (old self).agrees_with(hash_of) {
      @has_same_entries(old self)
    }

    proof only_displaced_need_overflows(self, group)
    (tags, clues) = (@tags[group], @clues[group])
    for lane in lanes_where(at => (tags[at] < deleted) & is_displaced(clues[at])) {
      invariant @has_cleaned(old self, group)
      invariant if (old self).is_sound() {
        every at in 0..group_size {
          if _rest.includes(at) { @tags[group][at] < deleted } else { @is_reachable(group, at) }
        }
      }

      invariant if (old self).is_sound() and (old self).agrees_with(hash_of) {
        @has_same_entries(old self)
      }

      proof count_is_positive(self, :copy_of(@entries[group][lane]))
      @place_again(Slot { group, lane }, hash_of)
    }
  }
}

inline fn Slots.clear_markers(edit self) {
  claim identical(@clues, old @clues) and identical(@entries, old @entries)
  claim @live == old @live and @markers == 0
  claim every group in 0..@groups() { is_unmarked((old @tags)[group], @tags[group]) }
  claim every kind: Kind<Position> {
    @count(kind) == if kind is :marker { 0 } else { (old self).count(kind) }
  } by {
    unmarking_keeps_counts(old self, self, kind)
  }

  for group in 0..@groups() { unmark(edit @tags[group]) }

  @markers = 0
}

inline fn unmark(edit tags: Group) {
  claim is_unmarked(old tags, tags)

  for edit byte in tags {
    byte = if byte == deleted { empty } else { byte }
  }
}

// Takes an entry out, and puts it in the first free slot on its path.
inline fn Slots.place_again(edit self, slot: Slot, hash_of: fn(Position) -> u64) {
  spec was_labeled =
    (old self).byte(slot) < deleted and (old self).is_labeled(slot.group, slot.lane)
  spec moved = (old self).entry(slot)

  require slot.group < @groups()
  claim @groups() == (old self).groups() and @live == old @live and @markers == old @markers
  claim if was_labeled { @has_placed_again(old self, slot) }
  claim if was_labeled and hash_of(moved.position) == moved.hash { @has_same_entries(old self) }

  (tag, entry) = (@tags[slot.group][slot.lane], @entries[slot.group][slot.lane])
  @tags[slot.group][slot.lane] = empty
  proof one_slot_changes_counts(old self, self, slot)
  _ = match retrace(slot.group, @clues[slot.group][slot.lane], @groups()) {
    some(home) => @place(home, tag, entry)
    none => @place_by_hash(hash_of(entry.position), entry.position)
  }
}

// A hash table that holds only positions in your own storage, so that keys are never copied and
// seldom compared.
//
// The index never sees a key, so its calls take some of these:
// - `hash`: the hash of a key. Its low byte is the entry's tag.
// - `matches`: says whether the record at a position has that key.
// - `hash_of`: returns the hash that the record at a position was indexed under.
//
// If `matches` or `hash_of` fails, so does the call, with the same error, and it changes nothing.
//
// Give each position at most one entry.

pub module

part src/proofs/hashindex

import ./src/group { deleted, group_size, tag_of }
import ./src/sizing { Upkeep }
import ./src/slots {
  Entry, Slot, Slots, counts_match, entries_can_be_reached, lone_entry_is_listed_once,
  slot_is_counted,
}

// A slot takes two bytes more than a Position. Use Int for positions that don't fit in a u32.
pub type HashIndex<Position: Number = u32> { slots: Slots<Position> }
  // Every entry has its own tag and clue and can be reached, and the counts match the tag bytes.
  claim @slots.is_sound()
  claim @slots.live <= 13 * @slots.groups()
  claim @slots.live + @slots.markers <= 14 * @slots.groups()

// What `find_or_reserve` did.
pub type Lookup<Position> = found(Position) | reserved

// A repair named a position that has no entry under the hash that it gave.
pub data NotIndexed {}

NotIndexed is Shown {
  fn text(self) -> Text { "the index has no entry for that hash and position" }
}

// Returns an empty index that can hold at least `capacity` entries before it grows.
pub fn HashIndex.new(capacity: Size = 0) -> HashIndex<Position> {
  claim result.size() == 0 and result.deletion_markers() == 0 and result.capacity() >= capacity
  claim result.capacity() == 13 or result.capacity() < 2 * capacity
  claim every hash: u64 {
    every position: Position { result.count(hash, position) == 0 }
  }

  HashIndex { slots: Slots<Position>.new(sizing.groups_for(capacity)) }
}

// The number of entries.
pub fn HashIndex.size(self) -> Size {
  claim result == @slots.count(:entry)

  @slots.live
}

// The number of entries that it can hold before it grows.
pub fn HashIndex.capacity(self) -> Int { sizing.capacity_of(@slots.groups()) }

// The number of slots that removals have left marked, which lookups have to pass over.
pub fn HashIndex.deletion_markers(self) -> Size {
  claim result == @slots.count(:marker)

  @slots.markers
}

// Returns the position of a record that matches. It only asks about those whose tag is the hash's.
pub inline fn HashIndex.find<Position: Number, E>(
  self,
  hash: u64,
  matches: fn(Position) -> Bool fails E,
) -> Position? fails E {
  claim if succeeds { @is_answer(result, hash, matches) }

  @slots.position(try @search(hash, matches))
}

// Returns the position of every record that matches, in ascending order. It asks about the records
// that `find` would if it found nothing, once each.
pub fn HashIndex.find_all<Position: Number, E>(
  self,
  hash: u64,
  matches: fn(Position) -> Bool fails E,
) -> List<Position> fails E {
  claim if succeeds { @is_listing(result, hash, matches) }

  found = @slots.find_all(hash, matches)
  positions = @slots.sorted_positions(found)
  proof matching_slots_give_listing(self, found, positions, hash, matches)
  positions
}

// Returns how many positions `find_all` would, without allocating.
pub fn HashIndex.count_all<Position: Number, E>(
  self,
  hash: u64,
  matches: fn(Position) -> Bool fails E,
) -> Size fails E {
  claim if succeeds and @find_all(hash, matches) returns listed { result == listed.size }

  @slots.count_all(hash, matches)
}

// Finds the key's record, or else makes an entry for it at `new_position`. After `:reserved`, store
// the record there before the index is next used, or give up the reservation with
// `remove(hash, at => at == new_position)`.
pub inline fn HashIndex.find_or_reserve<Position: Number, E>(
  edit self,
  hash: u64,
  new_position: Position,
  matches: fn(Position) -> Bool fails E,
  hash_of: fn(Position) -> u64 fails E,
) -> Lookup<Position> fails E {
  // Only a new entry makes it grow, and only if the live ones are at capacity.
  spec room = (old self).capacity()
  spec needs_room = succeeds and result is :reserved and (old self).size() >= room

  claim @capacity() == if needs_room { 2 * room } else { room }

  // It reserves only if no entry matches, and otherwise changes nothing.
  claim if succeeds {
    (old self).is_answer(if result is :found(position) { position } else { none }, hash, matches)
  }

  claim if succeeds and result is :reserved {
    @size() == (old self).size() + 1
  } else {
    identical(self, old self)
  }

  claim if succeeds and result is :reserved and (old self).agrees_with(hash_of) {
    @has_one_more(old self, hash, new_position)
  }

  proof entries_can_be_reached(@slots, hash)
  if @upkeep() is none and @slots.add_if_plainly_new(hash, new_position) { return :reserved }
  if @find(hash, matches) is some(position) { return :found(position) }
  @insert_new(hash, new_position, hash_of)
  :reserved
}

// Adds an entry for a key that you know is new, without comparing any record. `hash_of` isn't asked
// about the new position, so you can store its record afterward.
pub inline fn HashIndex.insert_new<Position: Number, E>(
  edit self,
  hash: u64,
  position: Position,
  hash_of: fn(Position) -> u64 fails E,
) fails E {
  // Only live entries make it grow.
  spec room = (old self).capacity()

  claim @capacity() == if succeeds and (old self).size() >= room { 2 * room } else { room }

  // If it's markers that fill the table, they're all cleared.
  claim if succeeds and 13 * ((old self).size() + (old self).deletion_markers()) >= 14 * room {
    @deletion_markers() == 0
  }

  claim if succeeds { @size() == (old self).size() + 1 } else { identical(self, old self) }
  claim if succeeds and (old self).agrees_with(hash_of) { @has_one_more(old self, hash, position) }

  if @upkeep() is some(upkeep) { @make_room(upkeep, hash_of) }

  prove @slots.is_sound()
  @slots.add(hash, position)
}

// Adds an entry for each position, beside any that the key already has, without comparing any
// record. `hash_of` isn't asked about these positions, so you can store their records afterward.
pub fn HashIndex.insert_all<Position: Number, E>(
  edit self,
  hash: u64,
  positions: [Position],
  hash_of: fn(Position) -> u64 fails E,
) fails E {
  spec room = (old self).capacity()
  spec needed = (old self).size() + positions.size

  // It grows only if the live entries need the room, and to the smallest capacity that has it.
  claim if succeeds and needed > room {
    needed <= @capacity() < 2 * needed
  } else {
    @capacity() == room
  }

  // Growing clears the markers, and so does a batch that wouldn't fit beside them.
  claim if succeeds
      and (needed > room or 13 * (needed + (old self).deletion_markers()) > 14 * room) {
    @deletion_markers() == 0
  }

  // Any other batch needs no hash, and so can't fail.
  claim if needed <= room and 13 * (needed + (old self).deletion_markers()) <= 14 * room {
    succeeds
  }

  // It goes in whole or not at all.
  claim if succeeds { @size() == needed } else { identical(self, old self) }
  claim if succeeds and (old self).agrees_with(hash_of) {
    every other: u64 {
      every at: Position {
        @count(other, at)
          == (old self).count(other, at) + if other == hash { positions.count_of(at) } else { 0 }
      }
    }
  }

  // Room is made for the whole batch first, since nothing after that can fail.
  if @upkeep(positions.size) is some(upkeep) { @make_room(upkeep, hash_of) }

  prove @slots.is_sound()
  @slots.add_all(hash, positions)
}

// Removes the entry that `find` would return, and returns its position. If you already know the
// position, `at => at == position` removes its entry without reading any record.
pub inline fn HashIndex.remove<Position: Number, E>(
  edit self,
  hash: u64,
  matches: fn(Position) -> Bool fails E,
) -> Position? fails E {
  claim @capacity() == (old self).capacity()
  claim if succeeds { (old self).is_answer(result, hash, matches) }

  // Just one entry goes, and it has that position.
  claim if succeeds and result is some(position) {
    @size() == (old self).size() - 1
      and any its_hash: u64 { (old self).has_one_more(self, its_hash, position) }
  } else {
    identical(self, old self)
  }

  slot = try @search(hash, matches)
  position = @slots.position(slot)
  @slots.erase(slot)
  prove (old self).has_one_more(self, @slots.entry(slot).hash, position)
  position
}

// Removes the entries that `find_all` would list, and returns their positions in ascending order.
pub fn HashIndex.remove_all<Position: Number, E>(
  edit self,
  hash: u64,
  matches: fn(Position) -> Bool fails E,
) -> List<Position> fails E {
  claim @capacity() == (old self).capacity()
  claim if succeeds { (old self).is_listing(result, hash, matches) }
  claim if succeeds and (old self).find_all(hash, matches) returns listed { result == listed }

  // It takes every match or none.
  claim if succeeds {
    @size() == (old self).size() - result.size
  } else {
    identical(self, old self)
  }

  // The positions that it returns lose their entries, and the rest keep theirs.
  claim if succeeds {
    every its_hash: u64 {
      every at: Position {
        if not result.has(at) {
          @count(its_hash, at) == (old self).count(its_hash, at)
        } else if (old self).has_once(its_hash, at) {
          not @has(its_hash, at)
        } else {
          @count(its_hash, at) <= (old self).count(its_hash, at)
        }
      }
    }
  }

  // Nothing changes until every record has been compared.
  found = @slots.find_all(hash, matches)
  positions = @slots.sorted_positions(found)
  proof matching_slots_give_listing(self, found, positions, hash, matches)
  proof slots_hold_their_positions(self, found, positions)
  @slots.erase_all(found)
  positions
}

// Indexes a record under its new key in place of its old one, without comparing any record.
// `hash_of` isn't asked about this position, so you can store the new key before or afterward. For
// any other record that's still waiting for its call, it has to give the old hash. If the call
// fails, the entry is still under the old hash.
pub inline fn HashIndex.change_key<Position: Number, E>(
  edit self,
  position: Position,
  old_hash: u64,
  new_hash: u64,
  hash_of: fn(Position) -> u64 fails E,
) fails NotIndexed | E {
  spec room = (old self).capacity()
  spec is_filled = 13 * ((old self).size() + (old self).deletion_markers()) >= 14 * room

  claim @size() == (old self).size() and @capacity() == (old self).capacity()
  claim if fails or new_hash == old_hash { identical(self, old self) }
  claim if succeeds { (old self).has_under_tag(old_hash, position) }

  // Given an entry, only a cleaning can fail it, and that takes a table that markers have filled.
  claim if (old self).has(old_hash, position) and (new_hash == old_hash or not is_filled) {
    succeeds
  }

  // The position's one entry is now under the new hash, and no other entry has changed.
  claim if succeeds
      and (old self).has_once(old_hash, position)
      and (old self).agrees_apart_from(position, hash_of) {
    every hash: u64 {
      every at: Position {
        @count(hash, at)
          == if at == position { Int(hash == new_hash) } else { (old self).count(hash, at) }
      }
    }
  }

  slot = @slot_of(old_hash, position)
  if new_hash == old_hash { return }

  // The entry goes first, so that a cleaning doesn't hash it.
  @slots.erase(slot)
  proof only_others_remain(old self, self, old_hash, position, hash_of)
  prove @slots.is_sound() and @slots.count(:entry) < 13 * @slots.groups()
  prove @upkeep() is none or @upkeep() == :clean
  @insert_new(new_hash, position, hash_of) catch error {
    // The addition has changed nothing, so the slot is still as the removal left it.
    @slots.restore(slot, tag_of(old_hash))
    prove identical(@slots, old @slots)
    fail error
  }
}

// Repairs the entry of one record that moved, to a position that has no entry. That isn't checked,
// and breaking it can lose records later, with no error. So to shift a list up, move its last
// record first, or use `remap`.
pub inline fn HashIndex.move(edit self, hash: u64, from: Position, to: Position) fails NotIndexed {
  claim @size() == (old self).size() and @capacity() == (old self).capacity()
  claim if fails { not (old self).has(hash, from) and identical(self, old self) }
  claim if succeeds { (old self).has_under_tag(hash, from) }
  claim if (old self).has_only(hash, from) {
    every other: u64 {
      every at: Position {
        @count(other, at)
          == (old self).count(other, at) + if other == hash { moved(at, from, to) } else { 0 }
      }
    }
  }

  @slots.set_position(@slot_of(hash, from), to)
}

// Repairs the entries of two records that traded places. Each position is where the record with
// that hash was before.
pub fn HashIndex.swap(
  edit self,
  first_hash: u64,
  first: Position,
  second_hash: u64,
  second: Position,
) fails NotIndexed {
  claim @size() == (old self).size() and @capacity() == (old self).capacity()
  claim if fails { identical(self, old self) }
  claim if (old self).has(first_hash, first) and (old self).has(second_hash, second) { succeeds }
  claim if succeeds {
    (old self).has_under_tag(first_hash, first) and (old self).has_under_tag(second_hash, second)
  }

  claim if (old self).has_only(first_hash, first) and (old self).has_only(second_hash, second) {
    every hash: u64 {
      every at: Position {
        @count(hash, at)
          == (old self).count(hash, at)
            + (if hash == first_hash { moved(at, first, second) } else { 0 })
            + (if hash == second_hash { moved(at, second, first) } else { 0 })
      }
    }
  }

  // Both are found before either changes, since two entries with one tag and one position couldn't
  // be told apart.
  first_slot = @slot_of(first_hash, first)
  second_slot = @slot_of(second_hash, second)
  @slots.set_position(first_slot, second)
  @slots.set_position(second_slot, first)
}

// Repairs every entry, as after a sort or a compaction, without hashing anything. `new_position` is
// called once with each old position, and returns none for a record that's gone. It takes time by
// the capacity, however few entries remain.
pub fn HashIndex.remap(edit self, new_position: fn(Position) -> Position?) {
  claim @size() <= (old self).size() and @capacity() == (old self).capacity()

  // Each entry that's kept has its new position, and there are no others.
  claim every hash: u64 {
    every from: Position {
      if (old self).has(hash, from) and new_position(from) is some(to) { @has(hash, to) }
    }
  } by {
    slot_is_counted(@slots, (old self).slots.slot_with(Entry(hash, from)))
  }

  claim every hash: u64 {
    every to: Position {
      if @has(hash, to) {
        any from: Position { (old self).has(hash, from) and new_position(from) == to }
      }
    }
  } by {
    slot = @slots.slot_with(Entry(hash, to))
    slot_is_counted(old @slots, slot)
    prove (old self).has(hash, (old self).slots.position(slot))
  }

  // None is duplicated.
  claim every hash: u64 {
    every from: Position {
      every to: Position {
        is_only_source = every other: Position {
          if (old self).has(hash, other) { (new_position(other) == to) == (other == from) }
        }

        if is_only_source { @count(hash, to) == (old self).count(hash, from) }
      }
    }
  } by {
    prove every slot: Slot {
      if (old @slots).is_live(slot) { (old @slots).count(:copy_of((old @slots).entry(slot))) > 0 }
    } by {
      slot_is_counted(old @slots, slot)
    }

    counts_match(old @slots, Entry(hash, from), @slots, Entry(hash, to), 0)
  }

  @slots.remap(new_position)
}

// Clears the deletion markers now, in place. Adding an entry does that when they fill the table, so
// only call this to choose when the pause comes. If `hash_of` can fail, this takes 16 bytes for
// each record that it hashes, until it returns. Otherwise it allocates nothing.
pub fn HashIndex.clean_up<Position: Number, E>(edit self, hash_of: fn(Position) -> u64 fails E)
    fails E {
  claim if succeeds { @deletion_markers() == 0 } else { identical(self, old self) }
  claim @size() == (old self).size() and @capacity() == (old self).capacity()
  claim if (old self).agrees_with(hash_of) { @has_same_entries(old self) }

  if @slots.markers > 0 { @slots.clean(hash_of) }
}

// Calls `visit` with each position, in no particular order. It stops at the first call that fails.
// It takes time by the capacity, however few entries remain, so collect positions in one visit.
pub fn HashIndex.each<Position: Number, E>(self, visit: fn(Position) fails E) fails E {
  claim if succeeds {
    every slot: Slot {
      Slots.visit_slot(_, slot).calls.size == Int(@slots.is_live(slot))
    }
  }

  @slots.each(visit)
}

inline fn HashIndex.upkeep(self, added: Size = 1) -> Upkeep? {
  sizing.upkeep_for(@slots.groups(), @slots.live, @slots.markers, added)
}

// This is rare, so it isn't marked inline.
fn HashIndex.make_room<Position: Number, E>(
  edit self,
  upkeep: Upkeep,
  hash_of: fn(Position) -> u64 fails E,
) fails E {
  require if upkeep is :rebuild(groups) { groups.is_power_of_two() and groups > @slots.groups() }
  claim if succeeds {
    @slots.groups() == match upkeep {
      :clean => (old self).slots.groups()
      :double => 2 * (old self).slots.groups()
      :rebuild(groups) => groups
    }
  }

  claim if succeeds { @slots.live == old @slots.live and @slots.markers == 0 }
  claim if fails { identical(self, old self) }
  claim if (old self).agrees_with(hash_of) { @has_same_entries(old self) }

  // This one is short enough to spare `change_key` a guard.
  claim @slots.groups() >= (old self).slots.groups()

  match upkeep {
    :clean => @slots.clean(hash_of)
    :double => @slots.double(hash_of)
    :rebuild(groups) => @slots.rebuild(groups, hash_of)
  }
}

inline fn HashIndex.search<Position: Number, E>(
  self,
  hash: u64,
  matches: fn(Position) -> Bool fails E,
) -> Slot? fails E {
  claim if succeeds and result is some(slot) { slot.group < @slots.groups() }
  claim if succeeds and result is some(slot) {
    entry = @slots.entry(slot)
    @slots.is_live(slot) and @has(entry.hash, entry.position) and tag_of(entry.hash) == tag_of(hash)
  } by {
    slot_is_counted(@slots, result else never)
  }

  claim if succeeds and result is some(slot) { matches(@slots.position(slot)) returns true }
  claim if succeeds and result is none { @is_answer(none, hash, matches) } by {
    entries_can_be_reached(@slots, hash)
  }

  @slots.find(hash, matches)
}

inline fn HashIndex.slot_of(self, hash: u64, position: Position) -> Slot fails NotIndexed {
  claim if succeeds { result.group < @slots.groups() }
  claim if succeeds {
    @slots.is_live(result)
      and @slots.position(result) == position
      and @has(@slots.entry(result).hash, position)
      and tag_of(@slots.entry(result).hash) == tag_of(hash)
  } else {
    not @has(hash, position)
  }

  @search(hash, at => at == position) else fail NotIndexed {}
}

// The claims above are written in terms of these definitions, which are never compiled.

// How many entries have this position, and were added under this hash.
pub spec fn HashIndex.count(self, hash: u64, position: Position) -> Int {
  @slots.count(:copy_of(Entry(hash, position)))
}

pub spec fn HashIndex.has(self, hash: u64, position: Position) -> Bool {
  @count(hash, position) > 0
}

// The position is indexed under some hash that has this one's tag.
pub spec fn HashIndex.has_under_tag(self, hash: u64, position: Position) -> Bool {
  any its_hash: u64 {
    @has(its_hash, position) and tag_of(its_hash) == tag_of(hash)
  }
}

// The position is indexed under this hash, and under no other.
pub spec fn HashIndex.has_only(self, hash: u64, position: Position) -> Bool {
  @has(hash, position) and every other: u64 { other == hash or not @has(other, position) }
}

// The position has just one entry, which is under this hash.
pub spec fn HashIndex.has_once(self, hash: u64, position: Position) -> Bool {
  @has_only(hash, position) and @count(hash, position) == 1
}

// For every entry, `hash_of` either fails or gives the hash that it was added under.
pub spec fn HashIndex.agrees_with<Position: Number, E>(
  self,
  hash_of: fn(Position) -> u64 fails E,
) -> Bool {
  @slots.agrees_with(hash_of)
}

// The same, but it doesn't matter what `hash_of` would do with this position.
pub spec fn HashIndex.agrees_apart_from<Position: Number, E>(
  self,
  position: Position,
  hash_of: fn(Position) -> u64 fails E,
) -> Bool {
  every hash: u64 {
    every at: Position {
      if at != position and @has(hash, at) and hash_of(at) returns given { given == hash }
    }
  }
}

// Cite this to show `agrees_with` from what you know of `count`, or that your functions are only
// asked about positions that are indexed.
pub proof fn count_covers_every_entry<Position: Number>(index: HashIndex<Position>) {
  claim every entry: Entry<Position> {
    index.slots.count(:copy_of(entry)) == index.count(entry.hash, entry.position)
  }

  claim every group in 0..index.slots.groups() {
    every lane in 0..group_size {
      (byte, entry) = (index.slots.tags[group][lane], index.slots.entries[group][lane])
      if byte < deleted {
        byte == tag_of(entry.hash) and index.has(entry.hash, entry.position)
      }
    }
  } by {
    slot_is_counted(index.slots, Slot { group, lane })
  }
}

// What a lookup may return: a match that's indexed under the hash's tag, or none if no entry under
// the hash is a match.
pub spec fn HashIndex.is_answer<Position: Number, E>(
  self,
  answer: Position?,
  hash: u64,
  matches: fn(Position) -> Bool fails E,
) -> Bool {
  match answer {
    some(position) => matches(position) returns true and @has_under_tag(hash, position)
    none => every position: Position {
      if @has(hash, position) { matches(position) returns false }
    }
  }
}

// What a listing may return: only matches that are indexed under the hash's tag, in order, and
// every one that's indexed under the hash itself. A position that has one entry isn't repeated.
pub spec fn HashIndex.is_listing<Position: Number, E>(
  self,
  positions: [Position],
  hash: u64,
  matches: fn(Position) -> Bool fails E,
) -> Bool {
  positions.is_sorted()
    and (every at in positions { matches(at) returns true and @has_under_tag(hash, at) })
    and (every at: Position {
      if @has(hash, at) and matches(at) returns true { positions.has(at) }
    })
    and every its_hash: u64 {
      every at: Position {
        if @has_once(its_hash, at) { positions.count_of(at) <= 1 }
      }
    }
}

pub spec fn HashIndex.has_same_entries(self, other: HashIndex<Position>) -> Bool {
  every hash: u64 {
    every at: Position { @count(hash, at) == other.count(hash, at) }
  }
}

// It has the same entries as `other`, and one more.
pub spec fn HashIndex.has_one_more(
  self,
  other: HashIndex<Position>,
  its_hash: u64,
  position: Position,
) -> Bool {
  every hash: u64 {
    every at: Position {
      @count(hash, at) == other.count(hash, at) + Int(hash == its_hash and at == position)
    }
  }
}

// What a move adds to the number of entries at a position.
pub spec fn moved<Position: Number>(at: Position, from: Position, to: Position) -> Int {
  Int(at == to) - Int(at == from)
}

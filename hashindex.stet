// A hash table that holds only positions in your own storage, so that keys are never copied and
// seldom compared.
//
// The index never sees a key, so its calls take some of these:
// - `hash`: the hash of a key. Its low byte is the entry's tag.
// - `matches`: says whether the record at a position has that key.
// - `hash_of`: returns the hash that the record at a position was indexed under.
//
// Give each position at most one entry.

pub module

import ./src/sizing { Upkeep }
import ./src/slots { Slot, Slots }

// A slot takes two bytes more than a Position. Use Int for positions that don't fit in a u32.
pub type HashIndex<Position: Number = u32> { slots: Slots<Position> }

// What `find_or_reserve` did.
pub type Lookup<Position> = found(Position) | reserved

// A repair named a position that has no entry under the hash that it gave.
pub data NotIndexed {}

NotIndexed is Shown {
  fn text(self) -> Text { "the index has no entry for that hash and position" }
}

// Returns an empty index that can hold at least `capacity` entries before it grows.
pub fn HashIndex.new(capacity: Size = 0) -> HashIndex<Position> {
  HashIndex { slots: Slots<Position>.new(sizing.groups_for(capacity)) }
}

// The number of entries.
pub fn HashIndex.size(self) -> Size { @slots.live }

// The number of entries that it can hold before it grows.
pub fn HashIndex.capacity(self) -> Int { sizing.capacity_of(@slots.groups()) }

// The number of slots that removals have left marked, which lookups have to pass over.
pub fn HashIndex.deletion_markers(self) -> Size { @slots.markers }

// Returns the position of a record that matches. It only asks about those whose tag is the hash's.
pub inline fn HashIndex.find<Position: Number, E>(
  self,
  hash: u64,
  matches: fn(Position) -> Bool fails E,
) -> Position? fails E {
  @slots.position(try @slots.find(hash, matches))
}

// Finds the key's record, or else makes an entry for it at `new_position`. After `:reserved`, store
// the record there before the index is next used, or give up the reservation with
// `remove(hash, at => at == new_position)`.
pub inline fn HashIndex.find_or_reserve<Position: Number, E>(
  edit self,
  hash: u64,
  new_position: Position,
  matches: fn(Position) -> Bool fails E,
  hash_of: fn(Position) -> u64,
) -> Lookup<Position> fails E {
  // Only a new entry makes it grow, and only if the live ones are at capacity.
  spec room = (old self).capacity()
  spec needs_room = succeeds and result is :reserved and (old self).size() >= room

  claim @capacity() == if needs_room { 2 * room } else { room }

  if @upkeep() is none and @slots.add_if_plainly_new(hash, new_position) { return :reserved }
  if @find(hash, matches) is some(position) { return :found(position) }
  @insert_new(hash, new_position, hash_of)
  :reserved
}

// Adds an entry for a key that you know is new, without comparing any record. `hash_of` isn't asked
// about the new position, so you can store its record afterward.
pub inline fn HashIndex.insert_new(
  edit self,
  hash: u64,
  position: Position,
  hash_of: fn(Position) -> u64,
) {
  // Only live entries make it grow.
  spec room = (old self).capacity()

  claim @capacity() == if (old self).size() < room { room } else { 2 * room }

  if @upkeep() is some(upkeep) { @make_room(upkeep, hash_of) }

  @slots.add(hash, position)
}

// Removes the entry that `find` would return, and returns its position. If you already know the
// position, `at => at == position` removes its entry without reading any record.
pub inline fn HashIndex.remove<Position: Number, E>(
  edit self,
  hash: u64,
  matches: fn(Position) -> Bool fails E,
) -> Position? fails E {
  slot = try @slots.find(hash, matches)
  position = @slots.position(slot)
  @slots.erase(slot)
  position
}

// Repairs the entry of one record that moved, to a position that has no entry.
pub inline fn HashIndex.move(edit self, hash: u64, from: Position, to: Position) fails NotIndexed {
  @slots.set_position(@slot_of(hash, from), to)
}

// Repairs the entries of two records that traded places. Each position is where the record with
// that hash was before.
pub fn HashIndex.swap(
  edit self,
  first_hash: u64,
  first: Position,
  second_hash: u64,
  second: Position,
) fails NotIndexed {
  // Both are found before either changes, since two entries with one tag and one position couldn't
  // be told apart.
  first_slot = @slot_of(first_hash, first)
  second_slot = @slot_of(second_hash, second)
  @slots.set_position(first_slot, second)
  @slots.set_position(second_slot, first)
}

// Repairs every entry, as after a sort or a compaction, without hashing anything. `new_position` is
// called once with each old position, and returns none for a record that's gone.
pub fn HashIndex.remap(edit self, new_position: fn(Position) -> Position?) {
  @slots.remap(new_position)
}

// Clears the deletion markers now, in place. Adding an entry does that when they fill the table, so
// only call this to choose when the pause comes.
pub fn HashIndex.clean_up(edit self, hash_of: fn(Position) -> u64) {
  if @slots.markers > 0 { @slots.clean(hash_of) }
}

// Calls `visit` with each position, in no particular order. It stops at the first call that fails.
pub fn HashIndex.each<Position: Number, E>(self, visit: fn(Position) fails E) fails E {
  @slots.each(visit)
}

inline fn HashIndex.upkeep(self) -> Upkeep? {
  sizing.upkeep_for(@slots.groups(), @slots.live, @slots.markers)
}

// This is rare, so it isn't marked inline.
fn HashIndex.make_room(edit self, upkeep: Upkeep, hash_of: fn(Position) -> u64) {
  match upkeep {
    :grow => @slots.double(hash_of)
    :clean => @slots.clean(hash_of)
  }
}

inline fn HashIndex.slot_of(self, hash: u64, position: Position) -> Slot fails NotIndexed {
  @slots.find(hash, at => at == position) else fail NotIndexed {}
}

// Lemmas that turn facts about slots into facts about their positions.

part of hashindex

proof fn matching_slots_give_listing<Position: Number, E>(
  index: HashIndex<Position>,
  found: [Slot],
  positions: [Position],
  hash: u64,
  matches: fn(Position) -> Bool fails E,
) {
  require index.slots.lists_matches(found, hash, matches),
    index.slots.has_positions(found, positions)
  claim index.is_listing(positions, hash, matches)

  entries_can_be_reached(index.slots, hash)
  prove every slot in found {
    entry = index.slots.entry(slot)
    index.slots.is_live(slot)
      and index.has(entry.hash, entry.position)
      and tag_of(entry.hash) == tag_of(hash)
  }

  prove every at in positions { matches(at) returns true and index.has_under_tag(hash, at) } by {
    prove found.count(slot => index.slots.holds(slot, at)) > 0
  }

  // No match is left out, since the search comes to the slot of every entry under the hash.
  prove every at: Position {
    if index.has(hash, at) and matches(at) returns true { positions.has(at) }
  } by {
    prove found.has(index.slots.slot_with(Entry(hash, at)))
    prove positions.count_of(at) > 0
  }

  prove every its_hash: u64 {
    every at: Position {
      if index.has_once(its_hash, at) { positions.count_of(at) <= 1 }
    }
  } by {
    lone_entry_is_listed_once(index.slots, found, Entry(its_hash, at))
  }
}

proof fn slots_hold_their_positions<Position: Number>(
  index: HashIndex<Position>,
  found: [Slot],
  positions: [Position],
) {
  require index.slots.has_positions(found, positions), found.all(slot => index.slots.is_live(slot))
  claim every hash: u64 {
    every at: Position {
      held = index.slots.count_held(found, Entry(hash, at))
      if not positions.has(at) { held == 0 } else if index.has_once(hash, at) { held > 0 }
    }
  } by {
    prove positions.has(at) == (found.count(slot => index.slots.holds(slot, at)) > 0)
    if found.first_where(slot => index.slots.holds(slot, at)) is some(slot) {
      slot_is_counted(index.slots, slot)
      prove found.has(slot) and index.has(index.slots.entry(slot).hash, at)
      prove if index.has_once(hash, at) { index.slots.count_held(found, Entry(hash, at)) > 0 }
    }
  }
}

// Once a position's one entry has gone, `hash_of` only has to be right about the other positions.
proof fn only_others_remain<Position: Number, E>(
  before: HashIndex<Position>,
  after: HashIndex<Position>,
  hash: u64,
  position: Position,
  hash_of: fn(Position) -> u64 fails E,
) {
  spec was_alone = before.has_once(hash, position)

  require if was_alone { before.has_one_more(after, hash, position) }

  claim if was_alone and before.agrees_apart_from(position, hash_of) { after.agrees_with(hash_of) }
  claim every entry: Entry<Position> {
    if was_alone and after.slots.count(:copy_of(entry)) > 0 {
      entry.position != position and before.has(entry.hash, entry.position)
    }
  }

  count_covers_every_entry(after)
}

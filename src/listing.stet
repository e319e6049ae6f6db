// Finding every entry that matches, for a key that many records share.

part of slots

// The slots that `Slots.find` would compare if it found nothing, in the same order. `lanes` has
// those that are left in the probe's group.
type Candidates { tags: [Group], overflows: [Overflow], hash: u64, probe: Probe, lanes: Lanes }
  where tags.size.is_power_of_two()
    and overflows.size == tags.size
    and probe.group < tags.size
    and probe.stride < tags.size

inline fn Slots.candidates(self, hash: u64) -> Candidates {
  claim result.walks(self, hash)
  claim every group in 0..@groups() {
    every lane in 0..group_size {
      result.includes(group, lane) == @is_candidate(group, lane, hash)
    }
  }

  probe = Probe(hash, @groups())
  lanes = lanes_with(@tags[probe.group], tag_of(hash))
  Candidates { tags: @tags, overflows: @overflows, hash, probe, lanes }
}

Candidates is Iterator {
  inline fn next(edit self) -> Slot? {
    claim identical(@tags, old @tags)
      and identical(@overflows, old @overflows)
      and @hash == old @hash
    claim if result is some(slot) { slot.group < @tags.size and @limit() < (old self).limit() }
    claim if (old self).is_on_path() { @is_on_path() and @has_given(old self, result) }

    proof reach_follows_strides(@overflows, @hash)
    loop {
      invariant identical(@tags, old @tags) and identical(@overflows, old @overflows)
      invariant @hash == old @hash and @limit() <= (old self).limit()
      invariant if (old self).is_on_path() { @is_on_path() and @has_same_slots(old self) }
      decreases @tags.size - @probe.stride

      if @lanes.next() is some(lane) { return Slot { group: @probe.group, lane } }

      tag = tag_of(@hash)
      if ends_search(@overflows, @probe, tag) { return none }
      @probe.advance(@tags.size)
      @lanes = lanes_with(@tags[@probe.group], tag)
    }
  }
}

// Returns every slot on the hash's path that has its tag, and a position that matches.
pub fn Slots.find_all<Position: Number, E>(
  self,
  hash: u64,
  matches: fn(Position) -> Bool fails E,
) -> List<Slot> fails E {
  claim if succeeds { result.all(slot => slot.group < @groups()) }
  claim if succeeds { @lists_matches(result, hash, matches) }

  // It goes no further than a lookup, and compares no record twice.
  claim before Slots.compare(_, slot, _, _) { reaches(@overflows, hash, slot.group) }
  claim every slot: Slot { Slots.compare(_, slot, _, _).calls.size <= 1 }

  var found = List<Slot>()
  for slot in @candidates(hash) {
    invariant _rest.walks(self, hash)
    invariant found.all(kept => kept.group < @groups() and not _rest.has_slot(kept))
    invariant are_distinct(found)
    invariant every kept in found { @is_match(kept, hash, matches) }
    invariant every other: Slot {
      if @is_match(other, hash, matches) { _rest.has_slot(other) or found.has(other) }
    }

    invariant every other: Slot {
      Slots.compare(_, other, _, _).calls.size <= Int(not _rest.has_slot(other))
    }

    decreases _rest.limit()

    if @compare(slot, hash, matches) { found.push(slot) }
  }

  found
}

pub fn Slots.count_all<Position: Number, E>(
  self,
  hash: u64,
  matches: fn(Position) -> Bool fails E,
) -> Size fails E {
  claim if succeeds and @find_all(hash, matches) returns found { result == found.size }
  claim before Slots.compare(_, slot, _, _) { reaches(@overflows, hash, slot.group) }
  claim every slot: Slot { Slots.compare(_, slot, _, _).calls.size <= 1 }

  var count: Size = 0
  for slot in @candidates(hash) {
    invariant _rest.walks(self, hash)
    invariant count + _rest.limit() <= group_size * @groups()
    invariant if @find_all(hash, matches) returns found {
      count + found.count(other => _rest.has_slot(other)) == found.size
    }

    invariant every other: Slot {
      Slots.compare(_, other, _, _).calls.size <= Int(not _rest.has_slot(other))
    }

    decreases _rest.limit()

    proof if @find_all(hash, matches) returns found { one_candidate_fewer(found, slot) }
    if @compare(slot, hash, matches) { count += 1 }
  }

  count
}

pub fn Slots.sorted_positions(self, found: [Slot]) -> List<Position> {
  require found.all(slot => slot.group < @groups())
  claim @has_positions(found, result)

  var positions = found.map(slot => @position(slot))
  positions.sort()
  positions
}

pub fn Slots.erase_all(edit self, found: [Slot]) {
  spec are_entries = are_distinct(found) and every slot in found { (old self).is_live(slot) }

  require found.all(slot => slot.group < @groups())
  claim @groups() == (old self).groups()
  claim if are_entries { @has_removed_all(old self, found) }

  for at, slot in found {
    invariant if are_entries {
      @has_removed_all(old self, found[..at])
        and every later in at..found.size { @is_live(found[later]) }
    }

    @erase(slot)
  }
}

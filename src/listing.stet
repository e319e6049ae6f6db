// Finding every entry that matches, for a key that many records share.

part of slots

// The slots that a lookup would compare if it found nothing, in the same order. `lanes` has those
// that are left in the probe's group.
type Candidates { tags: [Group], overflows: [Overflow], tag: u8, probe: Probe, lanes: Lanes }
  where tags.size.is_power_of_two()
    and overflows.size == tags.size
    and probe.group < tags.size
    and probe.stride < tags.size

inline fn Slots.candidates(self, hash: u64) -> Candidates {
  (probe, tag) = (Probe(hash, @groups()), tag_of(hash))
  lanes = lanes_with(@tags[probe.group], tag)
  Candidates { tags: @tags, overflows: @overflows, tag, probe, lanes }
}

Candidates is Iterator {
  inline fn next(edit self) -> Slot? {
    claim if result is some(slot) { slot.group < @tags.size }

    loop {
      if @lanes.next() is some(lane) { return Slot { group: @probe.group, lane } }

      // Overflows can outlast their entries, so every group might have this tag.
      if not @overflows[@probe.group].has(@tag) or @probe.stride + 1 == @tags.size { return none }
      @probe.advance(@tags.size)
      @lanes = lanes_with(@tags[@probe.group], @tag)
    }
  }
}

// Returns every slot on the hash's path that has its tag, and a position that matches.
pub fn Slots.find_all<Position: Number, E>(
  self,
  hash: u64,
  matches: fn(Position) -> Bool fails E,
) -> List<Slot> fails E {
  claim if succeeds { result.all(slot => slot.group < @groups()) }

  var found = List<Slot>()
  for slot in @candidates(hash) {
    if @compare(slot, hash, matches) { found.push(slot) }
  }

  found
}

pub fn Slots.count_all<Position: Number, E>(
  self,
  hash: u64,
  matches: fn(Position) -> Bool fails E,
) -> Size fails E {
  var count: Size = 0
  for slot in @candidates(hash) {
    if @compare(slot, hash, matches) { count += 1 }
  }

  count
}

pub fn Slots.sorted_positions(self, found: [Slot]) -> List<Position> {
  require found.all(slot => slot.group < @groups())

  var positions = found.map(slot => @position(slot))
  positions.sort()
  positions
}

pub fn Slots.erase_all(edit self, found: [Slot]) {
  require found.all(slot => slot.group < @groups())

  for slot in found { @erase(slot) }
}

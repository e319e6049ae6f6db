// Tags, and the groups of 16 that one vector instruction can scan.

import masks { Lane16 }

pub const group_size = 16

// A slot's byte is its entry's tag, or else one of these two.
pub const deleted: u8 = 254
pub const empty: u8 = 255

pub type Tag = u8 where it < deleted
pub type Group = [u8; group_size]

// A slot's number within its group.
pub type Lane = Lane16

pub const empty_group: Group = [empty; group_size]

// A tag is its hash's low byte. The two bytes that aren't tags count as the highest one that is.
pub fn tag_of(hash: u64) -> Tag {
  claim result == min(hash % 256, 253)

  min(u8.wrap(hash), deleted - 1)
}

// A set of lanes, which a loop visits from the lowest up.
pub type Lanes { pub readonly bits: u16 }

pub spec fn Lanes.includes(self, lane: Int) -> Bool { has_bit(u64(@bits), lane) }

pub Lanes is Iterator {
  fn next(edit self) -> Lane? {
    claim if result is some(lane) { (old self).includes(lane) } else { old @bits == 0 }
    claim every lane in 0..group_size {
      @includes(lane) == ((old self).includes(lane) and result != lane)
    }

    // A loop over the lanes ends.
    claim result is none or @bits < old @bits

    lane = try @lowest()
    @bits &= @bits - 1
    lane
  }
}

pub inline fn Lanes.size(self) -> Int { @bits.count_ones() }

pub fn Lanes.lowest(self) -> Lane? {
  claim if result is some(lane) { @includes(lane) }
  claim every lane in 0..group_size {
    not @includes(lane) or result is some(first) and first <= lane
  }

  if @bits == 0 { none } else { @bits.trailing_zeros() }
}

pub inline fn lanes_where(is_wanted: fn(Lane) -> Bool) -> Lanes {
  claim every lane in 0..group_size { result.includes(lane) == is_wanted(lane) }

  Lanes { bits: masks.bitmask_x16(is_wanted) }
}

pub inline fn lanes_with(group: Group, byte: u8) -> Lanes {
  claim every lane in 0..group_size { result.includes(lane) == (group[lane] == byte) }

  Lanes { bits: masks.bitmask_x16(lane => group[lane] == byte) }
}

// The lanes that hold an entry.
pub inline fn live_lanes(group: Group) -> Lanes {
  claim every lane in 0..group_size { result.includes(lane) == (group[lane] < deleted) }

  Lanes { bits: masks.bitmask_x16(lane => group[lane] < deleted) }
}

// The lanes that can take a new entry.
pub inline fn free_lanes(group: Group) -> Lanes {
  claim every lane in 0..group_size { result.includes(lane) == (group[lane] >= deleted) }

  Lanes { bits: masks.bitmask_x16(lane => group[lane] >= deleted) }
}

pub inline fn has_empty(group: Group) -> Bool {
  claim result == group.has(empty)

  lanes_with(group, empty).bits != 0
}

// The tags of the entries that have passed a group because it was full. Each bit stands for one tag
// in 16, so it may hold tags that never passed.
pub type Overflow { bits: u16 }

pub const no_overflow = Overflow { bits: 0 }

claim every tag: u8 { not no_overflow.has(tag) }

pub inline fn Overflow.has(self, tag: u8) -> Bool { (u32(@bits) >> Int(tag % 16)) & 1 != 0 }

pub inline fn Overflow.add(edit self, tag: u8) {
  // It keeps the tags that it had, and gains only those that share this one's bit.
  claim every other: u8 {
    @has(other) == ((old self).has(other) or other % 16 == tag % 16)
  }

  @bits |= u16(1) << Int(tag % 16)
}

// The definitions that the table's claims are written in. None of this is compiled.

part of slots

// The first few groups on a hash's path all have its tag in their overflow.
spec fn passes(overflows: [Overflow], hash: u64, strides: Int) -> Bool {
  overflows.size > 0 and every stride in 0..strides {
    overflows[group_at(hash, stride, overflows.size)].has(tag_of(hash))
  }
}

// A search for this hash gets as far as this group.
spec fn reaches(overflows: [Overflow], hash: u64, group: Int) -> Bool {
  opaque

  any strides in 0..overflows.size {
    group_at(hash, strides, overflows.size) == group and passes(overflows, hash, strides)
  }
}

// None of the group's entries with this hash's tag is a match.
spec fn Slots.rejects<Position: Number, E>(
  self,
  group: Int,
  hash: u64,
  matches: fn(Position) -> Bool fails E,
) -> Bool {
  require 0 <= group < @groups()

  every lane in 0..group_size {
    if @tags[group][lane] == tag_of(hash) { matches(@entries[group][lane].position) returns false }
  }
}

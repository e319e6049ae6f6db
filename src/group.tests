test tag_of {
  0                     => 0
  0x1234                => 0x34
  253                   => 253
  254                   => 253
  0xffff_ffff_ffff_ffff => 253
}

test "each scan sees every byte in every lane" {
  for lane in 0..16 {
    for byte in 0..=254 {
      var group = empty_group
      group[lane] = u8(byte)
      expect lanes_with(group, u8(byte)).list() == [lane]
      expect live_lanes(group).has(lane) == (byte < 254)
      expect free_lanes(group).has(lane) == (byte == 254)
    }
  }
}

test "the scans agree with a look at one byte at a time" (group: Group, pick: Lane) {
  lanes = List.filled_by(16, lane => Lane(lane))
  expect lanes_with(group, group[pick]).list() == lanes.filter(lane => group[lane] == group[pick])
  expect live_lanes(group).list() == lanes.filter(lane => group[lane] < 254)
  expect free_lanes(group).list() == lanes.filter(lane => group[lane] >= 254)
}

test "a deletion marker isn't an empty slot" {
  var group = [deleted; 16]
  expect not has_empty(group)
  group[each(0..16)] = empty
  expect has_empty(group)
}

test "an overflow holds the tags that it was given, and few others" (first: u8, second: u8) {
  var overflow = no_overflow
  overflow.add(first)
  overflow.add(second)
  expect overflow.has(first) and overflow.has(second)
  expect List.filled_by(256, tag => u8(tag)).count(tag => overflow.has(tag)) <= 32
}

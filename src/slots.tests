test "a path visits every group before it repeats one" (hash: u64) {
  for bits in 0..=8 {
    groups = 1 << bits
    var probe = Probe(hash, groups), seen = Set<Int>()
    for _ in 0..groups {
      seen.add(probe.group)
      probe.advance(groups)
    }

    expect seen.size == groups
  }
}

// Eight groups that hold the positions below `count`, all under one hash.
fn crowded(hash: u64, count: Size) -> Slots<Int> {
  var slots = Slots<Int>.new(8)
  for position in 0..count { slots.add(hash, position) }
  slots
}

test "entries that overflow their group are found further on" (hash: u64) {
  slots = crowded(hash, 127)
  for position in 0..127 {
    expect slots.position(try slots.find(hash, at => at == position)) == position
  }

  expect slots.find(hash, at => at == 127) is none
}

test "doubling keeps every entry" {
  larger = crowded(7, 100).doubled(_ => 7)
  expect larger.groups() == 16 and larger.live == 100
  for position in 0..100 { expect larger.find(7, at => at == position) is not none }
}

test "a path visits every group before it repeats one" (hash: u64) {
  for bits in 0..=8 {
    groups = 1 << bits
    var probe = Probe(hash, groups), seen = Set<Int>()
    for _ in 0..groups {
      seen.add(probe.group)
      probe.advance(groups)
    }

    expect seen.size == groups
  }
}

test "a scattered walk visits every group once" {
  groups = 1 << each(0..=8)
  visited = List.filled_by(groups, step => scattered(step, groups))
  expect visited.sorted() == List.filled_by(groups, group => Size(group))
}

test "evenly spaced ids don't crowd into a few groups" {
  for spacing in [1, 1000, 46_368, 832_040, 1 << 16, 1 << 32, 1 << 48] {
    var counts = [0; 256]
    for id in 0..256 * 13 { counts[Probe(u64(id * spacing), 256).group] += 1 }
    expect counts.all(count => count <= 32)
  }
}

test "a clue leads back to the home, from up to two strides away" (hash: u64) {
  for bits in 0..=20 {
    groups = 1 << bits
    var probe = Probe(hash, groups)
    for strides in 0..6 {
      expect retrace(probe.group, probe.clue(), groups)
        == if strides <= 2 { Probe(hash, groups) } else { none }
      probe.advance(groups)
    }
  }
}

test "a clue follows the home through five doublings, and no more" (hash: u64) {
  for bits in 0..=40 {
    var groups = 1 << bits, probe = Probe(hash, groups)
    for doubling in 0..5 {
      for _ in 0..doubling % 3 { probe.advance(groups) }
      probe = try retrace_doubled(probe.group, probe.clue(), groups)
      groups *= 2
      expect probe.group == Probe(hash, groups).group
    }

    expect retrace_doubled(probe.group, probe.clue(), groups) is none
  }
}

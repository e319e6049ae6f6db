test groups_for {
  0         => 1
  13        => 1
  14        => 2
  27        => 4
  1_000_000 => 131_072
}

test upkeep_for {
  4, 0, 0  => none
  4, 51, 4 => none
  4, 51, 5 => :clean
  4, 0, 55 => none
  4, 0, 56 => :clean
  4, 52, 0 => :double
  4, 52, 4 => :double
}

test "a batch needs the upkeep that its last entry would" {
  expect upkeep_for(4, 52, 4, added: 0) is none
  expect upkeep_for(4, 40, 10, added: 6) is none
  expect upkeep_for(4, 40, 10, added: 7) == :clean
  expect upkeep_for(4, 40, 10, added: 12) == :clean
  expect upkeep_for(4, 40, 10, added: 13) == :double
}

test "a batch that one doubling can't hold rebuilds the table, at the smallest size that can" {
  expect upkeep_for(4, 40, 10, added: 64) == :double
  expect upkeep_for(4, 40, 10, added: 65) == :rebuild(16)
  expect upkeep_for(4, 40, 10, added: 168) == :rebuild(16)
  expect upkeep_for(4, 40, 10, added: 169) == :rebuild(32)
}

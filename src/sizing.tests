test groups_for {
  0         => 1
  13        => 1
  14        => 2
  27        => 4
  1_000_000 => 131_072
}

test upkeep_for {
  4, 0, 0  => none
  4, 51, 4 => none
  4, 51, 5 => :clean
  4, 0, 55 => none
  4, 0, 56 => :clean
  4, 52, 0 => :grow
  4, 52, 4 => :grow
}

test groups_for {
  0         => 1
  13        => 1
  14        => 2
  27        => 4
  1_000_000 => 131_072
}

test smallest_for {
  1             => 1
  2             => 1
  3             => 2
  4             => 2
  5             => 3
  (1 << 29) + 1 => 30
  1 << 30       => 30
}

test after_growth {
  3, 8   => 3
  3, 9   => 4
  3, 100 => 7
}

test after_removal {
  1, 1        => 1
  2, 2        => 2
  2, 1        => 1
  4, 5        => 4
  4, 4        => 3
  10, 3       => 2
  30, 1 << 28 => 29
}

test smallest_for {
  1             => 1
  2             => 1
  3             => 2
  4             => 2
  5             => 3
  9             => 4
  100           => 7
  (1 << 29) + 1 => 30
  1 << 30       => 30
}

test fits {
  8, 8   => true
  8, 9   => false
  8, 100 => false
}

test is_sparse {
  2, 1             => false
  4, 2             => false
  4, 1             => true
  16, 5            => false
  16, 4            => true
  1024, 3          => true
  1 << 30, 1 << 28 => true
}

test after_removal {
  1       => 1
  4       => 3
  3       => 2
  1 << 28 => 29
}

test "a list is found wherever it starts and ends in the bitmap's groups" {
  for first_size in 1..=65 {
    for second_size in [1, 2, 62, 63, 64, 65, 127, 128, 129, 200] {
      lists = [List.filled(first_size, u32(1)), List.filled(second_size, u32(2)), [3], [4, 4]]
      var packed = PackedRegion.new(first_size + second_size + 3)
      starts = lists.map(list => packed.add(list))
      for i, start in starts { expect packed.list_at(start) == lists[i] }
    }
  }
}

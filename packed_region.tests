// With 25 bits for an address there's no bitmap, and with 31 no length fits in a place.
test "a list is found wherever it starts and ends in the index's groups, in a region of any size" {
  address_bits = each(0, 24, 25, 26, 29, 30, 31)
  for first_size in 1..=65 {
    for second_size in [1, 2, 3, 4, 31, 32, 62, 63, 64, 65, 127, 128, 129, 200] {
      lists = [List.filled(first_size, u32(1)), List.filled(second_size, u32(2)), [3], [4, 4]]
      var packed = PackedRegion.new(lists.flatten(), address_bits)
      var places = List<Place>()
      var start = 0
      for list in lists {
        packed.mark(start, list.size)
        places.push(packed.place_of(start, list.size))
        start += list.size
      }

      for i, place in places { expect packed.list_at(place) == lists[i] }
    }
  }
}

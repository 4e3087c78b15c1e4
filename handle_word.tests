test "the ends of each range aren't mistaken for one another" {
  content =
    each(Content.empty, :single(0), :single(0x7fff_ffff), :stored(0), :stored(region.max_words - 1))

  expect Word.of(content).content() == content
}

test "a word holds no more than one value, and only a small one" {
  expect (try Word.holding([])).own_values().is_empty()
  expect (try Word.holding([0x7fff_ffff])).own_values() == [0x7fff_ffff]
  expect Word.holding([0x8000_0000]) is none and Word.holding([1, 2]) is none
}

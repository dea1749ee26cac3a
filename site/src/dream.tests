fn used_spots(dream: Dream) -> List<Spot> {
  all_spots.filter(spot => dream.image_at(spot) is not none)
}

test "a dream is one web of eighteen different images" (number: Int) {
  dream = weave(number)
  used = used_spots(dream)
  expect Set.of(used.map(spot => dream.image_at(spot))).size == 18
  expect routes_from(dream.links, dream.opening).keys().sorted() == used
  expect dream.links.all(link => distance(link.from, link.to) == 1)
}

test "the heart is five links from the opening" (number: Int) {
  dream = weave(number)
  expect routes_from(dream.links, dream.opening)[dream.heart].size == 6
}

test "a number always gives the same dream, and the next number gives another" {
  expect weave(7) == weave(7)
  expect weave(7).fragments != weave(8).fragments
}

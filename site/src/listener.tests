import ./samples { small_dream, telling_with_a_gap }

test "she has two different worries" (number: Int) {
  expect Set.of(Listener(number).worries).size == 2
}

test "a guess leads to what's out of reach, heart first, and brings more of the same worry" {
  guess = Listener { worries: [:roof, :wedding] }.guess(telling_with_a_gap()) else panic("a gap")

  // The boat is linked to the gap already, and the moon is in reach anyway.
  expect guess.paths.map(path => (path.from, path.to)) == [(7, 5), (7, 4), (4, 5)]
  expect guess.invention is some(Invention { spot: 4, notion }) and notion.worry == :roof
}

test "she has nothing to say if there's no gap, or if all that fits has been refused" {
  listener = Listener { worries: [:roof, :wedding] }
  expect listener.guess(Telling(small_dream())) is none
  expect Listener { ..listener, refused: [:bulb, :lights] }.guess(telling_with_a_gap()) is none
}

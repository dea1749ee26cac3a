import ./samples { small_dream, small_dream_with, telling_with_a_gap }

test "she has two different worries" (number: Int) {
  expect Set.of(Listener(number).worries).size == 2
}

test "a guess leads to what's out of reach, heart first, and brings more of the same worry" {
  guess = Listener { worries: [:roof, :wedding] }.guess(telling_with_a_gap()) else panic("a gap")

  // The boat is linked to the gap already, and the moon is in reach anyway.
  expect guess.paths.map(path => (path.from, path.to)) == [(7, 5), (7, 4), (4, 5)]
  expect guess.invention is some(Invention { spot: 4, notion }) and notion.worry == :roof
}

test "she has nothing to say if there's no gap, or if all that fits has been refused" {
  listener = Listener { worries: [:roof, :wedding] }
  expect listener.guess(Telling(small_dream())) is none
  expect Listener { ..listener, refused: [:bulb, :lights] }.guess(telling_with_a_gap()) is none
}

test "she doesn't guess at the gap of what came back" {
  var telling = Telling(small_dream_with(:signal, 7))
  expect telling.tell(1) and telling.tell(3) and telling.traces[7] == :gap(:glowing)
  expect Listener { worries: [:roof, :wedding] }.guess(telling) is none
}

test "she never offers what came back, even once it has faded" {
  var telling = Telling(small_dream_with(:bulb, 3))
  expect telling.tell(1) and telling.tell(2) and telling.tell(5) and telling.traces[3] is :gap(_)
  expect telling.used == [:bulb]
  expect Listener { worries: [:roof, :wedding] }.notion_for(:glowing, telling) == :lights
}

test "her paths lead to what came back, as they would to anything else in the dream" {
  var telling = Telling(small_dream_with(:wheel, 2))
  expect telling.tell(1) and telling.tell(3)
  ends = shortcuts_from(4, telling, count: 9, least_vividness: 1).map(path => path.to)
  expect ends.has(2)
}

import ./dream { Fragment, weave }
import ./samples { bulb_guess, small_dream, telling_with_a_gap }
import ./spots { all_spots, routes_from }

// In order, these are the fox, the moon, the piano, the owl, the candle and the boat.
fn vividness(telling: Telling) -> List<Int> {
  [1, 2, 5, 3, 7, 8].map(spot => telling.traces[spot].vividness())
}

test "a sentence saves one fragment, refreshes its associates and lets the rest fade" {
  var telling = Telling(small_dream())
  expect vividness(telling) == [5, 3, 6, 3, 1, 5]
  expect telling.tell(1)
  expect telling.traces[1] == :told(:dreamt(:fox))
  expect vividness(telling) == [0, 5, 5, 2, 0, 4]
}

test "only what's linked to something told can be told, and only once" {
  var telling = Telling(small_dream())
  expect all_spots.filter(spot => telling.can_tell(spot)) == [1, 3]
  expect not telling.tell(2) and not telling.tell(0) and not telling.tell(20)
  expect telling.tell(1) and not telling.tell(1)
  expect all_spots.filter(spot => telling.can_tell(spot)) == [2, 3]
}

test "a faded fragment isn't refreshed by its associate, and cuts off what's behind it" {
  var telling = Telling(small_dream())
  expect telling.tell(1) and telling.tell(3)
  expect telling.traces[7] == :gap(:glowing)
  expect not telling.tell(7) and not telling.tell(8)
}

test "someone who goes straight for the heart always gets there" (number: Int) {
  dream = weave(number)
  var telling = Telling(dream)
  for spot in routes_from(dream.links, dream.opening)[dream.heart][1..] {
    expect telling.tell(spot)
  }
}

test "an accepted guess bridges its gap, and opens paths that were never there" {
  var telling = telling_with_a_gap()
  expect all_spots.filter(spot => telling.can_tell(spot)) == [2]
  expect telling.accept(bulb_guess())
  expect telling.traces[7] == :told(:hers(:bulb))
  expect all_spots.filter(spot => telling.can_tell(spot)) == [2, 4, 5, 8]
  expect vividness(telling) == [0, 3, 6, 0, 0, 5]
  expect not telling.accept(bulb_guess())
}

test "a guess is refused unless it fits an open gap and leads somewhere new" {
  guess = bulb_guess()
  telling = telling_with_a_gap()
  expect telling.can_accept(guess)
  expect not telling.can_accept(Guess { ..guess, notion: :hammer })
  expect not telling.can_accept(Guess { ..guess, paths: [] })
  expect not telling.can_accept(Guess { ..guess, paths: [Link { from: 7, to: 8 }] })
  expect not telling.can_accept(Guess { ..guess, invention: Invention { spot: 2, notion: :mouse } })

  // The candle is still there at first, and then it's gone but nothing told leads to it.
  var earlier = Telling(small_dream())
  expect not earlier.can_accept(guess)
  expect earlier.tell(1) and earlier.traces[7] == :gap(:glowing) and not earlier.can_accept(guess)
}

test "a fragment of hers that has faded can't come back with a later guess" {
  var dream = small_dream()
  dream.fragments[2] = Fragment { image: :moon, vividness: 2 }
  var telling = Telling(dream)
  expect telling.tell(1) and telling.tell(3)
  dove = Invention { spot: 4, notion: :dove }
  expect telling.accept(Guess { ..bulb_guess(), paths: [Link { from: 7, to: 5 }], invention: dove })
  expect telling.tell(8) and telling.tell(5) and telling.traces[4] == :gap(:winged)

  // The moon has faded too, and a guess at it can't bring the dove along.
  ring = Guess { gap: 2, notion: :ring, paths: [Link { from: 2, to: 6 }], invention: none }
  expect telling.can_accept(ring)
  expect not telling.can_accept(Guess { ..ring, invention: Invention { spot: 6, notion: :dove } })
}

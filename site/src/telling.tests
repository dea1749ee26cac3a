import ./dream { Fragment, weave }
import ./samples { bulb_guess, small_dream, telling_with_a_gap }
import ./spots { all_spots, routes_from }

// In order, these are the fox, the moon, the piano, the owl, the candle and the boat.
fn vividness(telling: Telling) -> List<Int> {
  [1, 2, 5, 3, 7, 8].map(spot => telling.traces[spot].vividness())
}

test "a sentence saves one fragment, refreshes its associates and lets the rest fade" {
  var telling = Telling(small_dream())
  expect vividness(telling) == [5, 3, 6, 3, 1, 5]
  expect telling.tell(1)
  expect telling.traces[1] == :told(:dreamt(:fox))
  expect vividness(telling) == [0, 5, 5, 2, 0, 4]
}

test "only what's linked to something told can be told, and only once" {
  var telling = Telling(small_dream())
  expect all_spots.filter(spot => telling.can_tell(spot)) == [1, 3]
  expect not telling.tell(2) and not telling.tell(0) and not telling.tell(20)
  expect telling.tell(1) and not telling.tell(1)
  expect all_spots.filter(spot => telling.can_tell(spot)) == [2, 3]
}

test "a faded fragment isn't refreshed by its associate, and cuts off what's behind it" {
  var telling = Telling(small_dream())
  expect telling.tell(1) and telling.tell(3)
  expect telling.traces[7] == :gap(:glowing)
  expect not telling.tell(7) and not telling.tell(8)
}

test "someone who goes straight for the heart always gets there" (number: Int) {
  dream = weave(number)
  var telling = Telling(dream)
  for spot in routes_from(dream.links, dream.opening)[dream.heart][1..] {
    expect telling.tell(spot)
  }
}

test "an accepted guess bridges its gap, and opens paths that were never there" {
  var telling = telling_with_a_gap()
  expect all_spots.filter(spot => telling.can_tell(spot)) == [2]
  expect telling.accept(bulb_guess())
  expect telling.traces[7] == :told(:hers(:bulb))
  expect all_spots.filter(spot => telling.can_tell(spot)) == [2, 4, 5, 8]
  expect vividness(telling) == [0, 3, 6, 0, 0, 5]
  expect not telling.accept(bulb_guess())
}

test "a guess is refused unless it fits an open gap and leads somewhere new" {
  guess = bulb_guess()
  telling = telling_with_a_gap()
  expect telling.can_accept(guess)
  expect not telling.can_accept(Guess { ..guess, notion: :hammer })
  expect not telling.can_accept(Guess { ..guess, paths: [] })
  expect not telling.can_accept(Guess { ..guess, paths: [Link { from: 7, to: 8 }] })
  expect not telling.can_accept(Guess { ..guess, invention: Invention { spot: 2, notion: :mouse } })

  // The candle is still there at first, and then it's gone but nothing told leads to it.
  var earlier = Telling(small_dream())
  expect not earlier.can_accept(guess)
  expect earlier.tell(1) and earlier.traces[7] == :gap(:glowing) and not earlier.can_accept(guess)
}

test "a guess is refused if one of its paths leads nowhere" {
  telling = telling_with_a_gap()
  plain = Guess { ..bulb_guess(), paths: [Link { from: 7, to: 5 }], invention: none }
  expect telling.can_accept(plain)

  // These go to the gap itself, to an empty spot and to the fox, which has been told.
  dead_end = Link { from: 7, to: each(7, 20, 1) }
  expect not telling.can_accept(Guess { ..plain, paths: [dead_end] })
  expect not telling.can_accept(Guess { ..plain, paths: plain.paths + [dead_end] })
}

test "a guess can't join two fragments that have nothing to do with it" {
  guess = bulb_guess()
  telling = telling_with_a_gap()
  expect telling.can_accept(Guess { ..guess, paths: guess.paths + [Link { from: 4, to: 8 }] })
  expect not telling.can_accept(Guess { ..guess, paths: guess.paths + [Link { from: 0, to: 8 }] })
  expect not telling.can_accept(Guess { ..guess, paths: guess.paths + [Link { from: 4, to: 4 }] })
}

test "a path on from her second fragment is refused if its end won't outlast agreeing" {
  var dream = small_dream()
  (at_first, lasts) = each((4, false), (5, true))
  dream.fragments[8] = Fragment { content: :image(:boat), vividness: at_first }
  dream.links[5] = Link { from: 5, to: 8 }
  var telling = Telling(dream)
  expect telling.tell(1) and telling.tell(3) and telling.traces[8].vividness() == at_first - 3

  guess = bulb_guess()
  expect telling.can_accept(Guess { ..guess, paths: guess.paths + [Link { from: 7, to: 8 }] })
  expect telling.can_accept(Guess { ..guess, paths: guess.paths + [Link { from: 4, to: 8 }] })
    == lasts
}

test "the fragment that slips in arrives in reach, and nothing else appears" {
  before = telling_with_a_gap()
  var after = copy before
  expect after.accept(bulb_guess())
  expect after.traces[4] == :fading(:hers(:roofer), 5) and after.can_tell(4)
  expect all_spots.filter(spot => before.traces[spot] == :empty and after.traces[spot] != :empty)
    == [4]
}

test "the fragment that slips in can't be the guess over again, or be left without a path" {
  guess = bulb_guess()
  telling = telling_with_a_gap()
  expect not telling.can_accept(Guess { ..guess, invention: Invention { spot: 4, notion: :bulb } })
  expect not telling.can_accept(Guess { ..guess, paths: [Link { from: 7, to: 5 }] })
}

test "a fragment of hers that has faded can't come back with a later guess" {
  // Five more fragments hang from the boat, so there's enough to tell while hers fades.
  var dream = small_dream()
  for i, image in [motifs.Image.moth, :swan, :bat, :stag, :king] {
    dream.fragments[9 + i] = Fragment { content: :image(image), vividness: 7 }
    dream.links.push(Link { from: 8, to: 9 + i })
  }

  var telling = Telling(dream)
  expect telling.tell(1) and telling.tell(3)
  expect telling.accept(Guess { ..bulb_guess(), invention: Invention { spot: 4, notion: :dove } })
  for spot in 8..=12 { expect telling.tell(spot) }
  expect telling.traces[4] == :gap(:winged)

  // The moon has faded too, and a guess at it can't bring the dove along.
  paths: List<Link> = [Link { from: 2, to: 6 }]
  ring = Guess { gap: 2, notion: :ring, paths, invention: Invention { spot: 6, notion: :horse } }
  expect telling.can_accept(ring)
  expect not telling.can_accept(Guess { ..ring, invention: Invention { spot: 6, notion: :dove } })

  // Nor can a path lead to where it was.
  expect not telling.can_accept(Guess { ..ring, paths: paths + [Link { from: 2, to: 4 }] })
}

test "shutting your eyes gives back the latest sentence's dashes, but not a fragment's last" {
  var telling = Telling(small_dream())
  expect not telling.shut_eyes() and telling.tell(1)
  expect vividness(telling) == [0, 5, 5, 2, 0, 4]
  expect telling.shut_eyes()
  expect vividness(telling) == [0, 5, 6, 3, 0, 5] and telling.traces[7] == :gap(:glowing)
  expect not telling.shut_eyes() and telling.tell(2) and not telling.shut_eyes()
  expect vividness(telling) == [0, 0, 7, 2, 0, 4]
}

test "what her paths refreshed gets nothing back, and her own fragment gets what it lost" {
  var agreed = telling_with_a_gap()
  expect agreed.accept(bulb_guess())
  var later = copy agreed
  expect agreed.shut_eyes() and vividness(agreed) == [0, 4, 6, 0, 0, 5]
  expect agreed.traces[4].vividness() == 5
  expect later.tell(8) and later.traces[4].vividness() == 4
  expect later.shut_eyes() and later.traces[4].vividness() == 5
}

import ./samples { small_dream }

test "it takes the fragments in the order that saves them" {
  // The owl has to come first, or the candle fades and cuts off the boat.
  best = best_telling(small_dream())
  expect best.sentences.size == 7 and best.sentences[1].spot == 3
}

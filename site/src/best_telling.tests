import ./comparison { tally }
import ./conversation { Conversation }
import ./dream { weave }
import ./samples { small_dream, small_dream_with }

test "it takes the fragments in the order that saves them" {
  // The owl has to come first, or the candle fades and cuts off the boat.
  best = best_telling(small_dream())
  expect best.sentences.size == 7 and best.sentences[1].spot == 3
}

test "the score to beat can be matched at the table, and is no worse than a direct route" {
  dream = weave(each(0..12))
  best = best_telling(dream)
  var conversation = Conversation(dream)
  for sentence in best.sentences[1..] { expect conversation.tell(sentence.spot) }
  expect tally(conversation.telling).saved == best.sentences.size and best.sentences.size >= 6
}

test "it doesn't tell what came back, even where that's the only way on" {
  best = best_telling(small_dream_with(:sheep, 1))
  expect best.sentences.map(sentence => sentence.spot) == [0, 3, 7, 8] and best.can_tell(1)
}

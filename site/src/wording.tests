import ./samples { bulb_guess, small_dream, telling_with_a_gap }

test "a sentence leads on from the fragment that it was reached by" {
  telling = telling_with_a_gap()
  expect telling.sentences.map(sentence => sentence_text(telling, sentence)) == [
    "I was at the top of a lighthouse, and it was shining inward.",
    "Near the lighthouse I met a fox, wearing my other shoe.",
    "The lighthouse belonged to an owl, who was counting backward.",
  ]
}

test "the dream reads as it was told, when it's told truly" {
  telling = telling_with_a_gap()
  dreamt = dream_text(telling.dream)
  expect dreamt.map(((spot, _)) => spot) == [0, 1, 3, 2, 7, 5, 8]
  for i, sentence in telling.sentences { expect dreamt[i].1 == sentence_text(telling, sentence) }
}

test "only the heart says what the dream meant" {
  with_meaning = dream_text(small_dream()).filter(((_, text)) => text.contains(". And "))
  expect with_meaning.map(((spot, _)) => spot) == [5]
}

test "her question names what leads to the gap, its outline and her guess" {
  expect question(telling_with_a_gap(), bulb_guess())
    == "And after the owl, something glowing? Was it a bare light bulb?"
}

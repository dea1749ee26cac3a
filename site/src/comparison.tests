import ./conversation { Conversation }
import ./dream { weave }
import ./samples { Move, bulb_guess, play, telling_with_a_gap }
import ./wording { dream_text }

test "each detail is credited, and each fragment has its fate" {
  var telling = telling_with_a_gap()
  expect telling.accept(bulb_guess()) and telling.tell(4) and telling.tell(5)

  expect details(telling).map(detail => detail.credit)
    == [:dream, :dream, :dream, :her_guess(:roof, :candle), :her_invention(:roof), :dream]
  expect telling.sentences.map(sentence => came_by_her_path(telling, sentence))
    == [false, false, false, false, true, true]
  expect [5, 7, 8].map(spot => fate_of(telling, spot)) == [:saved, :replaced(:hers(:bulb)), :lost]
  expect tally(telling) == Tally { saved: 4, hers: 2, lost: 3 }
}

test "the tally accounts for all eighteen fragments" (number: Int, moves: [Move; 20]) {
  var conversation = Conversation(weave(number))
  for move in moves { play(edit conversation, move) }
  counted = tally(conversation.telling)
  expect counted.saved + counted.lost == 18
}

test "the dream you had lists each of its fragments once" (number: Int) {
  dream = weave(number)
  expect dream_text(dream).map(((spot, _)) => spot).sorted()
    == all_spots.filter(spot => dream.image_at(spot) is not none)
}

test "nothing is hers unless a guess was accepted" (number: Int, moves: [Move; 20]) {
  var conversation = Conversation(weave(number))
  for move in moves.filter(move => move != :accept) { play(edit conversation, move) }
  telling = conversation.telling
  expect details(telling).all(detail => detail.credit == :dream)
  expect not telling.sentences.any(sentence => came_by_her_path(telling, sentence))
}

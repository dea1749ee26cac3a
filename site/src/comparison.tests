import random
import ./best_telling { best_telling }
import ./conversation { Conversation }
import ./dream { weave }
import ./samples { Attempt, bulb_guess, play, telling_with_a_gap }
import ./verdict { credit_text, fate_text }
import ./wording { dream_text, question, sentence_text }

test "each detail is credited, and each fragment has its fate" {
  var telling = telling_with_a_gap()
  expect telling.accept(bulb_guess()) and telling.tell(4) and telling.tell(5)

  expect details(telling).map(detail => detail.credit)
    == [:dream, :dream, :dream, :her_guess(:roof, :candle), :her_invention(:roof), :dream]
  expect telling.sentences.map(sentence => came_by_her_path(telling, sentence))
    == [false, false, false, false, true, true]
  expect [5, 7, 8].map(spot => fate_of(telling, spot)) == [:saved, :replaced(:hers(:bulb)), :lost]
  expect tally(telling) == Tally { saved: 4, hers: 2, lost: 3 }
}

test "the tally accounts for all eighteen fragments" (number: Int, attempts: [Attempt; 20]) {
  var conversation = Conversation(weave(number))
  for attempt in attempts { play(edit conversation, attempt) }
  counted = tally(conversation.telling)
  expect counted.saved + counted.lost == 18
}

test "the dream you had lists each of its fragments once" (number: Int) {
  dream = weave(number)
  expect dream_text(dream).map(((spot, _)) => spot).sorted()
    == all_spots.filter(spot => dream.image_at(spot) is not none)
}

test "nothing is hers unless a guess was accepted" (number: Int, attempts: [Attempt; 20]) {
  var conversation = Conversation(weave(number))
  for attempt in attempts.filter(attempt => attempt != :accept) { play(edit conversation, attempt) }
  telling = conversation.telling
  expect details(telling).all(detail => detail.credit == :dream)
  expect not telling.sentences.any(sentence => came_by_her_path(telling, sentence))
}

// A number that changes if anything does in these tellings: a ring, a guess, a word or a score.
fn fingerprint(dream_numbers: [Int]) -> Int {
  var seen = ""
  for number in dream_numbers {
    var conversation = Conversation(weave(number)), rng = random.new(number)
    while not conversation.is_over() {
      attempts: List<Attempt> = [:pick(u8(rng.below(256))), :accept, :refuse]
      play(edit conversation, attempts[rng.below(3)])
      for trace in conversation.telling.traces { seen.add("{trace.vividness()}") }
      if conversation.guess is some(guess) { seen.add(question(conversation.telling, guess)) }
    }

    telling = conversation.telling
    for detail in details(telling) {
      seen.add(sentence_text(telling, detail.sentence) + credit_text(telling, detail))
    }

    for (spot, text) in dream_text(telling.dream) {
      seen.add(text + fate_text(fate_of(telling, spot)))
    }

    Tally { saved, hers, lost } = tally(telling)
    seen.add("{saved} {hers} {lost} {best_telling(telling.dream).sentences.size}")
  }

  var sum = 0
  for byte in seen.bytes { sum = (sum * 257 + Int(byte)) % 1_000_000_007 }
  sum
}

test "a single dream plays and scores as it did before there were weeks" {
  set_time_limit(2m)
  expect fingerprint(List.filled_by(60, i => i + 1)) == 704_284_859
}

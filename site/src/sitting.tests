import ./dream { weave }
import ./samples { Attempt, play }

// In dream 7 these are the owl, the elephant and the tortoise, after which she has a guess.
const to_her_guess: List<Move> = [:tell(8), :tell(11), :tell(14)]

fn resumed(moves: [Move], is_comparing: Bool = false) -> Sitting {
  resume(weave(7), Progress { moves, is_comparing })
}

test "a sitting is taken up just where the conversation was left" (
  number: Int,
  steps: [Attempt; 24],
) {
  dream = weave(number)
  var sitting = Sitting(dream), conversation = Conversation(dream)
  for step in steps {
    said = conversation.telling.sentences.size
    play(edit conversation, step)
    match step {
      :pick(_) if conversation.telling.sentences.size == said => sitting.compare()
      :pick(_) => sitting.make(:tell(conversation.telling.latest().spot))
      :accept => sitting.make(:accept)
      :refuse => sitting.make(:refuse)
      :shut_eyes => sitting.make(:shut_eyes)
    }

    expect sitting.conversation == conversation
    expect resume(dream, json.decode<Progress>(json.encode(sitting.progress))) == sitting
  }
}

test "one move that the rules don't allow starts the dream afresh" {
  expect resumed(to_her_guess + [:refuse]).conversation.listener.refused.size == 1

  // The owl is told already, the gramophone has faded, the bridge is out of reach, and 0 is empty.
  wrong: List<Move> =
    each([:tell(8)], [:tell(18)], [:tell(20)], [:tell(0)], [:refuse, :accept], [:accept, :refuse])

  expect resumed(to_her_guess + wrong) == Sitting(weave(7))
}

test "the comparison can't be open before the telling is over" {
  expect resumed(to_her_guess, is_comparing: true) == Sitting(weave(7))
  var sitting = resumed(to_her_guess)
  sitting.compare()
  expect sitting == resumed(to_her_guess)
}

test "what's kept can't shut your eyes twice, or before a sentence has been chosen" {
  expect resumed([:tell(8), :shut_eyes, :tell(11)]).conversation.telling.has_shut_eyes
  wrong: List<Move> = each([:shut_eyes], [:tell(8), :shut_eyes, :tell(11), :shut_eyes])
  expect resumed(wrong) == Sitting(weave(7))
}

import ./dream { Dream, weave }
import ./samples { Attempt, play, small_dream, small_dream_with }
import ./spots { Spot }

fn after_telling(dream: Dream, spots: [Spot]) -> Conversation {
  var conversation = Conversation(dream)
  for spot in spots { expect conversation.tell(spot) }
  conversation
}

test "her line for the heart stands alone, or comes before her guess or her closing words" {
  expect remark(after_telling(Dream { ..small_dream(), heart: 2 }, [1, 2])) == at_the_heart
  expect remark(after_telling(small_dream(), [1, 3, 2, 5]))
    .starts_with("{at_the_heart} And after the owl, something glowing?")
  expect remark(after_telling(small_dream(), [3, 7, 1, 8, 2, 5]))
    == "{at_the_heart} And that’s all there is? It’s funny how they go."
}

test "she doesn't say it for a guess of hers that takes the heart's place" {
  var conversation = after_telling(Dream { ..small_dream(), heart: 7 }, [1, 3])
  conversation.accept()
  expect remark(conversation) == "I knew it! And then what?"
}

test "she says it just once, as the heart is saved" (number: Int, attempts: [Attempt; 24]) {
  dream = weave(number)
  var conversation = Conversation(dream)
  for attempt in attempts {
    before = conversation
    play(edit conversation, attempt)
    if conversation == before { continue }
    if attempt == :shut_eyes {
      expect remark(conversation)
        == if before.guess is none { "Take your time." } else { remark(before) }
      continue
    }

    is_just_saved = before.telling.traces[dream.heart] is :fading(_, _)
      and conversation.telling.traces[dream.heart] is :told(_)
    expect remark(conversation).starts_with(at_the_heart) == is_just_saved
  }
}

test "what came back passes for one of yours, even with her" {
  expect remark(after_telling(small_dream_with(:sheep, 1), [1])) == "Of course, the sheep. Go on."
}

test "if you shut your eyes at the heart, she waits, or goes on asking what she was" {
  var quiet = after_telling(Dream { ..small_dream(), heart: 2 }, [1, 2])
  expect quiet.shut_eyes() and remark(quiet) == "Take your time."

  var asking = after_telling(small_dream(), [1, 3, 2, 5])
  asked = remark(asking)
  expect asking.shut_eyes() and remark(asking) == asked
}

import ./dream { weave }
import ./motifs { Motif }
import ./samples { Attempt, play, small_dream }

// The candle has faded, and she has the roof on her mind before the wedding.
fn at_the_gap() -> Conversation {
  listener = Listener { worries: [:roof, :wedding] }
  var conversation = Conversation { telling: Telling(small_dream()), listener }
  expect conversation.tell(1) and conversation.guess is none
  expect conversation.tell(3)
  conversation
}

fn motifs_in(conversation: Conversation) -> List<Motif> {
  conversation.telling.traces.filter_map(trace => trace.motif())
}

test "she guesses from her first worry, once something told leads to a gap" {
  expect at_the_gap().guess is some(Guess { gap: 7, notion: :bulb, .. })
}

test "a guess that's talked over comes back, and one that's refused doesn't" {
  var patient = at_the_gap(), firm = at_the_gap()
  expect patient.tell(2) and patient.guess?.notion == :bulb
  firm.refuse()
  expect firm.guess is none
  expect firm.tell(2) and firm.guess?.notion == :lights
}

test "it isn't over while a guess is waiting for an answer" {
  var conversation = at_the_gap()
  expect conversation.tell(2) and conversation.tell(5)
  expect conversation.choices().is_empty() and not conversation.is_over()
  conversation.refuse()
  expect conversation.is_over()
}

test "an answer with no guess waiting, or a fragment that's out of reach, changes nothing" {
  var waiting = at_the_gap(), answered = at_the_gap()
  expect not waiting.tell(8) and not waiting.tell(7) and waiting == at_the_gap()

  if each(true, false) { answered.accept() } else { answered.refuse() }
  before = answered
  answered.accept()
  answered.refuse()
  expect answered == before
}

test "every guess can be accepted, and nothing is in the web twice" (
  number: Int,
  attempts: [Attempt; 20],
) {
  var conversation = Conversation(weave(number))
  for attempt in attempts {
    play(edit conversation, attempt)
    if conversation.guess is some(guess) { expect conversation.telling.can_accept(guess) }
    motifs = motifs_in(conversation)
    expect Set.of(motifs).size == motifs.size
  }
}

test "someone who always agrees with her runs out of coffee after twelve sentences" {
  var conversation = Conversation(weave(3))
  while not conversation.is_over() {
    play(edit conversation, if conversation.guess is none { :pick(0) } else { :accept })
  }

  expect conversation.telling.sentences.size == 12
}

test "agreeing puts the end of each path from the gap in reach" (
  number: Int,
  attempts: [Attempt; 12],
) {
  var conversation = Conversation(weave(number))
  for attempt in attempts {
    if conversation.guess is some(guess) and conversation.telling.sentences_left() > 1 {
      var agreed = copy conversation
      agreed.accept()
      expect guess.paths.all(path => path.from != guess.gap or agreed.telling.can_tell(path.to))
      expect not agreed.is_over()
    }

    play(edit conversation, attempt)
  }
}

test "the path on from her second fragment doesn't end at what agreeing loses" {
  var conversation = Conversation(weave(98))
  expect conversation.tell(1) and conversation.tell(0)
  guess = conversation.guess else panic("she has a guess")
  expect guess.invention?.spot == 4 and conversation.telling.traces[12].vividness() == 1
  conversation.accept()
  expect guess.paths.all(path => conversation.telling.traces[path.to] is :fading(_, _))
}

test "nothing that has faded comes back at any spot, even if it was hers" {
  for number in 0..200 {
    var conversation = Conversation(weave(number)), faded = List<Motif>()
    while not conversation.is_over() {
      before = motifs_in(conversation)
      play(edit conversation, if conversation.guess is none { :pick(0) } else { :accept })
      after = motifs_in(conversation)
      expect not after.any(motif => faded.has(motif))
      faded.append(before.filter(motif => not after.has(motif)))
    }
  }
}

// This goes by how each ring changed, where the code goes by the links.
test "shutting your eyes gives back what the latest sentence took, once, and changes no more" (
  number: Int,
  attempts: [Attempt; 24],
) {
  var conversation = Conversation(weave(number)), is_used = false
  var before_sentence = copy conversation.telling
  for attempt in attempts {
    before = conversation
    play(edit conversation, attempt)
    (was, now) = (before.telling, conversation.telling)
    if attempt != :shut_eyes {
      if now.sentences != was.sentences { before_sentence = was }
    } else if is_used or was.sentences.size == 1 or before.is_over() {
      expect conversation == before
    } else {
      is_used = true
      for spot, trace in was.traces {
        earlier = before_sentence.traces[spot]
        has_lost_a_dash = 0 < trace.vividness() < earlier.vividness()
        expect now.traces[spot] == if has_lost_a_dash { earlier } else { trace }
      }

      expect now.sentences == was.sentences and now.links == was.links
      expect conversation.guess == before.guess and conversation.listener == before.listener
    }
  }
}

test "you can shut your eyes while only her guess is left, but not once it's over" {
  var conversation = at_the_gap()
  expect conversation.tell(2) and conversation.tell(5) and conversation.can_shut_eyes()
  conversation.refuse()
  expect not conversation.shut_eyes()
}

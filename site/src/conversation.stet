// One breakfast: the telling, the listener, and whose turn it is.
import ./dream { Dream }
import ./listener { Listener }
import ./spots { Spot, all_spots, are_linked }
import ./telling { Guess, Telling, is_one_move_on, on_accepting, on_shutting_eyes, on_telling }

pub type Mood = listening | guessing | pleased | sorry | patient

pub type Conversation {
  pub readonly telling: Telling,
  pub readonly listener: Listener,
  pub readonly guess: Guess? = none,
  reaction: Mood = :listening,
}
  // The guess that's on offer always fits its gap, can be accepted, and hasn't been refused.
  claim if @guess is some(guess) { @listener.could_offer(guess, @telling) }
  // All that she has brought into the web this morning came from something on her mind.
  claim every notion in @telling.used {
    @listener.worries.has(notion.worry) or @telling.dream.echoed().has(notion)
  }
  // No move says more than one sentence, starts the telling over or changes what's on her mind.
  claim every method {
    is_one_move_on(old @telling, @telling)
      and @listener.worries == old @listener.worries
      and @listener.refused.starts_with(old @listener.refused)
  }

// She never offers what came back in the night, even once it has faded, nor guesses at its gap.
pub proof fn leaves_echoes_alone(conversation: Conversation, spot: Spot) {
  claim if conversation.guess is some(guess)
      and conversation.telling.dream.echo_at(spot) is some(echo) {
    guess.gap != spot and guess.notion != echo.notion and guess.invention?.notion != echo.notion
  }
}

pub fn Conversation.new(dream: Dream) -> Conversation {
  claim result.telling == Telling(dream) and result.guess is none and result.listener.refused == []
  claim result.listener.worries.size == 2

  Conversation { telling: Telling(dream), listener: Listener(dream.number) }
}

// Talking over a guess doesn't refuse it, so she may bring it up again.
pub fn Conversation.tell(edit self, spot: Spot) -> Bool {
  claim never panics
  claim result == old @telling.can_tell(spot)
  claim if result { @telling == on_telling(old @telling, spot) } else { self == old self }
  claim @listener == old @listener
  claim every gap: Spot {
    if result and @listener.has_idea_for(gap, @telling) { @guess is not none }
  }

  if not @telling.tell(spot) { return false }
  @reaction = :listening
  @guess = @listener.guess(@telling)
  true
}

// Her guess has opened new paths, so she lets the teller take one before she guesses again.
pub fn Conversation.accept(edit self) {
  claim never panics
  claim if old @guess is some(shown) {
    @telling == on_accepting(old @telling, shown)
      and @telling.sentences.size == old @telling.sentences.size + 1
      and @telling.latest().spot == shown.gap
      and @telling.latest().motif == :hers(shown.notion)
  } else {
    self == old self
  }

  claim @guess is none and @listener == old @listener
  claim if old @guess is not none and @telling.sentences.size < 12 { not @is_over() }

  guess = @guess.take() else return
  _ = @telling.accept(guess)
  @reaction = :pleased
}

// Saying no takes no time, and she then keeps quiet until the next sentence.
pub fn Conversation.refuse(edit self) {
  claim identical(@telling, old @telling) and @guess is none
  claim if old @guess is some(shown) {
    @listener.refused == old @listener.refused + [shown.notion]
  } else {
    self == old self
  }

  guess = @guess.take() else return
  @listener.refused.push(guess.notion)
  @reaction = :sorry
}

pub fn Conversation.can_shut_eyes(self) -> Bool {
  claim result == (not @telling.has_shut_eyes and @telling.sentences.size > 1 and not @is_over())

  @telling.can_shut_eyes() and not @is_over()
}

// She waits, with whatever guess she had.
pub fn Conversation.shut_eyes(edit self) -> Bool {
  claim never panics
  claim result == old @can_shut_eyes()
  claim if result { @telling == on_shutting_eyes(old @telling) } else { self == old self }
  claim @guess == old @guess and @listener == old @listener
  claim @is_over() == old @is_over()

  if not @can_shut_eyes() { return false }
  _ = @telling.shut_eyes()
  @reaction = :patient
  true
}

// How the telling would stand after choosing this spot, which may be where her guess is.
pub fn Conversation.after(self, spot: Spot) -> Telling? {
  claim if @guess is some(shown) and shown.gap == spot {
    result == on_accepting(@telling, shown)
  } else {
    result == @telling.after(spot)
  }

  claim every other: Spot {
    if result is some(next) {
      (was, would_be) = (@telling.traces[other], next.traces[other])
      if other == spot {
        would_be is :told(_)
      } else {
        was == :empty or would_be == was.after_sentence(are_linked(next.links, spot, other))
      }
    }
  }

  if @guess is some(guess) and guess.gap == spot {
    var agreed = copy @telling
    _ = agreed.accept(guess)
    return agreed
  }

  @telling.after(spot)
}

// Whether the sentence was a fragment or her guess, this goes by how it changed each ring, while
// the code goes by the links.
pub proof fn gives_back_what_was_lost(
  before: Conversation,
  chosen: Spot,
  now: Telling,
  spot: Spot,
) {
  require not before.telling.has_shut_eyes, before.after(chosen) == now

  spec was = before.telling.traces[spot]
  spec has_lost_a_dash = now.traces[spot] is :fading(_, dashes) and dashes < was.vividness()

  claim on_shutting_eyes(now).traces[spot] == if has_lost_a_dash { was } else { now.traces[spot] }

  // Her second fragment is new, but the sentence that brought it refreshed it.
  prove was != :empty or now.traces[spot] == :empty or are_linked(now.links, chosen, spot)
}

pub fn Conversation.mood(self) -> Mood {
  if @guess is none { @reaction } else { :guessing }
}

pub fn Conversation.choices(self) -> List<Spot> {
  claim every spot: Spot { result.has(spot) == @telling.can_tell(spot) }

  all_spots.filter(spot => @telling.can_tell(spot))
}

pub fn Conversation.is_over(self) -> Bool {
  claim result == (@guess is none and (every spot: Spot { not @telling.can_tell(spot) }))
  claim if @telling.sentences.size == 12 { result }

  @guess is none and @choices().is_empty()
}

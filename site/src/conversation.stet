// One breakfast: the telling, the listener, and whose turn it is.
import ./dream { Dream }
import ./listener { Listener }
import ./spots { Spot, all_spots }
import ./telling { Guess, Telling }

pub type Mood = listening | guessing | pleased | sorry

pub type Conversation {
  pub readonly telling: Telling,
  pub readonly listener: Listener,
  pub readonly guess: Guess? = none,
  reaction: Mood = :listening,
}
  // The guess that's on offer always fits its gap, and comes from something on her mind.
  claim if @guess is some(guess) {
    @telling.traces[guess.gap] == :gap(guess.notion.outline)
      and @listener.worries.has(guess.notion.worry)
  }

pub fn Conversation.new(dream: Dream) -> Conversation {
  Conversation { telling: Telling(dream), listener: Listener(dream.number) }
}

// Talking over a guess doesn't refuse it, so she may bring it up again.
pub fn Conversation.tell(edit self, spot: Spot) -> Bool {
  if not @telling.tell(spot) { return false }
  @reaction = :listening
  @guess = @listener.guess(@telling)
  true
}

// Her guess has opened new paths, so she lets the teller take one before she guesses again.
pub fn Conversation.accept(edit self) {
  guess = @guess.take() else return
  if not @telling.accept(guess) {
    panic("the listener only makes guesses that can be accepted")
  }

  @reaction = :pleased
}

// Saying no takes no time, and she then keeps quiet until the next sentence.
pub fn Conversation.refuse(edit self) {
  claim identical(@telling, old @telling) and @guess is none

  guess = @guess.take() else return
  @listener.refused.push(guess.notion)
  @reaction = :sorry
}

pub fn Conversation.mood(self) -> Mood {
  if @guess is none { @reaction } else { :guessing }
}

pub fn Conversation.choices(self) -> List<Spot> {
  all_spots.filter(spot => @telling.can_tell(spot))
}

pub fn Conversation.is_over(self) -> Bool { @guess is none and @choices().is_empty() }
